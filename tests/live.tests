// Runs README.md's calls for each frame against a server that keeps editing its list.

import partlist { Edit, Options, Span }
import ./harness { App, Feed, Reading, usual_round_trip }

fn watching(take feed: Feed, reading: Reading, options: Options = Options {}) -> App {
  App(4000, options, feed: feed, reading: reading)
}

test "the rows of a live feed load, whether rows are inserted or deleted above them" {
  (rows, change) =
    each((Span(0, 30), Edit { at: 0, inserted: 1 }), (Span(2000, 2030), Edit { at: 0, deleted: 1 }))

  var app = watching(Feed { changes: [change], period: 12 }, each(Reading.at_request, :widened))
  for _ in 0..3600 { app.frame([rows]) }
  expect (app.rows_shown * 100 / app.rows_viewed, app.asked.size) is (95..=100, 0..=310)
}

test "without either of README.md's ways, about half of them stay blank, as it says" {
  var app = watching(Feed { changes: [Edit { at: 0, inserted: 1 }], period: 12 }, :latest)
  for _ in 0..3600 { app.frame([Span(0, 30)]) }
  expect (app.rows_shown * 100 / app.rows_viewed, app.asked.size) == (52, 4276)
}

type Place = Int where 0 <= it < 60
type Few = Int where 0 <= it <= 3

// The edits of one round trip move a row by at most nine positions.
data SlowFeed { at: Place, deleted: Few, inserted: Few, pause: Place }

test "wherever a feed edits, no row in view is blank for more than a round trip" (
  top: Place,
  feed: SlowFeed,
) {
  SlowFeed { at, deleted, inserted, pause } = feed
  changes: List<Edit> = [Edit { at, deleted, inserted }]
  var app = watching(Feed { changes, period: 4 + pause % 20 }, each(Reading.at_request, :widened))
  for _ in 0..100 {
    app.frame([Span(top, top + 30)])
    expect app.waits.all((_, frames) => frames <= usual_round_trip)
  }
}

test "a feed that replaces the whole view in each round trip doesn't keep it blank" {
  var app = watching(Feed { changes: [Edit { at: 0, inserted: 30 }], period: 10 }, :latest)
  for _ in 0..3600 { app.frame([Span(0, 30)]) }
  expect app.full_frames >= 2800 and app.cancels == 0
}

data AnyFeed { at: Place, deleted: Place, inserted: Place, pause: Place }

test "whatever a feed does, each request is answered once the view has come to rest" (
  tops: List<Place>,
  feed: AnyFeed,
  look_ahead: Place,
  max_open: Few?,
) {
  AnyFeed { at, deleted, inserted, pause } = feed
  changes: List<Edit> = [Edit { at, deleted, inserted }]
  options = Options { look_ahead, max_open: max_open.map(n => n + 1) }
  var app = watching(Feed { changes, period: 2 + pause % 20 }, :latest, options)
  for top in tops.first_items(20) { app.frame([Span(10 * top, 10 * top + 30)]) }
  app.frame([Span(20, 50)])

  cancels = app.cancels
  for _ in 0..60 { app.frame([Span(20, 50)]) }
  expect app.cancels == cancels
}

test "with max_open, rows that keep changing don't stop the rest of the view from loading" {
  changes = List.filled_by(4, n => Edit { at: 2 * n, deleted: 1, inserted: 1 })
  feed = Feed { changes, period: 6, notice_delay: 0 }
  var app = watching(feed, :latest, Options { look_ahead: 200, max_open: 4 })
  for now in 1..=100 {
    app.frame([Span(0, 10), if now < 60 { Span(10, 40) } else { Span(3000, 3030) }])
  }

  expect app.list.get(3000) is :item("3000")
}

// Runs README.md's calls for each frame against a server that keeps editing its list.

import partlist { Edit, Options, PartList, Reply, Request, Span }
import ./readme { Scroll, frame_commands, on_wide_reply, widened }

// How many frames a request or a reply takes to arrive.
const delay = 6

// The server makes these edits once in each `period` of frames.
data Feed { changes: List<Edit>, period: Int, notice_delay: Int = delay }

// Each row is a number that's never used again.
data Rows { revision: Size = 0, items: List<Int> = List.filled_by(4000, n => n), next: Int = 4000 }

fn Rows.apply(edit self, changes: [Edit]) {
  for Edit { at, deleted, inserted } in changes {
    @items.replace_range(at, at + deleted, List.filled_by(inserted, n => @next + n))
    @next += inserted
  }

  @revision += 1
}

fn Rows.read(self, span: Span) -> Reply<Text> {
  items = @items[min(span.start, @items.size)..].first_items(span.size())
  Reply { revision: @revision, items: items.map(n => "{n}") }
}

// How the server answers. The last two are README.md's ways to load a list that keeps changing.
type Reading = latest | at_request | widened

data Fetch { request: Request, sent: Int, reply: Reply<Text>? = none }

data Run {
  feed: Feed,
  reading: Reading,
  list: PartList<Text>,
  scroll: Scroll = Scroll {},
  now: Int = 0,
  server: Rows = Rows {},
  // The server's rows as of the list's revision.
  truth: Rows = Rows {},
  fetches: List<Fetch> = [],
  requests: Int = 0,
  cancels: Int = 0,
  full_frames: Int = 0,
  rows_viewed: Int = 0,
  rows_shown: Int = 0,
  // For how many frames each row in view has been blank, wherever edits have moved it.
  waits: Map<Int, Int> = Map(),
}

fn Run.new(take feed: Feed, reading: Reading, options: Options = Options {}) -> Run {
  Run { feed, reading, list: PartList<Text>.new(0, 4000, options) }
}

fn Run.pass_in_arrivals(edit self) {
  if @now % @feed.period == 0 { @server.apply(@feed.changes) }
  if @now == (@truth.revision + 1) * @feed.period + @feed.notice_delay {
    @truth.apply(@feed.changes)
    expect @list.notify(@truth.revision, @feed.changes) == :applied
  }

  for edit fetch in @fetches {
    span = fetch.request.span
    if fetch.sent + delay == @now and fetch.reply is none {
      fetch.reply = @server.read(if @reading == :widened { widened(span) } else { span })
    }
  }

  while @fetches.first() is some(first) and first.sent + 2 * delay == @now {
    Fetch { request, reply, .. } = @fetches.remove(0)
    answer = reply else panic("the server has read it")
    if @reading == :widened {
      on_wide_reply(edit @list, request.id, request.span, answer)
    } else {
      @list.receive(request.id, answer)
    }
  }
}

// No row may ever be wrong.
fn Run.frame(edit self, rows: [Span]) {
  @now += 1
  @pass_in_arrivals()
  for command in frame_commands(edit @list, edit @scroll, rows, is_dragging: false) {
    match command {
      :fetch(request) => {
        reply = if @reading == :at_request { some(@truth.read(request.span)) } else { none }
        @fetches.push(Fetch { request, sent: @now, reply })
        @requests += 1
      }
      :abort(id) => {
        @fetches.retain(fetch => fetch.request.id != id)
        @cancels += 1
      }
    }
  }

  before = replace(edit @waits, Map())
  positions = rows.flat_map(span => List.filled_by(span.size(), n => span.start + n))
  for position in positions {
    row = @truth.items[position]
    if @list.get(position) is :item(item) {
      expect item == "{row}"
    } else {
      @waits[row] = (before.get(row) else 0) + 1
    }
  }

  if @waits.is_empty() { @full_frames += 1 }
  @rows_viewed += positions.size
  @rows_shown += positions.size - @waits.size
}

test "the rows of a live feed load, whether rows are inserted or deleted above them" {
  (rows, change) =
    each((Span(0, 30), Edit { at: 0, inserted: 1 }), (Span(2000, 2030), Edit { at: 0, deleted: 1 }))

  var run = Run(Feed { changes: [change], period: 12 }, each(Reading.at_request, :widened))
  for _ in 0..3600 { run.frame([rows]) }
  expect (run.rows_shown * 100 / run.rows_viewed, run.requests) is (95..=100, 0..=310)
}

test "without either of README.md's ways, about half of them stay blank, as it says" {
  var run = Run(Feed { changes: [Edit { at: 0, inserted: 1 }], period: 12 }, :latest)
  for _ in 0..3600 { run.frame([Span(0, 30)]) }
  expect (run.rows_shown * 100 / run.rows_viewed, run.requests) == (52, 4276)
}

type Place = Int where 0 <= it < 60
type Few = Int where 0 <= it <= 3

// The edits of one round trip move a row by at most nine positions.
data SlowFeed { at: Place, deleted: Few, inserted: Few, pause: Place }

test "wherever a feed edits, no row in view is blank for more than a round trip" (
  top: Place,
  feed: SlowFeed,
) {
  SlowFeed { at, deleted, inserted, pause } = feed
  changes: List<Edit> = [Edit { at, deleted, inserted }]
  var run = Run(Feed { changes, period: 4 + pause % 20 }, each(Reading.at_request, :widened))
  for _ in 0..100 {
    run.frame([Span(top, top + 30)])
    expect run.waits.all((_, frames) => frames <= 2 * delay)
  }
}

test "a feed that replaces the whole view in each round trip doesn't keep it blank" {
  var run = Run(Feed { changes: [Edit { at: 0, inserted: 30 }], period: 10 }, :latest)
  for _ in 0..3600 { run.frame([Span(0, 30)]) }
  expect run.full_frames >= 2800 and run.cancels == 0
}

data AnyFeed { at: Place, deleted: Place, inserted: Place, pause: Place }

test "whatever a feed does, each request is answered once the view has come to rest" (
  tops: List<Place>,
  feed: AnyFeed,
  look_ahead: Place,
  max_open: Few?,
) {
  AnyFeed { at, deleted, inserted, pause } = feed
  changes: List<Edit> = [Edit { at, deleted, inserted }]
  options = Options { look_ahead, max_open: max_open.map(n => n + 1) }
  var run = Run(Feed { changes, period: 2 + pause % 20 }, :latest, options)
  for top in tops.first_items(20) { run.frame([Span(10 * top, 10 * top + 30)]) }
  run.frame([Span(20, 50)])

  cancels = run.cancels
  for _ in 0..60 { run.frame([Span(20, 50)]) }
  expect run.cancels == cancels
}

test "with max_open, rows that keep changing don't stop the rest of the view from loading" {
  changes = List.filled_by(4, n => Edit { at: 2 * n, deleted: 1, inserted: 1 })
  feed = Feed { changes, period: 6, notice_delay: 0 }
  var run = Run(feed, :latest, Options { look_ahead: 200, max_open: 4 })
  for now in 1..=100 {
    run.frame([Span(0, 10), if now < 60 { Span(10, 40) } else { Span(3000, 3030) }])
  }

  expect run.list.get(3000) is :item("3000")
}

// Scrolls and drags over a list that doesn't change, with README.md's calls for each frame.

import partlist { Options, Span }
import ./harness { App }

const length = 100_000

test "with look_ahead at twice the page, scrolling brings whole pages before they're in view" {
  speed = each(1, -1, 7, -7, 20)
  var app = App(
    length,
    Options { page_size: 100, look_ahead: 200, budget: 430, max_open: 4 },
    round_trip: 5,
  )
  for _ in 0..10 { app.frame([Span(50_000, 50_030)]) }
  app.asked.clear()

  for n in 1..=600 {
    expect app.frame([Span(50_000 + n * speed, 50_030 + n * speed)])
  }

  expect app.asked.size == 6 * speed.abs() and app.asked.all(span => span.size() == 100)
}

test "a low max_open leaves rows blank in a fast scroll, whatever look_ahead is" {
  max_open: Size? = each(some(4), none)
  options = Options { look_ahead: each(888, 4000), max_open: max_open }
  var app = App(length, options), blank = 0
  for _ in 0..20 { app.frame([Span(0, 30)]) }
  for n in 1..=500 {
    if not app.frame([Span(n * 37, n * 37 + 30)]) { blank += 1 }
  }

  expect (blank > 0) == (max_open is not none)
}

test "after a drag, the rows where it stopped come in one round trip, and none that it passed" {
  var app = App(length, Options { look_ahead: 200, max_open: 2 }, round_trip: 5)
  for n in 0..=120 { app.frame([Span(n * 800, n * 800 + 30)]) }
  for _ in 0..4 { expect not app.frame([Span(96_000, 96_030)]) }
  expect app.frame([Span(96_000, 96_030)])
  expect app.answered == [Span(96_000, 96_030), Span(96_030, 96_130)]
}

// Drags for 120 frames and then stays still. Returns the numbers of requests and of blank frames.
fn drag(waits_to_cancel: Bool) -> (Int, Int) {
  var app = App(length, Options { look_ahead: 200, max_open: 4 }, round_trip: 12), blank = 0
  for n in 0..=200 {
    top = min(n, 120) * 800
    if not app.frame([Span(top, top + 30)], is_dragging: waits_to_cancel and n <= 120) {
      blank += 1
    }
  }

  (app.asked.size, blank)
}

test "cancelling only once a drag has stopped makes far fewer requests" {
  // The rows are blank for the drag's 120 frames, and then for one round trip.
  expect drag(waits_to_cancel: false) == (362, 132)
  expect drag(waits_to_cancel: true) == (43, 132)
}

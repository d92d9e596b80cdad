// Runs the calls that README.md gives for each frame, against a server that takes time to answer.

import partlist { Edit, Options, PartList, Reply, Request, Span }
import ./readme { Scroll, frame_commands }

data Sent { request: Request, due: Int }

data App {
  list: PartList<Text>,
  // How many frames a reply takes.
  delay: Int,
  scroll: Scroll = Scroll {},
  now: Int = 0,
  in_flight: List<Sent> = [],
  asked: List<Span> = [],
  answered: List<Span> = [],
}

fn App.new(options: Options, delay: Int) -> App {
  App { list: PartList<Text>.new(0, 100_000, options), delay }
}

fn App.send(edit self, request: Request) {
  @in_flight.push(Sent { request, due: @now + @delay })
  @asked.push(request.span)
  if @list.options.max_open is some(most) { expect @in_flight.size <= most }
}

// Returns whether every row could be drawn.
fn App.frame(edit self, rows: Span, is_dragging: Bool = false) -> Bool {
  @now += 1
  while @in_flight.first() is some(first) and first.due <= @now {
    request = @in_flight.remove(0).request
    items = List.filled_by(request.span.size(), n => "{request.span.start + n}")
    expect @list.receive(request.id, Reply { revision: 0, items }) == :applied
    @answered.push(request.span)
  }

  for command in frame_commands(edit @list, edit @scroll, [rows], is_dragging) {
    match command {
      :fetch(request) => @send(request)
      :abort(id) => @in_flight.retain(sent => sent.request.id != id)
    }
  }

  List.filled_by(rows.size(), n => rows.start + n).all(p => @list.get(p) is :item(n) and n == "{p}")
}

test "with look_ahead at twice the page, scrolling brings whole pages before they're in view" {
  speed = each(1, -1, 7, -7, 20)
  var app = App(Options { page_size: 100, look_ahead: 200, budget: 430, max_open: 4 }, delay: 5)
  for _ in 0..10 { _ = app.frame(Span(50_000, 50_030)) }
  app.asked.clear()

  for n in 1..=600 {
    expect app.frame(Span(50_000 + n * speed, 50_030 + n * speed))
  }

  expect app.asked.size == 6 * speed.abs() and app.asked.all(span => span.size() == 100)
}

test "after a drag, the rows where it stopped come in one round trip, and none that it passed" {
  var app = App(Options { look_ahead: 200, max_open: 2 }, delay: 5)
  for n in 0..=120 { _ = app.frame(Span(n * 800, n * 800 + 30)) }
  for _ in 0..4 { expect not app.frame(Span(96_000, 96_030)) }
  expect app.frame(Span(96_000, 96_030))
  expect app.answered == [Span(96_000, 96_030), Span(96_030, 96_130)]
}

// Drags for 120 frames and then stays still. Returns the numbers of requests and of blank frames.
fn drag(waits_to_cancel: Bool) -> (Int, Int) {
  var app = App(Options { look_ahead: 200, max_open: 4 }, delay: 12), blank = 0
  for n in 0..=200 {
    top = min(n, 120) * 800
    if not app.frame(Span(top, top + 30), is_dragging: waits_to_cancel and n <= 120) { blank += 1 }
  }

  (app.asked.size, blank)
}

test "cancelling only once a drag has stopped makes far fewer requests" {
  // The rows are blank for the drag's 120 frames, and then for one round trip.
  expect drag(waits_to_cancel: false) == (362, 132)
  expect drag(waits_to_cancel: true) == (43, 132)
}

type Small = Int where 0 <= it < 40

test "a view that stays still stops requesting, whatever the budget, even from a slow replica" (
  ranges: List<(Small, Small)>,
  changes: List<(Small, Small, Small)>,
  options: (Small, Small, Small?),
  size: Small,
  is_known: Bool,
  cap: Small,
) {
  (budget, look_ahead, max_open) = options
  var list = PartList<Int>.new(0, if is_known { size } else { none }, Options {
    page_size: 4,
    max_hole: 2,
    budget,
    look_ahead,
    max_open: max_open.map(n => 1 + n % 4),
  })

  // The replica stays at revision 0.
  var length: Int = size
  for (at, deleted, inserted) in changes {
    change = Edit { at, deleted: deleted % 4, inserted: inserted % 4 }
    if at + change.deleted <= length {
      list.notify(list.revision() + 1, [change])
      length += change.inserted - change.deleted
    }
  }

  view = ranges.map(((start, count)) => Span(start, start + count % 6))
  var starts = Set<Int>()
  loop {
    requests = list.view(view)
    if requests.is_empty() { break }
    for request in requests {
      expect not starts.has(request.span.start)
      starts.add(request.span.start)
      items = List.filled(min(1 + cap % 6, max(size - request.span.start, 0)), 0)
      expect list.receive(request.id, Reply { revision: 0, items }) == :applied
    }
  }

  for span in view {
    for position in span.start..span.end { expect list.get(position) is not :missing }
  }
}

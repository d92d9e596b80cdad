test "what's loaded, pending or past the end isn't requested" {
  var list = Letters.new(0, 12, small)
  list.receive(list.ask(1, 3), page("bc"))
  _ = list.ask(4, 5)
  expect list.spans_for([Span(0, 99)]) == [Span(0, 1), Span(3, 4), Span(5, 9), Span(9, 12)]
  expect list.spans_for([Span(0, 99)]) == []
}

test "ranges in any order are joined across a small hole" {
  var list = Letters.new(0, none, small)
  expect list.spans_for([Span(7, 8), Span(3, 4), Span(0, 1)]) == [Span(0, 4), Span(7, 8)]
}

// These tests are about `max_open`, and the turns that rows take under it.

test "with max_open, the rest of a view stays missing until a request ends" {
  var list = Letters.new(0, 20, Options { ..small, max_open: 2 })
  view = [Span(0, 18)]
  expect list.spans_for(view) == [Span(0, 4), Span(4, 8)] and list.spans_for(view) == []
  expect picture(list, 10) == "????????.."

  list.receive(1, page("abcd"))
  expect list.spans_for(view) == [Span(8, 12)]
  list.report_failure(2)
  expect list.spans_for(view) == [Span(12, 16)]
  list.cancel(3)
  expect list.spans_for([Span(17, 18)]) == [Span(17, 18)]
  list.reset(0, 20)
  expect list.spans_for(view) == [Span(0, 4), Span(4, 8)]
}

test "a request whose reply is held still counts toward max_open" {
  var list = Letters.new(0, 20, Options { ..small, max_open: 1 })
  expect list.receive(list.ask(0, 8), page("abcd", 1)) == :held
  expect list.spans_for([Span(0, 8)]) == []
  list.notify(1, [])
  expect list.spans_for([Span(0, 8)]) == [Span(4, 8)]
}

test "with max_open, a huge view or margin takes no work for the requests that it leaves out" {
  options = Options { page_size: 10, look_ahead: max_length, max_open: 2 }
  var list = Letters.new(0, none, Options { ..options, look_ahead: each(0, max_length) })
  expect list.spans_for([Span(0, 1_000_000_000_000)]) == [Span(0, 10), Span(10, 20)]

  list = Letters.new(0, none, Options { ..options, budget: max_length })
  expect list.spans_for([Span(0, 10)]) == [Span(0, 10), Span(10, 20)]
}

test "with max_open, a row that's missing again waits for the rows that were left out" {
  var list = Letters.new(0, 1000, Options { max_open: 1 })
  view = [Span(0, 1), Span(50, 53)]
  expect list.view(view) == [Request { id: 1, span: Span(0, 1), revision: 0 }]
  list.notify(1, [splice(0, 1, 1)])
  list.receive(1, page("a"))
  expect list.view(view) == [Request { id: 2, span: Span(50, 53), revision: 1 }]
  list.receive(2, page("xyz", 1))
  expect list.view(view) == [Request { id: 3, span: Span(0, 1), revision: 1 }]
}

test "with max_open, the rest of a short reply waits for its turn" {
  var list = Letters.new(0, 1000, Options { page_size: 10, max_open: 1 })
  expect list.show(0, 30) == [Span(0, 10)]
  list.receive(1, page("abcde"))
  for span in [Span(10, 20), Span(20, 30), Span(5, 10)] {
    [request] = list.view([Span(0, 30)]) else panic("expected one request")
    expect request.span == span
    list.receive(request.id, full_reply(request))
  }
}

test "a view with no room for any request still decides whose turn is next" {
  var list = Letters.new(0, 1000, Options { page_size: 10, max_open: 1 })
  expect list.ask(0, 10) == 1 and list.show(20, 40) == []
  list.cancel(1)
  expect list.view([Span(0, 40)]) == [Request { id: 2, span: Span(20, 30), revision: 0 }]
}

test "no request crosses the position whose turn it is, and edits don't move that" {
  var list = Letters.new(0, 1000, Options { page_size: 10, max_open: 2 })
  expect list.show(0, 25) == [Span(0, 10), Span(10, 20)]
  for id in [1, 2] { list.cancel(id) }
  list.notify(1, [splice(0, 0, 3)])
  has_hole = each(false, true)
  view: List<Span> = if has_hole { [Span(17, 19), Span(21, 23)] } else { [Span(17, 23)] }
  expect list.spans_for(view)
    == if has_hole { [Span(21, 23), Span(17, 19)] } else { [Span(20, 23), Span(17, 20)] }
}

test "the lowest go first again after a view that leaves none out, or a reset" {
  var list = Letters.new(0, 1000, Options { page_size: 10, max_open: 1 })
  expect list.show(0, 30) == [Span(0, 10)] and list.show(0, 30) == []
  match each(0..3) {
    0 => expect list.show(0, 10) == []
    1 => expect list.spans_for([]) == []
    else => list.reset(0, 1000)
  }

  list.cancel(1)
  expect list.show(0, 30) == [Span(0, 10)]
}

// These tests are about loading ahead.

test "the next page ahead is requested when it comes within half the margin" {
  var list = Letters.new(0, 1000, scrolling)
  requests = list.view([Span(100, 105)])
  expect requests.map(request => request.span) == [Span(100, 105), Span(105, 115), Span(90, 100)]
  expect requests.map(request => request.id) == [1, 2, 3]
  expect list.show(100, 105) == []
  expect list.show(101, 106) == [Span(115, 125)]
  expect list.show(102, 107) == [] and list.show(110, 115) == []
  expect list.show(111, 116) == [Span(125, 135)]
  expect list.show(99, 104) == [Span(80, 90)]
}

test "the budget narrows the margin, and positions outside the list take no room" {
  options = Options { ..scrolling, budget: 12 }
  var list = Letters.new(0, 1000, options)
  requests = list.view([Span(100, 105)])
  expect requests.map(request => request.span) == [Span(100, 105), Span(105, 108), Span(97, 100)]
  expect list.margin() == 3
  for request in requests { list.receive(request.id, full_reply(request)) }
  expect list.loaded_count() == 11 and list.show(100, 105) == []
  expect list.show(100, 113) == [Span(108, 113)]

  list = Letters.new(0, 1000, options)
  expect list.show(0, 5) == [Span(0, 5), Span(5, 12)]
  list = Letters.new(0, 8, options)
  expect list.show(3, 5) == [Span(3, 5), Span(5, 8), Span(0, 3)]
}

test "each range in view loads ahead, and what fails there waits for a retry" {
  var list = Letters.new(0, 1000, Options { ..scrolling, look_ahead: 8, max_hole: 0 })
  view = [Span(10, 12), Span(25, 27)]
  expect list.spans_for(view)
    == [Span(10, 12), Span(25, 27), Span(27, 35), Span(15, 25), Span(12, 15), Span(2, 10)]
  list.report_failure(3)
  expect picture(list, 36)[26..] == "?!!!!!!!!." and list.spans_for(view) == []

  list.retry()
  expect list.spans_for([]) == [] and list.spans_for([Span(26, 26)]) == []
  expect list.spans_for(view) == [Span(27, 35)]
}

test "a hole that the view's own request crosses isn't requested again ahead" {
  var list = Letters.new(0, 1000, Options { ..scrolling, look_ahead: 2 })
  expect list.spans_for([Span(0, 2), Span(6, 8)]) == [Span(0, 8), Span(8, 10)]
}

test "with max_open, nothing is requested ahead until all that's in view is" {
  var list = Letters.new(0, 1000, Options { ..scrolling, max_open: 2 })
  expect list.show(100, 125) == [Span(100, 110), Span(110, 120)]
  expect picture(list, 125)[119..] == "?....." and list.show(100, 125) == []
  list.receive(1, page("abcdefghij"))
  expect list.show(100, 125) == [Span(120, 125)]
  list.report_failure(2)
  expect list.show(100, 125) == [Span(125, 135)]
}

// This test is about the requests for one view, over many calls.

type Small = Int where 0 <= it < 40

test "a view that stays still stops requesting, whatever the budget, even from a slow replica" (
  ranges: List<(Small, Small)>,
  changes: List<(Small, Small, Small)>,
  options: (Small, Small, Small?),
  size: Small,
  is_known: Bool,
  cap: Small,
) {
  (budget, look_ahead, max_open) = options
  var list = PartList<Int>.new(0, if is_known { size } else { none }, Options {
    page_size: 4,
    max_hole: 2,
    budget,
    look_ahead,
    max_open: max_open.map(n => 1 + n % 4),
  })

  // The replica stays at revision 0.
  var length: Int = size
  for (at, deleted, inserted) in changes {
    change = Edit { at, deleted: deleted % 4, inserted: inserted % 4 }
    if at + change.deleted <= length {
      list.notify(list.revision() + 1, [change])
      length += change.inserted - change.deleted
    }
  }

  view = ranges.map(((start, count)) => Span(start, start + count % 6))
  var starts = Set<Int>()
  loop {
    requests = list.view(view)
    if requests.is_empty() { break }
    for request in requests {
      expect not starts.has(request.span.start)
      starts.add(request.span.start)
      items = List.filled(min(1 + cap % 6, max(size - request.span.start, 0)), 0)
      expect list.receive(request.id, Reply { revision: 0, items }) == :applied
    }
  }

  for span in view {
    for position in span.start..span.end { expect list.get(position) is not :missing }
  }
}

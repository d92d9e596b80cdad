// Plans with pages of 10, and joins across holes of up to 3.
fn pages(view: [Span], taken: [Span] = [], room: Size? = none) -> List<Span> {
  missing = SpanSet.of([Span(0, 100)]).without(SpanSet.of(taken))
  plan(SpanSet.of(view), missing, 10, 3, room)
}

test "a long range is cut into pages" {
  expect pages([Span(5, 28)]) == [Span(5, 15), Span(15, 25), Span(25, 28)]
}

test "ranges are joined across a small hole, but not a larger one" {
  expect pages([Span(0, 2), Span(5, 7)]) == [Span(0, 7)]
  expect pages([Span(0, 2), Span(6, 8)]) == [Span(0, 2), Span(6, 8)]
  expect pages([Span(0, 1), Span(3, 4), Span(6, 14)]) == [Span(0, 10), Span(10, 14)]
}

test "ranges aren't joined across a position that isn't missing" {
  expect pages([Span(0, 7)], [Span(3, 4)]) == [Span(0, 3), Span(4, 7)]
  expect pages([Span(0, 2), Span(5, 7)], [Span(3, 4)]) == [Span(0, 2), Span(5, 7)]
}

test "a page doesn't end in a hole" {
  expect pages([Span(0, 8), Span(10, 12)]) == [Span(0, 8), Span(10, 12)]
  expect pages([Span(0, 8), Span(9, 12)]) == [Span(0, 10), Span(10, 12)]
}

test "nothing is requested for an empty view, or one with nothing missing" {
  expect pages([]) == [] and pages([Span(4, 4)]) == [] and pages([Span(100, 200)]) == []
}

test "with room for only some pages, the last is still joined across a hole" {
  view = [Span(0, 12), Span(14, 15), Span(17, 25), Span(40, 42)]
  all = [Span(0, 10), Span(10, 20), Span(20, 25), Span(40, 42)]
  room: Size = each(0..6)
  expect pages(view, room: room) == all.first_items(room)
}

// Plans with pages of 10, and joins across holes of up to 3. Returns the pages and the next turn.
fn planned(turn: Size, view: [Span], taken: [Span] = [], room: Size? = none) -> (List<Span>, Size) {
  missing = SpanSet.of([Span(0, 100)]).without(SpanSet.of(taken))
  var next = turn
  spans = plan(edit next, SpanSet.of(view), missing, 10, 3, room)
  (spans, next)
}

// Returns just the pages, lowest first.
fn pages(view: [Span], taken: [Span] = [], room: Size? = none) -> List<Span> {
  planned(0, view, taken, room).0
}

test "a long range is cut into pages" {
  expect pages([Span(5, 28)]) == [Span(5, 15), Span(15, 25), Span(25, 28)]
}

test "ranges are joined across a small hole, but not a larger one" {
  expect pages([Span(0, 2), Span(5, 7)]) == [Span(0, 7)]
  expect pages([Span(0, 2), Span(6, 8)]) == [Span(0, 2), Span(6, 8)]
  expect pages([Span(0, 1), Span(3, 4), Span(6, 14)]) == [Span(0, 10), Span(10, 14)]
}

test "ranges aren't joined across a position that isn't missing" {
  expect pages([Span(0, 7)], [Span(3, 4)]) == [Span(0, 3), Span(4, 7)]
  expect pages([Span(0, 2), Span(5, 7)], [Span(3, 4)]) == [Span(0, 2), Span(5, 7)]
}

test "a page doesn't end in a hole" {
  expect pages([Span(0, 8), Span(10, 12)]) == [Span(0, 8), Span(10, 12)]
  expect pages([Span(0, 8), Span(9, 12)]) == [Span(0, 10), Span(10, 12)]
}

test "nothing is requested for an empty view, or one with nothing missing" {
  expect pages([]) == [] and pages([Span(4, 4)]) == [] and pages([Span(100, 200)]) == []
}

test "with room for only some pages, the last is still joined across a hole" {
  view = [Span(0, 12), Span(14, 15), Span(17, 25), Span(40, 42)]
  all = [Span(0, 10), Span(10, 20), Span(20, 25), Span(40, 42)]
  room: Size = each(0..6)
  expect pages(view, room: room) == all.first_items(room)
}

test "pages go upward from the turn and then from the lowest, and none crosses the turn" {
  expect planned(8, [Span(5, 20)]) == ([Span(8, 18), Span(18, 20), Span(5, 8)], 0)
  expect planned(each(2..=4), [Span(0, 2), Span(4, 6)]) == ([Span(4, 6), Span(0, 2)], 0)
  expect planned(each(0, 6, 200), [Span(0, 2), Span(4, 6)]) == ([Span(0, 6)], 0)
}

test "the next turn is the first position that there's no room for, or else 0" {
  view = [Span(0, 2), Span(4, 6), Span(20, 35), Span(37, 38)]
  all = [Span(22, 32), Span(32, 38), Span(0, 6), Span(20, 22)]
  (room, next): (Size, Size) = each((0, 22), (1, 32), (2, 0), (3, 20), (4, 0), (5, 0))
  (spans, turn) = planned(22, view, room: room)
  expect spans == all.first_items(room) and turn == next
}

test "the next turn passes over what isn't missing" {
  expect planned(5, [Span(3, 30)], [Span(5, 7), Span(17, 19)], 1) == ([Span(7, 17)], 19)
  expect planned(5, [Span(3, 30)], [Span(5, 30)], 0) == ([], 3)
}

fn kept(loaded: [Span], view: [Span], budget: Size) -> List<Span> {
  all = SpanSet.of(loaded)
  all.without(to_drop(all, SpanSet.of(view), budget)).spans
}

test "the farthest stretch goes first, on whichever side it is" {
  loaded = [Span(0, 5), Span(40, 45), Span(60, 65)]
  expect kept(loaded, [Span(40, 45)], 15) == loaded.list()
  expect kept(loaded, [Span(40, 45)], 10) == [Span(40, 45), Span(60, 65)]
  expect kept(loaded, [Span(10, 15)], 10) == [Span(0, 5), Span(40, 45)]
}

test "a stretch is trimmed from its far end" {
  expect kept([Span(0, 100)], [Span(90, 100)], 25) == [Span(75, 100)]
}

test "distance is to the nearest range in view" {
  expect kept([Span(0, 100)], [Span(0, 2), Span(98, 100)], 10) == [Span(0, 5), Span(95, 100)]
}

test "positions that are equally far are dropped together" {
  expect kept([Span(0, 9)], [Span(4, 5)], 4) == [Span(3, 6)]
}

test "what's in view is kept, even over budget" {
  expect kept([Span(0, 100)], [Span(20, 60)], 0) == [Span(20, 60)]
}

test "the far end of the longest list is within reach" {
  far = Span(max_length - 3, max_length)
  expect kept([far], [Span(0, 1)], 2) == [Span(max_length - 3, max_length - 1)]
}

test "with no view, the lowest positions are kept" {
  loaded = [Span(2, 4), Span(7, 10)]
  expect kept(loaded, [], 3) == [Span(2, 4), Span(7, 8)] and kept(loaded, [], 5) == loaded.list()
}

test "a set's lowest positions may end inside a span, or be all of it" {
  set = SpanSet.of([Span(2, 4), Span(7, 10)])
  expect after_lowest(set, 0) == set and after_lowest(set, 2).spans == [Span(7, 10)]
  expect after_lowest(set, 3).spans == [Span(8, 10)] and after_lowest(set, each(5, 6)).spans == []
}

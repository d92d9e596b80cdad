fn margin_of(view: [Span], limit: Size, look_ahead: Size, budget: Size) -> Size {
  margin(SpanSet.of(view), limit, look_ahead, budget)
}

test "the margin is as much of look_ahead as the budget has room for" {
  expect margin_of([Span(100, 105)], 1000, 20, 45) == 20
  expect margin_of([Span(100, 105)], 1000, 20, 44) == 19
  expect margin_of([Span(100, 105)], 1000, 20, 12) == 3
  expect margin_of([Span(100, 105)], 1000, 20, each(0..=6)) == 0
}

test "positions outside the list take no room, and those near two ranges count once" {
  expect margin_of([Span(0, 5)], 1000, 20, 12) == 7
  expect margin_of([Span(3, 5)], 8, 20, 12) == 20
  expect margin_of([Span(995, 2000)], 1000, 20, 12) == 7
  expect margin_of([Span(10, 12), Span(14, 16)], 1000, 20, 12) == 3
  expect margin_of([Span(0, 10)], max_length, max_length, max_length) == max_length
}

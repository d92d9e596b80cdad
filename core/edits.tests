fn after(span: Span, changes: [Edit]) -> List<Span> {
  shifted_through(SpanSet.of([span]), changes).spans
}

test "an insertion moves what follows it, and splits a span that it falls in" {
  expect after(Span(4, 8), [Edit { at: 4, inserted: 2 }]) == [Span(6, 10)]
  expect after(Span(4, 8), [Edit { at: 5, inserted: 2 }]) == [Span(4, 5), Span(7, 10)]
  expect after(Span(4, 8), [Edit { at: 8, inserted: 2 }]) == [Span(4, 8)]
}

test "a deletion takes its positions out of a span" {
  expect after(Span(4, 8), [Edit { at: 2, deleted: 3 }]) == [Span(2, 5)]
  expect after(Span(4, 8), [Edit { at: 5, deleted: 2 }]) == [Span(4, 6)]
  expect after(Span(4, 8), [Edit { at: 3, deleted: 9 }]) == []
}

test "an item that's inserted where one was deleted is another item" {
  expect after(Span(4, 5), [Edit { at: 4, deleted: 1 }, Edit { at: 4, inserted: 1 }]) == []
  expect after(Span(4, 5), [Edit { at: 4, deleted: 1, inserted: 1 }]) == []
}

test "no position is pushed past the longest list" {
  last_two = Span(max_length - 2, max_length)
  expect after(last_two, [Edit { at: 0, inserted: 1 }]) == [Span(max_length - 1, max_length)]
}

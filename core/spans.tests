test "spans that overlap or touch are merged, and empty ones are left out" {
  set = SpanSet.of([Span(8, 9), Span(0, 3), Span(3, 5), Span(6, 6), Span(1, 2)])
  expect set.spans == [Span(0, 5), Span(8, 9)]
  expect set.size() == 6
}

test "removing the middle of a span splits it" {
  var set = SpanSet.of([Span(0, max_length)])
  set.remove(Span(4, 6))
  expect set.spans == [Span(0, 4), Span(6, max_length)]
}

test "a position next to a set is at distance 1" {
  set = SpanSet.of([Span(2, 4), Span(7, 8)])
  expect List.filled_by(10, p => Int(set.distance_to(p))) == [2, 1, 0, 0, 1, 2, 1, 0, 1, 2]
}

fn cut(spans: [Span], other: [Span]) -> List<Span> {
  var set = SpanSet.of(spans)
  set.cut_after_last_shared(SpanSet.of(other))
  set.spans
}

test "a set is cut just after the last position that it shares, if there is one" {
  expect cut([Span(0, 6)], [Span(0, 6)]) == [Span(0, 6)]
  expect cut([Span(0, 6), Span(8, 9)], [Span(0, 1), Span(2, 3), Span(6, 8)]) == [Span(0, 3)]
  expect cut([Span(2, 6)], [Span(0, 2), Span(6, 8)]) == [Span(2, 6)]
}

type Small = Int where 0 <= it <= 12
data Change { is_added: Bool, start: Small, size: Small }

test "a set agrees with a flag for each position" (changes: List<Change>) {
  var set = SpanSet(), flags = [false; 25]
  for change in changes {
    span = Span(change.start, change.start + change.size)
    if change.is_added { set.add(span) } else { set.remove(span) }
    flags[span.start..span.end].fill(change.is_added)
  }

  for position, flag in flags { expect set.has(position) == flag }
  expect set.size() == flags.count(flag => flag)
}

test "intersection, difference and has_any agree with has" (
  a: List<(Small, Small)>,
  b: List<(Small, Small)>,
) {
  left = SpanSet.of(a.map(((start, size)) => Span(start * 4, start * 4 + size)))
  right = SpanSet.of(b.map(((start, size)) => Span(start * 4, start * 4 + size)))
  for p in 0..64 {
    expect left.intersection(right).has(p) == (left.has(p) and right.has(p))
    expect left.without(right).has(p) == (left.has(p) and not right.has(p))
  }

  expect left.has_any(right) == List.filled_by(64, p => left.has(p) and right.has(p)).has(true)

  common = left.intersection(right)
  expect left.intersection_by_search(right) == common
  expect left.intersection_by_search(right, enough: 2).spans == common.spans.first_items(2)
}

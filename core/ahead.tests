// Plans with pages of 10, for a view that's loaded.
fn ahead(view: [Span], margin: Size, taken: [Span] = [], room: Size? = none) -> List<Span> {
  var pages = List<Span>()
  missing = SpanSet.of([Span(0, 1000)]).without(SpanSet.of(view + taken))
  add_pages_ahead(edit pages, SpanSet.of(view), missing, margin, 10, room)
  pages
}

test "pages take turns on each side, the higher first, while they begin within half the margin" {
  view = [Span(100, 105)]
  expect ahead(view, 20) == [Span(105, 115), Span(90, 100)]
  expect ahead(view, 21) == [Span(105, 115), Span(90, 100), Span(115, 125), Span(80, 90)]
  expect ahead(view, 21, room: 3) == [Span(105, 115), Span(90, 100), Span(115, 125)]
  expect ahead(view, 21, [Span(105, 106)]) == [Span(90, 100), Span(106, 116), Span(80, 90)]
}

test "a page stops at the margin, at either end of the list and at what isn't missing" {
  expect ahead([Span(100, 105)], 1) == [Span(105, 106), Span(99, 100)]
  expect ahead([Span(3, 996)], 20) == [Span(996, 1000), Span(0, 3)]
  expect ahead([Span(0, 5)], 20, [Span(7, 8)]) == [Span(5, 7), Span(8, 18)]
  expect ahead([Span(100, 105)], 0) == []
}

test "a page between two ranges may pass the middle, but not leave the margin" {
  expect ahead([Span(0, 2), Span(14, 1000)], 6) == [Span(4, 14), Span(2, 4)]
  expect ahead([Span(0, 2), Span(15, 1000)], 6) == [Span(9, 15), Span(2, 8)]
}

test "a view that's past the end still has positions near it" {
  expect ahead([Span(1004, 1010)], 9) == [Span(995, 1000)]
  expect ahead([Span(1005, 1010)], 9) == []
}

// Chooses the ranges to request.

import ./spans { Span, SpanSet, any_covers, max_length }

pub type PageSize = Size where it >= 1

// Plans as `plan_from` does, and moves `turn` to the first position that there's no room for, or to
// 0 if none is left out.
pub fn plan_in_turn(
  edit turn: Size,
  view: SpanSet,
  missing: SpanSet,
  page_size: PageSize,
  max_hole: Size,
  room: Size?,
) -> List<Span> {
  claim is_plan(result, old turn, view, missing, page_size, max_hole, room)
  claim turn == 0 or is_left_out(result, view, missing, turn)
  claim every p: Int {
    if is_left_out(result, view, missing, p) {
      is_left_out(result, view, missing, turn) and not comes_before(old turn, p, turn)
    }
  }

  // One more page is planned, just to see where it would start. Room for more pages than a list has
  // positions is the same as no limit.
  one_more = Size.of((room else max_length) + 1)
  var pages = plan_from(turn, view, missing, page_size, max_hole, one_more)
  turn = 0
  if pages.size > (room else pages.size) and pages.pop() is some(next) { turn = next.start }
  pages
}

// Plans as `plan` does, but from `turn` upward, and then from the lowest. No page crosses `turn`.
fn plan_from(
  turn: Size,
  view: SpanSet,
  missing: SpanSet,
  page_size: PageSize,
  max_hole: Size,
  room: Size?,
) -> List<Span> {
  claim is_plan(result, turn, view, missing, page_size, max_hole, room)

  // This is the usual case, and the view needn't be split for it.
  if turn == 0 { return plan(view, missing, page_size, max_hole, room) }

  below = view.intersection(SpanSet.of([Span(0, turn)]))
  first = plan(view.without(below), missing, page_size, max_hole, room)
  room_left: Size? = if room is some(most) { most - first.size } else { none }
  first + plan(below, missing, page_size, max_hole, room_left)
}

// Whether `a` comes before `b`, going upward from `turn` and then starting again from the lowest.
pub spec fn comes_before(turn: Int, a: Int, b: Int) -> Bool {
  if (a < turn) == (b < turn) { a < b } else { b < turn }
}

spec fn is_left_out(pages: [Span], view: SpanSet, missing: SpanSet, position: Int) -> Bool {
  view.covers(position) and missing.covers(position) and not any_covers(pages, position)
}

// What `plan` claims, for the order that begins at `turn`.
spec fn is_plan(
  pages: [Span],
  turn: Int,
  view: SpanSet,
  missing: SpanSet,
  page_size: Int,
  max_hole: Int,
  room: Size?,
) -> Bool {
  are_separate_pages(pages, page_size)
    and pages.size <= (room else pages.size)
    and (every page in pages {
      view.covers(page.start) and view.covers(page.end - 1) and not (page.start < turn < page.end)
    })
    and (every p: Int {
      if any_covers(pages, p) { missing.covers(p) and is_in_or_between(view, max_hole, p) }
    })
    and (every j in 0..pages.size {
      every i in 0..j { comes_before(turn, pages[i].end - 1, pages[j].start) }
    })
    and (every at in 1..pages.size {
      ends_before(pages[at - 1], pages[at].start, turn, missing, page_size, max_hole)
    })
    and every p: Int {
      if is_left_out(pages, view, missing, p) {
        pages.size == room
          and if pages.last() is some(last) {
            ends_before(last, p, turn, missing, page_size, max_hole)
          }
      }
    }
}

// Whether a page comes before `next`, and has to end before it.
spec fn ends_before(
  page: Span,
  next: Int,
  turn: Int,
  missing: SpanSet,
  page_size: Int,
  max_hole: Int,
) -> Bool {
  comes_before(turn, page.end - 1, next)
    and (next < turn <= page.start or stops_short(page, next, missing, page_size, max_hole))
}

// Returns pages that cover all that's both in view and missing, in order. A page also crosses holes
// of up to `max_hole` positions that are missing but out of view, where that joins two ranges.
//
// If there's only `room` for so many pages, it returns the first ones, and never makes the others.
fn plan(
  view: SpanSet,
  missing: SpanSet,
  page_size: PageSize,
  max_hole: Size,
  room: Size?,
) -> List<Span> {
  claim are_pages(result, page_size) and result.size <= (room else result.size)
  claim every p: Int {
    if any_covers(result, p) { missing.covers(p) }
  }

  claim every p: Int {
    if view.covers(p) and missing.covers(p) and not any_covers(result, p) {
      result.size == room
        and if result.last() is some(last) { stops_short(last, p, missing, page_size, max_hole) }
    }
  }

  claim every page in result { view.covers(page.start) and view.covers(page.end - 1) }
  claim every p: Int {
    if any_covers(result, p) { is_in_or_between(view, max_hole, p) }
  }

  claim are_joined(result, missing, page_size, max_hole)

  wanted = view.intersection(missing)
  var pages = List<Span>()
  for at, span in wanted.spans {
    // The pages so far ask only for what's missing.
    invariant every p: Int {
      if any_covers(pages, p) { missing.covers(p) }
    }

    invariant every p: Int {
      if any_covers(wanted.spans[..at], p) { any_covers(pages, p) }
    }

    // The pages so far leave the view only to cross a small hole, and cross each one that they can.
    invariant every page in pages { view.covers(page.start) and view.covers(page.end - 1) }

    // So what they have that's out of view is in such a hole.
    invariant every p: Int {
      if any_covers(pages, p) { is_in_or_between(view, max_hole, p) }
    }

    // No two of them could be joined.
    invariant are_joined(pages, missing, page_size, max_hole)

    // All of this span is in view.
    prove every p in span.start..span.end { view.covers(p) }
    var start = span.start
    if pages.last() is some(last) and span.start - last.start < page_size {
      hole = Span(last.end, span.start)
      if hole.size() <= max_hole and missing.has_all(hole) {
        // The hole lies between two positions that are in view.
        prove view.covers(last.end - 1) and view.covers(span.start)

        // So the joined page leaves the view only for small holes too.
        prove every p in last.start..span.end { is_in_or_between(view, max_hole, p) }
        start = last.start
        pages.pop()
      }
    }

    spec first = pages.size
    reached = add_pages(edit pages, Span(start, span.end), page_size, room)

    // The first page reaches over the hole, so no page starts or ends in it.
    prove every page in pages[first..] {
      (page.start == start or span.has(page.start)) and span.has(page.end - 1)
    }

    // Being out of room isn't enough to stop, since the last page may yet reach the next span.
    if reached < span.end { break }
  }

  pages
}

// Whether a position is in view, or in a hole of at most `max_hole` between two that are.
pub spec fn is_in_or_between(view: SpanSet, max_hole: Int, position: Int) -> Bool {
  view.covers(position) or any left in position - max_hole..position {
    view.covers(left) and any right in position + 1..=left + max_hole + 1 { view.covers(right) }
  }
}

// Whether each page goes as far toward the next as it can.
pub spec fn are_joined(pages: [Span], missing: SpanSet, page_size: Int, max_hole: Int) -> Bool {
  every at in 1..pages.size {
    stops_short(pages[at - 1], pages[at].start, missing, page_size, max_hole)
  }
}

// Whether a page has to end before `next`, which is out of its reach, or beyond a hole that's too
// large or isn't all missing.
spec fn stops_short(
  page: Span,
  next: Int,
  missing: SpanSet,
  page_size: Int,
  max_hole: Int,
) -> Bool {
  next - page.start >= page_size
    or next - page.end > max_hole
    or any p in page.end..next { not missing.covers(p) }
}

// Whether the spans are in order and don't overlap, and each has from 1 to `page_size` positions.
pub spec fn are_pages(spans: [Span], page_size: Int) -> Bool {
  (every span in spans { 1 <= span.end - span.start <= page_size }) and every j in 0..spans.size {
    every i in 0..j { spans[i].end <= spans[j].start }
  }
}

// The same, but in any order.
pub spec fn are_separate_pages(spans: [Span], page_size: Int) -> Bool {
  (every span in spans { 1 <= span.end - span.start <= page_size }) and every j in 0..spans.size {
    every i in 0..j {
      spans[i].end <= spans[j].start or spans[j].end <= spans[i].start
    }
  }
}

// Cuts a span into pages while there's room, and returns how far it got.
fn add_pages(edit pages: List<Span>, span: Span, page_size: PageSize, room: Size?) -> Size {
  proved require are_pages(pages, page_size), every page in pages { page.end <= span.start }
  proved require pages.size <= (room else pages.size)

  claim are_pages(pages, page_size) and every page in pages { page.end <= result }
  claim pages.size <= (room else pages.size)
  claim span.start <= result <= span.end and (result == span.end or pages.size == room)
  claim every p: Int {
    any_covers(pages, p) == (any_covers(old pages, p) or span.start <= p < result)
  }

  spec first = old pages.size
  claim result
    == if pages.size == first {
      span.start
    } else {
      min(pages[pages.size - 1].start + page_size, span.end)
    }

  claim pages.size >= first and pages[..first] == old pages
  claim every at in first..pages.size {
    pages[at].start == if at == first { span.start } else { pages[at - 1].start + page_size }
  }

  claim every page in pages[first..] {
    (page.start == span.start or page.start >= span.start + page_size)
      and (page.end == span.end or page.end == page.start + page_size)
  }

  var start = span.start
  while start < span.end and pages.size != room {
    decreases span.end - start

    page = Span(start, min(start + page_size, span.end))
    pages.push(page)
    start = page.end
  }

  start
}

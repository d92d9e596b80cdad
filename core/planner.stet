// Chooses the ranges to request for what's in view.

import ./spans { Span, SpanSet, any_covers, are_apart }

pub type PageSize = Size where it >= 1

// Returns pages that cover all that's both in view and missing, going upward from `turn` and then
// starting again from the lowest. A page also crosses holes of up to `max_hole` positions that are
// missing but out of view, where that joins two ranges.
//
// If there's only `room` for so many pages, it returns the first ones, and never makes the others.
// It moves `turn` to the first position that it leaves out, or to 0 if it leaves out none.
pub fn plan(
  edit turn: Size,
  view: SpanSet,
  missing: SpanSet,
  page_size: PageSize,
  max_hole: Size,
  room: Size?,
) -> List<Span> {
  // The pages are in turn, and there's room for them.
  claim are_separate_pages(result, page_size) and are_in_turn(result, old turn)
  claim result.size <= (room else result.size)

  // Each has only missing positions, starts and ends in view, and leaves it only for a small hole.
  claim every page in result { view.covers(page.start) and view.covers(page.end - 1) }
  claim every p: Int {
    if any_covers(result, p) { missing.covers(p) and is_in_or_between(view, max_hole, p) }
  }

  // Each goes as far toward the next as it can.
  claim every at in 1..result.size {
    stops_short(result[at - 1], result[at].start, old turn, missing, page_size, max_hole)
  }

  // A position is left out only for lack of room, and the last page couldn't have reached it.
  claim every p: Int {
    if is_left_out(result, view, missing, p) {
      result.size == room
        and if result.last() is some(last) {
          stops_short(last, p, old turn, missing, page_size, max_hole)
        }
    }
  }

  // The first of those has the next turn.
  claim turn == 0 or is_left_out(result, view, missing, turn)
  claim every p: Int {
    if is_left_out(result, view, missing, p) {
      is_left_out(result, view, missing, turn) and not comes_before(old turn, p, turn)
    }
  }

  first = replace(edit turn, 0)
  wanted = spans_in_turn(view.intersection(missing), first)
  var pages = List<Span>()
  for at, span in wanted {
    // The pages so far cover the spans before this one, and end where the last of those does.
    invariant turn == 0 and pages.size <= (room else pages.size)
    invariant every p: Int {
      if any_covers(wanted[..at], p) { any_covers(pages, p) }
    }

    invariant if pages.last() is some(last) {
      at > 0 and last.end == wanted[at - 1].end
    } else {
      at == 0
    }

    // They're in turn.
    invariant are_pages(pages, page_size) and are_in_turn(pages, first)

    // They start and end in view.
    invariant every page in pages { view.covers(page.start) and view.covers(page.end - 1) }

    // They ask only for what's missing, and leave the view only to cross a small hole.
    invariant every p: Int {
      if any_covers(pages, p) { missing.covers(p) and is_in_or_between(view, max_hole, p) }
    }

    // No two of them could be joined.
    invariant every i in 1..pages.size {
      stops_short(pages[i - 1], pages[i].start, first, missing, page_size, max_hole)
    }

    // All of this span is in view and missing.
    prove every p in span.start..span.end { view.covers(p) and missing.covers(p) }

    // The last page is cut again along with this span, if it can reach over the hole between them.
    var start = span.start
    if pages.last() is some(last) and last.end < span.start < last.start + page_size {
      hole = Span(last.end, span.start)
      if hole.size() <= max_hole and missing.has_all(hole) {
        // The hole lies between two positions that are in view.
        prove view.covers(last.end - 1) and view.covers(span.start)

        // So the joined page leaves the view only for small holes too.
        prove every p in last.start..span.end { is_in_or_between(view, max_hole, p) }
        start = last.start
        pages.pop()
      }
    }

    spec added = pages.size
    reached = add_pages(edit pages, Span(start, span.end), page_size, room, proof_only(first))

    // The first page reaches over the hole, so no page starts or ends in it.
    prove every page in pages[added..] {
      (page.start == start or span.has(page.start)) and span.has(page.end - 1)
    }

    // Being out of room isn't enough to stop, since the last page may yet reach the next span.
    if reached < span.end {
      turn = reached
      break
    }
  }

  pages
}

// Returns a set's spans from `turn` upward, and then from the lowest. One that lies across `turn`
// is cut there.
fn spans_in_turn(take set: SpanSet, turn: Size) -> List<Span> {
  claim every p: Int { any_covers(result, p) == (old set).covers(p) }
  claim are_in_turn(result, turn) and every span in result { span.start < span.end }

  // Two spans touch only where the set is cut.
  claim every at in 1..result.size { result[at - 1].end != result[at].start }

  // This is the usual case, and the set needn't be split for it.
  if turn == 0 { return set.spans }

  at = set.spans.partition_point(span => span.end <= turn)
  var below = set.spans
  var above = below.split_off(at)
  if above.first() is some(across) and across.start < turn {
    below.push(Span(across.start, turn))
    above[0] = Span(turn, across.end)
  }

  // The two lists have just the set's positions.
  prove every p: Int {
    (any_covers(below, p) or any_covers(above, p)) == (old set).covers(p)
  }

  // One ends by `turn`.
  prove are_apart(below) and every span in below { span.end <= turn }

  // The other begins no sooner.
  prove are_apart(above) and every span in above { turn <= span.start }
  above + below
}

// Cuts a span into pages while there's room, and returns how far it got.
fn add_pages(
  edit pages: List<Span>,
  span: Span,
  page_size: PageSize,
  room: Size?,
  turn: ProofOnly<Size>,
) -> Size {
  proved require are_pages(pages, page_size), are_in_turn(pages, turn)
  proved require not (span.start < turn < span.end)
  proved require every page in pages { comes_before(turn, page.end - 1, span.start) }
  proved require pages.size <= (room else pages.size)

  spec first = old pages.size

  // The new pages cover the span up to the result, which is its end unless there's no more room.
  claim are_pages(pages, page_size) and are_in_turn(pages, turn)
  claim pages.size <= (room else pages.size)
  claim span.start <= result <= span.end and (result == span.end or pages.size == room)
  claim every p: Int {
    any_covers(pages, p) == (any_covers(old pages, p) or span.start <= p < result)
  }

  // They follow the old ones, and each is whole unless it's at the span's end.
  claim pages.size >= first and pages[..first] == old pages
  claim every at in first..pages.size {
    pages[at].start == if at == first { span.start } else { pages[at - 1].start + page_size }
  }

  claim every page in pages[first..] {
    (page.start == span.start or page.start >= span.start + page_size)
      and page.end == min(page.start + page_size, span.end)
      and page.end <= result
  }

  claim result == if pages.size == first { span.start } else { pages[pages.size - 1].end }

  var start = span.start
  while start < span.end and pages.size != room {
    decreases span.end - start

    page = Span(start, min(start + page_size, span.end))
    pages.push(page)
    start = page.end
  }

  start
}

// The rest of this file has the terms that the claims above use. None of it runs.

// Whether each span has from 1 to `page_size` positions.
spec fn are_pages(spans: [Span], page_size: Int) -> Bool {
  every span in spans { 1 <= span.end - span.start <= page_size }
}

// Whether the spans are pages, and no two overlap.
pub spec fn are_separate_pages(spans: [Span], page_size: Int) -> Bool {
  are_pages(spans, page_size) and every j in 0..spans.size {
    every i in 0..j {
      spans[i].end <= spans[j].start or spans[j].end <= spans[i].start
    }
  }
}

// Whether `a` comes before `b`, going upward from `turn` and then starting again from the lowest.
pub spec fn comes_before(turn: Int, a: Int, b: Int) -> Bool {
  if (a < turn) == (b < turn) { a < b } else { b < turn }
}

// Whether the spans are in that order, and none crosses `turn`.
spec fn are_in_turn(spans: [Span], turn: Int) -> Bool {
  (every span in spans { not (span.start < turn < span.end) }) and every j in 0..spans.size {
    every i in 0..j { comes_before(turn, spans[i].end - 1, spans[j].start) }
  }
}

// Whether a position is in view, or in a hole of at most `max_hole` between two that are.
pub spec fn is_in_or_between(view: SpanSet, max_hole: Int, position: Int) -> Bool {
  view.covers(position) or any left in position - max_hole..position {
    view.covers(left) and any right in position + 1..=left + max_hole + 1 { view.covers(right) }
  }
}

// Whether a page comes before `next`, and can't be made to reach it. That's so if `next` is where
// the order starts again, is too far for one page, or is beyond a hole that's too large or isn't
// all missing.
spec fn stops_short(
  page: Span,
  next: Int,
  turn: Int,
  missing: SpanSet,
  page_size: Int,
  max_hole: Int,
) -> Bool {
  comes_before(turn, page.end - 1, next)
    and (next < turn <= page.start
      or next - page.start >= page_size
      or next - page.end > max_hole
      or any p in page.end..next { not missing.covers(p) })
}

// Whether a position is in view and missing, and no page has it.
spec fn is_left_out(pages: [Span], view: SpanSet, missing: SpanSet, position: Int) -> Bool {
  view.covers(position) and missing.covers(position) and not any_covers(pages, position)
}

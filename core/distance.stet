// Which positions are within some distance of the view, and which are beyond it. A position next to
// the view is at distance 1.

import ./spans { Span, SpanSet, any_covers, max_length }

// Returns the positions of a set that are in view or within `distance` of it.
pub fn near(set: SpanSet, view: SpanSet, distance: Size) -> SpanSet {
  claim every p: Int {
    result.covers(p) == (set.covers(p) and is_within(view, distance, p))
  }

  claim result.count() == count_within(set, view, distance)

  widened = view.spans.map(span => {
    Span(max(span.start - distance, 0), min(span.end + distance, max_length))
  })

  set.intersection(SpanSet.of(widened))
}

// Returns the gaps between the ranges in view, and on each side of them, that have anything loaded.
pub fn gaps_with_items(loaded: SpanSet, view: SpanSet) -> List<Span> {
  claim are_gaps_with_items(result, loaded, view)

  outside = view.complement()

  // If a gap overlapped a range in view, both would have the later start.
  prove every gap in outside.spans {
    every span in view.spans { span.end <= gap.start or gap.end <= span.start }
  } by {
    spec shared = max(gap.start, span.start)
    prove not (outside.covers(shared) and view.covers(shared))
  }

  var gaps = List<Span>(), next = 0
  for at, gap in outside.spans {
    invariant every p: Int {
      if loaded.covers(p) and any_covers(outside.spans[..at], p) { any_covers(gaps, p) }
    }

    invariant 0 <= next <= loaded.spans.size and every passed in loaded.spans[..next] {
      every later in outside.spans[at..] { passed.end <= later.start }
    }

    while next < loaded.spans.size and loaded.spans[next].end <= gap.start { next += 1 }
    if loaded.spans.get(next) is some(span) and span.start < gap.end { gaps.push(gap) }
  }

  gaps
}

// Returns the positions in some of the view's gaps that are farther than `distance` from it.
// It's inline because each step of the budget's search calls it.
pub inline fn beyond(view: ProofOnly<SpanSet>, gaps: [Span], distance: Size) -> SpanSet {
  proved require every gap in gaps { is_gap(view, gap) }

  claim every p: Int {
    result.covers(p) == (any_covers(gaps, p) and not is_within(view, distance, p))
  }

  var far = SpanSet()
  for gap in gaps {
    // A gap has the view on each side, except at the ends of the longest list.
    start = if gap.start == 0 { 0 } else { gap.start + distance }
    end = if gap.end == max_length { max_length } else { gap.end - distance }
    if start < end { far.add(Span(start, end)) }
  }

  far
}

// The rest of this file has the terms that the claims above use, and their lemmas. None of it runs.

pub spec fn is_within(view: SpanSet, distance: Int, position: Int) -> Bool {
  any span in view.spans { span.start - distance <= position < span.end + distance }
}

// Whether a span is out of view, and can't be made any longer.
spec fn is_gap(view: SpanSet, gap: Span) -> Bool {
  (gap.start == 0 or view.covers(gap.start - 1))
    and (gap.end == max_length or view.covers(gap.end))
    and every span in view.spans { span.end <= gap.start or gap.end <= span.start }
}

// Whether these are gaps in the view, and they have all that's loaded outside it.
pub spec fn are_gaps_with_items(gaps: [Span], loaded: SpanSet, view: SpanSet) -> Bool {
  (every gap in gaps { is_gap(view, gap) }) and every p: Int {
    if loaded.covers(p) and not view.covers(p) { any_covers(gaps, p) }
  }
}

pub spec fn count_within(loaded: SpanSet, view: SpanSet, distance: Int) -> Int {
  range_list(0, max_length).count(p => loaded.covers(p) and is_within(view, distance, p))
}

pub spec fn count_beyond(loaded: SpanSet, view: SpanSet, distance: Int) -> Int {
  range_list(0, max_length).count(p => loaded.covers(p) and not is_within(view, distance, p))
}

pub proof fn near_and_far_add_up(loaded: SpanSet, view: SpanSet, distance: Int, end: Int) {
  require end >= 0
  decreases end

  claim range_list(0, end).count(p => loaded.covers(p))
    == range_list(0, end).count(p => loaded.covers(p) and is_within(view, distance, p))
      + range_list(0, end).count(p => loaded.covers(p) and not is_within(view, distance, p))

  if end > 0 { near_and_far_add_up(loaded, view, distance, end - 1) }
}

pub proof fn wider_holds_more(loaded: SpanSet, view: SpanSet, narrow: Int, wide: Int) {
  about count_within(loaded, view, narrow), count_within(loaded, view, wide)
  claim if narrow <= wide {
    count_within(loaded, view, narrow) <= count_within(loaded, view, wide)
  }
}

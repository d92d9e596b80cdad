// Chooses which loaded positions to keep when there are too many.

import ./spans { Span, SpanSet, max_length }

// Returns the loaded positions within the greatest distance of the view that the budget allows.
// Those in view are kept even if they're over it.
pub fn to_keep(loaded: SpanSet, view: SpanSet, budget: Size) -> SpanSet {
  claim every p: Int {
    if result.covers(p) { loaded.covers(p) }
  }

  claim every p: Int {
    if loaded.covers(p) and view.covers(p) { result.covers(p) }
  }

  claim fits(result, view, budget)
  claim are_nearest(result, loaded, view)

  var reach: Size = 0, too_far: Size = max_length
  var kept = near(loaded, view, reach)
  if kept.size() > budget { return kept }

  while too_far - reach > 1 {
    // This is a binary search on the distance, and `kept` is the best answer so far.
    invariant kept.size() <= budget and every p: Int {
      kept.covers(p) == (loaded.covers(p) and is_within(view, reach, p))
    }

    decreases too_far - reach

    middle = (reach + too_far) / 2
    candidate = near(loaded, view, middle)
    if candidate.size() <= budget {
      reach = middle
      kept = candidate
    } else {
      too_far = middle
    }
  }

  kept
}

pub spec fn fits(loaded: SpanSet, view: SpanSet, budget: Int) -> Bool {
  loaded.size() <= budget or every p: Int {
    if loaded.covers(p) { view.covers(p) }
  }
}

// Whether no position that was dropped is nearer the view than one that was kept.
pub spec fn are_nearest(kept: SpanSet, loaded: SpanSet, view: SpanSet) -> Bool {
  every dropped: Int, stayed: Int, distance: Int {
    if loaded.covers(dropped) and not kept.covers(dropped) and kept.covers(stayed) {
      if is_within(view, distance, dropped) { is_within(view, distance, stayed) }
    }
  }
}

spec fn is_within(view: SpanSet, distance: Int, position: Int) -> Bool {
  any span in view.spans { span.start - distance <= position < span.end + distance }
}

fn near(loaded: SpanSet, view: SpanSet, distance: Size) -> SpanSet {
  claim every p: Int {
    result.covers(p) == (loaded.covers(p) and is_within(view, distance, p))
  }

  widened = view.spans.map(span => {
    Span(max(span.start - distance, 0), min(span.end + distance, max_length))
  })

  loaded.intersection(SpanSet.of(widened))
}

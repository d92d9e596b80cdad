// Chooses which loaded positions to keep when there are too many, and how far ahead there's room to
// load.

import ./spans { Span, SpanSet, max_length }
import ./stretches { Stretches }

// Returns the loaded positions within the greatest distance of the view that the budget allows.
// Those in view are kept even if they're over it.
pub fn to_keep(loaded: SpanSet, view: SpanSet, budget: Size) -> SpanSet {
  claim every p: Int {
    if result.covers(p) { loaded.covers(p) }
  }

  claim every p: Int {
    if loaded.covers(p) and view.covers(p) { result.covers(p) }
  }

  claim fits(result, view, budget)
  claim are_nearest(result, loaded, view)
  claim had_no_room(result, loaded, view, budget)

  var reach: Size = 0, too_far: Size = max_length
  var kept = near(loaded, view, reach)
  if kept.size() > budget { return kept }

  while too_far - reach > 1 {
    // This is a binary search on the distance, and `kept` is the best answer so far.
    invariant kept.count() <= budget and every p: Int {
      kept.covers(p) == (loaded.covers(p) and is_within(view, reach, p))
    }

    invariant too_far == max_length or count_within(loaded, view, too_far) > budget
    decreases too_far - reach

    middle = (reach + too_far) / 2
    candidate = near(loaded, view, middle)
    if candidate.size() <= budget {
      reach = middle
      kept = candidate
    } else {
      too_far = middle
    }
  }

  kept
}

// Returns the greatest distance, up to `look_ahead`, at which the view and all that's within that
// distance of it would fit in the budget, or 0 if there's none. Positions from `limit` on are past
// the end, and take no room.
pub fn margin(view: SpanSet, limit: Size, look_ahead: Size, budget: Size) -> Size {
  claim is_margin(result, view, limit, look_ahead, budget)

  if look_ahead == 0 { return 0 }

  possible = SpanSet.of([Span(0, limit)])
  if near(possible, view, look_ahead).size() <= budget { return look_ahead }

  var reach: Size = 0, too_far = look_ahead
  while too_far - reach > 1 {
    invariant reach == 0 or room_needed(view, limit, reach) <= budget
    invariant room_needed(view, limit, too_far) > budget
    decreases too_far - reach

    middle = (reach + too_far) / 2
    if near(possible, view, middle).size() <= budget { reach = middle } else { too_far = middle }
  }

  reach
}

pub spec fn is_margin(
  distance: Int,
  view: SpanSet,
  limit: Int,
  look_ahead: Int,
  budget: Int,
) -> Bool {
  distance <= look_ahead
    and (distance == 0 or room_needed(view, limit, distance) <= budget)
    and every wider in distance + 1..=look_ahead { room_needed(view, limit, wider) > budget }
}

// The number of positions before `limit` that are in view or within `distance` of it.
spec fn room_needed(view: SpanSet, limit: Int, distance: Int) -> Int {
  range_list(0, max_length).count(p => p < limit and is_within(view, distance, p))
}

// Whether `kept` has just those items of `all` that the budget has room for.
pub spec fn is_trimmed<T: Owned>(
  kept: Stretches<T>,
  all: Stretches<T>,
  view: SpanSet,
  budget: Int,
) -> Bool {
  fits(kept.positions, view, budget)
    and are_nearest(kept.positions, all.positions, view)
    and had_no_room(kept.positions, all.positions, view, budget)
    and every p: Int {
      identical(kept.item(p), all.item(p))
        or (kept.item(p) is none and not view.covers(p) and all.positions.count() > budget)
    }
}

// Whether `kept` has each item of `all` that's within any margin that the budget has room for.
pub spec fn keeps_margin<T: Owned>(
  kept: Stretches<T>,
  all: Stretches<T>,
  view: SpanSet,
  limit: Int,
  budget: Int,
) -> Bool {
  opaque

  every distance: Int, p: Int {
    if is_within(view, distance, p)
        and (distance == 0 or room_needed(view, limit, distance) <= budget) {
      identical(kept.item(p), all.item(p))
    }
  }
}

// What's loaded within a margin needs no more room than the whole of it, so it's never dropped.
pub proof fn margin_is_kept<T: Owned>(
  kept: Stretches<T>,
  all: Stretches<T>,
  view: SpanSet,
  limit: Int,
  budget: Int,
) {
  require is_trimmed(kept, all, view, budget), all.ends_by(limit)

  claim keeps_margin(kept, all, view, limit, budget)

  prove every distance: Int {
    count_within(all.positions, view, distance) <= room_needed(view, limit, distance)
  }
}

pub spec fn fits(loaded: SpanSet, view: SpanSet, budget: Int) -> Bool {
  loaded.count() <= budget or every p: Int {
    if loaded.covers(p) { view.covers(p) }
  }
}

// Whether no position that was dropped is nearer the view than one that was kept.
pub spec fn are_nearest(kept: SpanSet, loaded: SpanSet, view: SpanSet) -> Bool {
  every dropped: Int, stayed: Int, distance: Int {
    if loaded.covers(dropped) and not kept.covers(dropped) and kept.covers(stayed) {
      if is_within(view, distance, dropped) { is_within(view, distance, stayed) }
    }
  }
}

// Whether each position that was dropped would have been over budget, along with those that are
// at least as near the view.
pub spec fn had_no_room(kept: SpanSet, loaded: SpanSet, view: SpanSet, budget: Int) -> Bool {
  every dropped: Int, distance: Int {
    if loaded.covers(dropped) and not kept.covers(dropped) and is_within(view, distance, dropped) {
      count_within(loaded, view, distance) > budget
    }
  }
}

spec fn count_within(loaded: SpanSet, view: SpanSet, distance: Int) -> Int {
  range_list(0, max_length).count(p => loaded.covers(p) and is_within(view, distance, p))
}

proof fn wider_holds_more(loaded: SpanSet, view: SpanSet, narrow: Int, wide: Int) {
  about count_within(loaded, view, narrow), count_within(loaded, view, wide)
  claim if narrow <= wide {
    count_within(loaded, view, narrow) <= count_within(loaded, view, wide)
  }
}

pub spec fn is_within(view: SpanSet, distance: Int, position: Int) -> Bool {
  any span in view.spans { span.start - distance <= position < span.end + distance }
}

// Returns the positions of a set that are in view or within `distance` of it.
pub fn near(set: SpanSet, view: SpanSet, distance: Size) -> SpanSet {
  claim every p: Int {
    result.covers(p) == (set.covers(p) and is_within(view, distance, p))
  }

  claim result.count() == count_within(set, view, distance)

  widened = view.spans.map(span => {
    Span(max(span.start - distance, 0), min(span.end + distance, max_length))
  })

  set.intersection(SpanSet.of(widened))
}

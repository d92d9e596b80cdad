// Chooses which loaded positions to drop when there are too many, and how far ahead there's room to
// load.

import ./spans { Span, SpanSet, any_covers, max_length }
import ./stretches { Stretches }

// Returns the loaded positions beyond the greatest distance of the view that the budget allows.
// Those in view are kept even if they're over it.
pub fn to_drop(loaded: SpanSet, view: SpanSet, budget: Size) -> SpanSet {
  proved require view.spans.size > 0

  claim every p: Int {
    if result.covers(p) { loaded.covers(p) and not view.covers(p) }
  }

  claim every kept: SpanSet {
    if kept.is_without(loaded, result) {
      fits(kept, view, budget)
        and are_nearest(kept, loaded, view)
        and had_no_room(kept, loaded, view, budget)
    }
  }

  // A full list comes here whenever items arrive. So no step of the search passes over all the
  // stretches, or over ranges in view that have none of them nearby.
  excess = Size.of(loaded.size() - budget) else return SpanSet()
  gaps = gaps_with_items(loaded, view)
  var reach: Size = 0, too_far: Size = max_length
  while too_far - reach > 1 {
    // This is a binary search on the distance, and `reach` is the best answer so far.
    invariant reach == 0 or count_within(loaded, view, reach) <= budget
    invariant too_far == max_length or count_within(loaded, view, too_far) > budget
    decreases too_far - reach

    middle = (reach + too_far) / 2
    found = loaded.intersection_by_search(beyond(proof_only(view), gaps, middle), enough: excess)

    // Either that's enough to drop, or it's all that there is beyond this distance.
    proof near_and_far_add_up(loaded, view, middle, max_length)
    prove found.count() <= count_beyond(loaded, view, middle)
    prove found.count() >= found.spans.size by { prove found.size() == found.count() }
    prove if found.count() < excess {
      every p: Int {
        found.covers(p) == (loaded.covers(p) and not is_within(view, middle, p))
      }
    }

    prove found.count() >= excess or found.count() == count_beyond(loaded, view, middle)
    if found.size() >= excess { reach = middle } else { too_far = middle }
  }

  dropped = loaded.intersection_by_search(beyond(proof_only(view), gaps, reach))
  prove every p: Int {
    dropped.covers(p) == (loaded.covers(p) and not is_within(view, reach, p))
  }

  // What stays is just what's within `reach`.
  prove every kept: SpanSet {
    if kept.is_without(loaded, dropped) {
      kept.count() == count_within(loaded, view, reach) and every p: Int {
        kept.covers(p) == (loaded.covers(p) and is_within(view, reach, p))
      }
    }
  }

  dropped
}

// Returns the positions in some of the view's gaps that are farther than `distance` from it.
fn beyond(view: ProofOnly<SpanSet>, gaps: [Span], distance: Size) -> SpanSet {
  proved require every gap in gaps { is_gap(view, gap) }

  claim every p: Int {
    result.covers(p) == (any_covers(gaps, p) and not is_within(view, distance, p))
  }

  var far = SpanSet()
  for gap in gaps {
    // A gap has the view on each side, except at the ends of the longest list.
    start = if gap.start == 0 { 0 } else { gap.start + distance }
    end = if gap.end == max_length { max_length } else { gap.end - distance }
    if start < end { far.add(Span(start, end)) }
  }

  far
}

// Whether a span is out of view, and can't be made any longer.
spec fn is_gap(view: SpanSet, gap: Span) -> Bool {
  (gap.start == 0 or view.covers(gap.start - 1))
    and (gap.end == max_length or view.covers(gap.end))
    and every span in view.spans { span.end <= gap.start or gap.end <= span.start }
}

// Returns the gaps between the ranges in view, and on each side of them, that have anything loaded.
fn gaps_with_items(loaded: SpanSet, view: SpanSet) -> List<Span> {
  claim every gap in result { is_gap(view, gap) }
  claim every p: Int {
    if loaded.covers(p) and not view.covers(p) { any_covers(result, p) }
  }

  outside = view.complement()

  // If a gap overlapped a range in view, both would have the later start.
  prove every gap in outside.spans {
    every span in view.spans { span.end <= gap.start or gap.end <= span.start }
  } by {
    spec shared = max(gap.start, span.start)
    prove not (outside.covers(shared) and view.covers(shared))
  }

  var gaps = List<Span>(), next = 0
  for at, gap in outside.spans {
    invariant every p: Int {
      if loaded.covers(p) and any_covers(outside.spans[..at], p) { any_covers(gaps, p) }
    }

    invariant 0 <= next <= loaded.spans.size and every passed in loaded.spans[..next] {
      every later in outside.spans[at..] { passed.end <= later.start }
    }

    while next < loaded.spans.size and loaded.spans[next].end <= gap.start { next += 1 }
    if loaded.spans.get(next) is some(span) and span.start < gap.end { gaps.push(gap) }
  }

  gaps
}

// Returns the greatest distance, up to `look_ahead`, at which the view and all that's within that
// distance of it would fit in the budget, or 0 if there's none. Positions from `limit` on are past
// the end, and take no room.
pub fn margin(view: SpanSet, limit: Size, look_ahead: Size, budget: Size) -> Size {
  claim is_margin(result, view, limit, look_ahead, budget)

  if look_ahead == 0 { return 0 }

  possible = SpanSet.of([Span(0, limit)])
  if near(possible, view, look_ahead).size() <= budget { return look_ahead }

  var reach: Size = 0, too_far = look_ahead
  while too_far - reach > 1 {
    invariant reach == 0 or room_needed(view, limit, reach) <= budget
    invariant room_needed(view, limit, too_far) > budget
    decreases too_far - reach

    middle = (reach + too_far) / 2
    if near(possible, view, middle).size() <= budget { reach = middle } else { too_far = middle }
  }

  reach
}

pub spec fn is_margin(
  distance: Int,
  view: SpanSet,
  limit: Int,
  look_ahead: Int,
  budget: Int,
) -> Bool {
  distance <= look_ahead
    and (distance == 0 or room_needed(view, limit, distance) <= budget)
    and every wider in distance + 1..=look_ahead { room_needed(view, limit, wider) > budget }
}

// The number of positions before `limit` that are in view or within `distance` of it.
spec fn room_needed(view: SpanSet, limit: Int, distance: Int) -> Int {
  range_list(0, max_length).count(p => p < limit and is_within(view, distance, p))
}

// Whether `kept` has just those items of `all` that the budget has room for.
pub spec fn is_trimmed<T: Owned>(
  kept: Stretches<T>,
  all: Stretches<T>,
  view: SpanSet,
  budget: Int,
) -> Bool {
  fits(kept.positions, view, budget)
    and are_nearest(kept.positions, all.positions, view)
    and had_no_room(kept.positions, all.positions, view, budget)
    and every p: Int {
      identical(kept.item(p), all.item(p))
        or (kept.item(p) is none and not view.covers(p) and all.positions.count() > budget)
    }
}

// Whether `kept` has each item of `all` that's within any margin that the budget has room for.
pub spec fn keeps_margin<T: Owned>(
  kept: Stretches<T>,
  all: Stretches<T>,
  view: SpanSet,
  limit: Int,
  budget: Int,
) -> Bool {
  opaque

  every distance: Int, p: Int {
    if is_within(view, distance, p)
        and (distance == 0 or room_needed(view, limit, distance) <= budget) {
      identical(kept.item(p), all.item(p))
    }
  }
}

// What's loaded within a margin needs no more room than the whole of it, so it's never dropped.
pub proof fn margin_is_kept<T: Owned>(
  kept: Stretches<T>,
  all: Stretches<T>,
  view: SpanSet,
  limit: Int,
  budget: Int,
) {
  require is_trimmed(kept, all, view, budget), all.ends_by(limit)

  claim keeps_margin(kept, all, view, limit, budget)

  prove every distance: Int {
    count_within(all.positions, view, distance) <= room_needed(view, limit, distance)
  }
}

pub spec fn fits(loaded: SpanSet, view: SpanSet, budget: Int) -> Bool {
  loaded.count() <= budget or every p: Int {
    if loaded.covers(p) { view.covers(p) }
  }
}

// Whether no position that was dropped is nearer the view than one that was kept.
pub spec fn are_nearest(kept: SpanSet, loaded: SpanSet, view: SpanSet) -> Bool {
  every dropped: Int, stayed: Int, distance: Int {
    if loaded.covers(dropped) and not kept.covers(dropped) and kept.covers(stayed) {
      if is_within(view, distance, dropped) { is_within(view, distance, stayed) }
    }
  }
}

// Whether each position that was dropped would have been over budget, along with those that are
// at least as near the view.
pub spec fn had_no_room(kept: SpanSet, loaded: SpanSet, view: SpanSet, budget: Int) -> Bool {
  every dropped: Int, distance: Int {
    if loaded.covers(dropped) and not kept.covers(dropped) and is_within(view, distance, dropped) {
      count_within(loaded, view, distance) > budget
    }
  }
}

spec fn count_within(loaded: SpanSet, view: SpanSet, distance: Int) -> Int {
  range_list(0, max_length).count(p => loaded.covers(p) and is_within(view, distance, p))
}

spec fn count_beyond(loaded: SpanSet, view: SpanSet, distance: Int) -> Int {
  range_list(0, max_length).count(p => loaded.covers(p) and not is_within(view, distance, p))
}

proof fn near_and_far_add_up(loaded: SpanSet, view: SpanSet, distance: Int, end: Int) {
  require end >= 0
  decreases end

  claim range_list(0, end).count(p => loaded.covers(p))
    == range_list(0, end).count(p => loaded.covers(p) and is_within(view, distance, p))
      + range_list(0, end).count(p => loaded.covers(p) and not is_within(view, distance, p))

  if end > 0 { near_and_far_add_up(loaded, view, distance, end - 1) }
}

proof fn wider_holds_more(loaded: SpanSet, view: SpanSet, narrow: Int, wide: Int) {
  about count_within(loaded, view, narrow), count_within(loaded, view, wide)
  claim if narrow <= wide {
    count_within(loaded, view, narrow) <= count_within(loaded, view, wide)
  }
}

pub spec fn is_within(view: SpanSet, distance: Int, position: Int) -> Bool {
  any span in view.spans { span.start - distance <= position < span.end + distance }
}

// Returns the positions of a set that are in view or within `distance` of it.
pub fn near(set: SpanSet, view: SpanSet, distance: Size) -> SpanSet {
  claim every p: Int {
    result.covers(p) == (set.covers(p) and is_within(view, distance, p))
  }

  claim result.count() == count_within(set, view, distance)

  widened = view.spans.map(span => {
    Span(max(span.start - distance, 0), min(span.end + distance, max_length))
  })

  set.intersection(SpanSet.of(widened))
}

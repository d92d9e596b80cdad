// The margin, which is how far from the view the budget has room to load ahead.

import ./budget { is_trimmed }
import ./distance { count_within, is_within, near }
import ./spans { Span, SpanSet, max_length }
import ./stretches { Stretches }

// Returns the greatest distance, up to `look_ahead`, at which the view and all that's within that
// distance of it would fit in the budget, or 0 if there's none. Positions from `limit` on are past
// the end, and take no room.
pub fn margin(view: SpanSet, limit: Size, look_ahead: Size, budget: Size) -> Size {
  claim is_margin(result, view, limit, look_ahead, budget)

  if look_ahead == 0 { return 0 }

  possible = SpanSet.of([Span(0, limit)])
  if near(possible, view, look_ahead).size() <= budget { return look_ahead }

  var reach: Size = 0, too_far = look_ahead
  while too_far - reach > 1 {
    invariant reach == 0 or room_needed(view, limit, reach) <= budget
    invariant room_needed(view, limit, too_far) > budget
    decreases too_far - reach

    middle = (reach + too_far) / 2
    if near(possible, view, middle).size() <= budget { reach = middle } else { too_far = middle }
  }

  reach
}

// The rest of this file has the terms for claims about the margin, and a lemma. None of it runs.

// Whether this is the greatest distance, up to `look_ahead`, that the budget has room for, or
// else 0.
pub spec fn is_margin(
  distance: Int,
  view: SpanSet,
  limit: Int,
  look_ahead: Int,
  budget: Int,
) -> Bool {
  distance <= look_ahead
    and (distance == 0 or room_needed(view, limit, distance) <= budget)
    and every wider in distance + 1..=look_ahead { room_needed(view, limit, wider) > budget }
}

// The number of positions before `limit` that are in view or within `distance` of it.
spec fn room_needed(view: SpanSet, limit: Int, distance: Int) -> Int {
  range_list(0, max_length).count(p => p < limit and is_within(view, distance, p))
}

// Whether `kept` has each item of `all` that's within any margin that the budget has room for.
pub spec fn keeps_margin<T: Owned>(
  kept: Stretches<T>,
  all: Stretches<T>,
  view: SpanSet,
  limit: Int,
  budget: Int,
) -> Bool {
  opaque

  every distance: Int, p: Int {
    if is_within(view, distance, p)
        and (distance == 0 or room_needed(view, limit, distance) <= budget) {
      identical(kept.item(p), all.item(p))
    }
  }
}

// What's loaded within a margin needs no more room than the whole of it, so it's never dropped.
pub proof fn margin_is_kept<T: Owned>(
  kept: Stretches<T>,
  all: Stretches<T>,
  view: SpanSet,
  limit: Int,
  budget: Int,
) {
  require is_trimmed(kept, all, view, budget), all.ends_by(limit)

  claim keeps_margin(kept, all, view, limit, budget)

  prove every distance: Int {
    count_within(all.positions, view, distance) <= room_needed(view, limit, distance)
  }
}

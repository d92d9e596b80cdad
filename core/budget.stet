// Chooses which loaded positions to drop when there are too many.

import ./distance {
  beyond, count_beyond, count_within, gaps_with_items, is_within, near_and_far_add_up,
}
import ./spans { SpanSet, max_length }
import ./stretches { Stretches }

// Returns the loaded positions beyond the greatest distance of the view that the budget allows.
// Those in view are kept even if they're over it.
pub fn to_drop(loaded: SpanSet, view: SpanSet, budget: Size) -> SpanSet {
  proved require view.spans.size > 0

  claim every p: Int {
    if result.covers(p) { loaded.covers(p) and not view.covers(p) }
  }

  claim every kept: SpanSet {
    if kept.is_without(loaded, result) {
      fits(kept, view, budget)
        and are_nearest(kept, loaded, view)
        and had_no_room(kept, loaded, view, budget)
    }
  }

  // A full list comes here whenever items arrive. So no step of the search passes over all the
  // stretches, or over ranges in view that have none of them nearby.
  excess = Size.of(loaded.size() - budget) else return SpanSet()
  gaps = gaps_with_items(loaded, view)
  var reach: Size = 0, too_far: Size = max_length
  while too_far - reach > 1 {
    // This is a binary search on the distance, and `reach` is the best answer so far.
    invariant reach == 0 or count_within(loaded, view, reach) <= budget
    invariant too_far == max_length or count_within(loaded, view, too_far) > budget
    decreases too_far - reach

    middle = (reach + too_far) / 2
    found = loaded.intersection_by_search(beyond(proof_only(view), gaps, middle), enough: excess)

    // Either that's enough to drop, or it's all that there is beyond this distance.
    proof near_and_far_add_up(loaded, view, middle, max_length)
    prove found.count() <= count_beyond(loaded, view, middle)
    prove found.count() >= found.spans.size by { prove found.size() == found.count() }
    prove if found.count() < excess {
      every p: Int {
        found.covers(p) == (loaded.covers(p) and not is_within(view, middle, p))
      }
    }

    prove found.count() >= excess or found.count() == count_beyond(loaded, view, middle)
    if found.size() >= excess { reach = middle } else { too_far = middle }
  }

  dropped = loaded.intersection_by_search(beyond(proof_only(view), gaps, reach))
  prove every p: Int {
    dropped.covers(p) == (loaded.covers(p) and not is_within(view, reach, p))
  }

  // What stays is just what's within `reach`.
  prove every kept: SpanSet {
    if kept.is_without(loaded, dropped) {
      kept.count() == count_within(loaded, view, reach) and every p: Int {
        kept.covers(p) == (loaded.covers(p) and is_within(view, reach, p))
      }
    }
  }

  dropped
}

// Whether `kept` has just those items of `all` that the budget has room for.
pub spec fn is_trimmed<T: Owned>(
  kept: Stretches<T>,
  all: Stretches<T>,
  view: SpanSet,
  budget: Int,
) -> Bool {
  fits(kept.positions, view, budget)
    and are_nearest(kept.positions, all.positions, view)
    and had_no_room(kept.positions, all.positions, view, budget)
    and every p: Int {
      identical(kept.item(p), all.item(p))
        or (kept.item(p) is none and not view.covers(p) and all.positions.count() > budget)
    }
}

pub spec fn fits(loaded: SpanSet, view: SpanSet, budget: Int) -> Bool {
  loaded.count() <= budget or every p: Int {
    if loaded.covers(p) { view.covers(p) }
  }
}

// Whether no position that was dropped is nearer the view than one that was kept.
pub spec fn are_nearest(kept: SpanSet, loaded: SpanSet, view: SpanSet) -> Bool {
  every dropped: Int, stayed: Int, distance: Int {
    if loaded.covers(dropped) and not kept.covers(dropped) and kept.covers(stayed) {
      if is_within(view, distance, dropped) { is_within(view, distance, stayed) }
    }
  }
}

// Whether each position that was dropped would have been over budget, along with those that are
// at least as near the view.
pub spec fn had_no_room(kept: SpanSet, loaded: SpanSet, view: SpanSet, budget: Int) -> Bool {
  every dropped: Int, distance: Int {
    if loaded.covers(dropped) and not kept.covers(dropped) and is_within(view, distance, dropped) {
      count_within(loaded, view, distance) > budget
    }
  }
}

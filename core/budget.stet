// The budget's rule, which says what to drop when too many items are loaded. What's farthest from
// view goes first, and nothing in view goes at all. Until there's a view, the highest go first.

import ./distance {
  are_gaps_with_items, beyond, count_beyond, count_within, gaps_with_items, is_within,
  near_and_far_add_up,
}
import ./spans { Span, SpanSet, any_covers, are_apart, count_below, max_length, sizes_add_up }
import ./stretches { Stretches }

// Drops the items that the budget has no room for.
pub fn trim<T: Owned>(edit loaded: Stretches<T>, view: SpanSet, budget: Size) {
  claim is_trimmed(loaded, old loaded, view, budget)

  dropped = to_drop(loaded.positions, view, budget)
  loaded.remove_all(dropped)
}

// Returns the loaded positions that the budget has no room for.
fn to_drop(loaded: SpanSet, view: SpanSet, budget: Size) -> SpanSet {
  // Nothing is dropped from the view, or from a list that's within its budget.
  claim every p: Int {
    if result.covers(p) {
      loaded.covers(p) and not view.covers(p) and loaded.count() > budget
    }
  }

  // What stays is just what the rule keeps.
  claim every kept: SpanSet {
    if kept.is_without(loaded, result) { are_kept(kept, loaded, view, budget) }
  }

  excess = loaded.size() - budget
  if excess <= 0 { return SpanSet() }
  if view.is_empty() { return after_lowest(loaded, budget) }

  gaps = gaps_with_items(loaded, view)
  reach = greatest_reach(loaded, proof_only(view), gaps, excess)
  dropped = loaded.intersection_by_search(beyond(proof_only(view), gaps, reach))

  // What stays is just what's within `reach`.
  prove every p: Int {
    dropped.covers(p) == (loaded.covers(p) and not is_within(view, reach, p))
  }

  dropped
}

// Returns the greatest distance from the view that has at least `excess` loaded positions beyond
// it, or 0 if there's none. This is a binary search, and `reach` is the best answer so far.
fn greatest_reach(loaded: SpanSet, view: ProofOnly<SpanSet>, gaps: [Span], excess: Size) -> Size {
  proved require are_gaps_with_items(gaps, loaded, view)

  spec budget = loaded.count() - excess

  // So that's the greatest distance whose items fit in the budget.
  claim result == 0 or count_within(loaded, view, result) <= budget
  claim result + 1 == max_length or count_within(loaded, view, result + 1) > budget

  var reach: Size = 0, too_far: Size = max_length
  while too_far - reach > 1 {
    // What's within `reach` fits in the budget, unless that's just the view.
    invariant reach == 0 or count_within(loaded, view, reach) <= budget

    // What's within `too_far` doesn't.
    invariant too_far == max_length or count_within(loaded, view, too_far) > budget
    decreases too_far - reach

    middle = (reach + too_far) / 2
    if has_beyond(loaded, view, gaps, middle, excess) { reach = middle } else { too_far = middle }
  }

  reach
}

// Returns whether at least `count` loaded positions are farther than `distance` from the view.
//
// A full list comes here whenever items arrive, and at each step of the search. So this doesn't
// pass over all the stretches, or over ranges in view that have none of them nearby.
fn has_beyond(
  loaded: SpanSet,
  view: ProofOnly<SpanSet>,
  gaps: [Span],
  distance: Size,
  count: Size,
) -> Bool {
  proved require are_gaps_with_items(gaps, loaded, view)

  claim result == (loaded.count() - count_within(loaded, view, distance) >= count)

  // `enough` is a number of spans, and not of positions. But no span is empty, so if the search
  // stops at `count` spans, it has found at least `count` positions.
  found = loaded.intersection_by_search(beyond(view, gaps, distance), enough: count)

  // This has to come before the steps, since a user's release doesn't know that `size` returns.
  found_count = found.size()

  // If the search didn't stop early, it has found all that's beyond this distance.
  prove if found_count < count {
    every p: Int {
      found.covers(p) == (loaded.covers(p) and not is_within(view, distance, p))
    }
  }

  // So it has found no more than there is, and either enough or all of it.
  proof near_and_far_add_up(loaded, view, distance, max_length)
  prove found_count <= count_beyond(loaded, view, distance)
  prove found_count >= count or found_count == count_beyond(loaded, view, distance)
  found_count >= count
}

// Returns all the loaded positions but the lowest `count`.
fn after_lowest(loaded: SpanSet, count: Size) -> SpanSet {
  claim every p: Int {
    if result.covers(p) { loaded.covers(p) }
  }

  claim every kept: SpanSet {
    if kept.is_without(loaded, result) { are_lowest(kept, loaded, count) }
  }

  var room = count
  proof sizes_add_up(loaded.spans, max_length)
  for at, span in loaded.spans {
    invariant count - room == loaded.spans[..at].sum(part => part.end - part.start)

    if room < span.size() {
      cut = span.start + room

      // Just `count` positions lie before the cut.
      proof count_up_to(loaded.spans, at, cut)
      prove every kept: SpanSet {
        if every p: Int { kept.covers(p) == (loaded.covers(p) and p < cut) } {
          kept.count() == count
        }
      } by {
        count_of_cut(kept.spans, loaded.spans, cut, max_length)
      }

      return loaded.intersection_by_search(SpanSet.of([Span(cut, max_length)]))
    }

    room -= span.size()
  }

  SpanSet()
}

// The rest of this file has the terms that the claims above use, and their lemmas. None of it runs.

// Whether `kept` has just those items of `all` that the budget has room for.
pub spec fn is_trimmed<T: Owned>(
  kept: Stretches<T>,
  all: Stretches<T>,
  view: SpanSet,
  budget: Int,
) -> Bool {
  are_kept(kept.positions, all.positions, view, budget) and every p: Int {
    identical(kept.item(p), all.item(p))
      or (kept.item(p) is none and not view.covers(p) and all.positions.count() > budget)
  }
}

// Whether these are the loaded positions that the budget's rule keeps.
spec fn are_kept(kept: SpanSet, loaded: SpanSet, view: SpanSet, budget: Int) -> Bool {
  fits(kept, view, budget)
    and if view.spans.size > 0 {
      are_nearest(kept, loaded, view) and had_no_room(kept, loaded, view, budget)
    } else {
      are_lowest(kept, loaded, budget)
    }
}

// Whether the positions are within the budget, or else all in view.
pub spec fn fits(loaded: SpanSet, view: SpanSet, budget: Int) -> Bool {
  loaded.count() <= budget or every p: Int {
    if loaded.covers(p) { view.covers(p) }
  }
}

// Whether no position that was dropped is nearer the view than one that was kept.
spec fn are_nearest(kept: SpanSet, loaded: SpanSet, view: SpanSet) -> Bool {
  every dropped: Int, stayed: Int, distance: Int {
    if loaded.covers(dropped) and not kept.covers(dropped) and kept.covers(stayed) {
      if is_within(view, distance, dropped) { is_within(view, distance, stayed) }
    }
  }
}

// Whether each position that was dropped would have been over budget, along with those that are
// at least as near the view.
spec fn had_no_room(kept: SpanSet, loaded: SpanSet, view: SpanSet, budget: Int) -> Bool {
  every dropped: Int, distance: Int {
    if loaded.covers(dropped) and not kept.covers(dropped) and is_within(view, distance, dropped) {
      count_within(loaded, view, distance) > budget
    }
  }
}

// Whether as many positions were kept as `count` allows, and only higher ones were dropped.
spec fn are_lowest(kept: SpanSet, loaded: SpanSet, count: Int) -> Bool {
  kept.count() == min(count, loaded.count())
    and (every p: Int {
      if kept.covers(p) { loaded.covers(p) }
    })
    and every dropped: Int, stayed: Int {
      if loaded.covers(dropped) and not kept.covers(dropped) and kept.covers(stayed) {
        stayed < dropped
      }
    }
}

proof fn count_up_to(spans: [Span], at: Int, cut: Int) {
  require are_apart(spans), 0 <= at < spans.size, spans[at].has(cut)

  claim count_below(spans, cut)
    == spans[..at].sum(span => span.end - span.start) + cut - spans[at].start

  sizes_add_up(spans, cut)

  // The spans before `at` count in full.
  prove spans[..at].sum(span => min(span.end, cut) - min(span.start, cut))
    == spans[..at].sum(span => span.end - span.start)

  // Those after it don't count at all.
  prove spans[at + 1..].sum(span => min(span.end, cut) - min(span.start, cut)) == 0
}

proof fn count_of_cut(lower: [Span], spans: [Span], cut: Int, end: Int) {
  require every p: Int { any_covers(lower, p) == (any_covers(spans, p) and p < cut) }
  require 0 <= cut, 0 <= end <= max_length
  decreases end

  claim count_below(lower, end) == count_below(spans, min(cut, end))

  if end > 0 { count_of_cut(lower, spans, cut, end - 1) }
}

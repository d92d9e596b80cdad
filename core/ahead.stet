// Chooses the ranges to request ahead of the view.

import sorted { SortedMap }
import ./distance { is_within, near }
import ./planner { PageSize, are_separate_pages }
import ./spans { Span, SpanSet, any_covers }

// A position's distance from the view, and then its negative, so that the nearest position sorts
// first, and the higher one on a tie.
type Rank = (Int, Int)

// The runs of missing positions that are out of view and within the margin, by the rank of the
// nearest position in each.
type Queue = SortedMap<Rank, Span>

// Adds pages to those for the view, while there's `room` and a position is due. One is due if it's
// missing, out of view and within half the margin. Each page begins at the nearest such position,
// and leads away from the view.
pub fn add_pages_ahead(
  edit pages: List<Span>,
  view: SpanSet,
  missing: SpanSet,
  margin: Size,
  page_size: PageSize,
  room: Size?,
) {
  proved require view.spans.size > 0, are_separate_pages(pages, page_size)
  proved require pages.size <= (room else pages.size)

  spec first = old pages.size
  claim terminates
  claim pages.size >= first and pages[..first] == old pages
  claim are_separate_pages(pages, page_size) and pages.size <= (room else pages.size)
  claim every at in first..pages.size {
    every p in pages[at].start..pages[at].end { is_ahead(view, missing, margin, p) }
  }

  claim every at in first..pages.size {
    is_next_ahead(pages[at], pages[..at], view, missing, margin, page_size)
  }

  claim pages.size == room or every p: Int {
    if is_ahead(view, missing, (margin + 1) / 2, p) { any_covers(pages, p) }
  }

  if margin == 0 or pages.size == room { return }

  var queue = Queue.new()
  runs = near(missing, view, margin).without(view).without(SpanSet.of(pages))
  for at, run in runs.spans {
    invariant every p: Int { holds(queue, p) == any_covers(runs.spans[..at], p) }

    enqueue(edit queue, view, run)
  }

  while pages.size != room {
    // The queue has just what's missing in the margin and isn't in a page yet.
    invariant is_ranked(queue, view) and every p: Int {
      holds(queue, p) == (is_ahead(view, missing, margin, p) and not any_covers(pages, p))
    }

    // So each page so far was the next in turn.
    invariant every at in first..pages.size {
      is_next_ahead(pages[at], pages[..at], view, missing, margin, page_size)
    }

    decreases count_held(queue)

    page = take_page(edit queue, view, (margin + 1) / 2, page_size) else return
    prove is_next_ahead(page, pages, view, missing, margin, page_size)

    // If two pages overlapped, both would have the later start.
    prove every other in pages {
      not (page.has(max(page.start, other.start)) and other.has(max(page.start, other.start)))
    }

    pages.push(page)
  }
}

// Whether a position is missing, and out of view but within `distance` of it.
pub spec fn is_ahead(view: SpanSet, missing: SpanSet, distance: Int, position: Int) -> Bool {
  missing.covers(position) and not view.covers(position) and is_within(view, distance, position)
}

// Whether a page begins at the first position that's still due after the `earlier` pages, and goes
// as far from there as it can.
pub spec fn is_next_ahead(
  page: Span,
  earlier: [Span],
  view: SpanSet,
  missing: SpanSet,
  margin: Int,
  page_size: Int,
) -> Bool {
  opaque

  any first: Int, distance: Int {
    is_within(view, distance, first)
      and distance <= (margin + 1) / 2
      and (first == page.start or first == page.end - 1)
      and every p: Int {
        if is_ahead(view, missing, margin, p) and not any_covers(earlier, p) {
          is_no_sooner(view, p, first, distance) and not could_take(page, first, p, page_size)
        }
      }
  }
}

// Whether `position` is farther from the view than `distance`, or as far and no higher than
// `first`.
spec fn is_no_sooner(view: SpanSet, position: Int, first: Int, distance: Int) -> Bool {
  not is_within(view, if position > first { distance } else { distance - 1 }, position)
}

// Whether a page that begins at `first` has room for `position`, which is the next beyond it.
spec fn could_take(page: Span, first: Int, position: Int, page_size: Int) -> Bool {
  page.end - page.start < page_size
    and ((first == page.start and position == page.end)
      or (first == page.end - 1 and position == page.start - 1))
}

// Takes the next page out of the queue, or returns none if no position in it is within `reach`.
fn take_page(edit queue: Queue, view: SpanSet, reach: Size, page_size: PageSize) -> Span? {
  proved require view.spans.size > 0, is_ranked(queue, view)

  claim if result is some(page) {
    1 <= page.end - page.start <= page_size
      and is_ranked(queue, view)
      and count_held(queue) < count_held(old queue)
      and (every p in page.start..page.end { holds(old queue, p) })
      and every p: Int { holds(queue, p) == (holds(old queue, p) and not page.has(p)) }
  } else {
    every p: Int {
      if holds(old queue, p) { not is_within(view, reach, p) }
    }
  }

  claim if result is some(page) {
    any first: Int, distance: Int {
      is_within(view, distance, first)
        and distance <= reach
        and (first == page.start or first == page.end - 1)
        and every p: Int {
          if holds(old queue, p) {
            is_no_sooner(view, p, first, distance) and not could_take(page, first, p, page_size)
          }
        }
    }
  }

  next = try queue.pop_first()
  run = next.value
  distance = next.key.0
  prove (old queue).get(next.key) == run
  prove every rank: Rank {
    queue.get(rank) == if rank == next.key { none } else { (old queue).get(rank) }
  }

  // The first run's rank is the lowest, so no position in the queue comes before its nearer end.
  first = -next.key.1
  prove every p: Int {
    if holds(old queue, p) { is_no_sooner(view, p, first, distance) }
  }

  prove every p: Int { holds(queue, p) == (holds(old queue, p) and not run.has(p)) }

  // Runs don't touch, so a page that takes all of one can go no further.
  prove not holds(old queue, run.start - 1) and not holds(old queue, run.end)
  if distance > reach { return none }

  size = min(run.size(), page_size)
  if first == run.start {
    enqueue(edit queue, view, Span(run.start + size, run.end))
    Span(run.start, run.start + size)
  } else {
    enqueue(edit queue, view, Span(run.start, run.end - size))
    Span(run.end - size, run.end)
  }
}

// Files a run under the rank of its nearer end, unless it's empty.
fn enqueue(edit queue: Queue, view: SpanSet, run: Span) {
  proved require view.spans.size > 0, is_ranked(queue, view)
  proved require every p in run.start..run.end { not view.covers(p) }
  proved require run.start == run.end or every p in run.start - 1..=run.end { not holds(queue, p) }

  claim is_ranked(queue, view)
  claim count_held(queue) == count_held(old queue) + run.end - run.start
  claim every p: Int { holds(queue, p) == (holds(old queue, p) or run.has(p)) }

  if run.size() == 0 { return }
  rank = rank_of(run, view)

  // A rank names a position in its run, so no other run has this one, or touches this run.
  prove run.has(-rank.1) and not holds(queue, -rank.1)
  prove queue.get(rank) is none
  prove every other: Rank {
    if queue.get(other) is some(held) {
      holds(queue, held.start)
        and holds(queue, held.end - 1)
        and holds(queue, max(held.start, min(run.start, held.end - 1)))
    }
  }

  _ = queue.put(rank, run)
  prove every other: Rank {
    queue.get(other) == if other == rank { run } else { (old queue).get(other) }
  }
}

// A run is out of view, so its nearest position is one of its ends.
fn rank_of(run: Span, view: SpanSet) -> Rank {
  proved require view.spans.size > 0, run.start < run.end
  proved require every p in run.start..run.end { not view.covers(p) }

  claim is_rank_of(result, run, view)

  prove every span in view.spans { span.end <= run.start or run.end <= span.start } by {
    spec shared = max(run.start, span.start)
    prove if shared < run.end { not view.covers(shared) }
  }

  low = view.distance_to(run.start)
  high = view.distance_to(run.end - 1)
  if low < high { (low, -run.start) } else { (high, -(run.end - 1)) }
}

spec fn is_rank_of(rank: Rank, run: Span, view: SpanSet) -> Bool {
  first = -rank.1
  run.start < run.end
    and (first == run.start or first == run.end - 1)
    and is_within(view, rank.0, first)
    and every p in run.start..run.end {
      not view.covers(p) and is_no_sooner(view, p, first, rank.0)
    }
}

// Whether each run is filed under its rank, and none touches another.
spec fn is_ranked(queue: Queue, view: SpanSet) -> Bool {
  queue.is_valid()
    and (every rank: Rank {
      if queue.get(rank) is some(run) { is_rank_of(rank, run, view) }
    })
    and every a: Rank, b: Rank {
      if a != b and queue.get(a) is some(one) and queue.get(b) is some(other) {
        one.end < other.start or other.end < one.start
      }
    }
}

spec fn holds(queue: Queue, position: Int) -> Bool {
  any rank: Rank { queue.get(rank) is some(run) and run.has(position) }
}

spec fn count_held(queue: Queue) -> Int {
  queue.entries().sum(entry => entry.value.end - entry.value.start)
}

// Chooses the ranges to request ahead of the view.

import sorted { SortedMap }
import ./budget { is_within, near }
import ./planner { PageSize }
import ./spans { Span, SpanSet, any_covers }

// A position's distance from the view, and then its negative, so that the nearest position sorts
// first, and the higher one on a tie.
type Rank = (Int, Int)

// Adds pages to those for the view, while there's `room` and a position is due. One is due if it's
// missing, out of view and within half the margin. Each page begins at the nearest such position,
// and leads away from the view.
pub fn add_pages_ahead(
  edit pages: List<Span>,
  view: SpanSet,
  missing: SpanSet,
  margin: Size,
  page_size: PageSize,
  room: Size?,
) {
  proved require view.spans.size > 0

  if margin == 0 or pages.size == room { return }

  // A run is out of view, so its nearest position is one of its ends, and a page that leads away
  // from there leaves the rest of it in one piece.
  runs = near(missing, view, margin).without(view).without(SpanSet.of(pages))
  var queue = SortedMap<Rank, Span>.new()
  for run in runs.spans { enqueue(edit queue, view, run) }

  while pages.size != room and queue.pop_first() is some(next) {
    (distance, negated) = next.key
    run = next.value
    if distance > margin.ceil_div(2) { break }

    size = min(run.size(), page_size)
    if -negated == run.start {
      pages.push(Span(run.start, run.start + size))
      enqueue(edit queue, view, Span(run.start + size, run.end))
    } else {
      pages.push(Span(run.end - size, run.end))
      enqueue(edit queue, view, Span(run.start, run.end - size))
    }
  }
}

// Files a run under the rank of its nearer end, unless it's empty.
fn enqueue(edit queue: SortedMap<Rank, Span>, view: SpanSet, run: Span) {
  proved require view.spans.size > 0

  if run.size() == 0 { return }
  low = view.distance_to(run.start)
  high = view.distance_to(run.end - 1)
  _ = queue.put(if low < high { (low, -run.start) } else { (high, -(run.end - 1)) }, run)
}

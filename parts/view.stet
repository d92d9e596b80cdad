// Turns a view into requests. core/planner.stet and core/ahead.stet choose their spans.

part of partlist

// Says which positions are in view, and returns the requests to send for those that are missing.
// The ranges may overlap, be in any order and reach past the end. With `look_ahead`, requests for
// what's near the view follow, nearest first. With `max_open`, only the first requests are made,
// and the positions of the others stay missing. If some of those are in view, the next call begins
// with them, so that the rows take turns.
//
// Call this whenever the view moves, and again after passing anything in or cancelling, since that
// may have left a hole in view, or room for another request.
pub fn PartList.view(edit self, ranges: [Span]) -> List<Request> {
  claim terminates

  // No position is requested while it's loaded or pending, or twice in one call.
  claim every p: Int {
    if asks_for(result, p) { (old self).is_missing(p) }
  }

  claim are_separate_pages(result.map(request => request.span), @options.page_size)

  // Each request is now open, its positions are pending, and it isn't already unwanted.
  claim @has_opened(old self, result)
  claim every request in result { @wants(request) }
  claim every p: Int {
    @pending.covers(p) == ((old self).pending.covers(p) or asks_for(result, p))
  }

  // What's in view is requested first and in turn, and then what's near it. An empty view requests
  // nothing.
  claim @has_requested_view(old self, ranges, result)
  claim @has_passed_turn(old self, ranges, result)
  claim @has_requested_ahead(old self, ranges, result)
  claim has_positions(ranges) or result.size == 0

  // The budget now goes by this view, and nothing else changes.
  claim @has_focused(old self, ranges)
  claim @has_trimmed(old @loaded)
  claim @bounds == old @bounds
    and @failed == old @failed
    and identical(@held_replies, old @held_replies)

  in_view = SpanSet.of(ranges)
  missing = @missing()
  var turn = @turn
  var pages = plan(edit turn, in_view, missing, @options.page_size, @options.max_hole, @room())

  // The planner joins across the set `missing`, which has just the positions that are missing.
  prove every p: Int { missing.covers(p) == @is_missing(p) }

  // So it leaves no two pages that could be joined.
  prove every at in 1..pages.size { @ends_before(pages[at - 1], pages[at].start) }

  // The set `in_view` is empty just if all the ranges are.
  prove every range in ranges {
    if range.start < range.end { in_view.covers(range.start) }
  }

  prove if in_view.spans.first() is some(span) { any_covers(ranges, span.start) }
  prove has_positions(ranges) == (in_view.spans.size > 0)

  // A page starts in view, so there's a view to measure its items from.
  prove if pages.size > 0 { in_view.covers(pages[0].start) and in_view.spans.size > 0 }
  if not in_view.is_empty() {
    @focus = in_view
    add_pages_ahead(edit pages, @focus, missing, @margin(), @options.page_size, @room())
  }

  @turn = turn

  // The pages have only missing positions, as `open_requests` requires.
  prove every p: Int {
    if any_covers(pages, p) { missing.covers(p) and @is_missing(p) }
  }

  requests = @open_requests(pages)
  @trim()

  // The requests are for just those pages, so the ones that load ahead were each the next in turn.
  prove requests.map(request => request.span) == pages

  // Each new request is wanted for its first position.
  prove every request in requests {
    first = request.span.start
    asks_for(requests, first)
      and request.is_for(@history, first)
      and first < @bounds.limit()
      and @loaded.item(first) is none
      and is_within(@focus, @margin(), first)
  }

  requests
}

// Returns the positions that read as missing.
fn PartList.missing(self) -> SpanSet {
  claim every p: Int { result.covers(p) == @is_missing(p) }

  SpanSet.of([Span(0, @bounds.limit())])
    .without(@loaded.positions)
    .without(@pending)
    .without(@failed)
}

// Returns how many more requests may be opened, or none if there's no limit.
fn PartList.room(self) -> Size? { (try @options.max_open) - @open.size }

// The rest of this file has the terms that the claims above use. None of it runs.

// Whether all that was in view and missing has been requested, as far as `max_open` allows. A
// request that starts in view is one of the view's own.
spec fn PartList.has_requested_view(
  self,
  before: PartList<T>,
  ranges: [Span],
  requests: [Request],
) -> Bool {
  // Whatever is left out comes after the last request, which couldn't have reached it.
  only_max_open_leaves_out = every p: Int {
    if before.is_left_out(ranges, requests, p) {
      @is_full() and if requests.last() is some(last) { before.ends_before(last.span, p) }
    }
  }

  // Each of the view's own requests ends in view too, and leaves it only to cross a small hole.
  // None crosses the position whose turn it was.
  each_keeps_to_view = every request in requests {
    if any_covers(ranges, request.span.start) {
      any_covers(ranges, request.span.end - 1)
        and not (request.span.start < before.turn < request.span.end)
        and every p in request.span.start..request.span.end {
          is_in_or_between(@focus, @options.max_hole, p)
        }
    }
  }

  // They come first and in turn, and are joined across a small hole wherever a page has room.
  each_is_next = every at in 1..requests.size {
    earlier = requests[at - 1].span
    if any_covers(ranges, requests[at].span.start) {
      any_covers(ranges, earlier.start) and before.ends_before(earlier, requests[at].span.start)
    }
  }

  only_max_open_leaves_out and each_keeps_to_view and each_is_next
}

// Whether a position is in view and missing, and none of these requests is for it.
spec fn PartList.is_left_out(self, ranges: [Span], requests: [Request], position: Int) -> Bool {
  any_covers(ranges, position) and @is_missing(position) and not asks_for(requests, position)
}

// Whether `max_open` requests are open.
pub spec fn PartList.is_full(self) -> Bool { @open.size == @options.max_open }

// Whether the turn of `next` comes after a span's, and no page could have had both.
pub spec fn PartList.ends_before(self, first: Span, next: Int) -> Bool {
  comes_before(@turn, first.end - 1, next)
    and (next < @turn <= first.start or not @could_join(first, next))
}

// Whether a page could reach from a span to `next`, across a small hole that's all missing.
pub spec fn PartList.could_join(self, first: Span, next: Int) -> Bool {
  next - first.start < @options.page_size
    and next - first.end <= @options.max_hole
    and every p in first.end..next { @is_missing(p) }
}

// Whether the next view will begin at the first position that was left out, or else at the lowest.
spec fn PartList.has_passed_turn(
  self,
  before: PartList<T>,
  ranges: [Span],
  requests: [Request],
) -> Bool {
  turn_is_waiting = any_covers(ranges, @turn) and @is_missing(@turn)
  turn_is_first = every p: Int {
    if before.is_left_out(ranges, requests, p) {
      turn_is_waiting and not comes_before(before.turn, p, @turn)
    }
  }

  // So nothing is requested twice while a position waits in view. Whatever is requested was ahead
  // of it in the order and is now behind it, and whatever was behind it stays there.
  none_overtakes = every waiting: Int, p: Int {
    if any_covers(ranges, waiting) and @is_missing(waiting) {
      was_behind = comes_before(before.turn, waiting, p)
      not (was_behind and asks_for(requests, p))
        and if was_behind or asks_for(requests, p) { comes_before(@turn, waiting, p) }
    }
  }

  (@turn == 0 or turn_is_waiting) and turn_is_first and none_overtakes
}

// Whether all that was due near the view has been requested, as far as `max_open` allows. A request
// that starts out of view is one that loads ahead.
spec fn PartList.has_requested_ahead(
  self,
  before: PartList<T>,
  ranges: [Span],
  requests: [Request],
) -> Bool {
  // Loading ahead never takes the place of what's in view.
  view_goes_first = (every request in requests { any_covers(ranges, request.span.start) })
    or every p: Int {
      if any_covers(ranges, p) { not @is_missing(p) }
    }

  // Each of these requests is all out of view and within the margin.
  each_keeps_to_margin = every request in requests {
    if not any_covers(ranges, request.span.start) {
      every p in request.span.start..request.span.end {
        not any_covers(ranges, p) and is_within(@focus, @margin(), p)
      }
    }
  }

  // Each begins at the first position that's still due.
  each_is_next = every at, request in requests {
    earlier = requests.map(other => other.span)[..at]
    if not any_covers(ranges, request.span.start) {
      is_next_ahead(request.span, earlier, @focus, before.missing(), @margin(), @options.page_size)
    }
  }

  // They go on until none is due, unless the view is empty.
  none_is_due = @is_full() or not has_positions(ranges) or every p: Int {
    if is_within(@focus, (@margin() + 1) / 2, p) {
      not before.is_missing(p) or asks_for(requests, p)
    }
  }

  view_goes_first and each_keeps_to_margin and each_is_next and none_is_due
}

// Whether these ranges have become the focus, unless they're all empty. Nothing in them is dropped,
// now or until the next view.
spec fn PartList.has_focused(self, before: PartList<T>, ranges: [Span]) -> Bool {
  items_are_kept = every p: Int {
    if any_covers(ranges, p) {
      @focus.covers(p) and identical(@loaded.item(p), before.loaded.item(p))
    }
  }

  focus_is_set = if has_positions(ranges) {
    every p: Int { @focus.covers(p) == any_covers(ranges, p) }
  } else {
    @focus == before.focus
  }

  items_are_kept and focus_is_set
}

spec fn has_positions(ranges: [Span]) -> Bool { ranges.any(range => range.start < range.end) }

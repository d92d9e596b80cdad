// Turns a view into requests. core/planner.stet and core/ahead.stet choose their spans.

part of partlist

// Says which positions are in view, and returns the requests to send for those that are missing.
// The ranges may overlap, be in any order and reach past the end. With `look_ahead`, requests for
// what's near the view follow, nearest first. With `max_open`, only the first requests are made,
// and the positions of the others stay missing. If some of those are in view, the next call begins
// with them, so that the rows take turns.
//
// Call this whenever the view moves, and again after passing anything in or cancelling, since that
// may have left a hole in view, or room for another request.
pub fn PartList.view(edit self, ranges: [Span]) -> List<Request> {
  claim terminates

  // No position is requested while it's loaded or pending, or twice in one call.
  claim every p: Int {
    if asks_for(result, p) { (old self).is_missing(p) }
  }

  claim are_separate_pages(result.map(request => request.span), @options.page_size)

  // All that's in view and missing is requested, and is then pending. Only `max_open` leaves any
  // out, and those come after the last request, which couldn't have reached them.
  claim every p: Int {
    if any_covers(ranges, p) and (old self).is_missing(p) and not asks_for(result, p) {
      @is_full() and if result.last() is some(last) { (old self).ends_before(last.span, p) }
    }
  }

  // The next call begins at the first position that's left out, or else at the lowest.
  claim @turn == 0 or (any_covers(ranges, @turn) and @is_missing(@turn))
  claim every p: Int {
    if any_covers(ranges, p) and (old self).is_missing(p) and not asks_for(result, p) {
      any_covers(ranges, @turn) and @is_missing(@turn) and not comes_before(old @turn, p, @turn)
    }
  }

  // Nothing is requested twice while a position waits in view. Whatever is requested was ahead of
  // it in the order and is now behind it, and whatever was behind it stays there.
  claim every waiting: Int, p: Int {
    if any_covers(ranges, waiting) and @is_missing(waiting) {
      was_behind = comes_before(old @turn, waiting, p)
      not (was_behind and asks_for(result, p))
        and if was_behind or asks_for(result, p) { comes_before(@turn, waiting, p) }
    }
  }

  claim every p: Int {
    @pending.covers(p) == ((old self).pending.covers(p) or asks_for(result, p))
  }

  // A request starts and ends in view, and leaves it only to cross a small hole. Or else it loads
  // ahead, and is all out of view and within the margin.
  claim every request in result {
    if any_covers(ranges, request.span.start) {
      any_covers(ranges, request.span.end - 1) and every p in request.span.start..request.span.end {
        is_in_or_between(@focus, @options.max_hole, p)
      }
    } else {
      every p in request.span.start..request.span.end {
        not any_covers(ranges, p) and is_within(@focus, @margin(), p)
      }
    }
  }

  // The view's own requests come first and in turn, and are joined across a small hole wherever a
  // page has room. None crosses the position that they begin at.
  claim every request in result {
    if any_covers(ranges, request.span.start) {
      not (request.span.start < old @turn < request.span.end)
    }
  }

  claim every at in 1..result.size {
    earlier = result[at - 1].span
    if any_covers(ranges, result[at].span.start) {
      any_covers(ranges, earlier.start) and (old self).ends_before(earlier, result[at].span.start)
    }
  }

  // Each of the others begins at the first position that's still due, and they go on until none is.
  claim every at, request in result {
    earlier = result.map(other => other.span)[..at]
    if not any_covers(ranges, request.span.start) {
      is_next_ahead(
        request.span,
        earlier,
        @focus,
        (old self).missing(),
        @margin(),
        @options.page_size,
      )
    }
  }

  claim if ranges.any(range => range.start < range.end) {
    @is_full() or every p: Int {
      if is_within(@focus, (@margin() + 1) / 2, p) {
        not (old self).is_missing(p) or asks_for(result, p)
      }
    }
  } else {
    result.size == 0
  }

  // Loading ahead never takes the place of what's in view, and no new request is already unwanted.
  claim if any request in result { not any_covers(ranges, request.span.start) } {
    every p: Int {
      if any_covers(ranges, p) { not @is_missing(p) }
    }
  }

  claim every request in result { @wants(request) }

  claim @has_opened(old self, result)
  claim @bounds == old @bounds
    and @failed == old @failed
    and identical(@held_replies, old @held_replies)

  // Nothing in view is dropped, now or until the next view.
  claim every p: Int {
    if any_covers(ranges, p) {
      @focus.covers(p) and identical(@loaded.item(p), (old self).loaded.item(p))
    }
  }

  claim if ranges.any(range => range.start < range.end) {
    every p: Int { @focus.covers(p) == any_covers(ranges, p) }
  } else {
    @focus == old @focus
  }

  claim @has_trimmed(old @loaded)

  in_view = SpanSet.of(ranges)
  missing = @missing()
  var turn = @turn
  var pages =
    plan_in_turn(edit turn, in_view, missing, @options.page_size, @options.max_hole, @room())

  // The planner joins across the set `missing`, which has just the positions that are missing.
  prove every p: Int { missing.covers(p) == @is_missing(p) }

  // So it leaves no two pages that could be joined.
  prove every at in 1..pages.size { @ends_before(pages[at - 1], pages[at].start) }
  prove every range in ranges {
    if range.start < range.end { in_view.covers(range.start) }
  }

  prove every span in in_view.spans { any_covers(ranges, span.start) }

  // A page starts in view, so there's a view to measure its items from.
  prove if pages.size > 0 { in_view.covers(pages[0].start) and in_view.spans.size > 0 }
  if not in_view.is_empty() {
    @focus = in_view
    add_pages_ahead(edit pages, @focus, missing, @margin(), @options.page_size, @room())
  }

  @turn = turn
  requests = @open_requests(pages)
  @trim()

  // Each new request is wanted for its first position.
  prove every request in requests {
    first = request.span.start
    asks_for(requests, first)
      and request.is_for(@history, first)
      and first < @bounds.limit()
      and @loaded.item(first) is none
      and is_within(@focus, @margin(), first)
  }

  requests
}

fn PartList.missing(self) -> SpanSet {
  claim every p: Int { result.covers(p) == @is_missing(p) }

  SpanSet.of([Span(0, @bounds.limit())])
    .without(@loaded.positions)
    .without(@pending)
    .without(@failed)
}

// Returns how many more requests may be opened, or none if there's no limit.
fn PartList.room(self) -> Size? { (try @options.max_open) - @open.size }

// The rest of this file has the terms that the claims above use. None of it runs.

// Whether a page could reach from a span to `next`, across a small hole that's all missing.
pub spec fn PartList.could_join(self, first: Span, next: Int) -> Bool {
  next - first.start < @options.page_size
    and next - first.end <= @options.max_hole
    and every p in first.end..next { @is_missing(p) }
}

// Whether the turn of `next` comes after a span's, and no page could have had both.
pub spec fn PartList.ends_before(self, first: Span, next: Int) -> Bool {
  comes_before(@turn, first.end - 1, next)
    and (next < @turn <= first.start or not @could_join(first, next))
}

// Whether `max_open` requests are open.
pub spec fn PartList.is_full(self) -> Bool { @open.size == @options.max_open }

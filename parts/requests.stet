// The life of a request: how it's opened, whether it still matters, and how it ends without a
// reply.

part of partlist

// A range to fetch, as of the revision that the list had reached. Each request has to be ended, by
// `receive`, `report_failure` or `cancel`.
pub data Request { id: Int, span: Span, revision: Size }

// Ends a request that has failed or timed out. Its positions read as failed, and aren't requested
// again until `retry`.
pub fn PartList.report_failure(edit self, id: Int) {
  claim terminates

  // Just this request ends, if it's open, and its positions that have no item fail.
  claim if (old self).open.get(id) is some(request) {
    @has_released(old self, request) and @has_marked_failed(old self, request)
  } else {
    identical(self, old self)
  }

  // The items and the length stay as they were.
  claim identical(@loaded, old @loaded) and @bounds == old @bounds

  if @open.get(id) is some(request) { @close_as_failed(request) }
}

// Makes all failed positions missing, so that `view` requests them again.
pub fn PartList.retry(edit self) {
  claim @failed.spans == [] and identical(self, PartList { ..old self, failed: @failed })

  @failed = SpanSet()
}

// Ends a request without failing it. Its pending positions are missing again, and its reply is
// discarded if it's held, or ignored if it comes later.
pub fn PartList.cancel(edit self, id: Int) {
  claim terminates

  // Just this request ends, if it's open, and its held reply goes with it.
  claim if (old self).open.get(id) is some(request) {
    @has_released(old self, request) and not @held_replies.has(id)
  } else {
    identical(self, old self)
  }

  // The items, the length and the failed positions stay as they were.
  claim identical(@loaded, old @loaded) and @bounds == old @bounds and @failed == old @failed

  if @open.get(id) is some(request) { @close(request) }
}

// Returns the ids of the open requests that no longer matter, lowest first. Those have no position
// that both reads as pending and is in view or within the margin. The view is the last that wasn't
// empty, so call `view` first. They stay open until they're ended, as by `cancel`.
pub fn PartList.unwanted(self) -> List<Int> {
  claim terminates

  // It lists just the open requests that aren't wanted, in order.
  claim every id: Int {
    result.has(id) == (@open.get(id) is some(request) and not @wants(request))
  }

  claim every at in 1..result.size { result[at - 1] < result[at] }

  // No request that a row in view is waiting for is ever given up.
  claim every id: Int, p: Int {
    if result.has(id) and @open.get(id) is some(request) and request.is_for(@history, p) {
      not @focus.covers(p) or p >= @bounds.limit() or @loaded.item(p) is not none
    }
  }

  wanted =
    near(SpanSet.of([Span(0, @bounds.limit())]), @focus, @margin()).without(@loaded.positions)

  requests = @open.values()
  proof requests_are_listed(@open, @next_id, requests)

  var ids = List<Int>()
  for at, request in requests {
    invariant every id: Int {
      ids.has(id) == any earlier in requests[..at] { earlier.id == id and not @wants(earlier) }
    }

    invariant every i in 1..ids.size { ids[i - 1] < ids[i] }
    invariant every id in ids {
      every later in requests[at..] { id < later.id }
    }

    is_wanted = wanted.has_any(@positions_of(request))
    prove is_wanted == @wants(request)
    if not is_wanted { ids.push(request.id) }
  }

  ids
}

// Opens a request for each page, in order, and returns them.
fn PartList.open_requests(edit self, pages: [Span]) -> List<Request> {
  proved require pages.size <= (@room() else pages.size)
  proved require are_separate_pages(pages, @options.page_size)
  proved require pages.size == 0 or @focus.spans.size > 0
  proved require every p: Int {
    if any_covers(pages, p) { @is_missing(p) }
  }

  // There's a new request for each page, and just their positions become pending.
  claim result.size == pages.size and every at, request in result { request.span == pages[at] }
  claim @has_opened(old self, result)
  claim every p: Int { asks_for(result, p) == any_covers(pages, p) }
  claim every p: Int {
    @pending.covers(p) == ((old self).pending.covers(p) or any_covers(pages, p))
  }

  next_id = @next_id.checked_add(pages.size) else panic("fewer than 2^63 requests are made")
  requests = List.filled_by(pages.size, at => Request {
    id: @next_id + at,
    span: pages[at],
    revision: @revision(),
  })

  for at, request in requests {
    invariant @open.is_valid() and every id: Int {
      @open.get(id)
        == if @next_id <= id < @next_id + at {
          requests[id - @next_id]
        } else {
          (old self).open.get(id)
        }
    }

    invariant @open.size == (old self).open.size + at

    _ = @open.put(request.id, request)
  }

  prove every at, page in pages {
    @open.get(requests[at].id) == requests[at] and requests[at].span == page
  }

  prove every request in requests {
    every p: Int { request.is_for(@history, p) == request.span.has(p) }
  }

  prove every id: Int {
    if (old self).open.get(id) is some(request) { @open.get(id) == request }
  }

  @next_id = next_id
  @pending.add_all(SpanSet.of(pages))
  requests
}

// Ends a request, and returns its positions, which are no longer pending.
fn PartList.close(edit self, request: Request) -> ignorable SpanSet {
  proved require @open.get(request.id) == request

  claim @has_released(old self, request)
  claim every p: Int { result.covers(p) == request.is_for(@history, p) }

  positions = @positions_of(request)
  @pending.remove_all(positions)
  _ = @open.remove(request.id)
  _ = @held_replies.swap_remove(request.id)
  positions
}

// Ends a request, and marks those of its positions that have no item as failed.
fn PartList.close_as_failed(edit self, request: Request) {
  proved require @open.get(request.id) == request

  claim @has_released(old self, request) and @has_marked_failed(old self, request)

  positions = @close(request)
  @mark_failed(positions)
}

// Marks those of these positions that have no item as failed.
fn PartList.mark_failed(edit self, positions: SpanSet) {
  proved require every p: Int { not (positions.covers(p) and @pending.covers(p)) }

  claim every p: Int {
    @failed.covers(p)
      == ((old self).failed.covers(p) or (positions.covers(p) and @loaded.item(p) is none))
  }

  @failed.add_all(positions.without(@loaded.positions))
}

// Returns where an open request's positions are now.
fn PartList.positions_of(self, request: Request) -> SpanSet {
  proved require @history.oldest <= request.revision <= @history.revision

  claim every p: Int { result.covers(p) == request.is_for(@history, p) }

  shifted_through(SpanSet.of([request.span]), @history.since(request.revision))
}

// The rest of this file has the terms that the claims above use. None of it runs.

// Whether one of the positions that a request asked for has since moved to `position`.
spec fn Request.is_for(self, history: History, position: Int) -> Bool {
  origin(history.edits_since(@revision), position) is some(asked) and @span.has(asked)
}

// Whether one of these requests has a position in its span.
pub spec fn asks_for(requests: [Request], position: Int) -> Bool {
  any request in requests { request.span.has(position) }
}

// Whether `pending` has just the positions that the open requests are for.
spec fn is_pending_for(pending: SpanSet, open: SortedMap<Int, Request>, history: History) -> Bool {
  every p: Int {
    pending.covers(p)
      == any id: Int { open.get(id) is some(request) and request.is_for(history, p) }
  }
}

// Whether no two open requests are for the same position.
spec fn are_disjoint(open: SortedMap<Int, Request>, history: History) -> Bool {
  every a: Int, b: Int, p: Int {
    if a != b and open.get(a) is some(one) and open.get(b) is some(other) {
      not (one.is_for(history, p) and other.is_for(history, p))
    }
  }
}

// Whether each request is filed under its own id, and a later id never has an earlier revision.
spec fn are_filed_by_id(open: SortedMap<Int, Request>, next_id: Int) -> Bool {
  (every id: Int {
    if open.get(id) is some(request) { request.id == id and id < next_id }
  })
    and every a: Int, b: Int {
      if a < b and open.get(a) is some(earlier) and open.get(b) is some(later) {
        earlier.revision <= later.revision
      }
    }
}

// Whether one of a request's positions both reads as pending, and is in view or within the margin.
pub spec fn PartList.wants(self, request: Request) -> Bool {
  any p: Int {
    request.is_for(@history, p)
      and p < @bounds.limit()
      and @loaded.item(p) is none
      and is_within(@focus, @margin(), p)
  }
}

// Whether these requests are now open, under ids that had never been used, and no other has
// changed.
pub spec fn PartList.has_opened(self, before: PartList<T>, requests: [Request]) -> Bool {
  first = before.next_id
  @next_id == first + requests.size
    and @open.size == before.open.size + requests.size
    and (every at, request in requests {
      request.id == first + at and request.revision == @revision()
    })
    and every id: Int {
      @open.get(id)
        == if first <= id < @next_id { requests[id - first] } else { before.open.get(id) }
    }
}

// Whether just this request has ended, and just its positions have stopped being pending.
pub spec fn PartList.has_released(self, before: PartList<T>, request: Request) -> Bool {
  (every id: Int {
    if id == request.id {
      @open.get(id) is none
    } else {
      @open.get(id) == before.open.get(id)
        and identical(@held_replies.get(id), before.held_replies.get(id))
    }
  })
    and every p: Int {
      @pending.covers(p) == (before.pending.covers(p) and not request.is_for(before.history, p))
    }
}

// Whether the positions that have newly failed are just those of this request that have no item.
pub spec fn PartList.has_marked_failed(self, before: PartList<T>, request: Request) -> Bool {
  every p: Int {
    @failed.covers(p)
      == (before.failed.covers(p) or (request.is_for(@history, p) and @loaded.item(p) is none))
  }
}

// Lemmas about the held replies that are settled in one call.

part of partlist

// What's known of the length only narrows, so settling one more reply doesn't change which of the
// earlier ones agree with it.
proof fn settled_one_more<T: Owned>(
  first: PartList<T>,
  before: PartList<T>,
  after: PartList<T>,
  request: Request,
  reply: Reply<T>,
) {
  require before.has_settled(first, before.loaded)
  require before.open.get(request.id) == request,
    identical(before.held_replies.get(request.id), some(reply))
  require identical(after.history, before.history),
    identical(after.held_notices, before.held_notices)
  require every id: Int {
    if before.has_ended(first, id) { first.goes_before(id, request.id) }
  }

  require after.has_released(before, request)
  require if before.accepts(request, reply) {
    after.has_stored(before, request, reply, after.loaded)
  } else {
    after.has_marked_failed(before, request)
      and identical(after.loaded, before.loaded)
      and after.bounds == before.bounds
  }

  claim after.has_settled(first, after.loaded)

  prove first.open.get(request.id) == request
    and identical(first.held_replies.get(request.id), some(reply))
  prove after.accepts(request, reply) == before.accepts(request, reply)
  prove every n: Int {
    if after.bounds.allows(n) { before.bounds.allows(n) }
  }

  prove every id: Int {
    after.has_accepted(first, id)
      == if id == request.id {
        before.accepts(request, reply)
      } else {
        before.has_accepted(first, id)
      }
  }

  prove not before.has_accepted(first, request.id)
  prove every p: Int {
    identical(first.held_item(request.id, p), before.item_from(reply, request.span.start, p))
  }

  // This reply is the last so far, so it wins wherever it has an item, and changes no other winner.
  prove every id: Int {
    if after.has_accepted(first, id) { not first.goes_before(request.id, id) }
  }

  prove every p: Int {
    if before.accepts(request, reply) and first.held_item(request.id, p) is not none {
      after.has_won(first, request.id, p)
    } else {
      every id: Int {
        if before.has_won(first, id, p) { after.has_won(first, id, p) }
      }
    }
  }

  // Its turn comes after all the others', so it's judged by all of them, and none is judged by it.
  prove every n: Int {
    after.allowed_by_then(first, request.id, n) == before.bounds.allows(n)
  }

  prove every id: Int, n: Int {
    if after.allowed_by_then(first, id, n) { before.allowed_by_then(first, id, n) }
  }
}

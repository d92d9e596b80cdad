// Settles the replies that came early, once the notices have reached their revisions. `receive`
// holds them, and `notify` releases them.

part of partlist

// Settles the held replies whose revisions have now been reached, by revision and then by id.
fn PartList.settle_held(edit self) {
  // Just those requests end, each by its own reply.
  claim every id: Int { @has_ended(old self, id) == (old self).is_ready(id) }
  claim @has_settled(old self, @loaded)

  ready = @ready_ids()
  for at, id in ready {
    invariant every other: Int { @has_ended(old self, other) == ready[..at].has(other) }
    invariant @has_settled(old self, @loaded)

    spec before = self
    prove not ready[..at].has(id) and not @has_ended(old self, id)
    prove ready.has(id) and (old self).is_ready(id)
    prove @held_replies.has(id) by { unfold @has_settled(old self, @loaded) }
    request = @open.get(id) else never
    reply = @held_replies.swap_remove(id) else never
    spec held = reply

    // This is no fault of the notice that's being passed in. The request has failed, as `get`
    // shows.
    @settle(request, reply) catch _ {}
    proof settled_one_more(old self, before, self, request, held)
  }
}

// Returns the requests whose held replies can now be settled, in the order to do that.
fn PartList.ready_ids(self) -> List<Int> {
  claim every id: Int { result.has(id) == @is_ready(id) }
  claim every j in 0..result.size {
    every i in 0..j { @goes_before(result[i], result[j]) }
  }

  var ready = @held_replies.filter_map((id, reply) => {
    if reply.revision <= @revision() { (reply.revision, id) } else { none }
  })

  // No id is there twice, so the order has no ties. Without these steps, a user's release may not
  // find this proof for their own item type.
  prove every j in 0..ready.size {
    every i in 0..j { ready[i].1 != ready[j].1 }
  }

  ready.sort()

  // Sorting keeps the ids distinct.
  prove every j in 0..ready.size {
    every i in 0..j { ready[i].1 != ready[j].1 and ready[i] < ready[j] }
  }

  // Each id still has its own reply's revision.
  prove every pair in ready {
    @held_replies.get(pair.1) is some(reply) and reply.revision == pair.0
  }

  ready.map(((_, id)) => id)
}

// The rest of this file has the terms that the claims above use. None of it runs.

// Whether a reply is held for this request, and its revision has been reached.
spec fn PartList.is_ready(self, id: Int) -> Bool {
  @held_replies.get(id) is some(reply) and reply.revision <= @history.revision
}

// Whether one request's held reply is older than another's, or is as old and has the lower id.
spec fn PartList.goes_before(self, a: Int, b: Int) -> Bool {
  @held_replies.get(a) is some(one)
    and @held_replies.get(b) is some(other)
    and (one.revision < other.revision or (one.revision == other.revision and a < b))
}

// Whether the requests that have ended since `before` were settled by their held replies, in the
// order of `goes_before`, leaving the items in `all`.
spec fn PartList.has_settled(self, before: PartList<T>, all: Stretches<T>) -> Bool {
  opaque

  others_are_kept = every id: Int {
    if @has_ended(before, id) {
      before.held_replies.has(id)
    } else {
      @open.get(id) == before.open.get(id)
        and identical(@held_replies.get(id), before.held_replies.get(id))
    }
  }

  items_are_stored = every p: Int {
    if any id: Int {
      @has_accepted(before, id) and before.held_item(id, p) is not none
    } {
      any id: Int {
        @has_won(before, id, p) and identical(all.item(p), before.held_item(id, p))
      }
    } else {
      identical(all.item(p), before.loaded.item(p))
    }
  }

  refusals_have_failed = every p: Int {
    was_refused = any id: Int {
      @has_ended(before, id)
        and not @has_accepted(before, id)
        and before.open.get(id) is some(request)
        and request.is_for(before.history, p)
    }

    @failed.covers(p) == (all.item(p) is none and (before.failed.covers(p) or was_refused))
  }

  length_is_learned = every n: Int {
    @bounds.allows(n)
      == (before.bounds.allows(n) and every id: Int {
        if @has_accepted(before, id) { before.held_length(id) is some(stated) and stated.allows(n) }
      })
  }

  refusals_are_in_turn = every id: Int {
    if @has_ended(before, id)
        and not @has_accepted(before, id)
        and before.held_length(id) is some(stated) {
      every n: Int { not (stated.allows(n) and @allowed_by_then(before, id, n)) }
    }
  }

  identical(@history, before.history)
    and identical(@held_notices, before.held_notices)
    and others_are_kept
    and items_are_stored
    and refusals_have_failed
    and length_is_learned
    and refusals_are_in_turn
}

// Whether a request was open before, and isn't now.
spec fn PartList.has_ended(self, before: PartList<T>, id: Int) -> Bool {
  before.open.get(id) is not none and @open.get(id) is none
}

// Whether a request has ended, and its held reply agrees with all that's now known.
spec fn PartList.has_accepted(self, before: PartList<T>, id: Int) -> Bool {
  @has_ended(before, id) and before.held_length(id) is some(stated) and @bounds.agrees_with(stated)
}

// Whether a request's held reply is the last of the accepted ones that have an item for `position`.
spec fn PartList.has_won(self, before: PartList<T>, id: Int, position: Int) -> Bool {
  @has_accepted(before, id) and before.held_item(id, position) is not none and every later: Int {
    if before.goes_before(id, later) and @has_accepted(before, later) {
      before.held_item(later, position) is none
    }
  }
}

// Whether the list could still have had this length when the turn of a request's held reply came.
spec fn PartList.allowed_by_then(self, before: PartList<T>, id: Int, size: Int) -> Bool {
  before.bounds.allows(size) and every earlier: Int {
    if before.goes_before(earlier, id) and @has_accepted(before, earlier) {
      before.held_length(earlier) is some(stated) and stated.allows(size)
    }
  }
}

// The item that a request's held reply has for `position`.
spec fn PartList.held_item(self, id: Int, position: Int) -> T? {
  @item_from(try @held_replies.get(id), (try @open.get(id)).span.start, position)
}

// What a request's held reply says of the length, as of the list's revision.
spec fn PartList.held_length(self, id: Int) -> Length? {
  (try @held_replies.get(id)).length_now((try @open.get(id)).span.start, @history)
}

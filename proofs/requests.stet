// Lemmas about the open requests.

part of partlist

proof fn requests_follow(before: History, after: History, changes: [Edit]) {
  claim every request: Request, p: Int {
    if after.edits_since(request.revision) == before.edits_since(request.revision) + changes {
      request.is_for(after, p) == (origin(changes, p) is some(q) and request.is_for(before, q))
    }
  } by {
    edits.origin_of_join(before.edits_since(request.revision), changes, p)
  }
}

proof fn pending_follows(
  open: SortedMap<Int, Request>,
  pending: SpanSet,
  before: History,
  moved: SpanSet,
  after: History,
  changes: [Edit],
) {
  require is_pending_for(pending, open, before), are_disjoint(open, before)
  require every p: Int {
    moved.covers(p) == (origin(changes, p) is some(q) and pending.covers(q))
  }

  require every id: Int {
    if open.get(id) is some(request) {
      after.edits_since(request.revision) == before.edits_since(request.revision) + changes
    }
  }

  claim is_pending_for(moved, open, after) and are_disjoint(open, after)

  requests_follow(before, after, changes)
}

proof fn first_is_earliest(open: SortedMap<Int, Request>, next_id: Int) {
  require open.is_valid(), are_filed_by_id(open, next_id)

  claim every id: Int {
    if open.get(id) is some(request) {
      open.first() is some(first) and first.value.revision <= request.revision
    }
  }

  claim if open.first() is some(first) { open.get(first.key) == first.value }

  if open.first() is some(first) { prove open.get(first.key) == first.value }
}

proof fn requests_are_listed(open: SortedMap<Int, Request>, next_id: Int, requests: [Request]) {
  require open.is_valid(), are_filed_by_id(open, next_id)
  require requests == open.entries().map(entry => entry.value)

  claim every request in requests { open.get(request.id) == request }
  claim every id: Int {
    if open.get(id) is some(request) { requests.has(request) }
  }

  claim every j in 0..requests.size {
    every i in 0..j { requests[i].id < requests[j].id }
  }

  prove every entry in open.entries() { open.get(entry.key) == entry.value }

  prove every j in 0..open.entries().size {
    every i in 0..j { open.entries()[i].key < open.entries()[j].key }
  }
}

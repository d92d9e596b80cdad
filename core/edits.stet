// Remote insertions and deletions, and where they move positions to.

import ./spans { Span, SpanSet, any_covers, max_length }

// Deletes some items from `at` on, and then inserts some there. An item that has changed in place
// is one deleted and one inserted.
pub data Edit { at: Size, deleted: Size = 0, inserted: Size = 0 }

// Where the item at `position` was before this edit, or none if the edit inserted it.
pub spec fn Edit.source(self, position: Int) -> Int? {
  if not (0 <= position < max_length) { return none }
  if position < @at { return position }
  if position < @at + @inserted { return none }
  before = position - @inserted + @deleted
  if before < max_length { before } else { none }
}

// Where the item at `position` was before all of these edits, or none if one of them inserted it.
pub spec fn origin(changes: [Edit], position: Int) -> Int? {
  claim if result is some(p) { 0 <= p < max_length and 0 <= position < max_length }

  last = changes.last() else return if 0 <= position < max_length { position } else { none }
  origin(changes[..changes.size - 1], try last.source(position))
}

// `source` is the definition of a shift that all other claims use. These are checks on it.
pub proof fn deleted_items_are_gone(change: Edit, position: Int) {
  claim if change.source(position) is some(p) { not (change.at <= p < change.at + change.deleted) }
}

pub proof fn other_items_survive(change: Edit, p: Int) {
  require 0 <= p < max_length, p + change.inserted - change.deleted < max_length

  claim if p < change.at { change.source(p) == p }
  claim if p >= change.at + change.deleted {
    change.source(p + change.inserted - change.deleted) == p
  }
}

pub proof fn items_keep_their_order(changes: [Edit], a: Int, b: Int) {
  claim if a < b and origin(changes, a) is some(p) and origin(changes, b) is some(q) { p < q }
}

pub proof fn origin_of_join(earlier: [Edit], later: [Edit], position: Int) {
  claim origin(earlier + later, position)
    == if origin(later, position) is some(p) { origin(earlier, p) } else { none }
}

// Returns where the positions in `set` are after an edit, without those that it deleted.
pub fn shifted(set: SpanSet, change: Edit) -> SpanSet {
  claim every p: Int {
    result.covers(p) == (change.source(p) is some(q) and set.covers(q))
  }

  growth = change.inserted - change.deleted
  var moved = SpanSet()
  for span in set.spans {
    if span.start < change.at { moved.add(Span(span.start, min(span.end, change.at))) }

    // A request may reach past the end of a list of unknown length. What's pushed beyond
    // `max_length` can't have been an item.
    start = max(span.start, change.at + change.deleted) + growth
    end = min(span.end + growth, max_length)
    if start < end { moved.add(Span(start, end)) }
  }

  moved
}

pub fn shifted_through(take set: SpanSet, changes: [Edit]) -> SpanSet {
  claim every p: Int {
    result.covers(p) == (origin(changes, p) is some(q) and (old set).covers(q))
  }

  for change in changes { set = shifted(set, change) }

  set
}

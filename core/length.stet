// What is known about the length of the remote list.

import ./edits { Edit, origin }
import ./spans { max_length }

// The length is known when the two bounds are equal.
pub data Length { at_least: Size = 0, at_most: Size? = none }
  where at_least <= (at_most else max_length)

pub fn Length.exactly(length: Size) -> Length { Length { at_least: length, at_most: length } }

pub fn Length.exact(self) -> Size? {
  claim if result is some(length) {
    every n: Int { @allows(n) == (n == length) }
  }

  claim if result is none { @allows(@at_least + 1) or @at_most is none }

  if @at_most == @at_least { @at_least } else { none }
}

// The first position that is sure to be past the end.
pub fn Length.limit(self) -> Size { @at_most else max_length }

// Whether the list could have this many items.
pub spec fn Length.allows(self, length: Int) -> Bool { @at_least <= length <= @limit() }

// Whether some length is allowed by both.
pub spec fn Length.agrees_with(self, other: Length) -> Bool {
  @allows(other.at_least) or other.allows(@at_least)
}

// Returns what both say together, or none if they contradict each other.
pub fn Length.combined(self, other: Length) -> Length? {
  claim every n: Int {
    (@allows(n) and other.allows(n)) == (result is some(both) and both.allows(n))
  }

  claim (result is not none) == @agrees_with(other)

  // A length that's known is never forgotten.
  claim if result is some(both) and (@exact() else other.exact()) is some(n) { both.exact() == n }

  at_least = max(@at_least, other.at_least)
  if at_least > min(@limit(), other.limit()) { return none }
  at_most = if @limit() < other.limit() { @at_most } else { other.at_most else @at_most }
  Length { at_least, at_most }
}

// Returns what's known after an edit, or none if the edit fits no list of such a length.
pub fn Length.after(self, change: Edit) -> Length? {
  claim every n: Int {
    grown = n - change.deleted + change.inserted
    if @allows(n) and change.at + change.deleted <= n and grown <= max_length {
      result is some(length) and length.allows(grown)
    }
  }

  // The edit fits the shortest list that it could have been made to, and neither bound is loosened.
  claim if result is some(length) {
    shortest = length.at_least - change.inserted + change.deleted
    @allows(shortest)
      and change.at + change.deleted <= shortest
      and if @at_most is some(n) { length.limit() <= n - change.deleted + change.inserted }
  }

  reach = change.at + change.deleted
  if reach > @limit() { return none }

  growth = change.inserted - change.deleted
  at_least = try Size.of(max(@at_least, reach) + growth)
  Length { at_least, at_most: if @at_most is some(n) { Size.of(n + growth) } else { none } }
}

pub fn Length.after_all(self, changes: [Edit]) -> Length? {
  claim result == @through(changes)

  var length = self
  for at, change in changes {
    invariant @through(changes[..at]) == length

    length = try length.after(change)
  }

  length
}

// Claims use this in place of `after_all`, which can't take a proof's list.
pub spec fn Length.through(self, changes: [Edit]) -> Length? {
  last = changes.last() else return self
  @through(changes[..changes.size - 1])?.after(last)
}

// How long a list is after these edits, or none if one of them doesn't fit it.
pub spec fn length_after(changes: [Edit], length: Int) -> Int? {
  last = changes.last() else return length
  before = try length_after(changes[..changes.size - 1], length)
  after = before - last.deleted + last.inserted
  if last.at + last.deleted <= before and after <= max_length { after } else { none }
}

// Edits that fit the real list are never refused, and its length is never ruled out.
pub proof fn true_length_is_kept(bounds: Length, changes: [Edit], length: Int) {
  claim if bounds.allows(length) and length_after(changes, length) is some(grown) {
    bounds.through(changes) is some(after) and after.allows(grown)
  }
}

// A known length stays known, and edits that don't fit it are refused.
pub proof fn known_length_is_kept(bounds: Length, changes: [Edit]) {
  claim if bounds.exact() is some(length) and bounds.through(changes) is some(after) {
    after.exact() is some(grown) and length_after(changes, length) == grown
  }
}

// Edits say nothing of where the list ends.
pub proof fn open_end_stays_open(bounds: Length, changes: [Edit]) {
  claim if bounds.at_most is none and bounds.through(changes) is some(after) {
    after.at_most is none
  }
}

// A position that's known to exist still is, wherever it has moved to.
pub proof fn items_stay_inside(bounds: Length, changes: [Edit], position: Int) {
  claim if bounds.through(changes) is some(after)
      and origin(changes, position) is some(p)
      and p < bounds.at_least {
    position < after.at_least
  }

  if changes.last() is some(last) and last.source(position) is some(p) {
    items_stay_inside(bounds, changes[..changes.size - 1], p)
  }
}

pub proof fn through_join(bounds: Length, earlier: [Edit], later: [Edit]) {
  claim bounds.through(earlier + later) == bounds.through(earlier)?.through(later)
}

pub proof fn stays_refused(bounds: Length, changes: [Edit], count: Int) {
  require 0 <= count <= changes.size

  claim if bounds.through(changes[..count]) is none { bounds.through(changes) is none }
}

// What is known about the length of the remote list.

import ./edits { Edit }
import ./spans { max_length }

// The length is known when the two bounds are equal.
pub data Length { at_least: Size = 0, at_most: Size? = none }
  where at_least <= (at_most else max_length)

pub fn Length.exactly(length: Size) -> Length { Length { at_least: length, at_most: length } }

pub fn Length.exact(self) -> Size? {
  if @at_most == @at_least { @at_least } else { none }
}

// The first position that is sure to be past the end.
pub fn Length.limit(self) -> Size { @at_most else max_length }

// Whether the list could have this many items.
pub spec fn Length.allows(self, length: Int) -> Bool { @at_least <= length <= @limit() }

// Returns what both say together, or none if they contradict each other.
pub fn Length.combined(self, other: Length) -> Length? {
  claim every n: Int {
    (@allows(n) and other.allows(n)) == (result is some(both) and both.allows(n))
  }

  at_least = max(@at_least, other.at_least)
  if at_least > min(@limit(), other.limit()) { return none }
  Length { at_least, at_most: if @limit() < other.limit() { @at_most } else { other.at_most } }
}

// Returns what's known after an edit, or none if the edit fits no list of such a length.
pub fn Length.after(self, change: Edit) -> Length? {
  claim every n: Int {
    grown = n - change.deleted + change.inserted
    if @allows(n) and change.at + change.deleted <= n and grown <= max_length {
      result is some(length) and length.allows(grown)
    }
  }

  reach = change.at + change.deleted
  if reach > @limit() { return none }

  growth = change.inserted - change.deleted
  at_least = try Size.of(max(@at_least, reach) + growth)
  Length { at_least, at_most: if @at_most is some(n) { Size.of(n + growth) } else { none } }
}

pub fn Length.after_all(self, changes: [Edit]) -> Length? {
  var length = self
  for change in changes { length = try length.after(change) }
  length
}

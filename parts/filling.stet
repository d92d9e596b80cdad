// Stores the items that the server read at some revision, whether they came in a reply or were
// supplied.

part of partlist

// Stores the items that were at `start` and on at this revision, wherever edits have moved them
// since, and returns the positions that they went to. `stated` is what their source says of the
// length at that revision. If that contradicts what's known, it returns none and changes nothing.
fn PartList.fill(
  edit self,
  start: Size,
  revision: Size,
  take items: List<T>,
  stated: Length,
) -> SpanSet? {
  proved require @history.oldest <= revision <= @revision()
  proved require items.is_empty() or start + items.size <= stated.at_least

  spec stated_now = stated.through((old self).history.edits_since(revision))

  // The items are refused just if the length is contradicted.
  claim (result is not none) == (stated_now is some(now) and (old self).bounds.agrees_with(now))
  claim if result is none { identical(self, old self) }

  // Otherwise they're stored, and their positions no longer read as failed.
  claim if result is some(filled) {
    @has_filled(old self, start, revision, old items, stated_now, @loaded)
      and @has_no_new_failures(old self, @loaded)
      and every p: Int {
        filled.covers(p) == ((old self).shifted_item(start, revision, old items, p) is not none)
      }
  }

  changes = @history.since(revision)
  shifted = try stated.after_all(changes)
  @bounds = try @bounds.combined(shifted)

  prove every p: Int {
    if origin(changes, p) is some(q) and q < start + items.size and not items.is_empty() {
      p < shifted.at_least
    }
  } by {
    items_stay_inside(stated, changes, p)
  }

  var page = Stretches.of(start, items)
  page.apply_all(changes, proof_only(stated))
  filled = page.positions
  @failed.remove_all(filled)
  @loaded.put_all(page)
  filled
}

// The rest of this file has the terms that the claims above use. None of it runs.

// The one of these items that has moved to `position` since their revision, if any has.
spec fn PartList.shifted_item(self, start: Int, revision: Int, items: [T], position: Int) -> T? {
  was_at = try origin(@history.edits_since(revision), position)
  items.get(was_at - start)
}

// Whether `all` has the surviving items where they've moved to, and all other items as they were.
// The list has learned just what was stated of the length, once the edits since are counted.
spec fn PartList.has_filled(
  self,
  before: PartList<T>,
  start: Int,
  revision: Int,
  items: [T],
  stated_now: Length?,
  all: Stretches<T>,
) -> Bool {
  stated_now is some(now) and before.bounds.combined(now) == @bounds and every p: Int {
    identical(
      all.item(p),
      before.shifted_item(start, revision, items, p) else before.loaded.item(p),
    )
  }
}

// Whether the failed positions are those from before that still have no item in `all`.
spec fn PartList.has_no_new_failures(self, before: PartList<T>, all: Stretches<T>) -> Bool {
  every p: Int {
    @failed.covers(p) == (before.failed.covers(p) and all.item(p) is none)
  }
}

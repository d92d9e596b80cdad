// Applies the notices that came early, once those before them have been.

part of partlist

// Returns the revision whose notice is holding up later notices, replies or supplied items, if
// there is one. If it doesn't come, fetch it or call `reset`.
pub fn PartList.awaited_revision(self) -> Int? {
  // A revision is awaited just while something is held, and it's the first whose notice is absent.
  claim (result is none) == (@held_notices.size + @held_replies.size + @held_supplies.size == 0)
  claim if result is some(next) and @is_caught_up() {
    next == @history.revision + 1 and not @held_notices.has(next)
  }

  if @held_notices.is_empty() and @held_replies.is_empty() and @held_supplies.is_empty() {
    return none
  }

  @revision() + 1
}

// Applies the held notices that are next in turn, and returns the bad one that stopped it, if any.
// Held items are stored as their revision is reached, since no request keeps the edits for them.
fn PartList.advance_through_held(edit self) -> BadNotice? {
  spec held = old @held_notices
  spec start = (old self).history.revision

  // Positions follow each notice that's applied, and the items held for its revision are stored.
  claim @has_moved(old self, held_edits(held, start, @revision())) and @has_stored_held(old self)
  claim if (old self).held_supplies.is_empty() {
    @has_followed(old self, held_edits(held, start, @revision()))
  }

  // It stops only at a notice that's absent, or that's refused and returned.
  claim @has_used_up(held, start)
  claim result?.revision == if held.has(@revision() + 1) { @revision() + 1 } else { none }
  claim if result is some(bad) { bad.reason == :past_end }

  @store_held_supplies()
  while @held_notices.swap_remove(@revision() + 1) is some(changes) {
    invariant @has_moved(old self, held_edits(held, start, @revision()))
    invariant @has_stored_held(old self)
    invariant if (old self).held_supplies.is_empty() {
      @has_followed(old self, held_edits(held, start, @revision()))
    }

    invariant @has_recorded(held, start)
    invariant every r: Int {
      @held_notices.get(r) == if r > @revision() { held.get(r) } else { none }
    }

    decreases @held_notices.size

    spec before = self
    @advance(changes) catch problem { return problem }
    spec reached = self
    @store_held_supplies()
    proof followed_twice(before, reached, self, changes, [])
    proof followed_twice(
      old self,
      before,
      self,
      held_edits(held, start, before.revision()),
      changes,
    )
  }

  none
}

// The rest of this file has the terms that the claims above use. None of it runs.

// Whether all that's held is still waiting for a notice.
pub spec fn PartList.is_caught_up(self) -> Bool {
  (every r: Int {
    if @held_notices.has(r) { r > @history.revision + 1 }
  })
    and (every r: Int {
      if @held_supplies.has(r) { r > @history.revision }
    })
    and every id: Int { not @is_ready(id) }
}

// The edits that lead from one revision to another, in order.
pub spec fn held_edits(held: Map<Int, List<Edit>>, first: Int, last: Int) -> [Edit] {
  decreases last - first

  if not (0 <= first < last <= max_length) { return [] }
  held_edits(held, first, last - 1) + (held.get(last) else [])
}

// Whether each revision since `start` had a notice in `held`, and is recorded with those edits.
spec fn PartList.has_recorded(self, held: Map<Int, List<Edit>>, start: Size) -> Bool {
  last = @history.revision
  start <= last
    and (every r in start + 1..=last { held.has(r) })
    and (every r in max(start, @history.oldest) + 1..=last { @history.edits_of(r) == held.get(r) })
    and every r in max(start, @history.oldest)..=last {
      @history.edits_since(r) == held_edits(held, r, last)
    }
}

// Whether the list has gone from `start` as far as these notices lead. The next one is absent, or
// it didn't fit and was discarded, and the later ones are still held.
pub spec fn PartList.has_used_up(self, held: Map<Int, List<Edit>>, start: Size) -> Bool {
  next = @history.revision + 1
  @has_recorded(held, start)
    and (if held.get(next) is some(changes) { @bounds.through(changes) is none })
    and every r: Int {
      @held_notices.get(r) == if r > next { held.get(r) } else { none }
    }
}

// What will be known of the length at a revision from this one on, if each held notice up to it is
// applied and each revision's held items are stored before the next.
spec fn PartList.length_at(self, revision: Int) -> Length? {
  decreases revision

  reached = if @history.revision < revision <= max_length {
    try @length_at(revision - 1)?.through(@held_notices.get(revision) else [])
  } else {
    @bounds
  }

  length_with(reached, @supplies_for(revision))
}

// The item that will then be at `position`.
spec fn PartList.item_at(self, revision: Int, position: Int) -> T? {
  decreases revision

  limit = (try @length_at(revision)).limit()
  supplied_item(@supplies_for(revision), limit, position)
    else if @history.revision < revision <= max_length {
      @item_at(revision - 1, try origin(@held_notices.get(revision) else [], position))
    } else {
      @loaded.item(position)
    }
}

// Whether the list has stored the items that `first` held for each revision from its own up to the
// list's. It still holds the others, unless it has discarded the next notice.
spec fn PartList.has_stored_held(self, first: PartList<T>) -> Bool {
  opaque

  first.length_at(@history.revision) == @bounds
    and (every p: Int {
      identical(@loaded.item(p), first.item_at(@history.revision, p))
    })
    and every r: Int {
      is_refused =
        r == @history.revision + 1 and first.held_notices.has(r) and not @held_notices.has(r)
      identical(
        @held_supplies.get(r),
        if first.history.revision <= r <= @history.revision or is_refused {
          none
        } else {
          first.held_supplies.get(r)
        },
      )
    }
}

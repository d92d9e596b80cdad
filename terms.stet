// The terms that the claims in partlist.stet are written in: first for the state, and then for
// requests, replies, supplied items, notices and what's held. None of this runs.

part of partlist

// Whether the list knows nothing but this revision and length.
pub spec fn PartList.is_fresh(self, revision: Int, known_length: Size?) -> Bool {
  @first_revision == revision
    and @history.oldest == revision
    and @history.revision == revision
    and @bounds.at_least == (known_length else 0)
    and @bounds.at_most == known_length
    and @turn == 0
    and @held_notices.is_empty()
    and @held_replies.is_empty()
    and @held_supplies.is_empty()
    and (every id: Int { @open.get(id) is none })
    and every p: Int {
      @loaded.item(p) is none and not @pending.covers(p) and not @failed.covers(p)
    }
}

// Whether `get` says that a position is missing.
pub spec fn PartList.is_missing(self, position: Int) -> Bool {
  0 <= position < @bounds.limit()
    and @loaded.item(position) is none
    and not @pending.covers(position)
    and not @failed.covers(position)
}

// Whether all that's held is still waiting for a notice.
pub spec fn PartList.is_caught_up(self) -> Bool {
  (every r: Int {
    if @held_notices.has(r) { r > @history.revision + 1 }
  })
    and (every r: Int {
      if @held_supplies.has(r) { r > @history.revision }
    })
    and every id: Int { not @is_ready(id) }
}

// The edits that lead from one revision to another, in order.
pub spec fn held_edits(held: Map<Int, List<Edit>>, first: Int, last: Int) -> [Edit] {
  decreases last - first

  if not (0 <= first < last <= max_length) { return [] }
  held_edits(held, first, last - 1) + (held.get(last) else [])
}

// Whether each revision since `start` had a notice in `held`, and is recorded with those edits.
spec fn PartList.has_recorded(self, held: Map<Int, List<Edit>>, start: Size) -> Bool {
  last = @history.revision
  start <= last
    and (every r in start + 1..=last { held.has(r) })
    and (every r in max(start, @history.oldest) + 1..=last { @history.edits_of(r) == held.get(r) })
    and every r in max(start, @history.oldest)..=last {
      @history.edits_since(r) == held_edits(held, r, last)
    }
}

// Whether the list has gone from `start` as far as these notices lead. The next one is absent, or
// it didn't fit and was discarded, and the later ones are still held.
pub spec fn PartList.has_used_up(self, held: Map<Int, List<Edit>>, start: Size) -> Bool {
  next = @history.revision + 1
  @has_recorded(held, start)
    and (if held.get(next) is some(changes) { @bounds.through(changes) is none })
    and every r: Int {
      @held_notices.get(r) == if r > next { held.get(r) } else { none }
    }
}

// What will be known of the length at a revision from this one on, if each held notice up to it is
// applied and each revision's held items are stored before the next.
spec fn PartList.length_at(self, revision: Int) -> Length? {
  decreases revision

  reached = if @history.revision < revision <= max_length {
    try @length_at(revision - 1)?.through(@held_notices.get(revision) else [])
  } else {
    @bounds
  }

  length_with(reached, @supplies_for(revision))
}

// The item that will then be at `position`.
spec fn PartList.item_at(self, revision: Int, position: Int) -> T? {
  decreases revision

  limit = (try @length_at(revision)).limit()
  supplied_item(@supplies_for(revision), limit, position)
    else if @history.revision < revision <= max_length {
      @item_at(revision - 1, try origin(@held_notices.get(revision) else [], position))
    } else {
      @loaded.item(position)
    }
}

// Whether the list has stored the items that `first` held for each revision from its own up to the
// list's. It still holds the others, unless it has discarded the next notice.
spec fn PartList.has_stored_held(self, first: PartList<T>) -> Bool {
  opaque

  first.length_at(@history.revision) == @bounds
    and (every p: Int {
      identical(@loaded.item(p), first.item_at(@history.revision, p))
    })
    and every r: Int {
      is_refused =
        r == @history.revision + 1 and first.held_notices.has(r) and not @held_notices.has(r)
      identical(
        @held_supplies.get(r),
        if first.history.revision <= r <= @history.revision or is_refused {
          none
        } else {
          first.held_supplies.get(r)
        },
      )
    }
}

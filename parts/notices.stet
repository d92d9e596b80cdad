// Follows remote edits, one revision at a time. parts/held_notices.stet has what becomes of a
// notice that comes early.

part of partlist

// A notice's edits differ from those that the list already has for its revision, or one of them is
// past the end of the list.
pub type NoticeProblem = conflict | past_end

pub data BadNotice { revision: Size, reason: NoticeProblem }

BadNotice is Shown {
  fn text(self) -> Text {
    match @reason {
      :conflict => "the edits of revision {@revision} differ from those already passed in for it"
      :past_end => "the edits of revision {@revision} don't fit the list's length"
    }
  }
}

// Passes in the edits that made a revision. Each edit's position is as of the edit before it.
//
// If this notice or one that it releases is `:past_end`, that one is discarded along with the items
// that are held for its revision, and the list stays at the revision before it.
//
// It's a `:conflict` if it differs from a notice for its revision that's held, or that's among the
// last `max_reply_lag` applied. That changes nothing, but either could be the true one, so `reset`.
pub fn PartList.notify(edit self, revision: Size, changes: [Edit]) -> ignorable Outcome
    fails BadNotice {
  spec is_new = revision > (old self).revision() and not (old self).held_notices.has(revision)
  spec is_next = is_new and revision == (old self).revision() + 1
  spec is_applied = is_next and (old self).bounds.through(changes) is not none

  claim terminates

  // A notice for a revision that's held or already reached changes nothing.
  claim if not is_new {
    identical(self, old self)
      and if (old self).conflicts_with(revision, changes) {
        fails BadNotice { revision: bad, reason: :conflict } and bad == revision
      } else {
        succeeds and result == :ignored
      }
  }

  // A new one is held if it's early.
  claim if is_new and not is_next {
    succeeds and result == :held and @has_held_notice(old self, revision, changes)
  }

  // The next one is refused if its edits don't fit.
  claim if is_next and not is_applied {
    identical(self, PartList { ..old self, held_supplies: @held_supplies })
      and fails BadNotice { revision: bad, reason: :past_end }
      and bad == revision
  }

  // Otherwise it's applied, with all that it releases. The call fails if a held notice is refused.
  claim if is_applied { @has_caught_up(old self, revision, changes) }
  claim if is_applied { @remembers_notices(old self, revision, changes) }
  claim if is_applied {
    if (old self).held_notices.has(@revision() + 1) {
      fails BadNotice { revision: bad, reason: :past_end } and bad == @revision() + 1
    } else {
      succeeds and result == :applied
    }
  }

  // The items held for a refused notice's revision are gone before that's reached, so they're never
  // shown. Those held for any other revision that's still ahead stay.
  claim @keeps_supplies_after(old self, @revision() + 1)
  claim if fails BadNotice { revision: bad, reason: :past_end } {
    bad == @revision() + 1 and not @held_supplies.has(bad)
  } else {
    identical(@held_supplies.get(@revision() + 1), (old self).held_supplies.get(@revision() + 1))
  }

  if revision <= @revision() or @held_notices.has(revision) {
    if @held_or_recent(revision) is some(known) and known != changes {
      fail BadNotice { revision, reason: :conflict }
    }

    return :ignored
  }

  if revision > @revision() + 1 {
    @held_notices[revision] = copy changes
    return :held
  }

  @advance(changes)
  spec next = self
  problem = @advance_through_held()
  spec moved = self
  @settle_held()
  @trim()

  // These are the three stages of `has_caught_up`.
  prove next.has_applied_notice(old self, revision, changes)
  prove moved.has_applied_held(old self, next, changes) by {
    followed_twice(
      old self,
      next,
      moved,
      changes,
      held_edits(next.held_notices, revision, moved.revision()),
    )
  }

  prove @has_released_replies(moved)
  if problem is some(bad) { fail bad }
  :applied
}

// Returns the notice that another for this revision has to match, if there is one.
fn PartList.held_or_recent(self, revision: Size) -> [Edit]? {
  if revision > @revision() { return @held_notices.get(revision) }

  // The history goes further back while a request is open, which mustn't change the answer.
  if revision <= @revision() - @options.max_reply_lag { return none }
  @history.notice(revision)
}

// Moves on to the next revision, or discards the items held for it if the edits don't fit.
fn PartList.advance(edit self, changes: [Edit]) fails BadNotice {
  proved require @revision() < max_length, not @held_notices.has(@revision() + 1)

  // The edits are applied just if they fit the length, and are then recorded as they were given.
  claim succeeds == ((old self).bounds.through(changes) is not none)
  claim if succeeds {
    @has_followed(old self, changes)
      and @revision() == (old self).revision() + 1
      and identical(@held_supplies, old @held_supplies)
  }

  claim if succeeds and @history.edits_of(@revision()) is some(kept) { kept == changes }

  // Otherwise the items held for that revision are discarded, and nothing else changes.
  claim if fails {
    identical(self, PartList { ..old self, held_supplies: @held_supplies })
      and fails BadNotice { revision: bad, reason: :past_end }
      and bad == @revision() + 1
      and every r: Int {
        identical(
          @held_supplies.get(r),
          if r == bad { none } else { (old self).held_supplies.get(r) },
        )
      }
  }

  spec bounds = @bounds
  @bounds = @bounds.after_all(changes) else {
    // These may have come with the bad notice, and would land on other rows after the true one.
    _ = @held_supplies.swap_remove(@revision() + 1)
    fail BadNotice { revision: @revision() + 1, reason: :past_end }
  }

  prove every p: Int {
    if origin(changes, p) is some(q) and q < (old self).bounds.at_least { p < @bounds.at_least }
  } by {
    items_stay_inside(old @bounds, changes, p)
  }

  @loaded.apply_all(changes, proof_only(bounds))
  @pending = shifted_through(@pending, changes)
  @failed = shifted_through(@failed, changes)
  @history.record(changes)

  // Ids and revisions both go up, so the first request is the oldest.
  earliest = @open.first()?.value.revision else @history.revision
  proof first_is_earliest(@open, @next_id)
  @history.forget_before(earliest - @options.max_reply_lag)
  proof pending_follows(@open, old @pending, old @history, @pending, @history, changes)
}

// The rest of this file has the terms that the claims above use. None of it runs.

// Whether the list has other edits for this revision, in a notice that's held or is among the last
// `max_reply_lag` applied since `new` or `reset`.
pub spec fn PartList.conflicts_with(self, revision: Int, changes: [Edit]) -> Bool {
  if @held_notices.get(revision) is some(held) { return held != changes }
  max(@first_revision, @history.revision - @options.max_reply_lag) < revision <= @history.revision
    and not (@history.edits_of(revision) is some(applied) and applied == changes)
}

// Whether this notice is now held, and nothing else has changed.
spec fn PartList.has_held_notice(
  self,
  before: PartList<T>,
  revision: Size,
  changes: [Edit],
) -> Bool {
  identical(self, PartList { ..before, held_notices: @held_notices }) and every r: Int {
    if r == revision {
      @held_notices.get(r) is some(held) and held == changes
    } else {
      @held_notices.get(r) == before.held_notices.get(r)
    }
  }
}

// Whether the list has followed this notice and the held ones after it, and has stored all that was
// waiting for them. It does that in three stages, and `next` and `moved` are the lists in between.
spec fn PartList.has_caught_up(self, before: PartList<T>, revision: Size, changes: [Edit]) -> Bool {
  any next: PartList<T>, moved: PartList<T> {
    next.has_applied_notice(before, revision, changes)
      and moved.has_applied_held(before, next, changes)
      and @has_released_replies(moved)
  }
}

// Whether the list has followed just this notice, and still holds all that it did.
spec fn PartList.has_applied_notice(
  self,
  before: PartList<T>,
  revision: Size,
  changes: [Edit],
) -> Bool {
  @has_followed(before, changes)
    and @revision() == revision
    and identical(@held_notices, before.held_notices)
    and identical(@held_supplies, before.held_supplies)
}

// Whether the list has gone on from `next` through the held notices, as far as one that's absent or
// bad, and has stored each revision's held items on the way.
spec fn PartList.has_applied_held(
  self,
  before: PartList<T>,
  next: PartList<T>,
  changes: [Edit],
) -> Bool {
  applied = changes + held_edits(before.held_notices, next.revision(), @revision())
  @has_stored_held(next)
    and @has_moved(before, applied)
    and (if before.held_supplies.is_empty() { @has_followed(before, applied) })
    and @has_used_up(before.held_notices, next.revision())
}

// Whether the list has settled just the held replies that `moved` had reached, and has then dropped
// only what it had to.
spec fn PartList.has_released_replies(self, moved: PartList<T>) -> Bool {
  @revision() == moved.revision()
    and identical(@held_supplies, moved.held_supplies)
    and (every id: Int { @has_ended(moved, id) == moved.is_ready(id) })
    and any all: Stretches<T> { @has_settled(moved, all) and @has_trimmed(all) }
}

// Whether what later notices will be compared with is just what was passed in for each revision.
spec fn PartList.remembers_notices(
  self,
  before: PartList<T>,
  revision: Size,
  changes: [Edit],
) -> Bool {
  @history.keeps_notices_of(before.history)
    and every r in max(revision, @history.oldest + 1)..=@revision() {
      @history.edits_of(r) is some(kept)
        and if r == revision { kept == changes } else { before.held_notices.get(r) == kept }
    }
}

// Whether the items that are held for each revision after this one are as they were.
spec fn PartList.keeps_supplies_after(self, before: PartList<T>, revision: Int) -> Bool {
  every r: Int {
    if r > revision {
      identical(@held_supplies.get(r), before.held_supplies.get(r))
    }
  }
}

// Whether each position is now just as the one that it came from was, and inserted ones are empty.
// The length has followed too, the edits are recorded for late replies, and no request has ended.
pub spec fn PartList.has_followed(self, before: PartList<T>, changes: [Edit]) -> Bool {
  opaque

  @has_moved(before, changes) and before.bounds.through(changes) == @bounds and every p: Int {
    identical(
      @loaded.item(p),
      if origin(changes, p) is some(q) { before.loaded.item(q) } else { none },
    )
  }
}

// The same, except that items may also have been supplied, so it leaves out the length and which
// item a position has.
pub spec fn PartList.has_moved(self, before: PartList<T>, changes: [Edit]) -> Bool {
  opaque

  identical(@open, before.open)
    and identical(@held_replies, before.held_replies)
    and @history.oldest >= before.history.oldest
    and @history.revision >= before.history.revision
    and @history.keeps_notices_of(before.history)
    and (every r in @history.oldest..=before.history.revision {
      @history.edits_since(r) == before.history.edits_since(r) + changes
    })
    and every p: Int {
      if origin(changes, p) is some(q) {
        (before.loaded.item(q) is none or @loaded.item(p) is not none)
          and @pending.covers(p) == before.pending.covers(q)
          and @failed.covers(p) == (before.failed.covers(q) and @loaded.item(p) is none)
      } else {
        not @pending.covers(p) and not @failed.covers(p)
      }
    }
}

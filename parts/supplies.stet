// Loads items that the app already has, either at once or when their revision is reached.

part of partlist

// Supplied items reach past the end of the list, or the edits since their revision aren't known.
pub type BadSupply = past_end | too_old

BadSupply is Shown {
  fn text(self) -> Text {
    match self {
      :past_end => "the items reach past the end of the list"
      :too_old => "the items lag by more than max_reply_lag, or are from before new or reset"
    }
  }
}

// The items of one call to `supply`, whether they're stored at once or held.
type Supply<T: Owned> { start: Size, items: List<T> }
  claim @items.size > 0

// Loads items that the app already has, which the server sent as those from `start` on at this
// revision. They're shifted through the edits made since, and replace any already there. They show
// that the list reaches that far, but never that it ends there. They count toward the budget, which
// keeps the lowest positions until there has been a view.
//
// A request for the same positions stays open, and its reply replaces them. A call that fails
// changes nothing.
//
// Items that are ahead of the notices are `:held`, and stored once their revision's is applied. If
// they then turn out to be past the end, or that notice is refused as `:past_end`, they're
// discarded.
pub fn PartList.supply(
  edit self,
  start: Size,
  revision: Size,
  take items: List<T>,
) -> ignorable Outcome fails BadSupply {
  spec is_due = (old items).size > 0 and revision <= (old self).revision()

  claim terminates

  // No request is opened, ended or failed, and the list is never taken to end at these items.
  claim identical(@open, old @open) and identical(@held_replies, old @held_replies)
  claim @pending == old @pending and @next_id == old @next_id
  claim @bounds.at_most == (old self).bounds.at_most
  claim every p: Int {
    if @failed.covers(p) { (old self).failed.covers(p) }
  }

  // A call that fails or has no items changes nothing.
  claim if fails { identical(self, old self) }
  claim if (old items).size == 0 {
    succeeds and result == :ignored and identical(self, old self)
  }

  // Items that are early are held, after any others for their revision.
  claim if (old items).size > 0 and revision > @revision() {
    succeeds
      and result == :held
      and @has_held_supply(old self, revision, Supply { start, items: old items })
  }

  // Other items are stored unless they're too old or past the end, and the budget then drops only
  // what it has to.
  claim if is_due {
    reach = least_length(start + (old items).size, @history.edits_since(revision))
    if revision < @history.oldest {
      fails :too_old
    } else if reach is some(stated) and (old self).bounds.agrees_with(stated) {
      succeeds
        and result == :applied
        and identical(@held_supplies, old @held_supplies)
        and any all: Stretches<T> {
          @has_filled(old self, start, revision, old items, reach, all)
            and @has_no_new_failures(old self, all)
            and @has_trimmed(all)
        }
    } else {
      fails :past_end
    }
  }

  // This is the promise of `max_reply_lag`, and its exception.
  claim if is_due and revision < @first_revision { fails :too_old }
  claim if revision >= max(@first_revision, @revision() - @options.max_reply_lag) {
    never fails :too_old
  }

  // Items that are up to date are refused only past the end, and show at once if they're in view.
  claim if is_due and revision == @revision() {
    end = start + (old items).size
    succeeds == (end <= @bounds.limit())
      and if succeeds {
        @min_length() == max((old self).min_length(), end) and every p in start..end {
          if @focus.covers(p) { identical(@loaded.item(p), (old items).get(p - start)) }
        }
      }
  }

  if items.is_empty() { return :ignored }
  supplied = Supply { start, items }
  if revision > @revision() {
    @held_supplies.get_or_insert(revision, []).push(supplied)
    return :held
  }

  @store_supply(revision, supplied)
  @trim()
  :applied
}

// Stores supplied items, whose revision the list has reached.
fn PartList.store_supply(edit self, revision: Size, take supplied: Supply<T>) fails BadSupply {
  proved require revision <= @revision()

  if revision < @history.oldest { fail :too_old }
  end = Size.of(supplied.start + supplied.items.size) else fail :past_end

  // The items show that the list reaches that far, but not that it ends there.
  stated = Length { at_least: end }
  proof open_end_stays_open(stated, @history.edits_since(revision))
  _ = @fill(supplied.start, revision, take supplied.items, stated) else fail :past_end
}

// Stores the items that were held for the revision that the list has just reached.
fn PartList.store_held_supplies(edit self) {
  spec held = (old self).supplies_for((old self).revision())

  // They're stored in order, except those that are past the end, and no position moves.
  claim @has_moved(old self, []) and @bounds == length_with(old @bounds, held)
  claim if not (old self).held_supplies.has(@revision()) { @has_followed(old self, []) }
  claim every p: Int {
    identical(
      @loaded.item(p),
      supplied_item(held, @bounds.limit(), p) else (old self).loaded.item(p),
    )
  }

  // They're then no longer held, and those for other revisions still are.
  claim every r: Int {
    identical(
      @held_supplies.get(r),
      if r == @revision() { none } else { (old self).held_supplies.get(r) },
    )
  }

  supplies = @held_supplies.swap_remove(@revision()) else return
  for at, supplied in take supplies {
    invariant @bounds == length_with(old @bounds, held[..at])
    invariant every p: Int {
      identical(
        @loaded.item(p),
        supplied_item(held[..at], @bounds.limit(), p) else (old self).loaded.item(p),
      )
    }

    invariant @has_no_new_failures(old self, @loaded)

    // Items past the end are no fault of the notice that's being passed in.
    @store_supply(@revision(), supplied) catch _ {}
  }
}

// The rest of this file has the terms that the claims above use. None of it runs.

// What's known of the length of a list that reached at least to `end` before these edits.
spec fn least_length(end: Int, changes: [Edit]) -> Length? {
  Length { at_least: try Size.of(end) }.through(changes)
}

// Whether these items are now the last that are held for a revision, and nothing else has changed.
spec fn PartList.has_held_supply(
  self,
  before: PartList<T>,
  revision: Int,
  supplied: Supply<T>,
) -> Bool {
  identical(self, PartList { ..before, held_supplies: @held_supplies })
    and identical(@supplies_for(revision), before.supplies_for(revision) + [supplied])
    and every r: Int {
      r == revision or identical(@held_supplies.get(r), before.held_supplies.get(r))
    }
}

// The items that are held for a revision, in the order that they were supplied.
spec fn PartList.supplies_for(self, revision: Int) -> [Supply<T>] {
  @held_supplies.get(revision) else []
}

// The item for `position` in the last of these supplies that has one and ends by `limit`.
spec fn supplied_item<T: Owned>(supplies: [Supply<T>], limit: Int, position: Int) -> T? {
  last = try supplies.last()
  if last.start <= position < last.start + last.items.size <= limit {
    return last.items[position - last.start]
  }

  supplied_item(supplies[..supplies.size - 1], limit, position)
}

// What's known of the length once the list reaches as far as each of these supplies that fits.
spec fn length_with<T: Owned>(bounds: Length, supplies: [Supply<T>]) -> Length {
  claim result.at_most == bounds.at_most

  last = supplies.last() else return bounds
  before = length_with(bounds, supplies[..supplies.size - 1])
  end = Size.of(last.start + last.items.size) else return before
  before.combined(Length { at_least: end }) else before
}

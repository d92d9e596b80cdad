// A partly loaded list, for an app that shows a remote list far too long to download.
//
// The app says which positions are in view, sends the requests that it gets back, and passes in
// replies, failures and notices of remote edits as they come. This package does no input or output
// of its own.

pub module

part parts/view
part parts/requests
part parts/replies
part parts/held_replies
part parts/budget
part parts/supplies
part terms, proofs/notices, proofs/replies, proofs/requests

import sorted { SortedMap }
import ./core/ahead { add_pages_ahead, is_next_ahead }
import ./core/budget {
  fits, is_margin, is_trimmed, is_within, keeps_margin, margin, margin_is_kept, near, to_drop,
}
import ./core/edits { origin, shifted_through }
import ./core/history { History }
import ./core/length {
  Length, items_stay_inside, length_after, open_end_stays_open, true_length_is_kept,
}
import ./core/planner { are_separate_pages, comes_before, is_in_or_between, plan_in_turn }
import ./core/spans { SpanSet, any_covers, max_length }
import ./core/stretches { Stretches }

pub type Edit = edits.Edit
pub type PageSize = planner.PageSize
pub type Span = spans.Span
pub type OpenLimit = Size where it >= 1

pub data Options {
  // The most positions in one request.
  page_size: PageSize = 100,
  // Two ranges in view share a request if at most this many positions, all missing, lie between.
  max_hole: Size = 10,
  // The most items to keep. It's exceeded only when more than this are in view.
  budget: Size = 10_000,
  // A reply up to this many revisions older than its request, as from a cache or a replica that
  // lags, is never too old, unless it's from before the revision given to `new` or the last
  // `reset`. The edits made since the request are always kept, however many. The same goes for
  // supplied items this much older than the list. It's also how many of the last notices applied
  // are checked for a conflict.
  max_reply_lag: Size = 1000,
  // How far from the view to load ahead. That's cut down to a margin that fits in the budget, and a
  // missing position is requested once it's within half the margin. For whole pages, make it at
  // least twice `page_size`.
  look_ahead: Size = 0,
  // The most requests that may be open at once, or none for no limit.
  max_open: OpenLimit? = none,
}

// What's at a position.
pub type Entry<T> = item(read T) | pending | failed | missing | past_end

// What became of a reply, a notice or supplied items. What has overtaken a notice is held until
// that comes. A notice that's repeated or too old to compare is ignored, as are a reply whose
// request has ended and a supply of no items.
pub type Outcome = applied | held | ignored

// A notice's edits differ from those that the list already has for its revision, or one of them is
// past the end of the list.
pub type NoticeProblem = conflict | past_end

pub data BadNotice { revision: Size, reason: NoticeProblem }

BadNotice is Shown {
  fn text(self) -> Text {
    match @reason {
      :conflict => "the edits of revision {@revision} differ from those already passed in for it"
      :past_end => "the edits of revision {@revision} don't fit the list's length"
    }
  }
}

// All positions in here are as of the latest revision in `history`, except in `open` and what's
// held.
pub type PartList<T: Owned> {
  pub readonly options: Options,
  history: History,
  bounds: Length,
  loaded: Stretches<T>,
  // The positions that the open requests are for.
  pending: SpanSet,
  failed: SpanSet,
  // The latest view that wasn't empty, so that hiding the list doesn't lose the reader's place.
  focus: SpanSet,
  // Where the next view's requests begin, which is at the first position that `max_open` left out,
  // or 0. Edits don't move it.
  turn: Size,
  open: SortedMap<Int, Request>,
  next_id: Int,
  // By revision.
  held_notices: Map<Int, List<Edit>>,
  // By the id of a request, which stays open meanwhile.
  held_replies: Map<Int, Reply<T>>,
  // By revision, and then in the order that they came.
  held_supplies: Map<Int, List<Supply<T>>>,
  // The revision given to `new` or `reset`.
  first_revision: ProofOnly<Size>,
}
  // A position is pending just while an open request is for it, and no two are for the same one.
  claim is_pending_for(@pending, @open, @history)
  claim are_disjoint(@open, @history)
  claim @open.is_valid() and are_in_order(@open, @next_id)
  claim if @options.max_open is some(most) { @open.size <= most } else { @turn == 0 }
  // The edits are kept from `max_reply_lag` before each open request, and before the next one.
  claim @first_revision
    <= @history.oldest
    <= max(@first_revision, @history.revision - @options.max_reply_lag)
  claim every id: Int {
    if @open.get(id) is some(request) {
      @first_revision <= request.revision <= @history.revision
        and @history.oldest <= max(@first_revision, request.revision - @options.max_reply_lag)
    }
  }
  // No item is hidden past the end, and a position that has failed is neither loaded nor pending.
  claim every p: Int {
    if @loaded.item(p) is not none { p < @bounds.at_least }
  }
  claim every p: Int {
    if @failed.covers(p) { @loaded.item(p) is none and not @pending.covers(p) }
  }
  // There's always a view to measure a request's distance from.
  claim @focus.spans.size > 0 or every id: Int { @open.get(id) is none }
  // Only what came early is held.
  claim every id: Int {
    if @held_replies.get(id) is some(reply) {
      @open.get(id) is some(request) and request.revision < reply.revision
    }
  }
  claim every r: Int {
    if @held_notices.has(r) { @history.revision < r <= max_length }
  }
  // These two hold between calls, but not partway through one.
  claim every pub method {
    if (old self).is_within_budget() { @is_within_budget() }
  }
  claim every pub method {
    if (old self).is_caught_up() { @is_caught_up() }
  }
  // Not even a reset lets an id be used again.
  claim every method { @next_id >= old @next_id }
  // What each call leaves alone.
  claim every method { @options == old @options }
  claim every method except [view, reset] { @focus == old @focus and @turn == old @turn }
  claim every method except [reset] { @first_revision == old @first_revision }
  claim every pub method except [notify, reset] {
    identical(@history, old @history) and identical(@held_notices, old @held_notices)
  }
  claim every pub method except [supply, notify, reset] {
    identical(@held_supplies, old @held_supplies)
  }

// Returns a list with nothing loaded, which expects a notice for each revision after this one.
pub fn PartList.new(
  revision: Size,
  known_length: Size? = none,
  options: Options = Options {},
) -> PartList<T> {
  claim result.is_within_budget() and result.is_caught_up()
  claim result.is_fresh(revision, known_length) and result.options == options

  PartList {
    options,
    history: History(revision),
    bounds: Length { at_least: known_length else 0, at_most: known_length },
    loaded: Stretches.new(),
    pending: SpanSet(),
    failed: SpanSet(),
    focus: SpanSet(),
    turn: 0,
    open: SortedMap.new(),
    next_id: 1,
    held_notices: Map(),
    held_replies: Map(),
    held_supplies: Map(),
    first_revision: proof_only(revision),
  }
}

// Starts over, as when a notice has been lost. Replies to earlier requests will be ignored, which a
// new list couldn't do, since it would use their ids again.
pub fn PartList.reset(edit self, revision: Size, known_length: Size? = none) {
  claim @is_fresh(revision, known_length)

  self = PartList { ..PartList<T>.new(revision, known_length, @options), next_id: @next_id }
}

pub fn PartList.get(self, position: Size) -> Entry<T> {
  claim (result is :missing) == @is_missing(position)
  claim (result is :past_end) == (position >= @bounds.limit())
  claim if position < @bounds.limit() {
    match result {
      :item(item) => identical(@loaded.item(position), some(item))
      :pending => @loaded.item(position) is none and @pending.covers(position)
      else => @loaded.item(position) is none and not @pending.covers(position)
    }
  }

  if position >= @bounds.limit() { return :past_end }
  if @loaded.get(position) is some(item) { return :item(item) }
  if @pending.has(position) { return :pending }
  if @failed.has(position) { :failed } else { :missing }
}

// Returns the revision that positions are as of.
pub fn PartList.revision(self) -> Size {
  claim result == @history.revision

  @history.revision
}

// Returns the revision whose notice is holding up later notices, replies or supplied items, if
// there is one. If it doesn't come, fetch it or call `reset`.
pub fn PartList.awaited_revision(self) -> Int? {
  claim (result is none) == (@held_notices.size + @held_replies.size + @held_supplies.size == 0)
  claim if result is some(next) and @is_caught_up() {
    next == @history.revision + 1 and not @held_notices.has(next)
  }

  if @held_notices.is_empty() and @held_replies.is_empty() and @held_supplies.is_empty() {
    return none
  }

  @revision() + 1
}

// Returns the length of the remote list, or none if that isn't known yet.
pub fn PartList.length(self) -> Size? {
  claim result == @bounds.exact()

  @bounds.exact()
}

// Returns how many items the remote list is known to have, as a scroll bar needs.
pub fn PartList.min_length(self) -> Size {
  claim @bounds.allows(result) and not @bounds.allows(result - 1)

  @bounds.at_least
}

// Returns the number of items that are loaded.
pub fn PartList.loaded_count(self) -> Int {
  claim result == range_list(0, max_length).count(p => @loaded.item(p) is not none)

  @loaded.positions.size()
}

// Passes in the edits that made a revision. Each edit's position is as of the edit before it.
//
// If this notice or one that it releases is `:past_end`, that one is discarded along with the items
// that are held for its revision, and the list stays at the revision before it.
//
// It's a `:conflict` if it differs from a notice for its revision that's held, or that's among the
// last `max_reply_lag` applied. That changes nothing, but either could be the true one, so `reset`.
pub fn PartList.notify(edit self, revision: Size, changes: [Edit]) -> ignorable Outcome
    fails BadNotice {
  spec is_new = revision > (old self).revision() and not (old self).held_notices.has(revision)
  spec is_next = is_new and revision == (old self).revision() + 1
  spec is_applied = is_next and (old self).bounds.through(changes) is not none

  claim terminates

  // What was held for a refused notice's revision is gone before that's reached, so it's never
  // shown. What's held for any other revision that's still ahead stays.
  claim if fails BadNotice { revision: bad, reason: :past_end } {
    bad == @revision() + 1 and not @held_supplies.has(bad)
  } else {
    identical(@held_supplies.get(@revision() + 1), (old self).held_supplies.get(@revision() + 1))
  }

  claim every r: Int {
    if r > @revision() + 1 {
      identical(@held_supplies.get(r), (old self).held_supplies.get(r))
    }
  }

  claim if not is_new {
    identical(self, old self)
      and if (old self).conflicts_with(revision, changes) {
        fails BadNotice { revision: bad, reason: :conflict } and bad == revision
      } else {
        succeeds and result == :ignored
      }
  }

  claim if is_new and not is_next {
    succeeds
      and result == :held
      and identical(self, PartList { ..old self, held_notices: @held_notices })
      and every r: Int {
        if r == revision {
          @held_notices.get(r) is some(held) and held == changes
        } else {
          @held_notices.get(r) == (old self).held_notices.get(r)
        }
      }
  }

  claim if is_next and not is_applied {
    identical(self, PartList { ..old self, held_supplies: @held_supplies })
      and fails BadNotice { revision: bad, reason: :past_end }
      and bad == revision
  }

  // The list follows this notice and the held ones after it, as far as one that's absent or bad.
  // It stores each revision's held items on the way. It then settles just the held replies that it
  // has reached, and drops only what it has to.
  claim if is_applied {
    applied = changes + held_edits(old @held_notices, revision, @revision())
    any next: PartList<T>, moved: PartList<T> {
      next.has_followed(old self, changes)
        and next.revision() == revision
        and identical(next.held_notices, old @held_notices)
        and identical(next.held_supplies, old @held_supplies)
        and moved.has_stored_held(next)
        and identical(@held_supplies, moved.held_supplies)
        and moved.has_moved(old self, applied)
        and (if (old self).held_supplies.is_empty() { moved.has_followed(old self, applied) })
        and moved.has_used_up(old @held_notices, revision)
        and (every id: Int { @has_ended(moved, id) == moved.is_ready(id) })
        and any all: Stretches<T> { @has_settled(moved, all) and @has_trimmed(all) }
    }
  }

  // What later notices are compared with is just what was passed in for each revision.
  claim if is_applied {
    @history.keeps_notices_of(old @history)
      and every r in max(revision, @history.oldest + 1)..=@revision() {
        @history.edits_of(r) is some(kept)
          and if r == revision { kept == changes } else { (old self).held_notices.get(r) == kept }
      }
  }

  claim if is_applied {
    if (old self).held_notices.has(@revision() + 1) {
      fails BadNotice { revision: bad, reason: :past_end } and bad == @revision() + 1
    } else {
      succeeds and result == :applied
    }
  }

  if revision <= @revision() or @held_notices.has(revision) {
    if @held_or_recent(revision) is some(known) and known != changes {
      fail BadNotice { revision, reason: :conflict }
    }

    return :ignored
  }

  if revision > @revision() + 1 {
    @held_notices[revision] = copy changes
    return :held
  }

  @advance(changes)
  spec first = self
  problem = @advance_through_held()
  proof followed_twice(
    old self,
    first,
    self,
    changes,
    held_edits(first.held_notices, revision, @revision()),
  )
  @settle_held()
  @trim()
  if problem is some(bad) { fail bad }
  :applied
}

// Returns the notice that another for this revision has to match, if there is one.
fn PartList.held_or_recent(self, revision: Size) -> [Edit]? {
  if revision > @revision() { return @held_notices.get(revision) }

  // The history goes further back while a request is open, which mustn't change the answer.
  if revision <= @revision() - @options.max_reply_lag { return none }
  @history.notice(revision)
}

// Applies the held notices that are next in turn, and returns the bad one that stopped it, if any.
// Held items are stored as their revision is reached, since no request keeps the edits for them.
fn PartList.advance_through_held(edit self) -> BadNotice? {
  spec held = old @held_notices
  spec start = (old self).history.revision

  claim @has_moved(old self, held_edits(held, start, @revision())) and @has_stored_held(old self)
  claim if (old self).held_supplies.is_empty() {
    @has_followed(old self, held_edits(held, start, @revision()))
  }

  claim @has_used_up(held, start)
  claim result?.revision == if held.has(@revision() + 1) { @revision() + 1 } else { none }
  claim if result is some(bad) { bad.reason == :past_end }

  @store_held_supplies()
  while @held_notices.swap_remove(@revision() + 1) is some(changes) {
    invariant @has_moved(old self, held_edits(held, start, @revision()))
    invariant @has_stored_held(old self)
    invariant if (old self).held_supplies.is_empty() {
      @has_followed(old self, held_edits(held, start, @revision()))
    }

    invariant @has_recorded(held, start)
    invariant every r: Int {
      @held_notices.get(r) == if r > @revision() { held.get(r) } else { none }
    }

    decreases @held_notices.size

    spec before = self
    @advance(changes) catch problem { return problem }
    spec reached = self
    @store_held_supplies()
    proof followed_twice(before, reached, self, changes, [])
    proof followed_twice(
      old self,
      before,
      self,
      held_edits(held, start, before.revision()),
      changes,
    )
  }

  none
}

// Moves on to the next revision, or discards the items held for it if the edits don't fit.
fn PartList.advance(edit self, changes: [Edit]) fails BadNotice {
  proved require @revision() < max_length, not @held_notices.has(@revision() + 1)

  claim succeeds == ((old self).bounds.through(changes) is not none)
  claim if succeeds {
    @has_followed(old self, changes) and @revision() == (old self).revision() + 1
  } else {
    identical(self, PartList { ..old self, held_supplies: @held_supplies })
      and fails BadNotice { revision: bad, reason: :past_end }
      and bad == @revision() + 1
  }

  claim every r: Int {
    identical(
      @held_supplies.get(r),
      if fails and r == @revision() + 1 { none } else { (old self).held_supplies.get(r) },
    )
  }

  claim if succeeds { identical(@held_supplies, old @held_supplies) }

  claim if succeeds and @history.edits_of(@revision()) is some(kept) { kept == changes }

  spec bounds = @bounds
  @bounds = @bounds.after_all(changes) else {
    // These may have come with the bad notice, and would land on other rows after the true one.
    _ = @held_supplies.swap_remove(@revision() + 1)
    fail BadNotice { revision: @revision() + 1, reason: :past_end }
  }

  prove every p: Int {
    if origin(changes, p) is some(q) and q < (old self).bounds.at_least { p < @bounds.at_least }
  } by {
    items_stay_inside(old @bounds, changes, p)
  }

  @loaded.apply_all(changes, proof_only(bounds))
  @pending = shifted_through(@pending, changes)
  @failed = shifted_through(@failed, changes)
  @history.record(changes)

  // Ids and revisions both go up, so the first request is the oldest.
  earliest = @open.first()?.value.revision else @history.revision
  proof first_is_earliest(@open, @next_id)
  @history.forget_before(earliest - @options.max_reply_lag)
  proof pending_follows(@open, old @pending, old @history, @pending, @history, changes)
}

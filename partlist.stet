// A partly loaded list, for an app that shows a remote list far too long to download.
//
// The app says which positions are in view, sends the requests that it gets back, and passes in
// replies, failures and notices of remote edits as they come. This package does no input or output
// of its own.
//
// This file has the list's state, and the calls that make it and read it. Each other subject has a
// file in parts/, with its types, its calls and the terms of their claims, and its tests beside it.
// core/ has the algorithms and containers that those use, and proofs/ has their lemmas.

pub module

part parts/view, parts/requests, parts/replies, parts/supplies, parts/filling
part parts/notices, parts/held_notices, parts/held_replies, parts/budget
part proofs/notices, proofs/replies, proofs/requests

import sorted { SortedMap }
import ./core/ahead { add_pages_ahead, is_next_ahead }
import ./core/budget { fits, is_trimmed, trim }
import ./core/distance { is_within, near }
import ./core/edits { origin, shifted_through }
import ./core/history { History }
import ./core/length {
  Length, items_stay_inside, length_after, open_end_stays_open, true_length_is_kept,
}
import ./core/margin { is_margin, keeps_margin, margin, margin_is_kept }
import ./core/planner { are_separate_pages, comes_before, is_in_or_between, plan }
import ./core/spans { SpanSet, any_covers, max_length }
import ./core/stretches { Stretches }

pub type Edit = edits.Edit
pub type PageSize = planner.PageSize
pub type Span = spans.Span
pub type OpenLimit = Size where it >= 1

pub data Options {
  // The most positions in one request.
  page_size: PageSize = 100,
  // Two ranges in view share a request if at most this many positions, all missing, lie between.
  max_hole: Size = 10,
  // The most items to keep. It's exceeded only when more than this are in view.
  budget: Size = 10_000,
  // A reply up to this many revisions older than its request, as from a cache or a replica that
  // lags, is never too old, unless it's from before the revision given to `new` or the last
  // `reset`. The edits made since the request are always kept, however many. The same goes for
  // supplied items this much older than the list. It's also how many of the last notices applied
  // are checked for a conflict.
  max_reply_lag: Size = 1000,
  // How far from the view to load ahead. That's cut down to a margin that fits in the budget, and a
  // missing position is requested once it's within half the margin. For whole pages, make it at
  // least twice `page_size`.
  look_ahead: Size = 0,
  // The most requests that may be open at once, or none for no limit.
  max_open: OpenLimit? = none,
}

// What's at a position.
pub type Entry<T> = item(read T) | pending | failed | missing | past_end

// What became of a reply, a notice or supplied items. What has overtaken a notice is held until
// that comes. A notice that's repeated or too old to compare is ignored, as are a reply whose
// request has ended and a supply of no items.
pub type Outcome = applied | held | ignored

// All positions in here are as of the latest revision in `history`, except in `open` and what's
// held.
pub type PartList<T: Owned> {
  pub readonly options: Options,
  history: History,
  bounds: Length,
  loaded: Stretches<T>,
  // The positions that the open requests are for.
  pending: SpanSet,
  failed: SpanSet,
  // The latest view that wasn't empty, so that hiding the list doesn't lose the reader's place.
  focus: SpanSet,
  // Where the next view's requests begin, which is at the first position that `max_open` left out,
  // or 0. Edits don't move it.
  turn: Size,
  open: SortedMap<Int, Request>,
  next_id: Int,
  // By revision.
  held_notices: Map<Int, List<Edit>>,
  // By the id of a request, which stays open meanwhile.
  held_replies: Map<Int, Reply<T>>,
  // By revision, and then in the order that they came.
  held_supplies: Map<Int, List<Supply<T>>>,
  // The revision given to `new` or `reset`.
  first_revision: ProofOnly<Size>,
}
  // A position is pending just while an open request is for it, and no two are for the same one.
  claim is_pending_for(@pending, @open, @history)
  claim are_disjoint(@open, @history)
  // The open requests are in the order that they were made.
  claim @open.is_valid() and are_filed_by_id(@open, @next_id)
  // No more than `max_open` are open, and without that limit there are no turns.
  claim if @options.max_open is some(most) { @open.size <= most } else { @turn == 0 }
  // The edits are kept from `max_reply_lag` before each open request, and before the next one.
  claim @first_revision
    <= @history.oldest
    <= max(@first_revision, @history.revision - @options.max_reply_lag)
  claim every id: Int {
    if @open.get(id) is some(request) {
      @first_revision <= request.revision <= @history.revision
        and @history.oldest <= max(@first_revision, request.revision - @options.max_reply_lag)
    }
  }
  // No item is hidden past the end, and a position that has failed is neither loaded nor pending.
  claim every p: Int {
    if @loaded.item(p) is not none { p < @bounds.at_least }
  }
  claim every p: Int {
    if @failed.covers(p) { @loaded.item(p) is none and not @pending.covers(p) }
  }
  // There's always a view to measure a request's distance from.
  claim @focus.spans.size > 0 or every id: Int { @open.get(id) is none }
  // Only what came early is held.
  claim every id: Int {
    if @held_replies.get(id) is some(reply) {
      @open.get(id) is some(request) and request.revision < reply.revision
    }
  }
  claim every r: Int {
    if @held_notices.has(r) { @history.revision < r <= max_length }
  }
  // These two hold between calls, but not partway through one.
  claim every pub method {
    if (old self).is_within_budget() { @is_within_budget() }
  }
  claim every pub method {
    if (old self).is_caught_up() { @is_caught_up() }
  }
  // Not even a reset lets an id be used again.
  claim every method { @next_id >= old @next_id }
  // What each call leaves alone.
  claim every method { @options == old @options }
  claim every method except [view, reset] { @focus == old @focus and @turn == old @turn }
  claim every method except [reset] { @first_revision == old @first_revision }
  claim every pub method except [notify, reset] {
    identical(@history, old @history) and identical(@held_notices, old @held_notices)
  }
  claim every pub method except [supply, notify, reset] {
    identical(@held_supplies, old @held_supplies)
  }

// Returns a list with nothing loaded, which expects a notice for each revision after this one.
pub fn PartList.new(
  revision: Size,
  known_length: Size? = none,
  options: Options = Options {},
) -> PartList<T> {
  claim result.is_within_budget() and result.is_caught_up()
  claim result.is_fresh(revision, known_length) and result.options == options

  PartList {
    options,
    history: History(revision),
    bounds: Length { at_least: known_length else 0, at_most: known_length },
    loaded: Stretches.new(),
    pending: SpanSet(),
    failed: SpanSet(),
    focus: SpanSet(),
    turn: 0,
    open: SortedMap.new(),
    next_id: 1,
    held_notices: Map(),
    held_replies: Map(),
    held_supplies: Map(),
    first_revision: proof_only(revision),
  }
}

// Starts over, as when a notice has been lost. Replies to earlier requests will be ignored, which a
// new list couldn't do, since it would use their ids again.
pub fn PartList.reset(edit self, revision: Size, known_length: Size? = none) {
  claim @is_fresh(revision, known_length)

  self = PartList { ..PartList<T>.new(revision, known_length, @options), next_id: @next_id }
}

pub fn PartList.get(self, position: Size) -> Entry<T> {
  // The answer is the stored item if there is one, and otherwise the true reason why there isn't.
  claim (result is :missing) == @is_missing(position)
  claim (result is :past_end) == (position >= @bounds.limit())
  claim if position < @bounds.limit() {
    match result {
      :item(item) => identical(@loaded.item(position), some(item))
      :pending => @loaded.item(position) is none and @pending.covers(position)
      else => @loaded.item(position) is none and not @pending.covers(position)
    }
  }

  if position >= @bounds.limit() { return :past_end }
  if @loaded.get(position) is some(item) { return :item(item) }
  if @pending.has(position) { return :pending }
  if @failed.has(position) { :failed } else { :missing }
}

// Returns the revision that positions are as of.
pub fn PartList.revision(self) -> Size {
  claim result == @history.revision

  @history.revision
}

// Returns the length of the remote list, or none if that isn't known yet.
pub fn PartList.length(self) -> Size? {
  claim result == @bounds.exact()

  @bounds.exact()
}

// Returns how many items the remote list is known to have, as a scroll bar needs.
pub fn PartList.min_length(self) -> Size {
  claim @bounds.allows(result) and not @bounds.allows(result - 1)

  @bounds.at_least
}

// Returns the number of items that are loaded.
pub fn PartList.loaded_count(self) -> Int {
  claim result == range_list(0, max_length).count(p => @loaded.item(p) is not none)

  @loaded.positions.size()
}

// The rest of this file has the terms that the claims above use. None of it runs.

// Whether the list knows nothing but this revision and length.
pub spec fn PartList.is_fresh(self, revision: Int, known_length: Size?) -> Bool {
  @first_revision == revision
    and @history.oldest == revision
    and @history.revision == revision
    and @bounds.at_least == (known_length else 0)
    and @bounds.at_most == known_length
    and @turn == 0
    and @held_notices.is_empty()
    and @held_replies.is_empty()
    and @held_supplies.is_empty()
    and (every id: Int { @open.get(id) is none })
    and every p: Int {
      @loaded.item(p) is none and not @pending.covers(p) and not @failed.covers(p)
    }
}

// Whether `get` says that a position is missing.
pub spec fn PartList.is_missing(self, position: Int) -> Bool {
  0 <= position < @bounds.limit()
    and @loaded.item(position) is none
    and not @pending.covers(position)
    and not @failed.covers(position)
}

// A partly loaded list, for an app that shows a remote list far too long to download.
//
// The app says which positions are in view, sends the requests that it gets back, and passes in
// each reply or failure as it comes. This package does no input or output of its own.

pub module

import sorted { SortedMap }
import ./core/length { Length }
import ./core/planner { are_pages, plan }
import ./core/spans { SpanSet, any_covers, max_length }
import ./core/stretches { Stretches }

pub type PageSize = planner.PageSize
pub type Span = spans.Span

pub data Options {
  // The most positions in one request.
  page_size: PageSize = 100,
  // Two ranges in view share a request if at most this many positions, all missing, lie between.
  max_hole: Size = 10,
}

// What's at a position.
pub type Entry<T> = item(read T) | pending | failed | missing | past_end

// A range to fetch. Each request has to be ended, by `receive` or `report_failure`.
pub data Request { id: Int, span: Span }

// The server's answer to a request. The items begin at the start of the request's span. There may
// be fewer or more than were asked for, and none means that the list doesn't reach that far.
pub data Reply<T: Owned> {
  items: List<T>,
  // The length of the whole list, if the server gave it.
  length: Size? = none,
  // Whether the server said that no items follow these.
  is_last: Bool = false,
}

// What became of a reply. One is ignored if its request has already ended.
pub type Outcome = applied | ignored

pub type BadReply = wrong_length

BadReply is Shown {
  fn text(self) -> Text { "the reply contradicts the list's length" }
}

pub type PartList<T: Owned> {
  pub readonly options: Options,
  bounds: Length,
  loaded: Stretches<T>,
  // The positions that the open requests are for.
  pending: SpanSet,
  failed: SpanSet,
  open: SortedMap<Int, Request>,
  next_id: Int,
}

// Returns a list with nothing loaded. Leave out `known_length` if there's none.
pub fn PartList.new(known_length: Size? = none, options: Options = Options {}) -> PartList<T> {
  PartList {
    options,
    bounds: Length { at_least: known_length else 0, at_most: known_length },
    loaded: Stretches.new(),
    pending: SpanSet(),
    failed: SpanSet(),
    open: SortedMap.new(),
    next_id: 1,
  }
}

pub fn PartList.get(self, position: Size) -> Entry<T> {
  claim (result is :missing) == @is_missing(position)
  claim (result is :past_end) == (position >= @bounds.limit())
  claim if position < @bounds.limit() {
    match result {
      :item(item) => identical(@loaded.item(position), some(item))
      :pending => @loaded.item(position) is none and @pending.covers(position)
      else => @loaded.item(position) is none and not @pending.covers(position)
    }
  }

  if position >= @bounds.limit() { return :past_end }
  if @loaded.get(position) is some(item) { return :item(item) }
  if @pending.has(position) { return :pending }
  if @failed.has(position) { :failed } else { :missing }
}

// Whether `get` says that a position is missing.
pub spec fn PartList.is_missing(self, position: Int) -> Bool {
  0 <= position < @bounds.limit()
    and @loaded.item(position) is none
    and not @pending.covers(position)
    and not @failed.covers(position)
}

// Returns the length of the remote list, or none if that isn't known yet.
pub fn PartList.length(self) -> Size? { @bounds.exact() }

// Returns how many items the remote list is known to have, as a scroll bar needs.
pub fn PartList.min_length(self) -> Size { @bounds.at_least }

// Returns the number of items that are loaded.
pub fn PartList.loaded_count(self) -> Int { @loaded.positions.size() }

// Says which positions are in view, and returns the requests to send for those that are missing.
// The ranges may overlap, be in any order and reach past the end.
//
// Call this whenever the view moves, and again after passing anything in, since that may have left
// a hole in view.
pub fn PartList.view(edit self, ranges: [Span]) -> List<Request> {
  // No position is requested while it's loaded or pending, or twice in one call.
  claim every p: Int {
    if asks_for(result, p) { (old self).is_missing(p) }
  }

  claim are_pages(result.map(request => request.span), @options.page_size)

  // All that's in view and missing is requested, and is then pending.
  claim every p: Int {
    if any_covers(ranges, p) and (old self).is_missing(p) { asks_for(result, p) }
  }

  claim every p: Int {
    @pending.covers(p) == ((old self).pending.covers(p) or asks_for(result, p))
  }

  missing = SpanSet.of([Span(0, @bounds.limit())])
    .without(@loaded.positions)
    .without(@pending)
    .without(@failed)

  pages = plan(SpanSet.of(ranges), missing, @options.page_size, @options.max_hole)
  requests = List.filled_by(pages.size, at => Request { id: @next_id + at, span: pages[at] })
  for request in requests { _ = @open.put(request.id, request) }
  @next_id += requests.size
  @pending.add_all(SpanSet.of(pages))
  requests
}

pub spec fn asks_for(requests: [Request], position: Int) -> Bool {
  any request in requests { request.span.has(position) }
}

// Ends a request with its reply. Positions that the reply leaves out are missing again. A reply
// that can't be right stores nothing, and counts as a failure of its request.
pub fn PartList.receive(edit self, id: Int, take reply: Reply<T>) -> ignorable Outcome
    fails BadReply {
  request = @open.remove(id) else return :ignored
  @fill(request.span.start, reply) catch problem {
    @give_up(request)
    fail problem
  }

  @pending.remove(request.span)
  :applied
}

// Ends a request that has failed or timed out. Its positions read as failed, and aren't requested
// again until `retry`.
pub fn PartList.report_failure(edit self, id: Int) {
  if @open.remove(id) is some(request) { @give_up(request) }
}

// Makes all failed positions missing, so that `view` requests them again.
pub fn PartList.retry(edit self) { @failed = SpanSet() }

fn PartList.fill(edit self, start: Size, take reply: Reply<T>) fails BadReply {
  stated = reply.stated_length(start) else fail :wrong_length
  @bounds = @bounds.combined(stated) else fail :wrong_length

  page = Stretches.of(start, take reply.items)
  @failed.remove_all(page.positions)
  @loaded.put_all(page)
}

fn PartList.give_up(edit self, request: Request) {
  @pending.remove(request.span)
  @failed.add_all(SpanSet.of([request.span]).without(@loaded.positions))
}

// Returns what a reply says about the length, or none if it contradicts itself.
fn Reply.stated_length(self, start: Size) -> Length? {
  end = try Size.of(start + @items.size)
  implied = if @items.is_empty() {
    Length { at_most: start }
  } else {
    Length { at_least: end, at_most: if @is_last { end } else { none } }
  }

  if @length is some(stated) { implied.combined(Length.exactly(stated)) } else { implied }
}

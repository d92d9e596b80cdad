// Ends a request with its reply. parts/held_replies.stet has what becomes of one that comes early.

part of partlist

// The server's answer to a request. The items begin at the start of the request's span. There may
// be fewer or more than were asked for, and none means that the list doesn't reach that far.
pub data Reply<T: Owned> {
  // The revision that the server read the items at. The other fields are as of that revision too.
  revision: Size,
  items: List<T>,
  // The length of the whole list, if the server gave it.
  length: Size? = none,
  // Whether the server said that no items follow these.
  is_last: Bool = false,
}

pub type BadReply = wrong_length | too_old

BadReply is Shown {
  fn text(self) -> Text {
    match self {
      :wrong_length => "the reply contradicts the list's length"
      :too_old => "the reply lags by more than max_reply_lag, or is from before new or reset"
    }
  }
}

// Ends a request with its reply, whose items are shifted through the edits made since its revision.
// Positions that it leaves unfilled are missing again. If it's older than its request, that's only
// so for those after the last one that it fills, and the others fail. A reply that can't be used
// stores nothing, and counts as a failure of its request.
//
// A reply that's `:held` leaves its request open until the notices reach its revision, which they
// may never do. So keep that request's timeout running.
pub fn PartList.receive(edit self, id: Int, take reply: Reply<T>) -> ignorable Outcome
    fails BadReply {
  claim terminates

  // A reply is ignored only if its request has ended, and held only if it's early. Otherwise what
  // was pending for this request no longer is, and the rest still is.
  claim if (old self).open.get(id) is some(request) {
    if (old reply).revision > @revision() {
      succeeds and result == :held and @has_held_reply(old self, id, old reply)
    } else {
      (fails or result == :applied) and @has_released(old self, request)
    }
  } else {
    succeeds and result == :ignored and identical(self, old self)
  }

  // It's then refused just if it's too old or contradicts the length.
  claim if (old self).open.get(id) is some(request) and (old reply).revision <= @revision() {
    succeeds == (old self).accepts(request, old reply)
      and (fails :too_old) == ((old reply).revision < @history.oldest)
  }

  // This is the promise of `max_reply_lag`, and its exception.
  claim if (old self).open.get(id) is some(request) {
    if (old reply).revision < @first_revision {
      fails :too_old
    } else if (old reply).revision >= request.revision - @options.max_reply_lag {
      never fails :too_old
    }
  }

  // A reply that isn't applied stores nothing, and one that's refused fails its request.
  claim if fails or result != :applied {
    identical(@loaded, old @loaded) and @bounds == old @bounds
  }

  claim if fails and (old self).open.get(id) is some(request) {
    @has_marked_failed(old self, request)
  }

  // One that's applied is stored, and the budget then drops only what it has to.
  claim if succeeds and result == :applied and (old self).open.get(id) is some(request) {
    any all: Stretches<T> {
      @has_stored(old self, request, old reply, all) and @has_trimmed(all)
    }
  }

  // A source that stays behind isn't asked the same thing forever, since the first position that's
  // left of the request isn't missing again, unless the budget has dropped its item.
  claim if succeeds
      and (old self).open.get(id) is some(request)
      and (old reply).revision < request.revision {
    every p: Int {
      if request.starts_at(@history, p) and @is_missing(p) {
        item = @item_from(old reply, request.span.start, p) else (old self).loaded.item(p)
        item is not none and not @focus.covers(p)
      }
    }
  }

  request = @open.get(id) else return :ignored
  if reply.revision > @revision() {
    @held_replies[id] = reply
    return :held
  }

  @settle(request, reply)
  @trim()
  :applied
}

// Ends a request with a reply whose revision the list has reached.
fn PartList.settle(edit self, request: Request, take reply: Reply<T>) fails BadReply {
  proved require @open.get(request.id) == request, reply.revision <= @revision()

  // The reply is refused just if it's too old or contradicts the length.
  claim succeeds == (old self).accepts(request, old reply)
  claim (fails :too_old) == ((old reply).revision < @history.oldest)

  // The request ends either way, and has failed if the reply is refused.
  claim @has_released(old self, request)
  claim if succeeds {
    @has_stored(old self, request, old reply, @loaded)
  } else {
    @has_marked_failed(old self, request)
      and identical(@loaded, old @loaded)
      and @bounds == old @bounds
  }

  lags = reply.revision < request.revision
  filled = @store_reply(request.span.start, reply) catch problem {
    @close_as_failed(request)
    fail problem
  }

  var positions = @close(request)
  if not lags { return }

  // A source that lags would leave the same positions unfilled each time that it's asked, so they
  // fail, and the app chooses when to try again. But those after the last that it filled make a
  // different request, so they stay missing.
  prove every p: Int {
    (positions.covers(p) and filled.covers(p)) == (old self).is_answered(request, old reply, p)
  }

  prove every p in 0..max_length {
    positions.is_after_last_shared(filled, p) == (old self).stops_before(request, old reply, p)
  }

  positions.cut_after_last_shared(filled)
  @mark_failed(positions)
}

// Stores a reply's items, and returns the positions that they went to.
fn PartList.store_reply(edit self, start: Size, take reply: Reply<T>) -> SpanSet fails BadReply {
  proved require reply.revision <= @revision()

  if reply.revision < @history.oldest { fail :too_old }
  stated = reply.stated_length(start) else fail :wrong_length
  @fill(start, reply.revision, take reply.items, stated) else fail :wrong_length
}

// Returns what a reply says about the length, or none if it contradicts itself.
fn Reply.stated_length(self, start: Size) -> Length? {
  claim never panics
  claim every n: Int {
    @is_true_of(start, n) == (result is some(stated) and stated.allows(n))
  }

  end = try Size.of(start + @items.size)
  implied = if @items.is_empty() {
    Length { at_most: start }
  } else {
    Length { at_least: end, at_most: if @is_last { end } else { none } }
  }

  if @length is some(stated) { implied.combined(Length.exactly(stated)) } else { implied }
}

// The rest of this file has the terms that the claims above use. None of it runs.

// Whether this is now the reply that's held for a request, and nothing else has changed.
spec fn PartList.has_held_reply(self, before: PartList<T>, id: Int, reply: Reply<T>) -> Bool {
  identical(self, PartList { ..before, held_replies: @held_replies }) and every other: Int {
    identical(
      @held_replies.get(other),
      if other == id { some(reply) } else { before.held_replies.get(other) },
    )
  }
}

// Whether a list of this length could have given this reply to a request from `start`.
pub spec fn Reply.is_true_of(self, start: Int, size: Int) -> Bool {
  end = start + @items.size
  0 <= size <= max_length
    and (@length else size) == size
    and if @items.is_empty() { size <= start } else if @is_last { size == end } else { size >= end }
}

// What a reply says of the length, once the edits since its revision are counted.
spec fn Reply.length_now(self, start: Size, history: History) -> Length? {
  @stated_length(start)?.through(history.edits_since(@revision))
}

// Whether the edits since a reply are known, and it doesn't contradict the length.
pub spec fn PartList.accepts(self, request: Request, reply: Reply<T>) -> Bool {
  reply.revision >= @history.oldest
    and reply.length_now(request.span.start, @history) is some(stated)
    and @bounds.agrees_with(stated)
}

// A reply that's true of the real list is accepted unless it's too old, and doesn't rule out the
// real length. That was `was` at the reply's revision.
pub proof fn true_reply_is_accepted<T: Owned>(
  list: PartList<T>,
  request: Request,
  reply: Reply<T>,
  was: Size,
  now: Size,
) {
  require reply.revision >= list.history.oldest, reply.is_true_of(request.span.start, was)
  require length_after(list.history.edits_since(reply.revision), was) == now,
    list.bounds.allows(now)

  claim list.accepts(request, reply)
  claim reply.length_now(request.span.start, list.history) is some(stated)
    and list.bounds.combined(stated) is some(learned)
    and learned.allows(now)

  if reply.stated_length(request.span.start) is some(stated) {
    true_length_is_kept(stated, list.history.edits_since(reply.revision), was)
  }
}

// The item of a reply that has since moved to `position`, if any has.
pub spec fn PartList.item_from(self, reply: Reply<T>, start: Int, position: Int) -> T? {
  @shifted_item(start, reply.revision, reply.items, position)
}

// Whether `position` is the first of the request's positions that the edits have left.
spec fn Request.starts_at(self, history: History, position: Int) -> Bool {
  @is_for(history, position) and every q: Int {
    if @is_for(history, q) { position <= q }
  }
}

// Whether `position` is one of a request's, and its reply has an item for it.
spec fn PartList.is_answered(self, request: Request, reply: Reply<T>, position: Int) -> Bool {
  request.is_for(@history, position) and @item_from(reply, request.span.start, position) is not none
}

// Whether a reply has items for some of its request's positions, all of them before `position`.
spec fn PartList.stops_before(self, request: Request, reply: Reply<T>, position: Int) -> Bool {
  opaque

  (any q: Int { @is_answered(request, reply, q) }) and every q: Int {
    if @is_answered(request, reply, q) { q < position }
  }
}

// Whether the list has been filled from a reply, leaving the items in `all`. What the reply left
// unfilled has failed just if it lags, and didn't merely stop short of it.
spec fn PartList.has_stored(
  self,
  before: PartList<T>,
  request: Request,
  reply: Reply<T>,
  all: Stretches<T>,
) -> Bool {
  start = request.span.start
  lags = reply.revision < request.revision
  stated_now = reply.length_now(start, before.history)
  @has_filled(before, start, reply.revision, reply.items, stated_now, all) and every p: Int {
    is_skipped = request.is_for(before.history, p) and not before.stops_before(request, reply, p)
    @failed.covers(p)
      == (all.item(p) is none and (before.failed.covers(p) or (lags and is_skipped)))
  }
}

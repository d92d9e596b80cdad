// An app that makes README.md's calls for each frame, against a server that takes time to answer
// and may keep editing its list.

import partlist { Edit, Options, PartList, Reply, Request, Span }
import ./readme { Scroll, frame_commands, on_wide_reply, widened }

// How many frames a request and its reply take, unless a test says otherwise.
pub const usual_round_trip = 12

// The server makes these edits once in each `period` of frames.
pub data Feed { changes: List<Edit>, period: Int, notice_delay: Int = usual_round_trip / 2 }

// How the server answers. The last two are README.md's ways to load a list that keeps changing.
pub type Reading = latest | at_request | widened

// Each row is a number that's never used again.
pub data Rows { revision: Size = 0, items: List<Int>, next: Int }

fn Rows.apply(edit self, changes: [Edit]) {
  for Edit { at, deleted, inserted } in changes {
    @items.replace_range(at, at + deleted, List.filled_by(inserted, n => @next + n))
    @next += inserted
  }

  @revision += 1
}

fn Rows.read(self, span: Span) -> Reply<Text> {
  items = @items[min(span.start, @items.size)..].first_items(span.size())
  Reply { revision: @revision, items: items.map(n => "{n}") }
}

pub data Fetch { request: Request, sent: Int, reply: Reply<Text>? = none }

pub data App {
  list: PartList<Text>,
  round_trip: Int,
  feed: Feed?,
  reading: Reading,
  server: Rows,
  // The server's rows as of the list's revision.
  truth: Rows,
  scroll: Scroll = Scroll {},
  now: Int = 0,
  fetches: List<Fetch> = [],
  // The fields from here on record what has happened, for tests to read.
  asked: List<Span> = [],
  answered: List<Span> = [],
  cancels: Int = 0,
  full_frames: Int = 0,
  rows_viewed: Int = 0,
  rows_shown: Int = 0,
  // For how many frames each row in view has been blank, wherever edits have moved it.
  waits: Map<Int, Int> = Map(),
}

pub fn App.new(
  length: Size,
  options: Options = Options {},
  round_trip: Int = usual_round_trip,
  take feed: Feed? = none,
  reading: Reading = :latest,
) -> App {
  rows = Rows { items: List.filled_by(length, n => n), next: length }
  list = PartList<Text>.new(0, length, options)
  App { list, round_trip, feed, reading, server: rows, truth: rows }
}

// Runs one frame, and returns whether every row could be drawn.
pub fn App.frame(edit self, rows: [Span], is_dragging: Bool = false) -> ignorable Bool {
  @now += 1
  @follow_feed()
  @deliver_replies()
  for command in frame_commands(edit @list, edit @scroll, rows, is_dragging) {
    match command {
      :fetch(request) => @send(request)
      :abort(id) => {
        @fetches.retain(fetch => fetch.request.id != id)
        @cancels += 1
      }
    }
  }

  @draw(rows)
  @waits.is_empty()
}

// Makes the server's edits, and passes in their notices, when each is due.
fn App.follow_feed(edit self) {
  feed = @feed else return
  if @now % feed.period == 0 { @server.apply(feed.changes) }
  if @now == (@truth.revision + 1) * feed.period + feed.notice_delay {
    @truth.apply(feed.changes)
    expect @list.notify(@truth.revision, feed.changes) == :applied
  }
}

// The server reads a request's rows halfway through the round trip.
fn App.deliver_replies(edit self) {
  for edit fetch in @fetches {
    span = fetch.request.span
    if fetch.sent + @round_trip / 2 == @now and fetch.reply is none {
      fetch.reply = @server.read(if @reading == :widened { widened(span) } else { span })
    }
  }

  while @fetches.first() is some(first) and first.sent + @round_trip == @now {
    Fetch { request, reply, .. } = @fetches.remove(0)
    answer = reply else panic("the server has read it")
    if @reading == :widened {
      on_wide_reply(edit @list, request.id, request.span, answer)
    } else {
      expect @list.receive(request.id, answer) == :applied
    }

    @answered.push(request.span)
  }
}

fn App.send(edit self, request: Request) {
  reply = if @reading == :at_request { some(@truth.read(request.span)) } else { none }
  @fetches.push(Fetch { request, sent: @now, reply })
  @asked.push(request.span)
  if @list.options.max_open is some(most) { expect @fetches.size <= most }
}

// Counts the rows that are blank. No row may ever be wrong.
fn App.draw(edit self, rows: [Span]) {
  before = replace(edit @waits, Map())
  positions = rows.flat_map(span => List.filled_by(span.size(), n => span.start + n))
  for position in positions {
    row = @truth.items[position]
    if @list.get(position) is :item(item) {
      expect item == "{row}"
    } else {
      @waits[row] = (before.get(row) else 0) + 1
    }
  }

  if @waits.is_empty() { @full_frames += 1 }
  @rows_viewed += positions.size
  @rows_shown += positions.size - @waits.size
}

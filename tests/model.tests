// Compares the package with a slow model, over a network that delays, reorders and repeats.
//
// The model does no shifting. Each item is a number that's never used again, the server remembers
// every revision, and the model tracks which items are loaded, pending or failed. What it knows of
// the length is counted from the true end, so that needs no shifting either.

import partlist { BadNotice, Edit, Options, PartList, Reply, Request, Span }
import random

// Views stay below `horizon`, and requests below `last_asked`. Reads go a little further.
const horizon = 30
const max_look_ahead = 10
const last_asked = horizon + max_look_ahead

data Server { revisions: List<List<Int>>, notices: List<List<Edit>>, next_item: Int }

fn Server.latest(self) -> Size { @revisions.size - 1 }

// A place past the end gets a negative number, so that it can be tracked as an item is.
fn Server.item(self, revision: Size, position: Int) -> Int {
  @revisions[revision].get(position) else (@revisions[revision].size - position - 1)
}

fn Server.position(self, revision: Size, item: Int) -> Int? {
  if item < 0 { @revisions[revision].size - item - 1 } else { @revisions[revision].find(item) }
}

fn Server.change(edit self, edit rng: random.Rng) {
  var items = copy @revisions[@latest()], changes = List<Edit>()
  for _ in 0..rng.below(3) {
    at = rng.below(items.size + 1)
    deleted = rng.below(min(items.size - at, 3) + 1)
    inserted = rng.below(4)
    items.replace_range(at, at + deleted, List.filled_by(inserted, n => @next_item + n))
    @next_item += inserted
    changes.push(Edit { at, deleted, inserted })
  }

  @revisions.push(items)
  @notices.push(changes)
}

data Answer { request: Request, reply: Reply<Int>, is_bad: Bool = false }
data Notice { revision: Size, changes: List<Edit>, is_bad: Bool = false }
data Push { start: Size, revision: Size, items: List<Int>, is_bad: Bool = false }

// Returns items that nobody asked for. There may be none, or more than a page.
fn Server.push(self, edit rng: random.Rng) -> Push {
  start = rng.below(horizon)
  all = @revisions[@latest()]
  items = copy all[min(start, all.size)..].first_items(rng.below(12))
  Push { start, revision: @latest(), items }
}

// The answer may lag, be short or long, and may or may not say where the list ends.
fn Server.answer(self, request: Request, edit rng: random.Rng) -> Answer {
  revision = match rng.below(8) {
    0 | 1 => rng.below(@latest() + 1)
    2 => max(request.revision - rng.below(5), 0)
    else => @latest()
  }

  all = @revisions[revision]
  count = if rng.below(4) == 0 { 1 + rng.below(8) } else { request.span.size() }
  items = copy all[min(request.span.start, all.size)..].first_items(count)
  length: Size? = if rng.below(8) == 0 { all.size } else { none }
  is_last = request.span.start + count >= all.size and rng.below(2) == 0
  Answer { request, reply: Reply { revision, items, length, is_last } }
}

// When a request was made, and the items that it's for.
data Asked { revision: Size, items: List<Int> }

data Model {
  options: Options,
  revision: Size = 0,
  // The revision given to `new` or `reset`, and the oldest that a reply may have.
  first: Size = 0,
  oldest: Size = 0,
  heard: Map<Int, Notice> = Map(),
  applied: List<Notice> = [],
  loaded: Set<Int> = Set(),
  failed: Set<Int> = Set(),
  open: Map<Int, Asked> = Map(),
  held: Map<Int, Answer> = Map(),
  early_pushes: List<Push> = [],
  // A place that's known to be past the end, as is every later one.
  end: Int? = none,
  // How many of the last items aren't known to exist.
  unseen: Int,
  in_view: List<Int> = [],
  // The position whose turn was next, if the last view left any out.
  turn: Int? = none,
}

fn Model.new(server: Server, revision: Size, is_known: Bool, options: Options) -> Model {
  Model {
    options,
    revision,
    first: revision,
    oldest: revision,
    end: if is_known { -1 } else { none },
    unseen: if is_known { 0 } else { server.revisions[revision].size },
  }
}

fn Model.state(self, server: Server, position: Int) -> Text {
  item = server.item(@revision, position)
  if @end is some(end) and item <= end { return "past_end" }
  if @loaded.has(item) { return "item {item}" }
  if @open.any((_, asked) => asked.items.has(item)) { return "pending" }
  if @failed.has(item) { "failed" } else { "missing" }
}

fn Model.view(edit self, server: Server, ranges: [Span]) -> List<Span> {
  in_view = List.filled_by(horizon, p => p).filter(p => ranges.any(r => r.start <= p < r.end))
  var missing = List.filled_by(last_asked, p => @state(server, p) == "missing")
  var pages = List<Span>()
  start = @turn else 0
  wanted =
    (in_view.filter(p => p >= start) + in_view.filter(p => p < start)).filter(p => missing[p])
  for position in wanted {
    if edit pages.last() is some(page)
        and (page.start < start) == (position < start)
        and position - page.start < @options.page_size
        and position - page.end <= @options.max_hole
        and not missing[page.end..position].has(false) {
      page.end = position + 1
    } else {
      pages.push(Span(position, position + 1))
    }
  }

  if not in_view.is_empty() {
    @in_view = in_view
    for page in pages { missing[page.start..page.end].fill(false) }
    pages.extend(@load_ahead(server, missing))
  }

  if @options.max_open is some(most) { pages.truncate(most - @open.size) }
  @turn = wanted.first_where(p => not pages.any(page => page.has(p)))
  pages
}

fn Model.nearest_in_view(self, position: Int) -> Int {
  @in_view.min_by(p => (p - position).abs()) else panic("nothing was ever in view")
}

fn Model.distance(self, position: Int) -> Int { (@nearest_in_view(position) - position).abs() }

fn Model.margin(self, server: Server) -> Int {
  distances = List
    .filled_by(last_asked, p => p)
    .filter(p => @state(server, p) != "past_end")
    .map(p => @distance(p))

  for margin in reverse 1..=@options.look_ahead {
    if distances.count(distance => distance <= margin) <= @options.budget { return margin }
  }

  0
}

fn Model.load_ahead(self, server: Server, take missing: List<Bool>) -> List<Span> {
  margin = @margin(server)
  var pages = List<Span>()
  loop {
    due = List
      .filled_by(last_asked, p => p)
      .filter(p => missing[p] and 1 <= @distance(p) <= (margin + 1) / 2)
    first = due.min_by(p => (@distance(p), -p)) else return pages
    step = (first - @nearest_in_view(first)).sign()

    var next = first
    while (next - first).abs() < @options.page_size
        and missing.get(next) == true
        and @distance(next) <= margin {
      missing[next] = false
      next += step
    }

    pages.push(if step > 0 { Span(first, next) } else { Span(next + 1, first + 1) })
  }
}

fn Model.unwanted(self, server: Server) -> List<Int> {
  if @open.is_empty() { return [] }
  margin = @margin(server)
  wanted = List
    .filled_by(last_asked, p => p)
    .filter(p => @state(server, p) == "pending" and @distance(p) <= margin)
    .map(p => server.item(@revision, p))

  @open
    .filter_map((id, asked) => if asked.items.any(item => wanted.has(item)) { none } else { id })
    .sorted()
}

fn Model.receive(edit self, server: Server, answer: Answer) -> Text {
  Answer { request, reply, is_bad } = answer
  if not @open.has(request.id) { return "ignored" }
  if reply.revision > @revision {
    @held[request.id] = answer
    return "held"
  }

  if reply.revision < @oldest or is_bad {
    @close(request.id, true)
    return if reply.revision < @oldest { "too_old" } else { "wrong_length" }
  }

  for item in reply.items {
    @loaded.add(item)
    _ = @failed.swap_remove(item)
  }

  if reply.length is not none or (reply.is_last and not reply.items.is_empty()) {
    @end = -1
    @unseen = 0
  } else if reply.items.is_empty() {
    place = server.item(reply.revision, request.span.start)
    @end = max(place, @end else place)
  } else {
    end = request.span.start + reply.items.size
    @unseen = min(@unseen, server.revisions[reply.revision].size - end)
  }

  // What comes after the last surviving item that was both asked for and sent doesn't fail.
  if edit @open.get(request.id) is some(asked) {
    sent = reply.items.filter(item => server.position(@revision, item) is not none)
    if asked.items.find_last_where(item => sent.has(item)) is some(last) {
      asked.items.truncate(last + 1)
    }
  }

  @close(request.id, reply.revision < request.revision)
  "applied"
}

fn Model.supply(edit self, server: Server, push: Push) -> Text {
  if push.items.is_empty() { return "ignored" }
  if push.revision > @revision {
    @early_pushes.push(push)
    return "held"
  }

  if push.revision < @oldest { return "too_old" }
  if push.is_bad { return "past_end" }

  @loaded.extend(push.items)
  @failed.retain(item => not push.items.has(item))
  @unseen = min(@unseen, server.revisions[push.revision].size - push.start - push.items.size)
  "applied"
}

fn Model.close(edit self, id: Int, has_failed: Bool) {
  _ = @held.swap_remove(id)
  asked = @open.swap_remove(id) else return
  if has_failed {
    @failed.extend(asked.items.filter(item => not @loaded.has(item)))
  }
}

fn Model.notify(edit self, server: Server, notice: Notice) -> Text {
  known = @heard.values() + @applied.last_items(@options.max_reply_lag)
  if known.any(other => other.revision == notice.revision and other.changes != notice.changes) {
    return "conflict {notice.revision}"
  }

  if notice.revision <= @revision or @heard.has(notice.revision) { return "ignored" }
  @heard[notice.revision] = notice

  var outcome = "held"
  while @heard.swap_remove(@revision + 1) is some(next) {
    outcome = if next.is_bad { "past_end {next.revision}" } else { "applied" }
    if next.is_bad {
      @early_pushes.retain(push => push.revision != next.revision)
    } else {
      @advance(server)
      @applied.push(next)
      for push in replace(edit @early_pushes, []) { _ = @supply(server, push) }
    }
  }

  held = @held.values().sorted_by(answer => (answer.reply.revision, answer.request.id))
  for answer in held { _ = @receive(server, answer) }
  outcome
}

fn Model.advance(edit self, server: Server) {
  var length: Int = server.revisions[@revision].size
  for change in server.notices[@revision] {
    @unseen = min(@unseen, length - change.at - change.deleted)
    length += change.inserted - change.deleted
  }

  @revision += 1
  earliest = @open.map((_, asked) => asked.revision).min() else @revision
  @oldest = max(@oldest, earliest - @options.max_reply_lag)
}

// Returns an answer that's just wrong enough for the list to tell, if it knows enough for the kind
// that's drawn. It only learns more until a reset, so it can still tell whenever the answer comes.
fn Model.bad_answer(self, server: Server, request: Request, edit rng: random.Rng) -> Answer? {
  revision = server.answer(request, edit rng).reply.revision
  start = request.span.start
  too_short = server.revisions[revision].size - @unseen - 1
  too_long = @end.map(end => server.revisions[revision].size - end)
  reply: Reply<Int> = match rng.below(7) {
    0 => Reply { revision, items: junk(2), length: start + 1 }
    1 => Reply { revision, items: junk(2), length: start + 3, is_last: true }
    2 => Reply { revision, items: [], length: start + 1 }
    3 => Reply { revision, items: junk(min(too_short - start, 1)), length: try Size.of(too_short) }
    4 => Reply { revision, items: junk(1), length: try Size.of(try too_long) }
    5 => Reply { revision, items: junk(max((try too_long) - start, 1)) }
    else => Reply { revision, items: junk(try Size.of(too_short - start)), is_last: true }
  }

  Answer { request, reply, is_bad: true }
}

// Returns items that reach just past what's known to be past the end, if anything is.
fn Model.bad_push(self, server: Server, edit rng: random.Rng) -> Push? {
  revision = max(server.latest() - rng.below(4), 0)
  reach = server.revisions[revision].size - (try @end)
  start = rng.below(reach)
  Push { start, revision, items: junk(reach - start), is_bad: true }
}

// Returns items that the server never has.
fn junk(count: Int) -> List<Int> { List.filled(max(count, 0), Int.max_value()) }

// Returns a revision's real edits, and then one that can't fit.
fn Model.bad_notice(self, server: Server, revision: Size, edit rng: random.Rng) -> Notice {
  change = if @end is some(end) {
    reach = server.revisions[revision].size - end
    deleted = rng.below(reach + 1)
    Edit { at: reach - deleted, deleted, inserted: rng.below(3) }
  } else {
    Edit { at: 1 << 56, inserted: 1 }
  }

  Notice { revision, changes: server.notices[revision - 1] + [change], is_bad: true }
}

fn Model.item_distance(self, server: Server, item: Int) -> Int {
  position = server.position(@revision, item) else panic("the item was deleted")

  // Before the first view, the lowest is the nearest, and none is in view.
  if @in_view.is_empty() { position + 1 } else { @distance(position) }
}

fn Model.trim(edit self, server: Server) {
  @loaded.retain(item => server.position(@revision, item) is not none)
  while @loaded.size > @options.budget {
    items = @loaded.keys()
    farthest = items.map(item => @item_distance(server, item)).max() else panic("nothing is loaded")
    if farthest == 0 { return }
    @loaded = Set.of(items.filter(item => @item_distance(server, item) < farthest))
  }
}

fn state(list: PartList<Int>, position: Size) -> Text {
  match list.get(position) {
    :item(item) => "item {item}"
    :pending => "pending"
    :failed => "failed"
    :missing => "missing"
    :past_end => "past_end"
  }
}

fn random_range(edit rng: random.Rng) -> Span {
  start = rng.below(horizon)
  Span(start, min(start + rng.below(9), horizon))
}

// Takes out any one of the messages in flight, but sometimes leaves a copy to arrive again.
fn deliver<T: Owned + Copy>(edit in_flight: List<T>, edit rng: random.Rng) -> T? {
  if in_flight.is_empty() { return none }
  at = rng.below(in_flight.size)
  if rng.below(8) == 0 { in_flight[at] } else { in_flight.remove(at) }
}

// The list and its model, their server, and the messages in flight.
data World {
  server: Server,
  list: PartList<Int>,
  model: Model,
  requests: List<Request> = [],
  answers: List<Answer> = [],
  notices: List<Size> = [],
  pushes: List<Push> = [],
  used_ids: Set<Int> = Set(),
  // The kinds of thing that have happened.
  reached: Set<Text> = Set(),
}

fn World.new(edit rng: random.Rng) -> World {
  length = rng.below(horizon)
  is_known = rng.below(2) == 0
  options = Options {
    page_size: 1 + rng.below(8),
    max_hole: rng.below(4),
    budget: rng.below(24),
    max_reply_lag: if rng.below(3) == 0 { 1000 } else { rng.below(4) },
    look_ahead: if rng.below(2) == 0 { 0 } else { 1 + rng.below(max_look_ahead) },
    max_open: if rng.below(2) == 0 { none } else { 1 + rng.below(6) },
  }

  server = Server { revisions: [List.filled_by(length, n => n)], notices: [], next_item: length }
  list = PartList<Int>.new(0, if is_known { length } else { none }, options)
  model = Model(server, 0, is_known, options)
  World { server, list, model }
}

fn World.view(edit self, ranges: [Span]) {
  sent = @list.view(ranges)
  expect sent.map(request => request.span) == @model.view(@server, ranges)
  if sent.size > 1 and sent.all(request => @model.distance(request.span.start) == 0) {
    if sent[1].span.start < sent[0].span.start {
      @reached.add("view started again from the lowest")
    }
  }

  for request in sent {
    expect request.revision == @model.revision and not @used_ids.has(request.id)
    @used_ids.add(request.id)
    if @model.distance(request.span.start) > 0 { @reached.add("request ahead") }
    items = List.filled_by(request.span.size(), n => {
      @server.item(request.revision, request.span.start + n)
    })

    @model.open[request.id] = Asked { revision: request.revision, items }
  }

  unwanted = @list.unwanted()
  expect not sent.any(request => unwanted.has(request.id))
  if not unwanted.is_empty() { @reached.add("request unwanted") }
  @requests.extend(sent)
}

fn World.receive(edit self, answer: Answer) {
  outcome = @list.receive(answer.request.id, answer.reply).name catch problem { problem.name }
  expect outcome == @model.receive(@server, answer)
  @reached.add(if answer.is_bad { "bad reply {outcome}" } else { "reply {outcome}" })

  // This is README.md's promise, whichever edits the model thinks are kept.
  excess = answer.request.revision - answer.reply.revision - @model.options.max_reply_lag
  if answer.reply.revision < @model.first {
    @reached.add("reply from before a reset {outcome}")
  } else if excess <= 0 {
    expect outcome != "too_old"
    if excess == 0 and @model.options.max_reply_lag > 0 { @reached.add("longest lag {outcome}") }
  } else if excess == 1 {
    @reached.add("longer lag {outcome}")
  }
}

fn World.supply(edit self, push: Push) {
  outcome = @list.supply(push.start, push.revision, push.items).name catch problem { problem.name }
  expect outcome == @model.supply(@server, push)
  @reached.add(if push.is_bad { "bad supply {outcome}" } else { "supply {outcome}" })
  if @model.in_view.is_empty() and @model.loaded.size > @model.options.budget {
    @reached.add("over budget before a view")
  }
}

fn World.notify(edit self, notice: Notice) {
  outcome = "{@list.notify(notice.revision, notice.changes).name}" catch problem {
    @reached.add(match problem.reason {
      :conflict if problem.revision > @model.revision => "conflict with a held notice"
      :conflict => "conflict with an applied notice"
      :past_end if problem.revision == notice.revision => "bad notice refused"
      :past_end => "bad notice released"
    })

    if problem.reason == :past_end
        and @model.early_pushes.any(push => push.revision == problem.revision) {
      @reached.add("held items discarded with their notice")
    }

    "{problem.reason.name} {problem.revision}"
  }

  expect outcome == @model.notify(@server, notice)
  @reached.add("notice {outcome}")
}

// Sends some revision's edits as those of one that the list has already heard of.
fn World.send_stale_notice(edit self, edit rng: random.Rng) {
  revision = max(@model.revision + 2 - rng.below(7), 0)
  if revision > @model.revision and not @model.heard.has(revision) { return }
  changes = rng.choice(@server.notices) else return
  @notify(Notice { revision, changes })
}

// What's in flight still arrives, and the revision may go back.
fn World.reset(edit self, edit rng: random.Rng) {
  revision = max(@server.latest() - rng.below(3), 0)
  is_known = rng.below(2) == 0
  @list.reset(revision, if is_known { @server.revisions[revision].size } else { none })
  @model = Model(@server, revision, is_known, @model.options)
}

fn World.step(edit self, edit rng: random.Rng) {
  match rng.below(17) {
    0..=2 => @view(List.filled_by(rng.below(4), _ => random_range(edit rng)))
    3..=6 => if deliver(edit @requests, edit rng) is some(request) {
      @answers.push(@server.answer(request, edit rng))
    }
    7..=9 => if deliver(edit @answers, edit rng) is some(answer) { @receive(answer) }
    10 | 11 => {
      @server.change(edit rng)
      @notices.push(@server.latest())
    }
    12..=14 => if deliver(edit @notices, edit rng) is some(revision) {
      @notify(Notice { revision, changes: @server.notices[revision - 1] })
    }
    15 => if rng.choice(@model.open.keys()) is some(id) {
      if @model.held.has(id) { @reached.add("held reply cancelled") }
      @list.cancel(id)
      @model.close(id, false)
    }
    else => if rng.below(3) == 0 {
      @list.retry()
      @model.failed.clear()
    } else if rng.choice(@model.open.keys()) is some(id) {
      @list.report_failure(id)
      @model.close(id, true)
    }
  }
}

// Has the server push some items, or supplies some that are on their way.
fn World.push(edit self, edit rng: random.Rng) {
  match rng.below(8) {
    0..=2 => @pushes.push(@server.push(edit rng))
    3 => if @model.bad_push(@server, edit rng) is some(push) { @supply(push) }
    else => if deliver(edit @pushes, edit rng) is some(push) { @supply(push) }
  }
}

// Sends something bad, or does what an app would to recover.
fn World.disrupt(edit self, edit rng: random.Rng) {
  match rng.below(15) {
    0 => @reset(edit rng)
    1..=5 => if deliver(edit @requests, edit rng) is some(request) {
      if @model.bad_answer(@server, request, edit rng) is some(answer) { @answers.push(answer) }
    }
    6..=8 => {
      revision = @model.revision + 1 + rng.below(2)
      if revision <= @server.latest() { @notify(@model.bad_notice(@server, revision, edit rng)) }
    }
    9..=11 => @send_stale_notice(edit rng)
    else => if @server.notices.get(@model.revision) is some(changes) {
      @notify(Notice { revision: @model.revision + 1, changes })
    }
  }
}

fn World.compare(self) {
  for position in 0..last_asked + 5 {
    expect state(@list, position) == @model.state(@server, position)
  }

  expect @list.revision() == @model.revision and @list.loaded_count() == @model.loaded.size
  expect @list.unwanted() == @model.unwanted(@server)

  true_length = @server.revisions[@model.revision].size
  expect @list.min_length() <= true_length and (@list.length() else true_length) == true_length
  expect @list.min_length() == true_length - @model.unseen
  expect (@list.length() is not none) == (@model.end == -1 and @model.unseen == 0)

  is_waiting = @model.held.size + @model.heard.size + @model.early_pushes.size > 0
  expect @list.awaited_revision() == if is_waiting { @model.revision + 1 } else { none }
}

// Returns the kinds of thing that happened.
fn run(seed: u64, is_disrupted: Bool, has_pushes: Bool = false) -> Set<Text> {
  var rng = random.new(seed)
  var world = World(edit rng)
  for _ in 0..150 {
    if has_pushes and rng.below(4) == 0 {
      world.push(edit rng)
    } else if is_disrupted and rng.below(6) == 0 {
      world.disrupt(edit rng)
    } else {
      world.step(edit rng)
    }

    world.model.trim(world.server)
    world.compare()
  }

  world.reached
}

test "the list agrees with a model that tracks items and not positions" (seed: u64) {
  _ = run(seed, is_disrupted: false)
}

test "it still agrees through resets, bad replies and bad notices" (seed: u64) {
  _ = run(seed, is_disrupted: true)
}

test "it still agrees when items are supplied early, late and past the end" (
  seed: u64,
  is_disrupted: Bool,
) {
  _ = run(seed, is_disrupted, has_pushes: true)
}

test "the runs reach each outcome, and both sides of max_reply_lag" {
  var reached = Set<Text>()
  for seed in 0..100 { reached.add_all(run(u64(seed), is_disrupted: true)) }

  wanted: List<Text> = [
    "reply applied",
    "reply held",
    "reply ignored",
    "bad reply wrong_length",
    "bad reply held",
    "reply from before a reset too_old",
    "longest lag applied",
    "longer lag too_old",
    "notice applied",
    "notice held",
    "notice ignored",
    "bad notice refused",
    "bad notice released",
    "conflict with a held notice",
    "conflict with an applied notice",
    "held reply cancelled",
    "request ahead",
    "request unwanted",
    "view started again from the lowest",
  ]

  expect wanted.filter(kind => not reached.has(kind)) == []
}

test "the runs with pushes reach each outcome of supply" {
  var reached = Set<Text>()
  for seed in 0..50 {
    reached.add_all(run(u64(seed), is_disrupted: true, has_pushes: true))
  }

  wanted: List<Text> = [
    "supply applied",
    "supply held",
    "supply ignored",
    "supply too_old",
    "bad supply past_end",
    "bad supply held",
    "over budget before a view",
    "held items discarded with their notice",
  ]

  expect wanted.filter(kind => not reached.has(kind)) == []
}

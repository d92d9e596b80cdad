// Compares the package with a slow model, over a network that delays, reorders and repeats.
//
// The model does no shifting. Each item is a number that's never used again, the server remembers
// every revision, and the model tracks which items are loaded, pending or failed.

import partlist { Edit, Options, PartList, Reply, Request, Span }
import random

// Views stay below this, and reads go a little further.
const horizon = 30

data Server { revisions: List<List<Int>>, notices: List<List<Edit>>, next_item: Int }

fn Server.latest(self) -> Size { @revisions.size - 1 }

// A place past the end gets a negative number, so that it can be tracked as an item is.
fn Server.item(self, revision: Size, position: Int) -> Int {
  @revisions[revision].get(position) else (@revisions[revision].size - position - 1)
}

fn Server.position(self, revision: Size, item: Int) -> Int? {
  if item < 0 { @revisions[revision].size - item - 1 } else { @revisions[revision].find(item) }
}

fn Server.change(edit self, edit rng: random.Rng) {
  var items = copy @revisions[@latest()], changes = List<Edit>()
  for _ in 0..rng.below(3) {
    at = rng.below(items.size + 1)
    deleted = rng.below(min(items.size - at, 3) + 1)
    inserted = rng.below(4)
    items.replace_range(at, at + deleted, List.filled_by(inserted, n => @next_item + n))
    @next_item += inserted
    changes.push(Edit { at, deleted, inserted })
  }

  @revisions.push(items)
  @notices.push(changes)
}

data Answer { request: Request, reply: Reply<Int> }

// The answer may lag, be short or long, and may or may not say where the list ends.
fn Server.answer(self, request: Request, edit rng: random.Rng) -> Answer {
  revision = if rng.below(4) == 0 { rng.below(@latest() + 1) } else { @latest() }
  all = @revisions[revision]
  count = if rng.below(4) == 0 { 1 + rng.below(8) } else { request.span.size() }
  items = copy all[min(request.span.start, all.size)..].first_items(count)
  length: Size? = if rng.below(8) == 0 { all.size } else { none }
  is_last = request.span.start + count >= all.size and rng.below(2) == 0
  Answer { request, reply: Reply { revision, items, length, is_last } }
}

data Model {
  options: Options,
  revision: Size = 0,
  heard: Set<Int> = Set(),
  loaded: Set<Int> = Set(),
  failed: Set<Int> = Set(),
  // The items that each open request is for.
  open: Map<Int, List<Int>> = Map(),
  held: Map<Int, Answer> = Map(),
  // A place that's known to be past the end, as is every later one.
  end: Int? = none,
  in_view: List<Int> = [],
}

fn Model.state(self, server: Server, position: Int) -> Text {
  item = server.item(@revision, position)
  if @end is some(end) and item <= end { return "past_end" }
  if @loaded.has(item) { return "item {item}" }
  if @open.any((_, items) => items.has(item)) { return "pending" }
  if @failed.has(item) { "failed" } else { "missing" }
}

fn Model.view(edit self, server: Server, ranges: [Span]) -> List<Span> {
  in_view = List.filled_by(horizon, p => p).filter(p => ranges.any(r => r.start <= p < r.end))
  missing = List.filled_by(horizon, p => @state(server, p) == "missing")
  var pages = List<Span>()
  for position in in_view.filter(p => missing[p]) {
    if edit pages.last() is some(page)
        and position - page.start < @options.page_size
        and position - page.end <= @options.max_hole
        and not missing[page.end..position].has(false) {
      page.end = position + 1
    } else {
      pages.push(Span(position, position + 1))
    }
  }

  if not in_view.is_empty() { @in_view = in_view }
  pages
}

fn Model.receive(edit self, server: Server, answer: Answer) {
  Answer { request, reply } = answer
  if not @open.has(request.id) { return }
  if reply.revision > @revision {
    @held[request.id] = answer
    return
  }

  for item in reply.items {
    @loaded.add(item)
    _ = @failed.swap_remove(item)
  }

  if reply.length is not none or (reply.is_last and not reply.items.is_empty()) {
    @end = -1
  } else if reply.items.is_empty() {
    place = server.item(reply.revision, request.span.start)
    @end = max(place, @end else place)
  }

  @close(request.id, reply.revision < request.revision)
}

fn Model.close(edit self, id: Int, has_failed: Bool) {
  _ = @held.swap_remove(id)
  items = @open.swap_remove(id) else return
  if has_failed { @failed.extend(items.filter(item => not @loaded.has(item))) }
}

fn Model.notify(edit self, server: Server, revision: Size) {
  @heard.add(revision)
  while @heard.has(@revision + 1) { @revision += 1 }
  for answer in @held.values() { @receive(server, answer) }
}

fn Model.distance(self, server: Server, item: Int) -> Int {
  position = server.position(@revision, item) else panic("the item was deleted")
  @in_view.map(p => (p - position).abs()).min() else panic("nothing was ever in view")
}

fn Model.trim(edit self, server: Server) {
  @loaded.retain(item => server.position(@revision, item) is not none)
  while @loaded.size > @options.budget {
    items = @loaded.keys()
    farthest = items.map(item => @distance(server, item)).max() else panic("nothing is loaded")
    if farthest == 0 { return }
    @loaded = Set.of(items.filter(item => @distance(server, item) < farthest))
  }
}

fn state(list: PartList<Int>, position: Size) -> Text {
  match list.get(position) {
    :item(item) => "item {item}"
    :pending => "pending"
    :failed => "failed"
    :missing => "missing"
    :past_end => "past_end"
  }
}

fn random_range(edit rng: random.Rng) -> Span {
  start = rng.below(horizon)
  Span(start, min(start + rng.below(9), horizon))
}

// Takes out any one of the messages in flight, but sometimes leaves a copy to arrive again.
fn deliver<T: Owned + Copy>(edit in_flight: List<T>, edit rng: random.Rng) -> T? {
  if in_flight.is_empty() { return none }
  at = rng.below(in_flight.size)
  if rng.below(8) == 0 { in_flight[at] } else { in_flight.remove(at) }
}

test "the list agrees with a model that tracks items and not positions" (seed: u64) {
  var rng = random.new(seed)
  length = rng.below(horizon)
  is_known = rng.below(2) == 0
  options = Options { page_size: 1 + rng.below(8), max_hole: rng.below(4), budget: rng.below(24) }

  var server = Server {
    revisions: [List.filled_by(length, n => n)],
    notices: [],
    next_item: length,
  }

  var list = PartList<Int>.new(0, if is_known { length } else { none }, options)
  var model = Model { options, end: if is_known { -1 } else { none } }
  var requests = List<Request>(), answers = List<Answer>(), notices = List<Size>()

  for _ in 0..150 {
    match rng.below(16) {
      0..=2 => {
        ranges = List.filled_by(rng.below(4), _ => random_range(edit rng))
        sent = list.view(ranges)
        expect sent.map(request => request.span) == model.view(server, ranges)
        for request in sent {
          expect request.revision == model.revision and not model.open.has(request.id)
          model.open[request.id] = List.filled_by(request.span.size(), n => {
            server.item(model.revision, request.span.start + n)
          })
        }

        requests.extend(sent)
      }
      3..=6 => if deliver(edit requests, edit rng) is some(request) {
        answers.push(server.answer(request, edit rng))
      }
      7..=9 => if deliver(edit answers, edit rng) is some(answer) {
        list.receive(answer.request.id, answer.reply)
        model.receive(server, answer)
      }
      10 | 11 => {
        server.change(edit rng)
        notices.push(server.latest())
      }
      12..=14 => if deliver(edit notices, edit rng) is some(revision) {
        list.notify(revision, server.notices[revision - 1])
        model.notify(server, revision)
      }
      else => if rng.below(3) == 0 {
        list.retry()
        model.failed.clear()
      } else if rng.choice(model.open.keys()) is some(id) {
        list.report_failure(id)
        model.close(id, true)
      }
    }

    model.trim(server)
    for position in 0..horizon + 5 {
      expect state(list, position) == model.state(server, position)
    }

    expect list.revision() == model.revision and list.loaded_count() == model.loaded.size

    true_length = server.revisions[model.revision].size
    expect list.min_length() <= true_length and (list.length() else true_length) == true_length
    is_waiting = not model.held.is_empty() or model.heard.any(heard => heard > model.revision)
    expect (list.awaited_revision() is not none) == is_waiting
  }
}

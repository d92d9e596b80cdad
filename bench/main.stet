// Times the package on a list of a trillion items, with a million of them loaded.

import partlist { Edit, Options, PartList, Request, Span }
import random
import ./server { answer }

const length = 1_000_000_000_000
const options = Options { budget: 1_000_000 }

fn show(edit list: PartList<Int>, start: Size, size: Size) {
  requests = list.view([Span(start, start + size)])
  answer(edit list, requests)
}

fn timed<E>(name: Str, count: Size, step: fn(Size) fails E) fails E {
  start = Clock.monotonic()
  for n in 0..count { step(n) }
  micros = F64((Clock.monotonic() - start).micros()) / F64(count)
  Console.print("{micros.to_fixed(2).pad_start(9)} us  {name}")
}

fn main() {
  var rng = random.new(1), found = 0
  var list = PartList<Int>.new(0, length, options)
  timed("scroll by a page", 50_000, n => show(edit list, n * 100, 100))
  timed("scroll by a row", 200_000, n => show(edit list, 5_000_000 + n, 100))
  timed("read", 5_000_000, _ => {
    if list.get(4_200_100 + rng.below(1_000_000)) is :item(_) { found += 1 }
  })

  timed("edit, in one stretch", 20_000, _ => {
    list.notify(list.revision() + 1, [Edit { at: 4_200_100 + rng.below(900_000), deleted: 1 }])
  })

  timed("jump, among 10,000 stretches", 20_000, _ => show(edit list, rng.below(length / 2), 100))
  timed("same view, among 10,000 stretches", 20_000, _ => show(edit list, 0, 100))
  timed("edit, among 10,000 stretches", 2_000, _ => {
    list.notify(list.revision() + 1, [Edit { at: rng.below(length / 2), inserted: 1 }])
  })

  list.reset(0, length)
  var requests = list.view([Span(0, 5_000_000)])
  rng.shuffle(edit requests)
  timed("reply, in any order to a view of 5,000,000", requests.size, n => {
    answer(edit list, requests[n..n + 1])
  })

  list.reset(0, length)
  show(edit list, 0, 1_000_000)
  timed("edit, while half of the items are deleted", 500_000, n => {
    list.notify(list.revision() + 1, [Edit { at: rng.below(1_000_000 - n), deleted: 1 }])
  })

  list.reset(0, length)
  late = list.view([Span(0, 100)])
  for revision in 1..=100_000 {
    list.notify(revision, [Edit { at: rng.below(99), inserted: 1 }])
  }

  timed("reply, 100,000 edits late", 1, _ => answer(edit list, late))
  Console.print("{found} reads found an item, and {list.loaded_count()} late items were kept")
  time_looking_ahead()
  time_supplying()
  time_scattering()
}

// Makes the calls of a frame that cancels, and returns the requests still to answer.
fn frame(edit list: PartList<Int>, rows: Span) -> List<Request> {
  requests = list.view([rows])
  for id in list.unwanted() { list.cancel(id) }
  requests + list.view([rows])
}

fn time_looking_ahead() {
  var list = PartList<Int>.new(0, length, Options { ..options, look_ahead: 200, max_open: 4 })
  timed("frame, scrolling by a row", 2_000_000, n => {
    requests = frame(edit list, Span(n, n + 100))
    answer(edit list, requests)
  })

  timed("frame, dragging", 200_000, n => { _ = frame(edit list, Span(n * 1000, n * 1000 + 100)) })

  list = PartList<Int>.new(0, none, Options { ..options, look_ahead: 1 << 56, max_open: 4 })
  timed("frame, with a margin that the budget limits", 20_000, n => {
    _ = frame(edit list, Span(n, n + 100))
  })
}

fn push(edit list: PartList<Int>, revision: Size, position: Size) {
  list.notify(revision, [Edit { at: position, inserted: 1 }])
  list.supply(position, revision, [position])
}

fn time_supplying() {
  var list = PartList<Int>.new(0, none, options)
  timed("supply, 1,000,000 items before any view", 1, _ => {
    list.supply(0, 0, List.filled_by(1_000_000, n => n))
  })

  show(edit list, 999_900, 100)
  timed("push, to a full list", 20_000, n => push(edit list, n + 1, 999_900))

  list.reset(0, 0)
  for n in 1..100_000 { push(edit list, n + 1, n) }
  timed("notice, that releases 100,000 pushes", 1, _ => {
    list.notify(1, [Edit { at: 0, inserted: 1 }])
  })
}

// These have the default budget.
fn time_scattering() {
  var rng = random.new(1)
  var list = PartList<Int>.new(0, 10_000_000)
  show(edit list, 0, 50)
  var held = copy list
  timed("push, to 100,000 scattered positions", 100_000, n => {
    push(edit list, n + 1, rng.below(10_000_000))
  })

  for n in 1..100_000 { push(edit held, n + 1, rng.below(10_000_000)) }
  timed("notice, that releases 100,000 scattered pushes", 1, _ => { held.notify(1, []) })

  list.reset(0, 1_000_000)
  show(edit list, 0, 10_000)
  changes = List.filled_by(500_000, n => Edit { at: 2 * n, deleted: 1, inserted: 1 })
  timed("notice, that changes every other row of a million", 1, _ => { list.notify(1, changes) })
}

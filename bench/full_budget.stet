// Times lists whose budget is full, so that each call has to drop something. It exits with 1 if one
// is too slow, and test/speed.sh runs it.

import partlist { Edit, PartList, Span }
import random
import ./server { answer }

fn shows_own_positions(list: PartList<Int>, rows: Span) -> Bool {
  List.filled_by(rows.size(), n => rows.start + n).all(p => list.get(p) is :item(n) and n == p)
}

fn push_to_scattered_positions() -> Bool {
  var list = PartList<Int>.new(0, 10_000_000)
  requests = list.view([Span(0, 50)])
  answer(edit list, requests)
  for revision in 1..=20_000 {
    position = revision * 6_180_339 % 10_000_000
    list.notify(revision, [Edit { at: position, inserted: 1 }])
    list.supply(position, revision, [position])
  }

  list.loaded_count() == 10_000 and shows_own_positions(list, Span(0, 50))
}

fn answer_separate_rows() -> Bool {
  var list = PartList<Int>.new(0, 1_000_000)
  list.supply(0, 0, List.filled_by(10_000, n => n))
  rows = List.filled_by(5000, n => Span(500_000 + 20 * n, 500_001 + 20 * n))
  requests = list.view(rows)
  answer(edit list, requests)
  rows.all(row => shows_own_positions(list, row))
}

fn is_right_within_5s<E>(name: Str, work: fn() -> Bool fails E) -> Bool fails E {
  start = Clock.monotonic()
  is_right = work()
  taken = Clock.monotonic() - start
  Console.print("{name}: {taken.ms()} ms{if is_right { "" } else { ", and WRONG" }}")
  is_right and taken < 5s
}

// Returns the time of the quickest of a few rounds, since the machine may be busy.
fn best_micros<E>(step: fn() fails E) -> F64 fails E {
  var best = F64.infinity()
  for _ in 0..5 {
    start = Clock.monotonic()
    for _ in 0..20 { step() }
    best = min(best, F64((Clock.monotonic() - start).micros()) / 20.0)
  }

  best
}

// `view` passes over the ranges in view and the stretches. However those lie, storing some items
// and dropping others should cost no more than a few such calls.
fn drops_as_fast_as_it_views(seed: u64) -> Bool {
  var rng = random.new(seed)
  length = 1 << (20 + rng.below(36))
  spread = max(length >> rng.below(36), 100_000)
  lowest = rng.below(length - spread + 1)
  var ranges = List.filled_by([0, 1, 1, 30, 3000][rng.below(5)], _ => {
    start = rng.below(length)
    Span(start, start + 1)
  })

  var list = PartList<Int>.new(0)
  _ = list.view(ranges)
  for n in 0..10_000 { list.supply(lowest + n * (spread / 10_000), 0, [n]) }

  ranges.sort_by(range => range.start)
  items = List.filled([1, 20][rng.below(2)], 0)
  viewing = best_micros(() => { _ = list.view(ranges) })
  dropping = best_micros(() => { list.supply(lowest + rng.below(spread), 0, items) })
  Console.print("{ranges.size} ranges, {items.size} items: {dropping} us, and {viewing} us to view")
  dropping <= 5.0 * viewing
}

fn main() -> u8 {
  var passes: List<Bool> = [
    is_right_within_5s("20,000 scattered pushes", () => push_to_scattered_positions()),
    is_right_within_5s("replies for 5,000 separate rows", () => answer_separate_rows()),
  ]

  for seed in 0..30 { passes.push(drops_as_fast_as_it_views(u64(seed))) }
  if passes.has(false) { 1 } else { 0 }
}

// Times lists whose budget is full, so that each call has to drop something. It exits with 1 if one
// is too slow, and test/speed.sh runs it.

import partlist { Edit, PartList, Reply, Request, Span }

fn answer(edit list: PartList<Int>, requests: [Request]) {
  for request in requests {
    items = List.filled_by(request.span.size(), n => request.span.start + n)
    list.receive(request.id, Reply { revision: request.revision, items })
  }
}

fn shows_own_positions(list: PartList<Int>, rows: Span) -> Bool {
  List.filled_by(rows.size(), n => rows.start + n).all(p => list.get(p) is :item(n) and n == p)
}

fn push_to_scattered_positions() -> Bool {
  var list = PartList<Int>.new(0, 10_000_000)
  requests = list.view([Span(0, 50)])
  answer(edit list, requests)
  for revision in 1..=20_000 {
    position = revision * 6_180_339 % 10_000_000
    list.notify(revision, [Edit { at: position, inserted: 1 }])
    list.supply(position, revision, [position])
  }

  list.loaded_count() == 10_000 and shows_own_positions(list, Span(0, 50))
}

fn answer_separate_rows() -> Bool {
  var list = PartList<Int>.new(0, 1_000_000)
  list.supply(0, 0, List.filled_by(10_000, n => n))
  rows = List.filled_by(5000, n => Span(500_000 + 20 * n, 500_001 + 20 * n))
  requests = list.view(rows)
  answer(edit list, requests)
  rows.all(row => shows_own_positions(list, row))
}

fn is_right_within_5s<E>(name: Str, work: fn() -> Bool fails E) -> Bool fails E {
  start = Clock.monotonic()
  is_right = work()
  taken = Clock.monotonic() - start
  Console.print("{name}: {taken.ms()} ms{if is_right { "" } else { ", and WRONG" }}")
  is_right and taken < 5s
}

fn main() -> u8 {
  passes = [
    is_right_within_5s("20,000 scattered pushes", () => push_to_scattered_positions()),
    is_right_within_5s("replies for 5,000 separate rows", () => answer_separate_rows()),
  ]

  if passes.has(false) { 1 } else { 0 }
}

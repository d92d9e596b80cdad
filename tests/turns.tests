// Under `max_open`, no row waits while another is requested again and again.

import partlist { Edit, Options, PartList, Reply, Request, Span }
import random

const horizon = 40

fn random_range(edit rng: random.Rng) -> Span {
  start = rng.below(horizon - 10)
  Span(start, start + rng.below(11))
}

// Does one of the things that end a request or make positions missing again.
fn disturb(edit list: PartList<Int>, edit sent: List<Request>, edit rng: random.Rng) {
  if sent.is_empty() or rng.below(3) == 0 {
    change = Edit { at: rng.below(horizon), deleted: rng.below(3), inserted: rng.below(3) }
    list.notify(list.revision() + 1, [change])
    return
  }

  id = sent.remove(rng.below(sent.size)).id
  match rng.below(4) {
    0 => list.cancel(id)
    1 => list.report_failure(id)
    else => {
      items = List.filled(1 + rng.below(4), 0)
      list.receive(id, Reply { revision: list.revision(), items })
    }
  }

  if rng.below(3) == 0 { list.retry() }
}

test "while a position stays in view and missing, no other is requested twice" (seed: u64) {
  var rng = random.new(seed)
  var list = PartList<Int>.new(0, 1000, Options {
    page_size: 1 + rng.below(6),
    max_hole: rng.below(6),
    budget: rng.below(horizon),
    look_ahead: rng.below(6),
    max_open: 1 + rng.below(3),
  })

  // For each position that's waiting, those that have been requested meanwhile.
  var passed_by = Map<Int, Set<Int>>(), sent = List<Request>()
  var ranges = List.filled_by(4, _ => random_range(edit rng))
  for _ in 0..60 {
    if rng.below(3) == 0 { ranges[rng.below(4)] = random_range(edit rng) }
    requests = list.view(ranges)
    waiting = List
      .filled_by(horizon, p => p)
      .filter(p => ranges.any(range => range.has(p)) and list.get(p) is :missing)

    passed_by.retain((p, _) => waiting.has(p))
    for p in waiting {
      edit others = passed_by.get_or_insert(p, Set())
      for request in requests {
        for q in request.span.start..request.span.end {
          expect not others.has(q)
          others.add(q)
        }
      }
    }

    sent.extend(requests)
    for _ in 0..rng.below(3) { disturb(edit list, edit sent, edit rng) }
  }
}

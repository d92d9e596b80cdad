// Whatever numbers a server sends, the list refuses them or carries on, and doesn't panic.

import partlist { Edit, Options, PartList, Reply, Span }

const longest = 1 << 56

// Sums of numbers near these ends are what could overflow.
data Number { is_high: Bool, offset: u8 }

fn Number.value(self) -> Size {
  if @is_high { longest - @offset % 6 } else { Int(@offset % 6) }
}

type Step =
  | view(Number)
  | reply(u8, Number, u8, Number?, Bool)
  | notice(Number, Number, Number)
  | supply(Number, Number, u8)

test "positions near 0 and near the longest list" (
  length: Number?,
  look_ahead: Number,
  steps: List<Step>,
) {
  options = Options { page_size: 3, budget: 4, look_ahead: look_ahead.value() }
  var list = PartList<Int>.new(0, length?.value(), options)
  var ids = List<Int>()
  for step in steps {
    match step {
      :view(start) => {
        span = Span(start.value(), min(start.value() + 4, longest))
        sent = list.view([span]).map(request => request.id)
        expect not list.unwanted().any(id => sent.has(id))
        ids.extend(sent)
        for position in span.start..span.end { expect list.get(position) is not :missing }
      }
      :reply(pick, revision, count, total, is_last) => if not ids.is_empty() {
        items = List.filled(count % 6, 0)
        reply = Reply { revision: revision.value(), items, length: total?.value(), is_last }
        _ = list.receive(ids[Int(pick) % ids.size], reply) catch _ { continue }
      }
      :notice(at, deleted, inserted) => {
        change = Edit { at: at.value(), deleted: deleted.value(), inserted: inserted.value() }
        _ = list.notify(list.revision() + 1, [change]) catch _ { continue }
      }
      :supply(start, revision, count) => {
        items = List.filled(count % 6, 0)
        _ = list.supply(start.value(), revision.value(), items) catch _ { continue }
      }
    }

    expect list.loaded_count() <= 4 and list.get(list.min_length()) is not :item(_)
  }
}

test "an edit that would move an item past the longest list is refused" {
  var list = PartList<Int>.new(0)
  [request] = list.view([Span(longest - 1, longest)]) else panic("expected one request")
  list.receive(request.id, Reply { revision: 0, items: [7] })
  expect list.notify(1, [Edit { at: 0, inserted: 1 }]) fails _
  list.notify(1, [Edit { at: 0, deleted: longest - 1 }])
  expect list.get(0) is :item(7)
}

test "items can be supplied up to the end of the longest list, and no further" {
  var list = PartList<Int>.new(0)
  expect list.supply(longest - 1, 0, [7, 8]) fails :past_end
  expect list.supply(longest, 1, [9]) == :held and list.notify(1, []) == :applied
  expect list.supply(longest - 1, 1, [7]) == :applied
  expect list.get(longest - 1) is :item(7) and list.loaded_count() == 1
}

test "the last revision can be reached, and any options can be as large as a Size" {
  options = Options {
    page_size: longest,
    max_hole: longest,
    budget: longest,
    max_reply_lag: longest,
    look_ahead: longest,
    max_open: longest,
  }

  var list = PartList<Int>.new(longest - 1, none, options)
  expect list.view([Span(0, longest)]).size == 1
  expect list.notify(longest, []) == :applied and list.notify(longest, []) == :ignored
}

test "a reply doesn't make the list forget that it's as long as can be" {
  var list = PartList<Int>.new(0, longest)
  [request] = list.view([Span(0, 1)]) else panic("expected one request")
  list.receive(request.id, Reply { revision: 0, items: [7] })
  expect list.length() == longest
}

test "a reply that overtakes a notice is pending until the notice comes" {
  var list = Letters.new(0, 3, small)
  expect list.receive(list.ask(0, 3), page("Xab", 1)) == :held
  expect picture(list, 4) == "???#" and list.awaited_revision() == 1
  list.notify(2, [Edit { at: 1, deleted: 1 }])
  list.notify(1, [Edit { at: 0, inserted: 1 }])
  expect picture(list, 4) == "Xb.#" and list.awaited_revision() is none
}

test "a held reply is forgotten if its request times out" {
  var list = Letters.new(0, 2, small)
  id = list.ask(0, 2)
  list.receive(id, page("ab", 1))
  list.report_failure(id)
  expect list.awaited_revision() is none
  list.notify(1, [])
  expect picture(list, 2) == "!!"
}

test "a reply that's far ahead leaves its request open on a busy list, until it times out" {
  var list = Letters.new(0, 2, Options { ..small, max_reply_lag: 0 })
  id = list.ask(0, 2)
  expect list.receive(id, page("xy", 1_000_000)) == :held
  for revision in 1..=100 {
    list.notify(revision, [])
    expect picture(list, 2) == "??" and list.awaited_revision() == revision + 1
  }

  list.report_failure(id)
  expect picture(list, 2) == "!!" and list.awaited_revision() is none
  list.notify(101, [])
  expect list.history.oldest == 101
}

test "a bad reply that was held fails its request, and not the notice" {
  var list = Letters.new(0, 2, small)
  list.receive(list.ask(0, 2), page("abc", 1))
  expect list.notify(1, []) == :applied
  expect picture(list, 3) == "!!#"
}

test "a held reply stays when its revision's notice is refused, and is applied after the true one" {
  var list = Letters.new(0, 3)
  expect list.ask(0, 3) == 1 and list.receive(1, page("xab", 1)) == :held
  expect list.notify(1, [splice(9, 1, 0)]) fails BadNotice { revision: 1, reason: :past_end }
  expect picture(list, 3) == "???" and list.awaited_revision() == 1
  list.notify(1, [splice(0, 0, 1)])
  expect picture(list, 5) == "xab.#" and list.awaited_revision() is none
}

test "a newer held reply replaces an older one's items, whether or not another request has ended" {
  var list = Letters.new(0, 10, Options { page_size: 2 })
  expect list.view([Span(0, 6)]).map(request => request.id) == [1, 2, 3]
  expect list.receive(3, page("ef", 2)) == :held
  expect list.receive(1, page("abx", 1)) == :held
  expect list.receive(2, page("cd", 2)) == :held
  has_failed = each(true, false)
  if has_failed { list.report_failure(3) }
  list.notify(2, [splice(9, 1, 1)])
  list.notify(1, [splice(9, 1, 1)])
  expect picture(list, 6) == if has_failed { "abcd!!" } else { "abcdef" }
}

test "of two held replies at one revision, the lower request's length stands" {
  var list = Letters.new(0, none, Options { page_size: 2 })
  expect list.view([Span(0, 4)]).map(request => request.id) == [1, 2]
  expect list.receive(2, Reply { ..page("cd", 1), length: 20 }) == :held
  expect list.receive(1, Reply { ..page("ab", 1), length: 10 }) == :held
  expect list.notify(1, []) == :applied
  expect list.length() == 10 and picture(list, 4) == "ab!!"
}

data EarlyReply { request: u8, revision: u8, size: u8, total: u8? }

test "held replies that contradict each other end as if they'd come by revision and then by id" (
  arrivals: List<EarlyReply>,
  timed_out: u8,
) {
  var list = Letters.new(0, none, Options { page_size: 2 })
  _ = list.view([Span(0, 10)])
  var in_order = copy list, held = Map<Int, Reply<Char>>()
  for EarlyReply { request, revision, size, total } in arrivals {
    id = 1 + Int(request % 5)
    var reply = page("{id}".repeat(size % 7), 1 + revision % 3)
    if total is some(n) { reply.length = 9 + n % 4 }
    expect list.receive(id, reply) == :held
    held[id] = reply
  }

  list.report_failure(timed_out % 8)
  in_order.report_failure(timed_out % 8)
  for revision in reverse 1..4 {
    list.notify(revision, [splice(revision * 2, 1, 1)])
    in_order.notify(revision, [splice(revision * 2, 1, 1)])
  }

  for revision in 1..=3 {
    for id in 1..=5 {
      if held.get(id) is some(reply) and reply.revision == revision {
        _ = in_order.receive(id, reply) catch :wrong_length { continue }
      }
    }
  }

  expect picture(list, 16) == picture(in_order, 16) and list.bounds == in_order.bounds
}

test "another reply to the same request replaces the one that's held" {
  var list = Letters.new(0, 2, small)
  id = list.ask(0, 2)
  expect list.receive(id, page("xy", 2)) == :held
  expect list.receive(id, page("ab", 1)) == :held
  list.notify(1, [])
  expect picture(list, 2) == "ab" and list.awaited_revision() is none
}

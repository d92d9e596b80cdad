test "loaded, pending and failed positions all follow an edit" {
  var list = Letters.new(0, 8, small)
  list.receive(list.ask(0, 3), page("abc"))
  list.report_failure(list.ask(6, 8))
  _ = list.ask(3, 6)
  expect list.notify(1, [Edit { at: 4, inserted: 2 }]) == :applied
  expect picture(list, 11) == "abc?..??!!#"
  list.notify(2, [Edit { at: 1, deleted: 1 }, Edit { at: 6, deleted: 2 }])
  expect picture(list, 8) == "ac?..?!#" and list.length() == 7 and list.revision() == 2
  expect list.spans_for([Span(0, 7)]) == [Span(3, 5)]
}

test "a repeated notice is ignored, and none of the edits of one past the end is applied" {
  var list = Letters.new(0, 2, small)
  list.receive(list.ask(0, 2), page("ab"))
  list.notify(1, [Edit { at: 0, inserted: 1 }])
  expect list.notify(1, [Edit { at: 0, inserted: 1 }]) == :ignored
  too_far = [Edit { at: 1, deleted: 1 }, Edit { at: 2, deleted: 1 }]
  expect list.notify(2, too_far) fails BadNotice { revision: 2, reason: :past_end }
  expect picture(list, 4) == ".ab#" and list.revision() == 1
}

// These tests are about conflicts.

test "a held notice isn't checked until its turn, so a right one conflicts until then" {
  var list = Letters.new(0, 2, small)
  right = [Edit { at: 0, deleted: 1 }]
  expect list.notify(2, [Edit { at: 5, deleted: 1 }]) == :held
  expect list.notify(2, right) fails BadNotice { revision: 2, reason: :conflict }
  expect list.notify(1, []) fails BadNotice { revision: 2, reason: :past_end }
  expect list.notify(2, right) == :applied and list.length() == 1
}

test "a notice that differs from the first for its revision is a conflict, held or applied" {
  var list = Letters.new(0, 5)
  list.receive(list.ask(0, 5), page("abcde"))
  expect list.notify(2, [splice(0, 1, 0)]) == :held
  expect list.notify(2, [splice(4, 1, 0)]) fails BadNotice { revision: 2, reason: :conflict }
  expect list.notify(2, [splice(0, 1, 0)]) == :ignored

  expect list.notify(1, [splice(5, 0, 1)]) == :applied
  expect list.notify(2, [splice(4, 1, 0)]) fails BadNotice { revision: 2, reason: :conflict }
  expect list.notify(2, [splice(0, 1, 0)]) == :ignored
  expect list.revision() == 2 and picture(list, 6) == "bcde.#"
}

test "conflicts are seen for max_reply_lag notices since new or reset, whatever is open" {
  var list = Letters.new(5, 10, Options { max_reply_lag: 2 })
  if each(true, false) { _ = list.ask(0, 3) }
  other = [splice(0, 1, 0)]
  expect list.notify(5, other) == :ignored
  for revision in 6..=8 { expect list.notify(revision, [splice(9, 1, 1)]) == :applied }
  expect list.notify(6, other) == :ignored
  expect list.notify(7, other) fails BadNotice { revision: 7, reason: :conflict }

  same_effect = [splice(9, 1, 0), splice(9, 0, 1)]
  expect list.notify(8, same_effect) fails BadNotice { revision: 8, reason: :conflict }

  list.reset(8, 10)
  expect list.notify(8, other) == :ignored
}

test "a notice that's discarded as past the end no longer conflicts" {
  var list = Letters.new(0, 5)
  expect list.notify(2, [splice(50, 1, 0)]) == :held
  expect list.notify(2, [splice(4, 1, 0)]) fails BadNotice { revision: 2, reason: :conflict }
  expect list.notify(1, [splice(5, 0, 1)]) fails BadNotice { revision: 2, reason: :past_end }
  expect list.notify(2, [splice(4, 1, 0)]) == :applied and list.length() == 5
}

test "notices are the same only if they list equal edits in the same order" {
  var list = Letters.new(0, 5)
  revision: Size = each(1, 2)
  a = splice(0, 1, 1)
  b = splice(3, 1, 1)
  list.notify(revision, [a, b])

  others: List<List<Edit>> = [[b, a], [a], [], [a, b, splice(0, 0, 0)], [splice(50, 1, 0)]]
  for other in others {
    expect list.notify(revision, other) fails BadNotice { reason: :conflict, .. }
  }

  expect list.notify(revision, [a, b]) == :ignored
}

test "with a max_reply_lag of 0, only a held notice is compared, even one with no edits" {
  var list = Letters.new(0, 5, Options { max_reply_lag: 0 })
  list.notify(2, [])
  expect list.notify(2, [splice(0, 1, 0)]) fails BadNotice { revision: 2, reason: :conflict }
  list.notify(1, [])
  expect list.notify(2, [splice(0, 1, 0)]) == :ignored
}

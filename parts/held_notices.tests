test "notices that come out of order are applied in order" {
  var list = Letters.new(0, 2, small)
  list.receive(list.ask(0, 2), page("ab"))
  expect list.notify(3, [Edit { at: 3, inserted: 1 }]) == :held
  expect list.notify(2, [Edit { at: 2, deleted: 1 }]) == :held
  expect list.notify(2, [Edit { at: 2, deleted: 1 }]) == :ignored
  expect picture(list, 3) == "ab#" and list.awaited_revision() == 1
  expect list.notify(1, [Edit { at: 0, inserted: 2 }]) == :applied
  expect picture(list, 5) == "..b.#" and list.awaited_revision() is none
}

test "a bad notice that was held stops the list just before it" {
  var list = Letters.new(0, 2, small)
  list.receive(list.ask(0, 2), page("ab", 1))
  list.notify(3, [Edit { at: 0, inserted: 1 }])
  list.notify(2, [Edit { at: 5, deleted: 1 }])
  expect list.notify(1, []) fails BadNotice { revision: 2, reason: :past_end }
  expect picture(list, 3) == "ab#" and list.awaited_revision() == 2
  list.notify(2, [Edit { at: 0, deleted: 1 }])
  expect picture(list, 3) == ".b#"
}

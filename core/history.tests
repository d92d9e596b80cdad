test "the edits since a revision are in order, whatever has been forgotten before it" {
  a = Edit { at: 1, inserted: 1 }
  b = Edit { at: 2, deleted: 1 }
  c = Edit { at: 3, inserted: 2 }
  var history = History(7)
  history.record([a])
  history.record([])
  history.record([b, c])
  expect history.since(7) == [a, b, c] and history.since(10) == []

  history.forget_before(8)
  expect history.oldest == 8 and history.since(8) == [b, c]
}

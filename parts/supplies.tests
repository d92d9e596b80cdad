test "items that are supplied before any view aren't requested" {
  var list = Letters.new(0, 1000, tens)
  expect give(edit list, 0, "abc") == :applied
  expect list.loaded_count() == 3 and picture(list, 4) == "abc."
  expect list.view([Span(0, 5)]) == [Request { id: 1, span: Span(3, 5), revision: 0 }]
}

test "an item that's pushed with its notice needs no request" {
  var list = Letters.new(0, 1000, tens)
  list.receive(list.ask(0, 3), page("abc"))
  list.notify(1, [splice(0, 0, 1)])
  give(edit list, 0, "x", 1)
  expect picture(list, 4) == "xabc" and list.show(0, 4) == []
}

test "a position that had failed reads as its supplied item" {
  var list = Letters.new(0, 1000, tens)
  list.report_failure(list.ask(0, 5))
  give(edit list, 1, "xy")
  expect picture(list, 5) == "!xy!!"
  list.retry()
  expect list.show(0, 5) == [Span(0, 1), Span(3, 5)]
}

test "a request for supplied positions stays open, and its reply replaces them" {
  var list = Letters.new(0, 1000, tens)
  expect list.ask(0, 3) == 1
  give(edit list, 0, "xyz")
  expect picture(list, 3) == "xyz" and list.unwanted() == [1]
  expect list.receive(1, page("abc")) == :applied and picture(list, 3) == "abc"
}

test "supplied items outlast their request's failure or cancelling" {
  var list = Letters.new(0, 1000, tens)
  id = list.ask(0, 4)
  give(edit list, 1, "xy")
  expect picture(list, 4) == "?xy?" and list.unwanted() == []
  has_failed = each(true, false)
  if has_failed { list.report_failure(id) } else { list.cancel(id) }
  expect picture(list, 4) == if has_failed { "!xy!" } else { ".xy." }
}

test "supplied items show how far the list reaches, and follow an edit" {
  var list = Letters.new(0, none, tens)
  give(edit list, 20, "ab")
  expect list.length() is none and list.min_length() == 22
  expect give(edit list, 5, "") == :ignored
  expect list.length() is none and list.min_length() == 22 and picture(list, 23)[4..7] == "..."
  list.notify(1, [splice(20, 1, 0)])
  expect picture(list, 22)[19..] == ".b." and list.min_length() == 21
}

test "supplied items are refused past the end, and replace those already there" {
  var list = Letters.new(0, 3, tens)
  expect give(edit list, 2, "ab") fails :past_end
  expect list.loaded_count() == 0
  give(edit list, 2, "a")
  give(edit list, 2, "b")
  expect picture(list, 4) == "..b#" and list.loaded_count() == 1
}

test "more than a page can be supplied, and isn't loaded ahead" {
  var list = Letters.new(0, 1000, scrolling)
  give(edit list, 105, "abcdefghijkl")
  expect list.show(100, 105) == [Span(100, 105), Span(90, 100)]
}

test "items that are supplied late are shifted, and fill no deleted position" {
  var list = Letters.new(0, 6)
  list.notify(1, [splice(2, 1, 2)])
  list.notify(2, [splice(0, 0, 1)])
  expect give(edit list, 4, "efg") fails :past_end
  expect give(edit list, 1, "bcde") == :applied and picture(list, 9) == "..b..de.#"
}

test "supplied items are too old once the edits since aren't known" {
  var list = Letters.new(7, 4, Options { max_reply_lag: 1 })
  expect give(edit list, 0, "a", 6) fails :too_old
  list.notify(8, [])
  list.notify(9, [])
  expect give(edit list, 0, "a", 7) fails :too_old
  expect give(edit list, 1, "b", 8) == :applied and picture(list, 3) == ".b."
  expect give(edit list, 99, "", 0) == :ignored
}

test "a reply that ends the list before supplied items contradicts the length" {
  var list = Letters.new(0, none)
  id = list.ask(0, 3)
  give(edit list, 4, "e")
  expect picture(list, 6) == "???.e."
  expect list.receive(id, Reply { ..page("ab"), is_last: true }) fails :wrong_length
  expect picture(list, 6) == "!!!.e."
}

// These tests are about items that are supplied early.

test "items that overtake a notice are held until it comes, and then follow the later ones" {
  var list = Letters.new(0, 2, Options { max_reply_lag: 0 })
  give(edit list, 0, "ab")
  expect give(edit list, 1, "y", 2) == :held and list.awaited_revision() == 1
  expect give(edit list, 0, "x", 1) == :held and give(edit list, 0, "z", 4) == :held
  expect picture(list, 3) == "ab#" and list.loaded_count() == 2

  list.notify(3, [splice(0, 1, 0), splice(0, 0, 2)])
  list.notify(2, [splice(1, 0, 1)])
  list.notify(1, [splice(0, 0, 1)])
  expect picture(list, 6) == "..yab#" and list.awaited_revision() == 4
  list.notify(4, [])
  expect picture(list, 6) == "z.yab#" and list.awaited_revision() is none
}

test "a push's own item is too old if its notice releases more than max_reply_lag others" {
  var list = Letters.new(0, 0, Options { max_reply_lag: 0 })
  expect list.notify(2, [splice(1, 0, 1)]) == :held and give(edit list, 1, "y", 2) == :held
  expect list.notify(1, [splice(0, 0, 1)]) == :applied
  expect give(edit list, 0, "x", 1) fails :too_old
  expect picture(list, 3) == ".y#"
  expect list.view([Span(0, 2)]) == [Request { id: 1, span: Span(0, 1), revision: 2 }]
}

test "held items are stored in order, and those past the end are discarded" {
  var list = Letters.new(0, 4)
  list.report_failure(list.ask(0, 4))
  give(edit list, 0, "ab", 1)
  give(edit list, 2, "xyz", 1)
  give(edit list, 1, "B", 1)
  expect list.notify(1, []) == :applied
  expect picture(list, 5) == "aB!!#" and list.awaited_revision() is none
}

test "a held reply replaces the items that are released with it, whichever came first" {
  var list = Letters.new(0, 4)
  id = list.ask(0, 2)
  is_reply_first = each(true, false)
  if is_reply_first { list.receive(id, page("ab", 1)) }
  give(edit list, 1, "xy", 1)
  if not is_reply_first { list.receive(id, page("ab", 1)) }
  list.notify(1, [])
  expect picture(list, 4) == "aby."
}

test "held items outlast a bad notice for another revision, but not a reset" {
  var list = Letters.new(0, 2)
  give(edit list, 0, "a", 1)
  give(edit list, 1, "b", 2)
  expect list.notify(1, [splice(5, 1, 0)]) fails BadNotice { revision: 1, reason: :past_end }
  is_reset = each(true, false)
  if is_reset { list.reset(0, 2) }
  expect list.awaited_revision() == if is_reset { none } else { 1 }
  list.notify(1, [])
  list.notify(2, [])
  expect picture(list, 2) == if is_reset { ".." } else { ".b" }
}

test "held items are discarded with their notice, if that's past the end" {
  var list = Letters.new(0, 3)
  list.receive(list.ask(0, 3), page("abc"))
  list.notify(2, [splice(0, 0, 1), splice(9, 1, 0)])
  give(edit list, 0, "x", 2)
  expect list.notify(1, []) fails BadNotice { revision: 2, reason: :past_end }
  expect list.awaited_revision() is none
  list.notify(2, [splice(3, 0, 1)])
  expect picture(list, 4) == "abc."
}

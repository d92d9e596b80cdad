test "over budget, what's farthest from view is dropped, and can be requested again" {
  var list = Letters.new(0, 12, Options { ..small, budget: 5 })
  list.receive(list.ask(0, 2), page("ab"))
  list.receive(list.ask(9, 12), page("jkl"))
  list.receive(list.ask(6, 9), page("ghi"))
  expect picture(list, 12) == "......ghijk." and list.loaded_count() == 5
  expect list.spans_for([Span(0, 2)]) == [Span(0, 2)]
}

test "a reply for where the view used to be doesn't push out what's near it now" {
  var list = Letters.new(0, 12, Options { ..small, budget: 4 })
  slow = list.ask(0, 4)
  list.receive(list.ask(8, 11), page("ijk"))
  list.receive(slow, page("abcd"))
  expect picture(list, 12) == "...d....ijk."
}

test "a view that's over budget is kept whole until it shrinks, or an edit moves items out of it" {
  var list = Letters.new(0, 4, Options { ..small, budget: 1 })
  list.receive(list.ask(0, 4), page("abcd"))
  expect picture(list, 4) == "abcd" and list.spans_for([Span(0, 4)]) == []
  list.notify(1, [Edit { at: 0, inserted: 1 }])
  expect picture(list, 5) == ".abc."
  expect list.spans_for([Span(1, 3)]) == [] and picture(list, 5) == ".ab.."
}

test "hiding the list keeps what was near the last view" {
  var list = Letters.new(0, 8, Options { ..small, budget: 4 })
  slow = list.ask(0, 4)
  list.receive(list.ask(4, 7), page("efg"))
  expect list.spans_for([]) == []
  list.receive(slow, page("abcd"))
  expect picture(list, 8) == "...defg."
}

test "a position that was filled after it failed is missing once it's dropped" {
  var list = Letters.new(0, 3, Options { ..small, budget: 0 })
  list.report_failure(list.ask(1, 3))
  list.receive(list.ask(0, 1), page("ab"))
  expect picture(list, 3) == "a.!"
}

// These tests are about supplied items and the budget.

test "supplied items count toward the budget, and the farthest from view go first" {
  var list = Letters.new(0, 12, Options { budget: 4 })
  list.receive(list.ask(5, 7), page("fg"))
  give(edit list, 1, "bcde")
  expect picture(list, 12) == "...defg....."
  expect give(edit list, 10, "k") == :applied and picture(list, 12) == "...defg....."
}

test "with a full budget, the rows of a jump are kept only if they're viewed first" {
  var list = Letters.new(0, 1000, Options { budget: 4 })
  expect list.ask(0, 2) == 1
  list.receive(1, page("abcd"))
  expect give(edit list, 500, "xy") == :applied and picture(list, 502)[500..] == ".."

  expect list.ask(500, 502) == 2
  give(edit list, 500, "xy")
  expect picture(list, 502)[500..] == "xy" and picture(list, 4) == "..cd" and list.unwanted() == [2]
}

test "until there's a view, the budget keeps the lowest positions" {
  var list = Letters.new(0, 12, Options { budget: 4 })
  if each(true, false) {
    _ = list.ask(10, 12)
    list.reset(0, 12)
  }

  give(edit list, 5, "fghijk")
  expect list.spans_for([]) == [] and picture(list, 12) == ".....fghi..."
  give(edit list, 1, "b")
  expect picture(list, 12) == ".b...fgh...."

  list.receive(list.ask(7, 9), page("i"))
  expect picture(list, 12) == ".....fghi..."
}

test "with a budget of 0, nothing that's supplied before a view is kept" {
  var list = Letters.new(0, none, Options { budget: 0 })
  give(edit list, 0, "ab")
  expect list.loaded_count() == 0 and list.min_length() == 2
}

test "held items take no room in the budget until they're released" {
  var list = Letters.new(0, none, Options { budget: 2 })
  give(edit list, 4, "ef")
  give(edit list, 0, "abc", 1)
  expect picture(list, 6) == "....ef"
  list.notify(1, [])
  expect picture(list, 6) == "ab...."
}

test "a short reply isn't taken for the end, and a long one is kept" {
  var list = Letters.new(0, none, small)
  list.receive(list.ask(0, 4), page("ab"))
  expect picture(list, 6) == "ab...."
  list.receive(list.ask(0, 4), page("cde"))
  expect picture(list, 6) == "abcde." and list.length() is none and list.min_length() == 5
}

test "a reply can give the length, or say that it's the last" {
  var list = Letters.new(0, none, small)
  var other = copy list
  list.receive(list.ask(0, 4), Reply { ..page("ab"), length: 3 })
  expect picture(list, 5) == "ab.##"
  other.receive(other.ask(0, 4), Reply { ..page("ab"), is_last: true })
  expect picture(other, 5) == "ab###" and other.length() == 2
}

test "an empty reply says only that the list doesn't reach that far" {
  var list = Letters.new(0, none, small)
  list.receive(list.ask(3, 5), page(""))
  expect picture(list, 5) == "...##" and list.length() is none
  list.receive(list.ask(0, 5), page("abc"))
  expect list.length() == 3
}

test "a reply that contradicts the length stores nothing, and fails its request" {
  var list = Letters.new(0, 3, small)
  reply = match each(0..5) {
    0 => page("abcd")
    1 => page("")
    2 => Reply { ..page("ab"), is_last: true }
    3 => Reply { ..page("ab"), length: 4 }
    else => Reply { ..page("ab"), length: 3, is_last: true }
  }

  expect list.receive(list.ask(0, 2), reply) fails :wrong_length
  expect picture(list, 4) == "!!.#"
}

test "replies that aren't held are applied as they come, even if the later is older" {
  var list = Letters.new(0, 10, Options { page_size: 2 })
  _ = list.view([Span(0, 4)])
  list.notify(1, [])
  list.receive(2, page("cd", 1))
  list.receive(1, page("abx", 0))
  expect picture(list, 4) == "abxd"
}

// These tests are about replies that come after an edit.

test "a late reply is shifted, and fills no deleted position" {
  var list = Letters.new(0, 6, small)
  id = list.ask(1, 5)
  list.notify(1, [Edit { at: 2, deleted: 1 }])
  list.notify(2, [Edit { at: 2, inserted: 2 }])
  list.notify(3, [Edit { at: 0, inserted: 1 }])
  list.receive(id, Reply { ..page("bcde"), length: 6 })
  expect picture(list, 9) == "..b..de.#"
}

test "a reply whose items have all been deleted fills nothing" {
  var list = Letters.new(0, 4, small)
  id = list.ask(0, 2)
  list.notify(1, [Edit { at: 0, deleted: 2 }])
  expect list.receive(id, page("ab")) == :applied
  expect picture(list, 3) == "..#"
}

test "a reply that was read after an edit isn't shifted through it" {
  var list = Letters.new(0, 4, small)
  id = list.ask(0, 3)
  list.notify(1, [Edit { at: 0, inserted: 1 }])
  list.receive(id, page("Xab", 1))
  expect picture(list, 6) == "Xab..#"
}

test "a late reply's length is shifted too" {
  var list = Letters.new(0, none, small)
  id = list.ask(0, 4)
  list.notify(1, [Edit { at: 0, inserted: 1 }])
  list.receive(id, Reply { ..page("ab"), is_last: true })
  expect picture(list, 5) == ".ab##"
}

test "edits are kept for as long as a request needs them, and no longer" {
  var list = Letters.new(0, 1, Options { max_reply_lag: 0 })
  id = list.ask(0, 1)
  for revision in 1..=2000 { list.notify(revision, [Edit { at: 0, inserted: 1 }]) }
  list.receive(id, page("a"))
  expect list.get(2000) is :item('a')

  list.notify(2001, [])
  expect list.history.oldest == 2001
}

// These tests are about replies that lag, which means that they're older than their requests.

test "a reply that's older than its request is shifted, and what it skips fails" {
  var list = Letters.new(0, 4, Options { ..small, max_reply_lag: 1 })
  list.notify(1, [Edit { at: 0, inserted: 1 }])
  list.receive(list.ask(0, 3), page("abc", 0))
  expect picture(list, 5) == "!abc."

  list.notify(2, [])
  expect list.receive(list.ask(4, 5), page("", 0)) fails :too_old
  expect picture(list, 5) == "!abc!"
}

test "a short reply that lags leaves the rest of its request missing" {
  var list = Letters.new(0, 1000)
  list.notify(1, [splice(900, 1, 1)])
  list.receive(list.ask(0, 10), page("abcd", 0))
  expect picture(list, 10) == "abcd......" and list.spans_for([Span(0, 10)]) == [Span(4, 10)]
}

test "a short reply that lags still fails what was inserted among its items" {
  var list = Letters.new(0, 1000)
  list.notify(1, [splice(1, 0, 2)])
  list.receive(list.ask(0, 10), page("abcd", 0))
  expect picture(list, 10) == "a!!bcd...." and list.spans_for([Span(0, 10)]) == [Span(6, 10)]
}

test "a lagging reply whose items all land before its request fails all of it" {
  var list = Letters.new(0, 1000)
  list.notify(1, [splice(0, 5, 0)])
  list.receive(list.ask(10, 20), page("abcd", 0))
  expect picture(list, 21) == ".....abcd.!!!!!!!!!!." and list.spans_for([Span(10, 20)]) == []
}

test "a lagging reply is compared with where its request has moved to" {
  var list = Letters.new(0, 1000)
  list.notify(1, [splice(1, 0, 1)])
  id = list.ask(0, 6)
  list.notify(2, [splice(3, 1, 0), splice(0, 0, 2)])
  list.receive(id, page("abc", 0))
  expect picture(list, 8) == "..a!b..."
}

test "only a lagging reply's own items count as filling its request" {
  var list = Letters.new(0, 1000)
  list.notify(1, [splice(0, 0, 5)])
  other = list.ask(0, 1)
  id = list.ask(1, 4)
  list.receive(other, page("VW", 1))
  list.receive(id, page("b", 0))
  expect picture(list, 8) == "VW!!..b."
}

data SmallEdit { at: u8, deleted: u8, inserted: u8 }

test "a replica that stays behind and caps its pages is asked at most once for each position" (
  changes: List<SmallEdit>,
  start: u8,
  cap: u8,
  budget: u8,
) {
  var list = Letters.new(0, 30, Options { ..small, budget: budget % 16 })
  list.notify(1, [])
  for SmallEdit { at, deleted, inserted } in changes {
    change = splice(at % 30, deleted % 4, inserted % 4)
    if change.at + change.deleted <= list.min_length() {
      list.notify(list.revision() + 1, [change])
    }
  }

  window = Span(start % 25, start % 25 + 10)
  var count = 0
  loop {
    requests = list.view([window])
    if requests.is_empty() { break }
    count += requests.size
    expect count <= window.size()
    for request in requests {
      size = min(1 + Int(cap % 5), max(30 - request.span.start, 0))
      expect list.receive(request.id, page("x".repeat(size), 0)) == :applied
    }
  }
}

test "a reply from before new or reset is too old, however little it lags" {
  var list = Letters.new(7, 10)
  expect list.receive(list.ask(0, 4), page("abcd", 6)) fails :too_old
  expect picture(list, 5) == "!!!!."

  list.notify(8, [])
  expect list.receive(list.ask(4, 5), page("e", 7)) == :applied

  list.reset(8, 10)
  expect list.receive(list.ask(4, 5), page("e", 7)) fails :too_old
  expect picture(list, 5) == "....!"
}

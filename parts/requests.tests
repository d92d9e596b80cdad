test "failed positions are requested again only after a retry" {
  var list = Letters.new(0, 4, small)
  list.report_failure(list.ask(0, 2))
  expect picture(list, 4) == "!!.." and list.spans_for([Span(0, 2)]) == []
  list.retry()
  expect picture(list, 4) == "...." and list.spans_for([Span(0, 2)]) == [Span(0, 2)]
}

test "a request ends only once" {
  var list = Letters.new(0, 2, small)
  first = list.ask(0, 2)
  list.report_failure(first)
  list.retry()
  _ = list.ask(0, 2)
  expect list.receive(first, page("ab")) == :ignored
  list.report_failure(first)
  expect picture(list, 2) == "??"
}

test "a cancelled request's positions are missing, and its reply is ignored" {
  var list = Letters.new(0, 6, small)
  first = list.ask(0, 2)
  second = list.ask(2, 5)
  list.receive(first, page("abc"))
  list.cancel(second)
  expect picture(list, 6) == "abc..." and list.spans_for([Span(0, 5)]) == [Span(3, 5)]

  list.cancel(second)
  expect list.receive(second, page("xyz")) == :ignored and picture(list, 6) == "abc??."
}

test "cancelling discards a held reply, and does nothing for an id that isn't open" {
  var list = Letters.new(0, 1000, Options { page_size: 5 })
  expect list.view([Span(0, 15)]).map(request => request.id) == [1, 2, 3]
  list.notify(1, [splice(5, 5, 0)])
  expect list.unwanted() == [2]
  expect list.receive(3, page("klmno", 2)) == :held and list.awaited_revision() == 2

  for id in [3, 3, 99] {
    list.cancel(id)
    expect list.awaited_revision() is none and picture(list, 15) == "?????.........."
  }

  list.notify(2, [])
  expect picture(list, 15) == "?????.........."
}

test "a request's failure leaves what another reply has filled" {
  var list = Letters.new(0, 4, small)
  first = list.ask(0, 2)
  second = list.ask(2, 4)
  list.receive(first, page("abc"))
  list.report_failure(second)
  expect picture(list, 4) == "abc!"
}

// These tests are about `unwanted`.

test "requests that the view has left are unwanted, and cancelling one makes room" {
  var list = Letters.new(0, 1000, Options { page_size: 10, max_open: 2 })
  expect list.unwanted() == []
  expect list.view([Span(0, 20)]).map(request => request.id) == [1, 2]
  expect list.show(500, 505) == [] and list.unwanted() == [1, 2]

  list.cancel(1)
  expect list.view([Span(500, 505)]) == [Request { id: 3, span: Span(500, 505), revision: 0 }]
  expect list.unwanted() == [2]
  expect list.receive(1, page("abcdefghij")) == :ignored
  expect picture(list, 20) == "..........??????????"
  expect list.spans_for([]) == [] and list.unwanted() == [2]
}

test "a request that turns out to be past the end is unwanted" {
  var list = Letters.new(0, none, scrolling)
  expect list.show(0, 5) == [Span(0, 5), Span(5, 15)] and list.unwanted() == []
  list.receive(1, Reply { ..page("abc"), is_last: true })
  expect list.unwanted() == [2] and list.show(0, 5) == []
}

test "a request is unwanted once another reply has loaded all of it that's near the view" {
  var list = Letters.new(0, 1000, small)
  expect list.show(0, 8) == [Span(0, 4), Span(4, 8)]
  list.receive(1, page("abcdef"))
  expect list.show(0, 7) == [] and list.unwanted() == []
  expect list.show(0, 6) == [] and list.unwanted() == [2]
}

test "a request is wanted as far as the margin, wherever edits move it" {
  var list = Letters.new(0, 1000, Options { ..scrolling, budget: 12 })
  expect list.show(0, 5) == [Span(0, 5), Span(5, 12)]
  list.notify(1, [splice(5, 0, 6)])
  expect list.unwanted() == []
  list.notify(2, [splice(5, 0, 1)])
  expect list.unwanted() == [2]
  list.notify(3, [splice(6, 1, 0)])
  expect list.unwanted() == []
}

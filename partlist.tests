type Letters = PartList<Char>

const small = Options { page_size: 4, max_hole: 2 }

// Shows an item as its letter, pending as ?, failed as !, missing as . and past the end as #.
fn PartList.picture<T: Owned + Shown>(self, size: Size) -> Text {
  symbols: List<Text> = List.filled_by(size, position => match @get(position) {
    :item(letter) => "{letter}"
    :pending => "?"
    :failed => "!"
    :missing => "."
    :past_end => "#"
  })

  symbols.join("")
}

fn PartList.spans_for(edit self, ranges: [Span]) -> List<Span> {
  @view(ranges).map(request => request.span)
}

// Views a range that needs just one request, and returns its id.
fn PartList.ask(edit self, start: Size, end: Size) -> Int {
  [request] = @view([Span(start, end)]) else panic("expected one request")
  request.id
}

fn page(text: Str) -> Reply<Char> { Reply { items: text.char_list() } }

test "a position goes from missing to pending to loaded" {
  var list = Letters.new(6, small)
  expect list.picture(7) == "......#"
  id = list.ask(1, 4)
  expect list.picture(7) == ".???..#"
  expect list.receive(id, page("bcd")) == :applied
  expect list.picture(7) == ".bcd..#" and list.loaded_count() == 3
}

test "what's loaded, pending or past the end isn't requested" {
  var list = Letters.new(12, small)
  list.receive(list.ask(1, 3), page("bc"))
  _ = list.ask(4, 5)
  expect list.spans_for([Span(0, 99)]) == [Span(0, 1), Span(3, 4), Span(5, 9), Span(9, 12)]
  expect list.spans_for([Span(0, 99)]) == []
}

test "ranges in any order are joined across a small hole" {
  var list = Letters.new(none, small)
  expect list.spans_for([Span(7, 8), Span(3, 4), Span(0, 1)]) == [Span(0, 4), Span(7, 8)]
}

test "failed positions are requested again only after a retry" {
  var list = Letters.new(4, small)
  list.report_failure(list.ask(0, 2))
  expect list.picture(4) == "!!.." and list.spans_for([Span(0, 2)]) == []
  list.retry()
  expect list.picture(4) == "...." and list.spans_for([Span(0, 2)]) == [Span(0, 2)]
}

test "a request ends only once" {
  var list = Letters.new(2, small)
  first = list.ask(0, 2)
  list.report_failure(first)
  list.retry()
  _ = list.ask(0, 2)
  expect list.receive(first, page("ab")) == :ignored
  list.report_failure(first)
  expect list.picture(2) == "??"
}

test "a short reply isn't taken for the end, and a long one is kept" {
  var list = Letters.new(none, small)
  list.receive(list.ask(0, 4), page("ab"))
  expect list.picture(6) == "ab...."
  list.receive(list.ask(0, 4), page("cde"))
  expect list.picture(6) == "abcde." and list.length() is none and list.min_length() == 5
}

test "a reply can give the length, or say that it's the last" {
  var list = Letters.new(none, small)
  var other = copy list
  list.receive(list.ask(0, 4), Reply { ..page("ab"), length: 3 })
  expect list.picture(5) == "ab.##"
  other.receive(other.ask(0, 4), Reply { ..page("ab"), is_last: true })
  expect other.picture(5) == "ab###" and other.length() == 2
}

test "an empty reply says only that the list doesn't reach that far" {
  var list = Letters.new(none, small)
  list.receive(list.ask(3, 5), page(""))
  expect list.picture(5) == "...##" and list.length() is none
  list.receive(list.ask(0, 5), page("abc"))
  expect list.length() == 3
}

test "a reply that contradicts the length stores nothing, and fails its request" {
  var list = Letters.new(3, small)
  reply = match each(0..5) {
    0 => page("abcd")
    1 => page("")
    2 => Reply { ..page("ab"), is_last: true }
    3 => Reply { ..page("ab"), length: 4 }
    else => Reply { ..page("ab"), length: 3, is_last: true }
  }

  expect list.receive(list.ask(0, 2), reply) fails :wrong_length
  expect list.picture(4) == "!!.#"
}

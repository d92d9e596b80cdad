type Letters = PartList<Char>

const small = Options { page_size: 4, max_hole: 2 }
const tens = Options { page_size: 10 }
const scrolling = Options { page_size: 10, look_ahead: 20 }

// Shows an item as itself, pending as ?, failed as !, missing as . and past the end as #.
pub fn picture<T: Owned + Shown>(list: PartList<T>, size: Size) -> Text {
  symbols: List<Text> = List.filled_by(size, position => match list.get(position) {
    :item(item) => "{item}"
    :pending => "?"
    :failed => "!"
    :missing => "."
    :past_end => "#"
  })

  symbols.join("")
}

// Views some ranges, and returns the spans that are requested.
fn PartList.spans_for(edit self, ranges: [Span]) -> List<Span> {
  @view(ranges).map(request => request.span)
}

// The same, for one range.
fn PartList.show(edit self, start: Size, end: Size) -> List<Span> { @spans_for([Span(start, end)]) }

// Views a range that needs just one request, and returns its id.
fn PartList.ask(edit self, start: Size, end: Size) -> Int {
  [request] = @view([Span(start, end)]) else panic("expected one request")
  request.id
}

fn page(text: Str, revision: Size = 0) -> Reply<Char> {
  Reply { revision, items: text.char_list() }
}

// Returns a reply with an x for each position of a request.
fn full_reply(request: Request) -> Reply<Char> {
  page("x".repeat(request.span.size()), request.revision)
}

fn splice(at: Size, deleted: Size, inserted: Size) -> Edit { Edit { at, deleted, inserted } }

// Supplies the letters of a text.
fn give(edit list: Letters, start: Size, text: Str, revision: Size = 0) -> ignorable Outcome {
  list.supply(start, revision, text.char_list())
}

test "a position goes from missing to pending to loaded" {
  var list = Letters.new(0, 6, small)
  expect picture(list, 7) == "......#"
  id = list.ask(1, 4)
  expect picture(list, 7) == ".???..#"
  expect list.receive(id, page("bcd")) == :applied
  expect picture(list, 7) == ".bcd..#" and list.loaded_count() == 3
}

test "loaded, pending and failed positions all follow an edit" {
  var list = Letters.new(0, 8, small)
  list.receive(list.ask(0, 3), page("abc"))
  list.report_failure(list.ask(6, 8))
  _ = list.ask(3, 6)
  expect list.notify(1, [Edit { at: 4, inserted: 2 }]) == :applied
  expect picture(list, 11) == "abc?..??!!#"
  list.notify(2, [Edit { at: 1, deleted: 1 }, Edit { at: 6, deleted: 2 }])
  expect picture(list, 8) == "ac?..?!#" and list.length() == 7 and list.revision() == 2
  expect list.spans_for([Span(0, 7)]) == [Span(3, 5)]
}

test "a repeated notice is ignored, and none of the edits of one past the end is applied" {
  var list = Letters.new(0, 2, small)
  list.receive(list.ask(0, 2), page("ab"))
  list.notify(1, [Edit { at: 0, inserted: 1 }])
  expect list.notify(1, [Edit { at: 0, inserted: 1 }]) == :ignored
  too_far = [Edit { at: 1, deleted: 1 }, Edit { at: 2, deleted: 1 }]
  expect list.notify(2, too_far) fails BadNotice { revision: 2, reason: :past_end }
  expect picture(list, 4) == ".ab#" and list.revision() == 1
}

test "notices that come out of order are applied in order" {
  var list = Letters.new(0, 2, small)
  list.receive(list.ask(0, 2), page("ab"))
  expect list.notify(3, [Edit { at: 3, inserted: 1 }]) == :held
  expect list.notify(2, [Edit { at: 2, deleted: 1 }]) == :held
  expect list.notify(2, [Edit { at: 2, deleted: 1 }]) == :ignored
  expect picture(list, 3) == "ab#" and list.awaited_revision() == 1
  expect list.notify(1, [Edit { at: 0, inserted: 2 }]) == :applied
  expect picture(list, 5) == "..b.#" and list.awaited_revision() is none
}

test "a bad notice that was held stops the list just before it" {
  var list = Letters.new(0, 2, small)
  list.receive(list.ask(0, 2), page("ab", 1))
  list.notify(3, [Edit { at: 0, inserted: 1 }])
  list.notify(2, [Edit { at: 5, deleted: 1 }])
  expect list.notify(1, []) fails BadNotice { revision: 2, reason: :past_end }
  expect picture(list, 3) == "ab#" and list.awaited_revision() == 2
  list.notify(2, [Edit { at: 0, deleted: 1 }])
  expect picture(list, 3) == ".b#"
}

test "a held notice isn't checked until its turn, so a right one conflicts until then" {
  var list = Letters.new(0, 2, small)
  right = [Edit { at: 0, deleted: 1 }]
  expect list.notify(2, [Edit { at: 5, deleted: 1 }]) == :held
  expect list.notify(2, right) fails BadNotice { revision: 2, reason: :conflict }
  expect list.notify(1, []) fails BadNotice { revision: 2, reason: :past_end }
  expect list.notify(2, right) == :applied and list.length() == 1
}

test "a notice that differs from the first for its revision is a conflict, held or applied" {
  var list = Letters.new(0, 5)
  list.receive(list.ask(0, 5), page("abcde"))
  expect list.notify(2, [splice(0, 1, 0)]) == :held
  expect list.notify(2, [splice(4, 1, 0)]) fails BadNotice { revision: 2, reason: :conflict }
  expect list.notify(2, [splice(0, 1, 0)]) == :ignored

  expect list.notify(1, [splice(5, 0, 1)]) == :applied
  expect list.notify(2, [splice(4, 1, 0)]) fails BadNotice { revision: 2, reason: :conflict }
  expect list.notify(2, [splice(0, 1, 0)]) == :ignored
  expect list.revision() == 2 and picture(list, 6) == "bcde.#"
}

test "conflicts are seen for max_reply_lag notices since new or reset, whatever is open" {
  var list = Letters.new(5, 10, Options { max_reply_lag: 2 })
  if each(true, false) { _ = list.ask(0, 3) }
  other = [splice(0, 1, 0)]
  expect list.notify(5, other) == :ignored
  for revision in 6..=8 { expect list.notify(revision, [splice(9, 1, 1)]) == :applied }
  expect list.notify(6, other) == :ignored
  expect list.notify(7, other) fails BadNotice { revision: 7, reason: :conflict }

  same_effect = [splice(9, 1, 0), splice(9, 0, 1)]
  expect list.notify(8, same_effect) fails BadNotice { revision: 8, reason: :conflict }

  list.reset(8, 10)
  expect list.notify(8, other) == :ignored
}

test "a notice that's discarded as past the end no longer conflicts" {
  var list = Letters.new(0, 5)
  expect list.notify(2, [splice(50, 1, 0)]) == :held
  expect list.notify(2, [splice(4, 1, 0)]) fails BadNotice { revision: 2, reason: :conflict }
  expect list.notify(1, [splice(5, 0, 1)]) fails BadNotice { revision: 2, reason: :past_end }
  expect list.notify(2, [splice(4, 1, 0)]) == :applied and list.length() == 5
}

test "notices are the same only if they list equal edits in the same order" {
  var list = Letters.new(0, 5)
  revision: Size = each(1, 2)
  a = splice(0, 1, 1)
  b = splice(3, 1, 1)
  list.notify(revision, [a, b])

  others: List<List<Edit>> = [[b, a], [a], [], [a, b, splice(0, 0, 0)], [splice(50, 1, 0)]]
  for other in others {
    expect list.notify(revision, other) fails BadNotice { reason: :conflict, .. }
  }

  expect list.notify(revision, [a, b]) == :ignored
}

test "with a max_reply_lag of 0, only a held notice is compared, even one with no edits" {
  var list = Letters.new(0, 5, Options { max_reply_lag: 0 })
  list.notify(2, [])
  expect list.notify(2, [splice(0, 1, 0)]) fails BadNotice { revision: 2, reason: :conflict }
  list.notify(1, [])
  expect list.notify(2, [splice(0, 1, 0)]) == :ignored
}

test "failures say what was wrong, and a span prints as a range" {
  expect "{BadReply.wrong_length}" == "the reply contradicts the list's length"
  expect "{BadReply.too_old}"
    == "the reply lags by more than max_reply_lag, or is from before new or reset"
  expect "{BadNotice { revision: 8, reason: :past_end }}"
    == "the edits of revision 8 don't fit the list's length"
  expect "{BadNotice { revision: 8, reason: :conflict }}"
    == "the edits of revision 8 differ from those already passed in for it"
  expect "{BadSupply.past_end}" == "the items reach past the end of the list"
  expect "{BadSupply.too_old}"
    == "the items lag by more than max_reply_lag, or are from before new or reset"
  expect "{Span(3, 7)}" == "3..7"
}

test "a reset forgets everything, and an earlier reply can't answer a new request" {
  var list = Letters.new(0, 4, small)
  stale = list.ask(0, 2)
  list.receive(list.ask(2, 4), page("cd"))
  list.notify(5, [])
  list.reset(0, 3)
  expect picture(list, 4) == "...#" and list.awaited_revision() is none
  _ = list.ask(0, 2)
  expect list.receive(stale, page("ab")) == :ignored
  expect picture(list, 4) == "??.#"
}

test "a wrong word on the length lasts until a reset" {
  var list = Letters.new(0)
  expect list.ask(0, 3) == 1
  list.receive(1, page(""))
  expect list.length() == 0 and list.show(0, 3) == []
  expect give(edit list, 0, "a") fails :past_end

  list.reset(0)
  expect list.view([Span(0, 3)]) == [Request { id: 2, span: Span(0, 3), revision: 0 }]
  expect list.receive(2, Reply { ..page("abc"), is_last: true }) == :applied and list.length() == 3
}

test "a reset forgets held notices, so a later one has to be passed in again" {
  var list = Letters.new(0, 3)
  expect list.notify(2, []) == :held and list.notify(3, [splice(0, 1, 0)]) == :held
  list.reset(2, 3)
  expect list.awaited_revision() is none
  give(edit list, 0, "abc", 2)
  expect picture(list, 3) == "abc"
  expect list.notify(3, [splice(0, 1, 0)]) == :applied and picture(list, 3) == "bc#"
}

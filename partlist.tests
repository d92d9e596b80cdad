// The helpers here are shared with the tests in parts/.

type Letters = PartList<Char>

const small = Options { page_size: 4, max_hole: 2 }
const tens = Options { page_size: 10 }
const scrolling = Options { page_size: 10, look_ahead: 20 }

// Shows an item as itself, pending as ?, failed as !, missing as . and past the end as #.
pub fn picture<T: Owned + Shown>(list: PartList<T>, size: Size) -> Text {
  symbols: List<Text> = List.filled_by(size, position => match list.get(position) {
    :item(item) => "{item}"
    :pending => "?"
    :failed => "!"
    :missing => "."
    :past_end => "#"
  })

  symbols.join("")
}

// Views some ranges, and returns the spans that are requested.
fn PartList.spans_for(edit self, ranges: [Span]) -> List<Span> {
  @view(ranges).map(request => request.span)
}

// The same, for one range.
fn PartList.show(edit self, start: Size, end: Size) -> List<Span> { @spans_for([Span(start, end)]) }

// Views a range that needs just one request, and returns its id.
fn PartList.ask(edit self, start: Size, end: Size) -> Int {
  [request] = @view([Span(start, end)]) else panic("expected one request")
  request.id
}

fn page(text: Str, revision: Size = 0) -> Reply<Char> {
  Reply { revision, items: text.char_list() }
}

// Returns a reply with an x for each position of a request.
fn full_reply(request: Request) -> Reply<Char> {
  page("x".repeat(request.span.size()), request.revision)
}

fn splice(at: Size, deleted: Size, inserted: Size) -> Edit { Edit { at, deleted, inserted } }

// Supplies the letters of a text.
fn give(edit list: Letters, start: Size, text: Str, revision: Size = 0) -> ignorable Outcome {
  list.supply(start, revision, text.char_list())
}

// These tests are about reading the list, and resetting it.

test "a position goes from missing to pending to loaded" {
  var list = Letters.new(0, 6, small)
  expect picture(list, 7) == "......#"
  id = list.ask(1, 4)
  expect picture(list, 7) == ".???..#"
  expect list.receive(id, page("bcd")) == :applied
  expect picture(list, 7) == ".bcd..#" and list.loaded_count() == 3
}

test "failures say what was wrong, and a span prints as a range" {
  expect "{BadReply.wrong_length}" == "the reply contradicts the list's length"
  expect "{BadReply.too_old}"
    == "the reply lags by more than max_reply_lag, or is from before new or reset"
  expect "{BadNotice { revision: 8, reason: :past_end }}"
    == "the edits of revision 8 don't fit the list's length"
  expect "{BadNotice { revision: 8, reason: :conflict }}"
    == "the edits of revision 8 differ from those already passed in for it"
  expect "{BadSupply.past_end}" == "the items reach past the end of the list"
  expect "{BadSupply.too_old}"
    == "the items lag by more than max_reply_lag, or are from before new or reset"
  expect "{Span(3, 7)}" == "3..7"
}

test "a reset forgets everything, and an earlier reply can't answer a new request" {
  var list = Letters.new(0, 4, small)
  stale = list.ask(0, 2)
  list.receive(list.ask(2, 4), page("cd"))
  list.notify(5, [])
  list.reset(0, 3)
  expect picture(list, 4) == "...#" and list.awaited_revision() is none
  _ = list.ask(0, 2)
  expect list.receive(stale, page("ab")) == :ignored
  expect picture(list, 4) == "??.#"
}

test "a wrong word on the length lasts until a reset" {
  var list = Letters.new(0)
  expect list.ask(0, 3) == 1
  list.receive(1, page(""))
  expect list.length() == 0 and list.show(0, 3) == []
  expect give(edit list, 0, "a") fails :past_end

  list.reset(0)
  expect list.view([Span(0, 3)]) == [Request { id: 2, span: Span(0, 3), revision: 0 }]
  expect list.receive(2, Reply { ..page("abc"), is_last: true }) == :applied and list.length() == 3
}

test "a reset forgets held notices, so a later one has to be passed in again" {
  var list = Letters.new(0, 3)
  expect list.notify(2, []) == :held and list.notify(3, [splice(0, 1, 0)]) == :held
  list.reset(2, 3)
  expect list.awaited_revision() is none
  give(edit list, 0, "abc", 2)
  expect picture(list, 3) == "abc"
  expect list.notify(3, [splice(0, 1, 0)]) == :applied and picture(list, 3) == "bc#"
}

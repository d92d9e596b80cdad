type Letters = PartList<Char>

const small = Options { page_size: 4, max_hole: 2 }
const tens = Options { page_size: 10 }
const scrolling = Options { page_size: 10, look_ahead: 20 }

// Shows an item as itself, pending as ?, failed as !, missing as . and past the end as #.
pub fn picture<T: Owned + Shown>(list: PartList<T>, size: Size) -> Text {
  symbols: List<Text> = List.filled_by(size, position => match list.get(position) {
    :item(item) => "{item}"
    :pending => "?"
    :failed => "!"
    :missing => "."
    :past_end => "#"
  })

  symbols.join("")
}

// Views some ranges, and returns the spans that are requested.
fn PartList.spans_for(edit self, ranges: [Span]) -> List<Span> {
  @view(ranges).map(request => request.span)
}

// The same, for one range.
fn PartList.show(edit self, start: Size, end: Size) -> List<Span> { @spans_for([Span(start, end)]) }

// Views a range that needs just one request, and returns its id.
fn PartList.ask(edit self, start: Size, end: Size) -> Int {
  [request] = @view([Span(start, end)]) else panic("expected one request")
  request.id
}

fn page(text: Str, revision: Size = 0) -> Reply<Char> {
  Reply { revision, items: text.char_list() }
}

// Returns a reply with an x for each position of a request.
fn full_reply(request: Request) -> Reply<Char> {
  page("x".repeat(request.span.size()), request.revision)
}

fn splice(at: Size, deleted: Size, inserted: Size) -> Edit { Edit { at, deleted, inserted } }

// Supplies the letters of a text.
fn give(edit list: Letters, start: Size, text: Str, revision: Size = 0) -> ignorable Outcome {
  list.supply(start, revision, text.char_list())
}

test "a position goes from missing to pending to loaded" {
  var list = Letters.new(0, 6, small)
  expect picture(list, 7) == "......#"
  id = list.ask(1, 4)
  expect picture(list, 7) == ".???..#"
  expect list.receive(id, page("bcd")) == :applied
  expect picture(list, 7) == ".bcd..#" and list.loaded_count() == 3
}

test "loaded, pending and failed positions all follow an edit" {
  var list = Letters.new(0, 8, small)
  list.receive(list.ask(0, 3), page("abc"))
  list.report_failure(list.ask(6, 8))
  _ = list.ask(3, 6)
  expect list.notify(1, [Edit { at: 4, inserted: 2 }]) == :applied
  expect picture(list, 11) == "abc?..??!!#"
  list.notify(2, [Edit { at: 1, deleted: 1 }, Edit { at: 6, deleted: 2 }])
  expect picture(list, 8) == "ac?..?!#" and list.length() == 7 and list.revision() == 2
  expect list.spans_for([Span(0, 7)]) == [Span(3, 5)]
}

test "a repeated notice is ignored, and none of the edits of one past the end is applied" {
  var list = Letters.new(0, 2, small)
  list.receive(list.ask(0, 2), page("ab"))
  list.notify(1, [Edit { at: 0, inserted: 1 }])
  expect list.notify(1, [Edit { at: 0, inserted: 1 }]) == :ignored
  too_far = [Edit { at: 1, deleted: 1 }, Edit { at: 2, deleted: 1 }]
  expect list.notify(2, too_far) fails BadNotice { revision: 2, reason: :past_end }
  expect picture(list, 4) == ".ab#" and list.revision() == 1
}

test "notices that come out of order are applied in order" {
  var list = Letters.new(0, 2, small)
  list.receive(list.ask(0, 2), page("ab"))
  expect list.notify(3, [Edit { at: 3, inserted: 1 }]) == :held
  expect list.notify(2, [Edit { at: 2, deleted: 1 }]) == :held
  expect list.notify(2, [Edit { at: 2, deleted: 1 }]) == :ignored
  expect picture(list, 3) == "ab#" and list.awaited_revision() == 1
  expect list.notify(1, [Edit { at: 0, inserted: 2 }]) == :applied
  expect picture(list, 5) == "..b.#" and list.awaited_revision() is none
}

test "a bad notice that was held stops the list just before it" {
  var list = Letters.new(0, 2, small)
  list.receive(list.ask(0, 2), page("ab", 1))
  list.notify(3, [Edit { at: 0, inserted: 1 }])
  list.notify(2, [Edit { at: 5, deleted: 1 }])
  expect list.notify(1, []) fails BadNotice { revision: 2, reason: :past_end }
  expect picture(list, 3) == "ab#" and list.awaited_revision() == 2
  list.notify(2, [Edit { at: 0, deleted: 1 }])
  expect picture(list, 3) == ".b#"
}

test "a held notice isn't checked until its turn, so a right one conflicts until then" {
  var list = Letters.new(0, 2, small)
  right = [Edit { at: 0, deleted: 1 }]
  expect list.notify(2, [Edit { at: 5, deleted: 1 }]) == :held
  expect list.notify(2, right) fails BadNotice { revision: 2, reason: :conflict }
  expect list.notify(1, []) fails BadNotice { revision: 2, reason: :past_end }
  expect list.notify(2, right) == :applied and list.length() == 1
}

test "a notice that differs from the first for its revision is a conflict, held or applied" {
  var list = Letters.new(0, 5)
  list.receive(list.ask(0, 5), page("abcde"))
  expect list.notify(2, [splice(0, 1, 0)]) == :held
  expect list.notify(2, [splice(4, 1, 0)]) fails BadNotice { revision: 2, reason: :conflict }
  expect list.notify(2, [splice(0, 1, 0)]) == :ignored

  expect list.notify(1, [splice(5, 0, 1)]) == :applied
  expect list.notify(2, [splice(4, 1, 0)]) fails BadNotice { revision: 2, reason: :conflict }
  expect list.notify(2, [splice(0, 1, 0)]) == :ignored
  expect list.revision() == 2 and picture(list, 6) == "bcde.#"
}

test "conflicts are seen for max_reply_lag notices since new or reset, whatever is open" {
  var list = Letters.new(5, 10, Options { max_reply_lag: 2 })
  if each(true, false) { _ = list.ask(0, 3) }
  other = [splice(0, 1, 0)]
  expect list.notify(5, other) == :ignored
  for revision in 6..=8 { expect list.notify(revision, [splice(9, 1, 1)]) == :applied }
  expect list.notify(6, other) == :ignored
  expect list.notify(7, other) fails BadNotice { revision: 7, reason: :conflict }

  same_effect = [splice(9, 1, 0), splice(9, 0, 1)]
  expect list.notify(8, same_effect) fails BadNotice { revision: 8, reason: :conflict }

  list.reset(8, 10)
  expect list.notify(8, other) == :ignored
}

test "a notice that's discarded as past the end no longer conflicts" {
  var list = Letters.new(0, 5)
  expect list.notify(2, [splice(50, 1, 0)]) == :held
  expect list.notify(2, [splice(4, 1, 0)]) fails BadNotice { revision: 2, reason: :conflict }
  expect list.notify(1, [splice(5, 0, 1)]) fails BadNotice { revision: 2, reason: :past_end }
  expect list.notify(2, [splice(4, 1, 0)]) == :applied and list.length() == 5
}

test "notices are the same only if they list equal edits in the same order" {
  var list = Letters.new(0, 5)
  revision: Size = each(1, 2)
  a = splice(0, 1, 1)
  b = splice(3, 1, 1)
  list.notify(revision, [a, b])

  others: List<List<Edit>> = [[b, a], [a], [], [a, b, splice(0, 0, 0)], [splice(50, 1, 0)]]
  for other in others {
    expect list.notify(revision, other) fails BadNotice { reason: :conflict, .. }
  }

  expect list.notify(revision, [a, b]) == :ignored
}

test "with a max_reply_lag of 0, only a held notice is compared, even one with no edits" {
  var list = Letters.new(0, 5, Options { max_reply_lag: 0 })
  list.notify(2, [])
  expect list.notify(2, [splice(0, 1, 0)]) fails BadNotice { revision: 2, reason: :conflict }
  list.notify(1, [])
  expect list.notify(2, [splice(0, 1, 0)]) == :ignored
}

test "failures say what was wrong, and a span prints as a range" {
  expect "{BadReply.wrong_length}" == "the reply contradicts the list's length"
  expect "{BadReply.too_old}"
    == "the reply lags by more than max_reply_lag, or is from before new or reset"
  expect "{BadNotice { revision: 8, reason: :past_end }}"
    == "the edits of revision 8 don't fit the list's length"
  expect "{BadNotice { revision: 8, reason: :conflict }}"
    == "the edits of revision 8 differ from those already passed in for it"
  expect "{BadSupply.past_end}" == "the items reach past the end of the list"
  expect "{BadSupply.too_old}"
    == "the items lag by more than max_reply_lag, or are from before new or reset"
  expect "{Span(3, 7)}" == "3..7"
}

test "a reset forgets everything, and an earlier reply can't answer a new request" {
  var list = Letters.new(0, 4, small)
  stale = list.ask(0, 2)
  list.receive(list.ask(2, 4), page("cd"))
  list.notify(5, [])
  list.reset(0, 3)
  expect picture(list, 4) == "...#" and list.awaited_revision() is none
  _ = list.ask(0, 2)
  expect list.receive(stale, page("ab")) == :ignored
  expect picture(list, 4) == "??.#"
}

test "a wrong word on the length lasts until a reset" {
  var list = Letters.new(0)
  expect list.ask(0, 3) == 1
  list.receive(1, page(""))
  expect list.length() == 0 and list.show(0, 3) == []
  expect give(edit list, 0, "a") fails :past_end

  list.reset(0)
  expect list.view([Span(0, 3)]) == [Request { id: 2, span: Span(0, 3), revision: 0 }]
  expect list.receive(2, Reply { ..page("abc"), is_last: true }) == :applied and list.length() == 3
}

test "a reset forgets held notices, so a later one has to be passed in again" {
  var list = Letters.new(0, 3)
  expect list.notify(2, []) == :held and list.notify(3, [splice(0, 1, 0)]) == :held
  list.reset(2, 3)
  expect list.awaited_revision() is none
  give(edit list, 0, "abc", 2)
  expect picture(list, 3) == "abc"
  expect list.notify(3, [splice(0, 1, 0)]) == :applied and picture(list, 3) == "bc#"
}

test "items that are supplied before any view aren't requested" {
  var list = Letters.new(0, 1000, tens)
  expect give(edit list, 0, "abc") == :applied
  expect list.loaded_count() == 3 and picture(list, 4) == "abc."
  expect list.view([Span(0, 5)]) == [Request { id: 1, span: Span(3, 5), revision: 0 }]
}

test "an item that's pushed with its notice needs no request" {
  var list = Letters.new(0, 1000, tens)
  list.receive(list.ask(0, 3), page("abc"))
  list.notify(1, [splice(0, 0, 1)])
  give(edit list, 0, "x", 1)
  expect picture(list, 4) == "xabc" and list.show(0, 4) == []
}

test "a position that had failed reads as its supplied item" {
  var list = Letters.new(0, 1000, tens)
  list.report_failure(list.ask(0, 5))
  give(edit list, 1, "xy")
  expect picture(list, 5) == "!xy!!"
  list.retry()
  expect list.show(0, 5) == [Span(0, 1), Span(3, 5)]
}

test "a request for supplied positions stays open, and its reply replaces them" {
  var list = Letters.new(0, 1000, tens)
  expect list.ask(0, 3) == 1
  give(edit list, 0, "xyz")
  expect picture(list, 3) == "xyz" and list.unwanted() == [1]
  expect list.receive(1, page("abc")) == :applied and picture(list, 3) == "abc"
}

test "supplied items outlast their request's failure or cancelling" {
  var list = Letters.new(0, 1000, tens)
  id = list.ask(0, 4)
  give(edit list, 1, "xy")
  expect picture(list, 4) == "?xy?" and list.unwanted() == []
  has_failed = each(true, false)
  if has_failed { list.report_failure(id) } else { list.cancel(id) }
  expect picture(list, 4) == if has_failed { "!xy!" } else { ".xy." }
}

test "supplied items show how far the list reaches, and follow an edit" {
  var list = Letters.new(0, none, tens)
  give(edit list, 20, "ab")
  expect list.length() is none and list.min_length() == 22
  expect give(edit list, 5, "") == :ignored
  expect list.length() is none and list.min_length() == 22 and picture(list, 23)[4..7] == "..."
  list.notify(1, [splice(20, 1, 0)])
  expect picture(list, 22)[19..] == ".b." and list.min_length() == 21
}

test "supplied items are refused past the end, and replace those already there" {
  var list = Letters.new(0, 3, tens)
  expect give(edit list, 2, "ab") fails :past_end
  expect list.loaded_count() == 0
  give(edit list, 2, "a")
  give(edit list, 2, "b")
  expect picture(list, 4) == "..b#" and list.loaded_count() == 1
}

test "more than a page can be supplied, and isn't loaded ahead" {
  var list = Letters.new(0, 1000, scrolling)
  give(edit list, 105, "abcdefghijkl")
  expect list.show(100, 105) == [Span(100, 105), Span(90, 100)]
}

test "items that are supplied late are shifted, and fill no deleted position" {
  var list = Letters.new(0, 6)
  list.notify(1, [splice(2, 1, 2)])
  list.notify(2, [splice(0, 0, 1)])
  expect give(edit list, 4, "efg") fails :past_end
  expect give(edit list, 1, "bcde") == :applied and picture(list, 9) == "..b..de.#"
}

test "supplied items are too old once the edits since aren't known" {
  var list = Letters.new(7, 4, Options { max_reply_lag: 1 })
  expect give(edit list, 0, "a", 6) fails :too_old
  list.notify(8, [])
  list.notify(9, [])
  expect give(edit list, 0, "a", 7) fails :too_old
  expect give(edit list, 1, "b", 8) == :applied and picture(list, 3) == ".b."
  expect give(edit list, 99, "", 0) == :ignored
}

test "items that overtake a notice are held until it comes, and then follow the later ones" {
  var list = Letters.new(0, 2, Options { max_reply_lag: 0 })
  give(edit list, 0, "ab")
  expect give(edit list, 1, "y", 2) == :held and list.awaited_revision() == 1
  expect give(edit list, 0, "x", 1) == :held and give(edit list, 0, "z", 4) == :held
  expect picture(list, 3) == "ab#" and list.loaded_count() == 2

  list.notify(3, [splice(0, 1, 0), splice(0, 0, 2)])
  list.notify(2, [splice(1, 0, 1)])
  list.notify(1, [splice(0, 0, 1)])
  expect picture(list, 6) == "..yab#" and list.awaited_revision() == 4
  list.notify(4, [])
  expect picture(list, 6) == "z.yab#" and list.awaited_revision() is none
}

test "a push's own item is too old if its notice releases more than max_reply_lag others" {
  var list = Letters.new(0, 0, Options { max_reply_lag: 0 })
  expect list.notify(2, [splice(1, 0, 1)]) == :held and give(edit list, 1, "y", 2) == :held
  expect list.notify(1, [splice(0, 0, 1)]) == :applied
  expect give(edit list, 0, "x", 1) fails :too_old
  expect picture(list, 3) == ".y#"
  expect list.view([Span(0, 2)]) == [Request { id: 1, span: Span(0, 1), revision: 2 }]
}

test "held items are stored in order, and those past the end are discarded" {
  var list = Letters.new(0, 4)
  list.report_failure(list.ask(0, 4))
  give(edit list, 0, "ab", 1)
  give(edit list, 2, "xyz", 1)
  give(edit list, 1, "B", 1)
  expect list.notify(1, []) == :applied
  expect picture(list, 5) == "aB!!#" and list.awaited_revision() is none
}

test "a held reply replaces the items that are released with it, whichever came first" {
  var list = Letters.new(0, 4)
  id = list.ask(0, 2)
  is_reply_first = each(true, false)
  if is_reply_first { list.receive(id, page("ab", 1)) }
  give(edit list, 1, "xy", 1)
  if not is_reply_first { list.receive(id, page("ab", 1)) }
  list.notify(1, [])
  expect picture(list, 4) == "aby."
}

test "held items outlast a bad notice for another revision, but not a reset" {
  var list = Letters.new(0, 2)
  give(edit list, 0, "a", 1)
  give(edit list, 1, "b", 2)
  expect list.notify(1, [splice(5, 1, 0)]) fails BadNotice { revision: 1, reason: :past_end }
  is_reset = each(true, false)
  if is_reset { list.reset(0, 2) }
  expect list.awaited_revision() == if is_reset { none } else { 1 }
  list.notify(1, [])
  list.notify(2, [])
  expect picture(list, 2) == if is_reset { ".." } else { ".b" }
}

test "held items are discarded with their notice, if that's past the end" {
  var list = Letters.new(0, 3)
  list.receive(list.ask(0, 3), page("abc"))
  list.notify(2, [splice(0, 0, 1), splice(9, 1, 0)])
  give(edit list, 0, "x", 2)
  expect list.notify(1, []) fails BadNotice { revision: 2, reason: :past_end }
  expect list.awaited_revision() is none
  list.notify(2, [splice(3, 0, 1)])
  expect picture(list, 4) == "abc."
}

test "a reply that ends the list before supplied items contradicts the length" {
  var list = Letters.new(0, none)
  id = list.ask(0, 3)
  give(edit list, 4, "e")
  expect picture(list, 6) == "???.e."
  expect list.receive(id, Reply { ..page("ab"), is_last: true }) fails :wrong_length
  expect picture(list, 6) == "!!!.e."
}

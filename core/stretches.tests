fn letters(start: Size, text: Str) -> Stretches<u8> { Stretches.of(start, copy text.bytes) }

// Shows each hole as a dot.
fn picture(loaded: Stretches<u8>, size: Size) -> Text {
  List.filled_by(size, position => loaded.get(position) else '.').into_text_lossy()
}

test "new items fill holes, and replace the items that were there" {
  var loaded = letters(2, "abcd")
  loaded.put_all(letters(8, "x"))
  loaded.put_all(letters(5, "YZ"))
  expect picture(loaded, 10) == "..abcYZ.x."
  expect loaded.positions.spans == [Span(2, 7), Span(8, 9)]
}

test "dropping items leaves a hole, and moves nothing" {
  var loaded = letters(0, "abcdef")
  loaded.remove_all(SpanSet.of([Span(1, 3), Span(5, 6)]))
  expect picture(loaded, 7) == "a..de.."
}

test "items follow an edit" {
  var loaded = letters(1, "abcdef")
  loaded.apply(Edit { at: 3, inserted: 2 })
  expect picture(loaded, 10) == ".ab..cdef."
  loaded.apply(Edit { at: 2, deleted: 4 })
  expect picture(loaded, 10) == ".adef....."
  expect loaded.positions.spans == [Span(1, 5)]
}

test "items that come one at a time share chunks, in either direction" {
  var loaded = Stretches<Int>.new()
  for step in 0..512 {
    loaded.put_all(Stretches.of(512 + step, [512 + step]))
    loaded.put_all(Stretches.of(511 - step, [511 - step]))
  }

  expect loaded.chunks.size == 5
  for position in 0..1024 { expect loaded.get(position) == position }
}

// Loads the numbers up to `pages * 100`, a hundred at a time.
fn paged_numbers(pages: Size) -> Stretches<Int> {
  var loaded = Stretches<Int>.new()
  for page in 0..pages {
    loaded.put_all(Stretches.of(page * 100, List.filled_by(100, n => page * 100 + n)))
  }

  loaded
}

test "deleting every other item doesn't leave a chunk for each" {
  var loaded = paged_numbers(40)
  for n in reverse 0..2000 { loaded.apply(Edit { at: 2 * n, deleted: 1 }) }

  for position in 0..2000 { expect loaded.get(position) == 2 * position + 1 }
  expect loaded.chunks.size <= 16
}

test "a long reply is stored in chunks that are cheap to split" {
  count = each(256, 257, 512, 10_000)
  var loaded = Stretches<Int>.new()
  loaded.put_all(Stretches.of(7, List.filled_by(count, n => 7 + n)))

  for position in 7..7 + count { expect loaded.get(position) == position }
  expect loaded.positions.spans == [Span(7, 7 + count)]
  expect loaded.chunks.map(chunk => chunk.items.size).max() == 256
}

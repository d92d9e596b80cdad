test "a known length follows each edit" {
  changes = [Edit { at: 10, inserted: 3 }, Edit { at: 0, deleted: 5, inserted: 1 }]
  expect Length.exactly(10).after_all(changes) == Length.exactly(9)
}

test "an edit shows how far a list of unknown length reaches" {
  expect Length {}.after(Edit { at: 7, inserted: 2 }) == Length { at_least: 9 }
  expect Length {}.after(Edit { at: 7, deleted: 2 }) == Length { at_least: 7 }
}

test "an edit past the end doesn't fit" {
  expect Length.exactly(10).after(Edit { at: 11, inserted: 1 }) is none
  expect Length.exactly(10).after(Edit { at: 9, deleted: 2 }) is none
  expect Length {}.after(Edit { at: max_length, deleted: max_length }) is none
  expect Length { at_least: 1 }.after(Edit { at: 0, inserted: max_length }) is none
}

test "bounds that meet give the length, and bounds that cross give nothing" {
  five_or_more = Length { at_least: 5 }
  expect five_or_more.exact() is none
  expect (try five_or_more.combined(Length { at_most: 5 })).exact() == 5
  expect five_or_more.combined(Length { at_most: 4 }) is none
}

import ./helpers { book_of, coded }

// The position and the line of a code that's typed on line 1.
fn placed(typed: Str, log: Str) -> (Size, Size) {
  place = choose(book_of(log), 1, coded(typed))
  (place.index, place.at)
}

test "an entry stays after those of its own line unless another place is better" {
  expect placed("v10r", "") == (0, 1)
  expect placed("v10f", "h10f@0 h11f@1 h12f@2 h13f@3") == (2, 1)
  expect placed("v10r", "h10-2@1 h10+2@1") == (2, 1)
}

test "it may follow an entry of the next two lines, but not of the third" {
  expect placed("v10r", "h10-2@2 v10+2@2") == (1, 2)
  expect placed("v10r", "h10-2@3") == (1, 3)
  expect placed("v10r", "h10-2@4") == (0, 1)
}

test "the earliest of the best places wins" {
  expect placed("v10r", "h10-2@2 h11-2@2 h12-2@3") == (1, 2)
}

test "the warnings of the whole log count, even if the entry is left flagged" {
  expect placed("v10f", "h10+2@2 h10+1@9") == (1, 2)
  expect placed("h15s16", "h16f@2 h16f@2 h10s15@3") == (0, 1)
}

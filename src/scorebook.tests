import ./helpers { book_of, coded, home }
import ./stats { Stat }

fn line_of(book: Scorebook, player: roster.Player) -> List<Int> {
  Stat.all.map(stat => book.total(Cell { player, stat }))
}

test "each kind of entry reaches its own columns" {
  book =
    book_of("h10+2 h10-2 h10-2 h10+3 h10+3 h10-3 h10-3 h10+1 h10-1 h10r h10f h10f h10s15 v10+2")
  expect line_of(book, home(0)) == [9, 1, 3, 2, 4, 1, 2, 1, 1, 2, 0, 0, 0, 0]
  expect line_of(book, home(5)) == List.filled(14, 0)
  expect book.score(:home) == 9 and book.score(:visitors) == 2
}

test "each of the full book's codes adds one to its own total, and moves no other" {
  (typed, stat) = each(
    ("h10a", Stat.assists),
    ("h10st", Stat.steals),
    ("h10b", Stat.blocks),
    ("h10t", Stat.turnovers),
  )
  book = book_of(typed)
  for cell in Cell.all() {
    expect book.total(cell) == if cell.player == home(0) and cell.stat == stat { 1 } else { 0 }
  }
}

test "the totals follow each correction to an earlier play" {
  var book = book_of("h10+2@1 v10+3@5")
  book.correct(0, coded("h11+3"))
  expect line_of(book, home(0))[0] == 0 and line_of(book, home(1))[0] == 3
  _ = book.add(Entry { event: coded("h11+1"), at: 1, is_correction: true })
  expect book.score(:home) == 4
  book.remove(2)
  expect book.score(:visitors) == 0
  expect book.entries.map(entry => (entry.at, entry.is_correction)) == [(1, true), (1, true)]
}

test "a rebound is offensive or not as she corrects what came before it" {
  var book = book_of("h10r@2")
  cell = Cell { player: home(0), stat: :offensive_rebounds }
  _ = book.add(Entry { event: coded("h11-2"), at: 0 })
  expect book.total(cell) == 1
  _ = book.add(Entry { event: coded("v11-2"), at: 1 })
  expect book.total(cell) == 0
  book.correct(1, coded("v11b"))
  expect book.total(cell) == 1
  book.remove(0)
  expect book.total(cell) == 0
}

test "an entry goes after the others of its time" {
  var book = book_of("h10r@1 h11r@3 h12r@5")
  expect book.add(Entry { event: coded("h13r"), at: 3 }) == 2
  expect book.add(Entry { event: coded("h14r"), at: 0 }) == 0
}

test "retyping the same code changes nothing" {
  var book = book_of("h10+2@1")
  book.correct(0, coded("h10+2"))
  expect not book.entries[0].is_correction
}

test "one substitution can be changed to another, wherever it is in the log" {
  var book = book_of("h10s15@0 h11s16@2 v10s15@5")
  var expected = copy book.entries
  index = each(0..3)
  book.correct(index, coded("h12s17"))
  expected[index] = Entry { event: coded("h12s17"), at: expected[index].at, is_correction: true }
  expect book.entries == expected
}

import ./event { BookKind }
import ./helpers { Sample, Time, book_of, differences_for, home, offensive_by_hand, plays_of }
import ./scorer

test "a basket given to a teammate shows in both players' totals" {
  expect differences_for(". h10+2", "h11+2@1") == [
    "0 points 0/2 [1]",
    "0 twos_made 0/1 [1]",
    "0 twos_tried 0/1 [1]",
    "1 points 2/0 [1]",
    "1 twos_made 1/0 [1]",
    "1 twos_tried 1/0 [1]",
  ]
}

test "a total that went wrong twice leads to both plays, and not to the one she got" {
  expect differences_for("h10r . . . h10r . . . h10r", "h10r@4") == ["0 rebounds 1/3 [0, 8]"]
}

test "slips that cancel out leave no difference, but are still slips" {
  review = Review.new(plays_of("h10+2 . . . ."), book_of("h10+2@4"))
  expect review.differences.is_empty() and review.slips.size == 1 and review.marks[0] is none
}

test "a correction removes its difference, and is marked as one" {
  plays = plays_of("h10r h11f h12f")
  var book = book_of("h13r@0 h11f@2 h12f@2")
  expect Review.new(plays, book).is_wrong(Cell { player: home(3), stat: :rebounds })
  book.correct(0, helpers.coded("h10r"))
  review = Review.new(plays, book)
  expect review.differences.is_empty() and review.marks == [:corrected, :late, :on_time]
}

test "the drift grows at each slip, and shrinks if another cancels it" {
  expect Review.new(plays_of(". h10+2 h11r"), book_of("")).drift == [0, 4, 5]
  expect Review.new(plays_of("h10f . . . h11f"), book_of("h11f@0")).drift == [2, 2, 2, 2, 1]
}

test "the drift ends at the size of the differences" (
  samples: [Sample?; 10],
  typed: [(Sample, Time)],
) {
  review = Review.new(helpers.sample_plays(samples), helpers.sample_book(typed))
  expect review.drift[9] == review.differences.sum(each => (each.hers - each.actual).abs())
}

test "a scorer who is never over three lines behind gets every play" (number: u32, lags: [u8; 16]) {
  plays = game.Game.invent(number, 4, each(BookKind.all)).plays
  keeps_order = each(true, false)
  book = scorer.book_with(scorer.faithful_log(plays, keeps_order, play => lags[play % 16] % 4))
  review = Review.new(plays, book)
  if keeps_order {
    expect review.slips.is_empty() and review.differences.is_empty()
  }

  // Entries that overtake each other can only put her offensive rebounds wrong.
  happened = plays.filter_map(play => play.event)
  expect review.slips.all(slip => slip.kind is :out_of_order(_, _))
  expect review.differences.map(each => each.cell) == Cell.all().filter(cell => {
    cell.stat is :offensive_rebounds
      and offensive_by_hand(book.events(), cell.player) != offensive_by_hand(happened, cell.player)
  })

  for at, play in plays { expect (review.marks[at] is none) == (play.event is none) }
}

import random
import ./event { BookKind, Event }
import ./helpers { Sample, Time, book_of, home, offensive_by_hand, plays_of }
import ./scorebook { Entry }
import ./scorer

// Each difference as its seat and statistic, both totals, and the plays that it leads to.
fn differences_for(game: Str, typed: Str) -> List<Text> {
  Review.new(plays_of(game), book_of(typed)).differences.map(each => {
    plays = each.causes.map(slip => slip.play)
    "{each.cell.player.seat} {each.cell.stat.name} {each.hers}/{each.actual} {plays}"
  })
}

test "a basket given to a teammate shows in both players' totals" {
  expect differences_for(". h10+2", "h11+2@1") == [
    "0 points 0/2 [1]",
    "0 twos_made 0/1 [1]",
    "0 twos_tried 0/1 [1]",
    "1 points 2/0 [1]",
    "1 twos_made 1/0 [1]",
    "1 twos_tried 1/0 [1]",
  ]
}

test "a total that went wrong twice leads to both plays, and not to the one she got" {
  expect differences_for("h10r . . . h10r . . . h10r", "h10r@4") == ["0 rebounds 1/3 [0, 8]"]
}

test "slips that cancel out leave no difference, but are still slips" {
  review = Review.new(plays_of("h10+2 . . . ."), book_of("h10+2@4"))
  expect review.differences.is_empty() and review.slips.size == 1 and review.marks[0] is none
}

test "a correction removes its difference, and is marked as one" {
  plays = plays_of("h10r h11f h12f")
  var book = book_of("h13r@0 h11f@2 h12f@2")
  expect Review.new(plays, book).is_wrong(Cell { player: home(3), stat: :rebounds })
  book.correct(0, helpers.coded("h10r"))
  review = Review.new(plays, book)
  expect review.differences.is_empty() and review.marks == [:corrected, :late, :on_time]
}

test "the drift grows at each slip, and shrinks if another cancels it" {
  expect Review.new(plays_of(". h10+2 h11r"), book_of("")).drift == [0, 4, 5]
  expect Review.new(plays_of("h10f . . . h11f"), book_of("h11f@0")).drift == [2, 2, 2, 2, 1]
}

test "the drift ends at the size of the differences" (
  samples: [Sample?; 10],
  typed: [(Sample, Time)],
) {
  review = Review.new(helpers.sample_plays(samples), helpers.sample_book(typed))
  expect review.drift[9] == review.differences.sum(each => (each.hers - each.actual).abs())
}

test "a scorer who is never over three lines behind gets every play" (number: u32, lags: [u8; 16]) {
  plays = game.Game.invent(number, 4, each(BookKind.all)).plays
  keeps_order = each(true, false)
  book = scorer.book_with(scorer.faithful_log(plays, keeps_order, play => lags[play % 16] % 4))
  review = Review.new(plays, book)
  if keeps_order {
    expect review.slips.is_empty() and review.differences.is_empty()
  }

  // Entries that overtake each other can only put her offensive rebounds wrong.
  happened = plays.filter_map(play => play.event)
  expect review.slips.all(slip => slip.missed is none and slip.entry is none)
  expect review.differences.map(each => each.cell) == Cell.all().filter(cell => {
    cell.stat is :offensive_rebounds
      and offensive_by_hand(book.events(), cell.player) != offensive_by_hand(happened, cell.player)
  })

  for at, play in plays { expect (review.marks[at] is none) == (play.event is none) }
}

fn offensive_differences(game: Str, typed: Str) -> Text {
  differences_for(game, typed)
    .filter(each => each.contains("offensive"))
    .join(", ")
    .replace(" offensive_rebounds", "")
}

test "an offensive rebound with no credit leads to its own play" {
  game = "h11-2 h10r . . . ."
  expect offensive_differences(game, each("", "h11-2@0")) == "0 0/1 [1]"
  expect offensive_differences(game, "h11-2@0 h12r@2") == "0 0/1 [1], 2 1/0 [1]"
  expect offensive_differences(game, "h11-2@0 h10r@5") == ""
}

test "one with credit leads to the miss that she left out or got wrong" {
  miss = each("", "v11-2@1", "h11+2@1", "h11f@1", "h11-2@5")
  expect offensive_differences(". h11-2 v10b h10r . .", "{miss} h10r@3") == "0 0/1 [1]"
  expect offensive_differences(". v11-2 h10r", "h11-2@2 h10r@2") == "0 1/0 [1]"
}

test "so does one that's up to 12 lines late, even out of order" {
  game = ". h11-2 h10r v10f" + " .".repeat(12)
  miss = each("", "v11-2@1", "h11+2@1")
  expect offensive_differences(game, "{miss} v10f@3 h10r@{each(6, 14)}") == "0 0/1 [1]"
}

test "lateness is still blamed if it's what parted a rebound from its miss" {
  game = "h11-2 h10r v10+2 . . . ."
  expect offensive_differences(game, "h11-2@{each(0, 4)} v10+2@4 h10r@5") == "0 0/1 [1]"

  // The miss that she left out is an earlier one.
  expect offensive_differences("h11-2 v10r {game}", "v10r@1 h11-2@2 v10+2@4 h10r@7") == "0 0/1 [3]"
}

test "a late rebound that has credit for a like one leads to its own miss" {
  game = "h11-2 h10r h12-2 h10r . . . ."
  expect offensive_differences(game, "h10r@5 h12-2@6 h10r@7") == "0 1/2 [0]"
  expect offensive_differences(game, "h11-2@4 h10r@5 h10r@7") == "0 1/2 [2]"
}

test "an earlier slip isn't blamed for the miss that she left out" {
  expect offensive_differences("v10+2 h11-2 h10r", "v12+2@2 h10r@2") == "0 0/1 [1]"
  expect offensive_differences("h11-2 v10r v11-3 h10r", "h12-2@0 h10r@3") == "0 1/0 [2]"
}

test "an entry that parts a rebound from its miss is blamed, and a harmless typo isn't" {
  typed = "v10+2@0 {each("h11-2", "h12-2")}@1 v10+2@1 h10r@2"
  expect offensive_differences("v10+2 h11-2 h10r", typed) == "0 0/1 [0]"
}

test "leaving out one of two like misses leads to the one that has no credit" {
  expect offensive_differences("h11-2 h12r h11-2 h10r", "h11-2@2 h12r@3 h10r@3") == "0 0/1 [2]"

  // Her foul is out of order with either miss, so the later has the credit.
  typed = "h11-2@3 v10f@3 h12r@4 h10r@4"
  expect offensive_differences("v10f h11-2 h12r h11-2 h10r", typed) == "0 0/1 [1]"
}

test "a play that's entered too soon and then again is one slip, which has the blame" {
  review = Review.new(plays_of("h11-2 h10r"), book_of("h10r@1 h11-2@1 h10r@1"))
  expect review.slips.size == 1 and review.drift == [0, 1]

  typed = "h11-2@2 h10+2@2 h10r@2 h10+2@2"
  expect offensive_differences("h11-2 h10r h10+2", typed) == "0 0/1 [2]"
}

test "the blame follows the credit along a run of like entries, or of like plays" {
  typed = "h11-2@3 h10+1@3 h10r@4 v10f@5 h10+1@6 h10+1@7"
  expect offensive_differences("h11-2 h10r v10f h10+1 h10+1 . . .", typed) == "0 0/1 [4]"

  late = "h11-2@2 h12r@3 h11-2@4 h13r@5 h10r@5"
  expect offensive_differences("h11-2 h12r h11-2 h13r h11-2 h10r", late) == "0 0/1 [4]"

  jumbled = "h11-2@3 v10f@3 h11-2@5 h12r@5 h13r@6 h10r@6"
  expect offensive_differences("v10f h11-2 h12r h11-2 h13r h11-2 h10r", jumbled)
    == "0 0/1 [1], 3 0/1 [1]"
}

test "entries that are just the same each answer for their own offensive rebound" {
  review = Review.new(plays_of("."), book_of("h11-2 h10r h11-2 h10r"))
  cell = Cell { player: home(0), stat: :offensive_rebounds }
  expect review.slips.map(slip => slip.effect(cell)) == [0, 1, 0, 1]
}

test "entries that are out of order keep their credit, and lead to the rebound" {
  (game, typed, expected) = each(
    (". h11-2 h10r", "h10r@2 h11-2@2", "0 0/1 [2]"),
    ("v10+2 h11-2 h10r", "h11-2@1 v10+2@1 h10r@2", "0 0/1 [2]"),
    ("h11-2 v11-2 h10r", "v11-2@1 h11-2@1 h10r@2", "0 1/0 [2]"),
  )
  review = Review.new(plays_of(game), book_of(typed))
  expect offensive_differences(game, typed) == expected
  expect review.credited() == review.recordable() and review.drift == [0, 0, 1]
}

test "one entry that's left out, mistyped or added is never blamed on her order" (
  number: u32,
  wrong: Event,
  lag: u8,
  kind: BookKind,
) {
  set_time_limit(120s)
  plays = game.Game.invent(number, 1, kind).plays
  faithful = scorer.faithful_log(plays, _ => lag % 4)
  for slipped in 0..plays.size {
    entry = Entry { event: wrong, at: min(slipped + lag % 4, plays.size - 1) }
    for (has_right, has_wrong) in [(false, false), (false, true), (true, true)] {
      var log = faithful.filter(meant => meant.play != slipped or has_right)
      if has_wrong {
        log.insert(log.count(meant => meant.play <= slipped), scorer.Meant { entry, play: slipped })
      }

      book = scorer.book_with(log)
      found = slips.find(plays, book.entries, credit.match_up(plays, book.entries))
      expect found.all(slip => slip.missed is not none or slip.entry is not none)
    }
  }
}

test "however late she is, a miss that's left out or mistyped answers for its rebound" (
  number: u32,
  extra_lag: u8,
  kind: BookKind,
) {
  set_time_limit(120s)
  var rng = random.new(number)
  plays = game.Game.invent(number, 1, kind).plays
  log = scorer.faithful_log(plays, _ => 4 + extra_lag % 9)
  for index, miss in log {
    // Near the buzzer, she would catch up.
    if miss.entry.event.action is not :misses(_) or miss.play + 6 >= plays.size { continue }
    typo = Entry { ..miss.entry, event: scorer.wrong_code(edit rng, plays, miss.entry) }
    for is_mistyped in [false, true] {
      if is_mistyped and typo.event.action is :rebounds { continue }
      var entries = log.map(meant => meant.entry)
      if is_mistyped { entries[index] = typo } else { _ = entries.remove(index) }
      found = slips.find(plays, entries, credit.match_up(plays, entries))
      for cell in Cell.all().filter(each => each.stat is :offensive_rebounds) {
        gap = offensive_by_hand(entries.map(entry => entry.event), cell.player)
          - offensive_by_hand(plays.filter_map(play => play.event), cell.player)
        causes = found.filter(slip => slip.effect(cell) != 0)
        expect causes.map(slip => slip.missed)
          == if gap == 0 { [] } else { [some(miss.entry.event)] }
        for cause in causes {
          expect cause.entry?.event != cause.missed

          // Her entry for a like miss may have been taken for this one.
          earlier = plays[max(miss.play - 12, 0)..miss.play]
          expect cause.play == miss.play or earlier.any(play => play.event == cause.missed)
        }
      }
    }
  }
}

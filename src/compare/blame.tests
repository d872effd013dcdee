import random
import ../event { BookKind, Event }
import ../helpers { book_of, home, offensive_by_hand, offensive_differences, plays_of }
import ../review { Review }
import ../scorer
import ./comparison { Comparison }

test "an offensive rebound with no credit leads to its own play" {
  game = "h11-2 h10r . . . ."
  expect offensive_differences(game, each("", "h11-2@0")) == "0 0/1 [1]"
  expect offensive_differences(game, "h11-2@0 h12r@2") == "0 0/1 [1], 2 1/0 [1]"
  expect offensive_differences(game, "h11-2@0 h10r@5") == ""
}

test "an offensive rebound with credit leads to the miss that she left out or got wrong" {
  miss = each("", "v11-2@1", "h11+2@1", "h11f@1", "h11-2@5")
  expect offensive_differences(". h11-2 v10b h10r . .", "{miss} h10r@3") == "0 0/1 [1]"
  expect offensive_differences(". v11-2 h10r", "h11-2@2 h10r@2") == "0 1/0 [1]"
}

test "lateness is still blamed if it's what parted a rebound from its miss" {
  game = "h11-2 h10r v10+2 . . . ."
  expect offensive_differences(game, "h11-2@{each(0, 4)} v10+2@4 h10r@5") == "0 0/1 [1]"

  // The miss that she left out is an earlier one.
  expect offensive_differences("h11-2 v10r {game}", "v10r@1 h11-2@2 v10+2@4 h10r@7") == "0 0/1 [3]"
}

test "an earlier slip isn't blamed for the miss that she left out" {
  expect offensive_differences("v10+2 h11-2 h10r", "v12+2@2 h10r@2") == "0 0/1 [1]"
  expect offensive_differences("h11-2 v10r v11-3 h10r", "h12-2@0 h10r@3") == "0 1/0 [2]"
}

test "an entry that parts a rebound from its miss is blamed, and a harmless typo isn't" {
  typed = "v10+2@0 {each("h11-2", "h12-2")}@1 v10+2@1 h10r@2"
  expect offensive_differences("v10+2 h11-2 h10r", typed) == "0 0/1 [0]"
}

test "leaving out one of two like misses leads to the one that has no credit" {
  expect offensive_differences("h11-2 h12r h11-2 h10r", "h11-2@2 h12r@3 h10r@3") == "0 0/1 [2]"

  // Her foul is out of order with either miss, so the later has the credit.
  typed = "h11-2@3 v10f@3 h12r@4 h10r@4"
  expect offensive_differences("v10f h11-2 h12r h11-2 h10r", typed) == "0 0/1 [1]"
}

test "a play that's entered too soon and then again is one slip, which has the blame" {
  review = Review.new(plays_of("h11-2 h10r"), book_of("h10r@1 h11-2@1 h10r@1"))
  expect review.slips.size == 1 and review.drift == [0, 1]

  typed = "h11-2@2 h10+2@2 h10r@2 h10+2@2"
  expect offensive_differences("h11-2 h10r h10+2", typed) == "0 0/1 [2]"
}

test "the blame follows the credit along a run of like entries, or of like plays" {
  typed = "h11-2@3 h10+1@3 h10r@4 v10f@5 h10+1@6 h10+1@7"
  expect offensive_differences("h11-2 h10r v10f h10+1 h10+1 . . .", typed) == "0 0/1 [4]"

  late = "h11-2@2 h12r@3 h11-2@4 h13r@5 h10r@5"
  expect offensive_differences("h11-2 h12r h11-2 h13r h11-2 h10r", late) == "0 0/1 [4]"

  jumbled = "h11-2@3 v10f@3 h11-2@5 h12r@5 h13r@6 h10r@6"
  expect offensive_differences("v10f h11-2 h12r h11-2 h13r h11-2 h10r", jumbled)
    == "0 0/1 [1], 3 0/1 [1]"
}

test "entries that are just the same each answer for their own offensive rebound" {
  review = Review.new(plays_of("."), book_of("h11-2 h10r h11-2 h10r"))
  cell = Cell { player: home(0), stat: :offensive_rebounds }
  expect review.slips.map(slip => slip.effect(cell)) == [0, 1, 0, 1]
}

test "entries that are out of order keep their credit, and lead to the rebound" {
  (game, typed, expected) = each(
    (". h11-2 h10r", "h10r@2 h11-2@2", "0 0/1 [2]"),
    ("v10+2 h11-2 h10r", "h11-2@1 v10+2@1 h10r@2", "0 0/1 [2]"),
    ("h11-2 v11-2 h10r", "v11-2@1 h11-2@1 h10r@2", "0 1/0 [2]"),
  )
  review = Review.new(plays_of(game), book_of(typed))
  expect offensive_differences(game, typed) == expected
  expect review.credited() == review.recordable() and review.drift == [0, 0, 1]
}

test "one entry that's left out, mistyped or added is never blamed on her order" (
  number: u32,
  wrong: Event,
  lag: u8,
  kind: BookKind,
) {
  set_time_limit(120s)
  plays = game.Game.invent(number, 1, kind).plays
  faithful = scorer.faithful_log(plays, _ => lag % 4)
  for slipped in 0..plays.size {
    entry = Entry { event: wrong, at: min(slipped + lag % 4, plays.size - 1) }
    for (has_right, has_wrong) in [(false, false), (false, true), (true, true)] {
      var log = faithful.filter(meant => meant.play != slipped or has_right)
      if has_wrong {
        log.insert(log.count(meant => meant.play <= slipped), scorer.Meant { entry, play: slipped })
      }

      book = scorer.book_with(log)
      found = Comparison.new(plays, book.entries).slips
      expect found.all(slip => slip.kind is not :out_of_order(_, _))
    }
  }
}

test "however late she is, a miss that's left out or mistyped answers for its rebound" (
  number: u32,
  extra_lag: u8,
  kind: BookKind,
) {
  set_time_limit(120s)
  var rng = random.new(number)
  plays = game.Game.invent(number, 1, kind).plays
  log = scorer.faithful_log(plays, _ => 4 + extra_lag % 9)
  for index, miss in log {
    // Near the buzzer, she would catch up.
    if miss.entry.event.action is not :misses(_) or miss.play + 6 >= plays.size { continue }
    typo = Entry { ..miss.entry, event: scorer.wrong_code(edit rng, plays, miss.entry) }
    for is_mistyped in [false, true] {
      if is_mistyped and typo.event.action is :rebounds { continue }
      var entries = log.map(meant => meant.entry)
      if is_mistyped { entries[index] = typo } else { _ = entries.remove(index) }
      found = Comparison.new(plays, entries).slips
      for cell in Cell.all().filter(each => each.stat is :offensive_rebounds) {
        gap = offensive_by_hand(entries.map(entry => entry.event), cell.player)
          - offensive_by_hand(plays.filter_map(play => play.event), cell.player)
        causes = found.filter(slip => slip.effect(cell) != 0)
        expect causes.map(slip => slip.missed())
          == if gap == 0 { [] } else { [some(miss.entry.event)] }
        for cause in causes {
          expect cause.kind is :left_out(_) | :mistyped(_, _)

          // Her entry for a like miss may have been taken for this one.
          earlier = plays[max(miss.play - 12, 0)..miss.play]
          expect cause.play == miss.play or earlier.any(play => play.event == cause.missed())
        }
      }
    }
  }
}

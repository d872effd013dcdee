import ../helpers { book_of, home, plays_of }
import ./credit { Matching }
import ./pairing

fn miscounts_for(game: Str, typed: Str) -> List<Miscount> {
  (plays, book) = (plays_of(game), book_of(typed))
  Matching { credits, readings } = credit.match_up(plays, book.entries)
  paired = pairing.find(plays, book.entries, credits, readings)
  find(plays, book.entries, linking.find(plays, book.entries, credits, paired))
}

fn extra(rebounder: Player, source: Source) -> Miscount {
  Miscount { rebounder, is_extra: true, source }
}

fn lacking(rebounder: Player, source: Source) -> Miscount {
  Miscount { rebounder, is_extra: false, source }
}

test "a rebound that's offensive in both, or in neither, isn't miscounted" {
  expect miscounts_for("h11-2 . h10r", "{each("h11-2", "h12-3")}@0 h10r@2") == []
  expect miscounts_for("v11-2 h10r", each("", "h10r@1", "v11-2@0 h12r@1")) == []
}

test "an offensive rebound that's given to a teammate is miscounted for both" {
  expect miscounts_for(". h11-2 h10r", "h11-2@1 h12r@2")
    == [extra(home(2), :stray(1)), lacking(home(0), :missed(2))]
}

test "a rebound with credit is miscounted if her log gives it the wrong miss, or none" {
  expect miscounts_for(". v11-2 h10r", "h11-2@1 h10r@2") == [extra(home(0), :linked(2, 1))]
  expect miscounts_for(". h11-2 h10r", "h10r@2") == [lacking(home(0), :linked(2, 0))]
}

test "a rebound that's too late for credit is miscounted only if it has lost its miss" {
  game = "h11-2 h10r . . . ."
  expect miscounts_for(game, "h11-2@4 h10r@5") == []
  expect miscounts_for(game, "h10r@5") == [lacking(home(0), :linked(1, 0))]
}

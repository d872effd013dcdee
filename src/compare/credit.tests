import random
import ../event { BookKind }
import ../helpers { Sample, Time, book_of, plays_of }
import ../scorer

fn credits_for(plays: Str, typed: Str) -> Credits {
  match_up(plays_of(plays), book_of(typed).entries).credits
}

test "an entry earns credit up to three lines late, and never early" {
  expect credits_for(". h10+2 . . . .", "h10+2@{each(1, 2, 3, 4)}") == [1]
  expect credits_for(". h10+2 . . . .", "h10+2@{each(0, 5)}") == [none]
}

test "only the very same event earns credit" {
  expect credits_for("h10+2", each("h10+3", "h10-2", "h11+2", "v10+2")) == [none]
}

test "a play that's entered twice is credited to the first entry" {
  expect credits_for("h10+2 .", "h10+2@0 h10+2@1") == [0, none]
}

test "late entries may come in any order" {
  expect credits_for("h10-2 v11r v12+3", "v12+3@2 v11r@2 h10-2@2") == [2, 1, 0]
}

test "a scorer who falls behind gets both of two free throws" {
  expect credits_for("h10+1 h10+1 . . .", "h10+1@1 h10+1@4") == [0, 1]
}

test "of two plays that are alike, the one that she typed beside is credited" {
  expect credits_for("h10r h11-2 h10r", "h10r@2") == [2]
  expect credits_for("h10r h11-2 h10r", "h10r@0") == [0]
  expect credits_for("h10r h10r h10r", "h10r@1 h10r@2") == [1, 2]
}

test "of two like plays, an entry has the one that keeps her log in order" {
  expect credits_for("h10r h11-2 h10r", "h10r@2 h11-2@2") == [0, 1]
  expect credits_for("h10r h11-2 h10r", "h10r@2 h12-2@2") == [0, none]
  expect credits_for("h10r h11-2 h10r", "h11-2@2 h10r@2") == [1, 2]
}

test "if neither of two like plays keeps her log in order, the later has the credit" {
  expect credits_for("v10f h10r h11-2 h10r", "h10r@3 v10f@3 h11-2@3") == [3, 0, 2]
  expect credits_for("h10r h11-2 h10r v10f", "v10f@3 h10r@3 h11-2@3") == [3, 2, 1]
}

test "two swapped entries don't hide which of two like plays keeps a third in order" {
  expect credits_for("h10r h11-2 h10r v10f", "h10r@2 v10f@3 h11-2@3") == [0, 3, 1]
}

test "an entry too many goes without credit, even after the others have moved to later plays" {
  expect credits_for("h10r . h10r . . h10r . . .", "h10r@2 h10r@6 h10r@8") == [2, 5, none]
}

test "an empty log or game has no credits" {
  expect credits_for("h10r", "").is_empty() and credits_for("", "h10r") == [none]
}

// Tries every way to share out the plays.
fn most_credit(plays: [Play], entries: [Entry], taken: List<Int>) -> Int {
  entry = entries.first() else return 0
  var best = most_credit(plays, entries[1..], taken)
  for at, play in plays {
    if play.event == entry.event and at <= entry.at <= at + 3 and not taken.has(at) {
      best = max(best, 1 + most_credit(plays, entries[1..], taken + [at]))
    }
  }

  best
}

test "no way of sharing out the plays gives more credit than she gets" (
  samples: [Sample?; 10],
  typed: [(Sample, Time); 7],
) {
  (plays, book) = (helpers.sample_plays(samples), helpers.sample_book(typed))
  expect match_up(plays, book.entries).credits.count(credit => credit is not none)
    == most_credit(plays, book.entries, [])
}

test "with one entry for each play, in order, each right code has credit for its own play" (
  seed: u32,
  samples: [Sample?; 10],
  kind: BookKind,
) {
  for sitting in scorer.sittings(seed, samples, kind) {
    credits = match_up(sitting.plays, sitting.entries()).credits
    for index, meant in sitting.log {
      if not sitting.checked.has(meant) { continue }
      is_right = sitting.plays[meant.play].event == meant.entry.event
      expect credits[index] == if is_right { meant.play } else { none }
    }
  }
}

test "if she only leaves plays out, her entries have the latest plays that keep them in order" (
  seed: u32,
  samples: [Sample?; 10],
) {
  var rng = random.new(seed)
  plays = helpers.sample_plays(samples)
  lag: Size? = each(none, some(2), some(3))
  log = scorer.faithful_log(plays, _ => lag else rng.below(4))
  entries = log.filter(_ => rng.chance(0.7)).map(meant => meant.entry)

  var latest: Credits = [], end = plays.size
  for entry in entries.reversed() {
    end = plays[..min(end, entry.at + 1)].find_last_where(play => play.event == entry.event)
      else panic("her own play is always there")
    latest.push(end)
  }

  expect match_up(plays, entries).credits == latest.reversed()
}

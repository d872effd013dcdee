import ../code
import ../event { BookKind, Event }
import ../helpers { Sample, Time, book_of, plays_of, sample_teams }
import ../scorer
import ./comparison { Comparison }

fn written(event: Event?) -> Text {
  if event is some(known) { code.write(sample_teams(), known) } else { "." }
}

// Each slip as its play's position, what she missed and what she typed.
fn slips_for(game: Str, typed: Str) -> Text {
  (plays, book) = (plays_of(game), book_of(typed))
  Comparison.new(plays, book.entries).slips
    .map(slip => "{slip.play} {written(slip.missed())} {written(slip.entry()?.event)}")
    .join(", ")
}

test "a credited entry isn't a slip" { expect slips_for("h10+2 . v10f", "h10+2@2 v10f@2") == "" }

test "a play that wasn't entered is a slip" { expect slips_for(". h10+2", "") == "1 h10+2 ." }

test "a mistyped entry leads to its play, even if it was late" {
  typo = each("h11+2", "v10+2", "h10+3", "h10-2", "h10f")
  expect slips_for("h10+2 v11f .", "v11f@1 {typo}@2") == "0 h10+2 {typo}"
  expect slips_for("h10s15", "h15s10") == "0 h10s15 h15s10"
}

test "an entry that's too late leads to its play, and not to a recent one like it" {
  expect slips_for("h10+2 . . . h11+2", "h10+2@4") == "0 h10+2 h10+2, 4 h11+2 ."
}

test "the same event is looked for 12 lines back, and no further" {
  game = "h10+2" + " .".repeat(13)
  expect slips_for(game, "h10+2@12") == "0 h10+2 h10+2"
  expect slips_for(game, "h10+2@13") == "0 h10+2 ., 13 . h10+2"
  expect slips_for(game, "h10+2@0 h10+2@12") == "0 . h10+2"
  expect slips_for(game, "h10+2@0 h10+2@13") == "13 . h10+2"
}

test "a similar play is looked for three lines back, and never ahead" {
  expect slips_for(". h10+2 . . . .", "h11+2@4") == "1 h10+2 h11+2"
  expect slips_for(". h10+2 . . . .", "h11+2@5") == "1 h10+2 ., 5 . h11+2"
  expect slips_for(". h10+2 . . . .", "h11+2@0") == "0 . h11+2, 1 h10+2 ."
}

test "of two plays that are as likely, an entry leads to the later" {
  expect slips_for("h10+2 h11+2", "h12+2@1") == "0 h10+2 ., 1 h11+2 h12+2"
  expect slips_for("h10r h10r .", "h10r@0 h10r@1 h10r@2") == "1 . h10r"
}

test "a teammate's play is likelier than an opponent's" {
  expect slips_for("h10r v10r", "h11r@1") == "0 h10r h11r, 1 v10r ."
  expect slips_for("h10s15 v10s15", "h11s16@1") == "0 h10s15 h11s16, 1 v10s15 ."
}

test "a wrong code goes with the missed play that's most like it" {
  expect slips_for("h10-2 h10r", "h10-3@1") == "0 h10-2 h10-3, 1 h10r ."
  expect slips_for("h10-2 .", "h10f@0 h10-3@1") == "0 h10-2 h10-3, 0 . h10f"
}

test "her order comes before the closer likeness" {
  expect slips_for("h10-2 h11+2", "h11-2@1 h10+2@1") == "0 h10-2 h11-2, 1 h11+2 h10+2"
  expect slips_for("h10-2 v10f h10r", "v10f@1 h10-3@2") == "0 h10-2 ., 2 h10r h10-3"
}

test "her order decides between like plays, even for entries that are too late" {
  game = "h10r v10f h10r" + " .".repeat(6)
  expect slips_for(game, "h10r@6 v10f@7") == "0 h10r h10r, 1 v10f v10f, 2 h10r ."
}

test "the right code, too late and out of order, still has its play before a wrong code" {
  expect slips_for("h10+2 v10f . . .", "h11+2@1 v10f@2 h10+2@4") == "0 h10+2 h10+2, 1 . h11+2"
}

test "a wrong code keeps its play from a late right code that's in order for another" {
  game = "h10+2 v10f . . h10+2 h12+2"
  expect slips_for(game, "h11+2@1 v10f@2 h10+2@4 h10+2@4 h12+2@5") == "0 h10+2 h11+2, 4 . h10+2"
}

test "a second entry for a play leads to that play" {
  expect slips_for(". h10+2 . .", "h10+2@1 h10+2@3") == "1 . h10+2"
}

test "an entry like nothing that happened leads to the line that was showing" {
  expect slips_for("h10+2 .", "v11f@1") == "0 h10+2 ., 1 . v11f"
}

test "each slip says what kind it is" {
  (plays, book) =
    (plays_of("h10f v11+3 h12+2 v13f . ."), book_of("v11+2@1 v13f@3 v13f@4 h10f@4 h14r@5"))
  typed = book.entries
  expect Comparison.new(plays, typed).slips.map(slip => slip.kind) == [
    :too_late(typed[3]),
    :mistyped(helpers.coded("v11+3"), typed[0]),
    :left_out(helpers.coded("h12+2")),
    :repeated(typed[2]),
    :stray(typed[4]),
  ]
}

test "all that lacks credit is in exactly one slip" (
  samples: [Sample?; 10],
  typed: [(Sample, Time)],
) {
  (plays, book) = (helpers.sample_plays(samples), helpers.sample_book(typed))
  Comparison { credits, slips } = Comparison.new(plays, book.entries)
  for at, play in plays {
    missed = slips.filter(slip => slip.play == at).filter_map(slip => slip.missed())
    expect missed == if play.event is some(event) and not credits.has(at) { [event] } else { [] }
  }

  var uncredited = List<Entry>()
  for index, entry in book.entries {
    if credits[index] is none { uncredited.push(entry) }
  }

  entered = slips.filter_map(slip => slip.entry())
  expect entered.size == uncredited.size
  for each in uncredited {
    expect entered.count(entry => entry == each) == uncredited.count(entry => entry == each)
  }
}

test "with one entry for each play, in order, each wrong code leads to its own play" (
  seed: u32,
  samples: [Sample?; 10],
  kind: BookKind,
) {
  for sitting in scorer.sittings(seed, samples, kind) {
    (plays, entries) = (sitting.plays, sitting.entries())
    found = Comparison.new(plays, entries).slips
    for meant in sitting.checked {
      happened = plays[meant.play].event
      here =
        found.filter(slip => slip.play == meant.play).map(slip => (slip.missed(), slip.entry()))
      expect here
        == if happened == meant.entry.event { [] } else { [(happened, some(meant.entry))] }
    }
  }
}

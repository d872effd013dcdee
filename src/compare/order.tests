import ../helpers { Sample, Time, book_of, plays_of }
import ./credit

fn readings_for(game: Str, typed: Str) -> Readings {
  (plays, book) = (plays_of(game), book_of(typed))
  readings_given_credit(plays, book.entries, credit.match_up(plays, book.entries).credits)
}

test "an entry has each play that its neighbors allow, latest first" {
  expect readings_for("h10r v10f h10r", "h10r@2") == [[2, 0]]
  expect readings_for("h10r v10f h10r", "h10r@2 v10f@2") == [[0], [1]]
}

test "a wrong code holds a place too, unless it's like no play that lacks credit" {
  expect readings_for("h10r h10r", "h10r@1 h11r@1") == [[0], [1]]
  expect readings_for("h10r h10r", "h10r@1 v11f@1") == [[1, 0], []]
  expect readings_for("h10r h10r v10f v11r", "h10r@3 v10+2@3 v11r@3 v10f@3")[1] == []
}

test "an entry that's out of order has no play" {
  expect readings_for("h10r v10f v11f", "v10f@2 v11f@2 h10r@2") == [[1], [2], []]
}

test "an entry that has credit can be read as too late for a like play only if credit is ignored" {
  (game, typed) = ("h10r v10f h10r . . .", "h10r@4 v10f@5")
  expect readings_for(game, typed) == [[2], [1]]
  expect readings_ignoring_credit(plays_of(game), book_of(typed).entries) == [[0], [1]]
}

test "an empty log or game has nothing to read" {
  expect readings_for("h10r", "").is_empty() and readings_for("", "h10r") == [[]]
}

// Lists every reading that goes on from these pairs.
fn all_readings(pairs: [Pair], chosen: List<Pair>) -> List<List<Pair>> {
  next = pairs.filter(pair => chosen.all(done => done.index < pair.index and done.play < pair.play))
  [chosen] + next.flat_map(pair => all_readings(next, chosen + [pair]))
}

test "each entry has just the plays that trying every reading finds" (
  samples: [Sample?; 10],
  typed: [(Sample, Time); 5],
) {
  (plays, entries) = (helpers.sample_plays(samples), helpers.sample_book(typed).entries)
  credits = credit.match_up(plays, entries).credits
  all = all_readings(pairs_given_credit(plays, entries, credits), [])
  most = all.map(reading => reading.sum(pair => pair.worth)).max()
  best = all.filter(reading => reading.sum(pair => pair.worth) == most).flat_map(each => each)
  for index, found in readings_given_credit(plays, entries, credits) {
    expected = Set.of(best.filter(pair => pair.index == index).map(pair => pair.play))
    expect found == expected.keys().sorted().reversed()
  }
}

test "choosing between like plays leaves the readings as they were" (
  samples: [Sample?; 10],
  typed: [(Sample, Time)],
) {
  (plays, entries) = (helpers.sample_plays(samples), helpers.sample_book(typed).entries)
  matching = credit.match_up(plays, entries)
  expect matching.readings == readings_given_credit(plays, entries, matching.credits)
}

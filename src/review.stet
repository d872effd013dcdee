// What she's told after the game: each play's mark, the totals that she has wrong, and her drift.
import ./compare/comparison { Comparison }
import ./compare/credit
import ./compare/slips { Slip }
import ./court
import ./game { Play }
import ./roster { Team }
import ./scorebook { Entry, Scorebook }
import ./stats { Cell }

// A total that she has wrong, and the slips that moved it.
pub data Difference { cell: Cell, hers: Int, actual: Int, causes: List<Slip> }

// How a play came by its credit.
pub type Mark = on_time | late | corrected

pub data Review {
  // One for each play, which is none if it has no credit.
  marks: List<Mark?>,
  slips: List<Slip>,
  differences: List<Difference>,
  // For each play, how far all her totals together had strayed by then.
  drift: List<Size>,
}

pub fn Review.new(plays: [Play], book: Scorebook) -> Review {
  // Every total that's wrong is listed, and no other.
  claim every cell: Cell {
    result.differences.any(difference => difference.cell == cell)
      == (book.total(cell) != true_total(plays, cell))
  }

  claim every cell: Cell {
    result.is_wrong(cell) == (book.total(cell) != true_total(plays, cell))
  }

  claim every difference in result.differences { is_explained(difference, plays, book) }

  // The causes are among the game's slips, and none of those blames her unfairly.
  claim every difference in result.differences {
    every cause in difference.causes { result.slips.has(cause) }
  }

  claim every slip in result.slips {
    slips.is_fair(slip, plays, credit.match_up(plays, book.entries).credits)
  }

  // No cause is left out, not even two that cancel each other.
  claim every difference in result.differences {
    difference.causes == result.slips.filter(slip => slip.effect(difference.cell) != 0)
  }

  // What has credit is marked and counted, and all the rest is in the slips, once each.
  spec earned = credit.match_up(plays, book.entries).credits
  claim are_marks_of(result.marks, plays, book.entries, earned)
  claim every mark: Mark {
    result.count(mark) == times_earned(book.entries, earned, mark)
  }

  claim result.credited() == earned.count(play => play is not none)
  claim result.recordable() == plays.count(play => play.event is not none)
  claim every play in 0..plays.size {
    slips.times_missed(result.slips, play) == if slips.is_owed(plays, earned, play) { 1 } else { 0 }
  }

  claim every entry: Entry {
    slips.times_blamed(result.slips, entry) == slips.times_uncredited(book.entries, earned, entry)
  }

  claim every slip in result.slips { slips.is_placed(slip, plays) }
  claim is_drift_of(result.drift, plays.size, result.slips, Cell.all())

  // She's never told that an entry was too late if it came within three lines.
  claim every slip in result.slips {
    if slip.kind is :too_late(entry) { entry.at - slip.play > 3 }
  }

  Comparison { credits, slips: found } = Comparison.new(plays, book.entries)
  proof none_is_recent(plays, book.entries, credits, found)
  Review {
    marks: marks(plays, book, credits),
    slips: found,
    differences: differences(plays, book, found),
    drift: drift(plays.size, found),
  }
}

// If her log has just the events of a possible game, as every invented one is, then it has no
// warnings and no wrong total, however late she typed them.
pub proof fn a_faithful_log_is_clean(plays: [Play], book: Scorebook) {
  require court.are_possible(game.events_of(plays)), book.events() == game.events_of(plays)
  claim every index in 0..book.entries.size { court.warning(book, index) is none }
  claim every cell: Cell { book.total(cell) == true_total(plays, cell) }
}

// Both totals are right, and the causes add up to the gap between them, with none to spare.
spec fn is_explained(difference: Difference, plays: [Play], book: Scorebook) -> Bool {
  cell = difference.cell
  difference.hers == stats.total_of(book.events(), cell)
    and difference.actual == stats.total_of(game.events_of(plays), cell)
    and difference.hers != difference.actual
    and difference.causes.sum(slip => slip.effect(cell)) == difference.hers - difference.actual
    and every slip in difference.causes { slip.effect(cell) != 0 }
}

// A play has a mark just if an entry has credit for it, and the mark is that entry's.
spec fn are_marks_of(
  all_marks: [Mark?],
  plays: [Play],
  entries: [Entry],
  credits: [Size?],
) -> Bool {
  all_marks.size == plays.size and credits.size == entries.size and every play in 0..plays.size {
    (all_marks[play] is not none) == credits.has(play) and every index in 0..entries.size {
      if credits[index] == play and all_marks[play] is some(mark) {
        earns(entries[index], play, mark)
      }
    }
  }
}

spec fn earns(entry: Entry, play: Int, mark: Mark) -> Bool {
  match mark {
    :on_time => not entry.is_correction and entry.at == play
    :late => not entry.is_correction and 1 <= entry.at - play <= 3
    :corrected => entry.is_correction
  }
}

spec fn times_earned(entries: [Entry], credits: [Size?], mark: Mark) -> Int {
  range_list(0, entries.size)
    .count(at => credits[at] is some(play) and earns(entries[at], play, mark))
}

// An entry that named a missed play within three lines would have had credit for it.
proof fn none_is_recent(plays: [Play], entries: [Entry], credits: [Size?], found: [Slip]) {
  require credit.is_complete(plays, entries, credits)
  require every slip in found {
    slips.is_fair(slip, plays, credits) and slips.is_placed(slip, plays)
  }

  require every entry: Entry {
    slips.times_blamed(found, entry) == slips.times_uncredited(entries, credits, entry)
  }

  claim every slip in found {
    if slip.kind is :too_late(entry) { entry.at - slip.play > 3 }
  }
}

pub fn true_total(plays: [Play], cell: Cell) -> Int {
  claim result == stats.total_of(game.events_of(plays), cell)
  claim if stats.is_plain_sum(cell) { result == plays.sum(play => cell.amount_if_any(play.event)) }

  proof game.events_add_up(plays, cell)
  cell.total(plays.filter_map(play => play.event))
}

pub fn true_score(plays: [Play], team: Team) -> Int {
  claim result == plays.sum(play => stats.points_for(team, play.event))

  team.players().sum(player => true_total(plays, Cell { player, stat: :points }))
}

fn differences(plays: [Play], book: Scorebook, found: [Slip]) -> List<Difference> {
  proved require every cell: Cell {
    found.sum(slip => slip.effect(cell)) == book.total(cell) - true_total(plays, cell)
  }

  claim every cell: Cell {
    result.any(difference => difference.cell == cell)
      == (book.total(cell) != true_total(plays, cell))
  }

  claim every difference in result { is_explained(difference, plays, book) }
  claim every difference in result {
    every cause in difference.causes { found.has(cause) }
  }

  claim every difference in result {
    difference.causes == found.filter(slip => slip.effect(difference.cell) != 0)
  }

  var listed = List<Difference>()
  for cell in Cell.all() {
    (hers, actual) = (book.total(cell), true_total(plays, cell))
    if hers != actual {
      listed.push(Difference {
        cell,
        hers,
        actual,
        causes: found.filter(slip => slip.effect(cell) != 0),
      })
    }
  }

  listed
}

fn marks(plays: [Play], book: Scorebook, credits: [Size?]) -> List<Mark?> {
  proved require credit.is_sound(plays, book.entries, credits)
  claim are_marks_of(result, plays, book.entries, credits)
  claim every mark: Mark {
    result.count(each => each == mark) == times_earned(book.entries, credits, mark)
  }

  claim result.count(mark => mark is not none) == credits.count(play => play is not none)

  var all_marks: List<Mark?> = List.filled(plays.size, none)
  for index, entry in book.entries {
    invariant are_marks_of(all_marks, plays, book.entries[..index], credits[..index])
    invariant every mark: Mark {
      all_marks.count(each => each == mark) == range_list(0, index)
        .count(at => credits[at] is some(play) and earns(book.entries[at], play, mark))
    }

    invariant all_marks.count(mark => mark is not none)
      == credits[..index].count(play => play is not none)

    play = credits[index] else continue
    all_marks[play] = if entry.is_correction {
      :corrected
    } else if entry.at > play {
      :late
    } else {
      :on_time
    }
  }

  all_marks
}

fn drift(play_count: Size, found: [Slip]) -> List<Size> {
  claim is_drift_of(result, play_count, found, Cell.all())

  cells = Cell.all()
  var gaps = List.filled(cells.size, 0), series = List<Size>()
  for play in 0..play_count {
    invariant every at in 0..cells.size { gaps[at] == gap_before(found, play, cells[at]) }

    here = found.filter(each => each.play == play)
    for done, slip in here {
      invariant every at in 0..cells.size {
        gaps[at]
          == gap_before(found, play, cells[at]) + here[..done].sum(each => each.effect(cells[at]))
      }

      for index, cell in cells { gaps[index] += slip.effect(cell) }
    }

    prove every at in 0..cells.size { gaps[at] == gap_before(found, play + 1, cells[at]) }

    series.push(gaps.sum(gap => gap.abs()))
  }

  series
}

// After each play, the drift is how far the slips so far have put each total off, all added up.
spec fn is_drift_of(series: [Size], play_count: Int, found: [Slip], cells: [Cell]) -> Bool {
  series.size == play_count and every play in 0..play_count {
    series[play] == cells.sum(cell => gap_before(found, play + 1, cell).abs())
  }
}

spec fn gap_before(found: [Slip], play: Int, cell: Cell) -> Int {
  found.sum(slip => if slip.play < play { slip.effect(cell) } else { 0 })
}

pub fn Review.count(self, mark: Mark) -> Int { @marks.count(each => each == mark) }

pub fn Review.credited(self) -> Int { @marks.count(mark => mark is not none) }

// How many plays had something to record.
pub fn Review.recordable(self) -> Int {
  @credited() + @slips.count(slip => slip.missed() is not none)
}

// As in "48 of 52 plays credited, 6 differences in the totals".
pub fn Review.verdict(self) -> Text {
  plays = @recordable().with_noun("play", "plays")
  wrong = @differences.size.with_noun("difference", "differences")
  "{@credited()} of {plays} credited, {wrong} in the totals"
}

pub fn Review.is_wrong(self, cell: Cell) -> Bool {
  @differences.any(difference => difference.cell == cell)
}

// Compares the finished log with the true game.
import ./credit
import ./game { Play }
import ./roster { Team }
import ./scorebook { Scorebook }
import ./slips { Slip }
import ./stats { Cell }

// A total that she has wrong, and the slips that moved it.
pub data Difference { cell: Cell, hers: Int, actual: Int, causes: List<Slip> }

// How a play came by its credit.
pub type Mark = on_time | late | corrected

pub data Review {
  // One for each play, which is none if it has no credit.
  marks: List<Mark?>,
  slips: List<Slip>,
  differences: List<Difference>,
  // For each play, how far all her totals together had strayed by then.
  drift: List<Size>,
}

pub fn Review.new(plays: [Play], book: Scorebook) -> Review {
  // Every total that's wrong is listed, and no other.
  claim every cell: Cell {
    result.differences.any(difference => difference.cell == cell)
      == (book.total(cell) != true_total(plays, cell))
  }

  claim every difference in result.differences { is_explained(difference, plays, book) }

  // The causes are among the game's slips, and none of those blames her unfairly.
  claim every difference in result.differences {
    every cause in difference.causes { result.slips.has(cause) }
  }

  claim every slip in result.slips {
    slips.is_fair(slip, plays, credit.match_up(plays, book.entries))
  }

  credits = credit.match_up(plays, book.entries)
  found = slips.find(plays, book.entries, credits)
  Review {
    marks: marks(plays, book, credits),
    slips: found,
    differences: differences(plays, book, found),
    drift: drift(plays.size, found),
  }
}

// Both totals are right, and the causes add up to the gap between them, with none to spare.
spec fn is_explained(difference: Difference, plays: [Play], book: Scorebook) -> Bool {
  cell = difference.cell
  difference.hers == book.entries.sum(entry => cell.amount(entry.event))
    and difference.actual == plays.sum(play => slips.amount(cell, play.event))
    and difference.hers != difference.actual
    and difference.causes.sum(slip => slip.effect(cell)) == difference.hers - difference.actual
    and every slip in difference.causes { slip.effect(cell) != 0 }
}

pub fn true_total(plays: [Play], cell: Cell) -> Int {
  plays.sum(play => slips.amount(cell, play.event))
}

pub fn true_score(plays: [Play], team: Team) -> Int {
  team.players().sum(player => true_total(plays, Cell { player, stat: :points }))
}

fn differences(plays: [Play], book: Scorebook, found: [Slip]) -> List<Difference> {
  proved require every cell: Cell {
    found.sum(slip => slip.effect(cell)) == book.total(cell) - true_total(plays, cell)
  }

  claim every cell: Cell {
    result.any(difference => difference.cell == cell)
      == (book.total(cell) != true_total(plays, cell))
  }

  claim every difference in result { is_explained(difference, plays, book) }
  claim every difference in result {
    every cause in difference.causes { found.has(cause) }
  }

  var listed = List<Difference>()
  for cell in Cell.all() {
    (hers, actual) = (book.total(cell), true_total(plays, cell))
    if hers != actual {
      listed.push(Difference {
        cell,
        hers,
        actual,
        causes: found.filter(slip => slip.effect(cell) != 0),
      })
    }
  }

  listed
}

fn marks(plays: [Play], book: Scorebook, credits: [Size?]) -> List<Mark?> {
  var all_marks: List<Mark?> = List.filled(plays.size, none)
  for index, entry in book.entries {
    play = credits[index] else continue
    all_marks[play] = if entry.is_correction {
      :corrected
    } else if entry.at > play {
      :late
    } else {
      :on_time
    }
  }

  all_marks
}

fn drift(play_count: Size, found: [Slip]) -> List<Size> {
  cells = Cell.all()
  var gaps = List.filled(cells.size, 0), series = List<Size>()
  for play in 0..play_count {
    for slip in found.filter(each => each.play == play) {
      for index, cell in cells { gaps[index] += slip.effect(cell) }
    }

    series.push(gaps.sum(gap => gap.abs()))
  }

  series
}

pub fn Review.count(self, mark: Mark) -> Int { @marks.count(each => each == mark) }

// As in "48 of 52 plays credited, 6 differences in the totals".
pub fn Review.verdict(self) -> Text {
  credited = @marks.count(mark => mark is not none)
  plays = credited + @slips.count(slip => slip.missed is not none)
  wrong = @differences.size.with_noun("difference", "differences")
  "{credited} of {plays.with_noun("play", "plays")} credited, {wrong} in the totals"
}

pub fn Review.is_wrong(self, cell: Cell) -> Bool {
  @differences.any(difference => difference.cell == cell)
}

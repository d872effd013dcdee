// Turns the plays and the entries that have no credit into slips, pairing those that seem to go
// together.
import ../event { Likeness, likeness }
import ../game { Play }
import ../scorebook { Entry }
import ../stats { Cell }
import ./credit { is_sound }
import ./lateness { grace, memory }
import ./order { Readings }
import ./slips {
  Slip, is_fair, is_near, is_owed, is_placed, plays_missed, plays_owed, times_blamed, times_missed,
  times_uncredited,
}

// These slips have no miscounts yet, so they account for every total but offensive rebounds.
pub fn find(plays: [Play], entries: [Entry], credits: [Size?], readings: Readings) -> List<Slip> {
  proved require is_sound(plays, entries, credits)
  claim every slip in result { is_fair(slip, plays, credits) and is_placed(slip, plays) }
  claim every play in 0..plays.size {
    times_missed(result, play) == if is_owed(plays, credits, play) { 1 } else { 0 }
  }

  claim plays_missed(result) == plays_owed(plays, credits)
  claim every entry: Entry {
    times_blamed(result, entry) == times_uncredited(entries, credits, entry)
  }

  claim every cell: Cell {
    result.sum(slip => slip.effect(cell))
      == entries.sum(entry => cell.amount(entry.event))
        - plays.sum(play => cell.amount_if_any(play.event))
  }

  var (slips, unpaired) = leftovers(plays, entries, credits)
  unpaired = pair_up(edit slips, unpaired, pool(readings, entries, credits))
  add_unpaired(edit slips, unpaired, plays)
  slips
}

// A slip for each play that has no credit, and the entries that have none.
fn leftovers(plays: [Play], entries: [Entry], credits: [Size?]) -> (List<Slip>, List<Entry>) {
  proved require is_sound(plays, entries, credits)
  claim every cell: Cell {
    gap_so_far(result.0, result.1, cell)
      == entries.sum(entry => cell.amount(entry.event))
        - plays.sum(play => cell.amount_if_any(play.event))
  }

  claim plays_missed(result.0) == plays_owed(plays, credits)
  claim every slip in result.0 { slip.kind is :left_out(_) and is_fair(slip, plays, credits) }

  claim every play in 0..plays.size {
    times_missed(result.0, play) == if is_owed(plays, credits, play) { 1 } else { 0 }
  }

  claim every entry: Entry {
    result.1.count_of(entry) == times_uncredited(entries, credits, entry)
  }

  var owed = plays.map(play => play.event), unpaired = List<Entry>()
  for index, entry in entries {
    invariant owed.size == plays.size
    invariant every play in 0..plays.size {
      owed[play] == if credits[..index].has(play) { none } else { plays[play].event }
    }

    invariant every cell: Cell {
      unpaired.sum(each => cell.amount(each.event)) - owed.sum(event => cell.amount_if_any(event))
        == entries[..index].sum(done => cell.amount(done.event))
          - plays.sum(play => cell.amount_if_any(play.event))
    }

    invariant every each: Entry {
      unpaired.count_of(each)
        == range_list(0, index).count(at => entries[at] == each and credits[at] is none)
    }

    invariant owed.count(event => event is not none) == plays_owed(plays, credits[..index])

    if credits[index] is some(play) { owed[play] = none } else { unpaired.push(entry) }
  }

  var slips = List<Slip>()
  for play, missed in owed {
    invariant every cell: Cell {
      slips.sum(slip => slip.effect(cell)) == -owed[..play].sum(event => cell.amount_if_any(event))
    }

    invariant every other in 0..plays.size {
      times_missed(slips, other) == if other < play and owed[other] is not none { 1 } else { 0 }
    }

    invariant plays_missed(slips) == owed[..play].count(event => event is not none)

    if missed is some(event) { slips.push(Slip { play, kind: :left_out(event) }) }
  }

  (slips, unpaired)
}

// The readings of the entries that have no credit. Those that are just the same pool theirs.
fn pool(readings: Readings, entries: [Entry], credits: [Size?]) -> Map<Entry, List<Size>> {
  var pooled = Map<Entry, List<Size>>()
  for index, meant in readings {
    if credits[index] is not none { continue }
    for play in meant { pooled.get_or_insert(entries[index], []).push_unique(play) }
  }

  pooled
}

// Her order is against a pair if it has another play for the entry, and another entry for the play.
type Verdict = in_favor | against | neither

fn verdict_of_order(readings: Map<Entry, List<Size>>, entry: Entry, play: Size) -> Verdict {
  meant = readings.get(entry) else return :neither
  if meant.has(play) { return :in_favor }
  if readings.any((_, others) => others.has(play)) { :against } else { :neither }
}

// Pairs are made in these rounds, the likeliest first, so that a vague one can't break them up.
type Round =
  | identical_in_order
  | identical
  | close_in_order
  | related_in_order
  | identical_against_order
  | close
  | related

// An identical code loses even to a related one if her order is against it. She then seems to have
// meant it for another play, and the wrong code that's in order for this one.
table round_of(alike: Likeness, verdict: Verdict) -> Round? {
  :identical | :in_favor => :identical_in_order
  :identical | :neither  => :identical
  :close     | :in_favor => :close_in_order
  :related   | :in_favor => :related_in_order
  :identical | :against  => :identical_against_order
  :close     | _         => :close
  :related   | _         => :related
  :unrelated | _         => none
}

// Gives unpaired entries to the missed plays that they seem to stand for, and returns the others.
fn pair_up(
  edit slips: List<Slip>,
  unpaired: [Entry],
  readings: Map<Entry, List<Size>>,
) -> List<Entry> {
  claim are_paired(slips, result, old slips, unpaired)

  var others = copy unpaired
  for round in Round.all { others = pair_round(edit slips, others, readings, round) }

  others
}

// Each unpaired entry goes to the latest missed play that it's paired with in this round.
fn pair_round(
  edit slips: List<Slip>,
  unpaired: [Entry],
  readings: Map<Entry, List<Size>>,
  round: Round,
) -> List<Entry> {
  claim are_paired(slips, result, old slips, unpaired)

  var others = List<Entry>()
  for index, entry in unpaired {
    invariant every cell: Cell {
      gap_so_far(slips, others, cell) == gap_so_far(old slips, unpaired[..index], cell)
    }

    found = slips.find_last_where(slip => {
      slip.kind is :left_out(missed)
        and 0 <= entry.at - slip.play <= (if missed == entry.event { memory } else { grace })
        and round_of(likeness(missed, entry.event), verdict_of_order(readings, entry, slip.play))
          == round
    })

    if found is some(at) and slips[at].kind is :left_out(missed) {
      slips[at].kind = if missed == entry.event {
        :too_late(entry)
      } else {
        :mistyped(missed, entry)
      }
    } else {
      others.push(entry)
    }
  }

  others
}

// An entry that stands for no missed play belongs to the play that it repeats, or failing that, to
// the line that was being narrated.
fn add_unpaired(edit slips: List<Slip>, unpaired: [Entry], plays: [Play]) {
  claim every cell: Cell {
    gap_so_far(slips, [], cell) == gap_so_far(old slips, unpaired, cell)
  }

  claim every play: Int { times_missed(slips, play) == times_missed(old slips, play) }
  claim every entry: Entry {
    times_blamed(slips, entry) == copies(old slips, unpaired, entry)
  }

  claim plays_missed(slips) == plays_missed(old slips)
  claim every slip in slips {
    (old slips).has(slip) or (slip.missed() is none and is_placed(slip, plays))
  }

  for index, entry in unpaired {
    invariant every cell: Cell {
      gap_so_far(slips, [], cell) == gap_so_far(old slips, unpaired[..index], cell)
    }

    first = max(entry.at - memory, 0)
    repeated = plays[first..entry.at + 1].find_last_where(play => play.event == entry.event)
    slips.push(match repeated {
      some(offset) => Slip { play: first + offset, kind: :repeated(entry) }
      none => Slip { play: entry.at, kind: :stray(entry) }
    })
  }
}

// Some of the unpaired entries have gone into the slips of plays near them, and nothing else has
// changed.
spec fn are_paired(slips: [Slip], left: [Entry], earlier: [Slip], unpaired: [Entry]) -> Bool {
  (every cell: Cell {
    gap_so_far(slips, left, cell) == gap_so_far(earlier, unpaired, cell)
  })
    and (every play: Int { times_missed(slips, play) == times_missed(earlier, play) })
    and (every entry: Entry {
      copies(slips, left, entry) == copies(earlier, unpaired, entry)
    })
    and plays_missed(slips) == plays_missed(earlier)
    and slips.size == earlier.size
    and every at in 0..slips.size {
      (slip, before) = (slips[at], earlier[at])
      slip == before
        or (slip.play == before.play and slip.missed() == before.missed() and is_near(slip))
    }
}

// How many of an entry there are, in the slips so far and among those that are still to place.
spec fn copies(slips: [Slip], unpaired: [Entry], entry: Entry) -> Int {
  times_blamed(slips, entry) + unpaired.count_of(entry)
}

// How far one of her totals is off, by the slips so far and the entries that are still to place.
spec fn gap_so_far(slips: [Slip], unpaired: [Entry], cell: Cell) -> Int {
  slips.sum(slip => slip.effect(cell)) + unpaired.sum(entry => cell.amount(entry.event))
}

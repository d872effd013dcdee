// Turns what wasn't credited into slips, each tied to the play responsible.
import ./credit { grace, is_sound }
import ./event { Event }
import ./game { Play }
import ./scorebook { Entry }
import ./stats { Cell }

// How far back to look for the very event that an entry names.
const memory = 12

// A play that earned no credit, an entry that earned none, or one of each that seem to go together.
pub data Slip { play: Size, missed: Event?, entry: Entry? }

// How far this slip moves one of her totals from the true one.
pub fn Slip.effect(self, cell: Cell) -> Int { amount(cell, @entry?.event) - amount(cell, @missed) }

pub fn amount(cell: Cell, event: Event?) -> stats.Amount {
  if event is some(happened) { cell.amount(happened) } else { 0 }
}

// The slips, in the order of the game.
pub fn find(plays: [Play], entries: [Entry], credits: [Size?]) -> List<Slip> {
  proved require is_sound(plays, entries, credits)

  // She's never blamed for missing a play that she has credit for, or one that didn't happen.
  claim every slip in result { is_fair(slip, plays, credits) }

  // The slips account for all that her totals are off by.
  claim every cell: Cell {
    result.sum(slip => slip.effect(cell))
      == entries.sum(entry => cell.amount(entry.event))
        - plays.sum(play => amount(cell, play.event))
  }

  var (slips, strays) = leftovers(plays, entries, credits)

  // The closest pairs are made first, so that a vague one can't break them up.
  strays = pair_up(edit slips, strays, :identical)
  strays = pair_up(edit slips, strays, :close)
  strays = pair_up(edit slips, strays, :related)
  add_unpaired(edit slips, strays, plays)
  slips.sort_by(slip => slip.play)
  slips
}

// A slip for each play that has no credit, and the entries that have none.
fn leftovers(plays: [Play], entries: [Entry], credits: [Size?]) -> (List<Slip>, List<Entry>) {
  proved require is_sound(plays, entries, credits)
  claim every cell: Cell {
    drift(result.0, result.1, cell)
      == entries.sum(entry => cell.amount(entry.event))
        - plays.sum(play => amount(cell, play.event))
  }

  var owed = plays.map(play => play.event), strays = List<Entry>()
  for index, entry in entries {
    invariant owed.size == plays.size
    invariant every play in 0..plays.size {
      owed[play] == if credits[..index].has(play) { none } else { plays[play].event }
    }

    invariant every cell: Cell {
      strays.sum(stray => cell.amount(stray.event)) - owed.sum(event => amount(cell, event))
        == entries[..index].sum(done => cell.amount(done.event))
          - plays.sum(play => amount(cell, play.event))
    }

    if credits[index] is some(play) { owed[play] = none } else { strays.push(entry) }
  }

  var slips = List<Slip>()
  for play, missed in owed {
    invariant every cell: Cell {
      slips.sum(slip => slip.effect(cell)) == -owed[..play].sum(event => amount(cell, event))
    }

    if missed is not none { slips.push(Slip { play, missed, entry: none }) }
  }

  (slips, strays)
}

type Likeness = identical | close | related | unrelated

fn likeness(a: Event, b: Event) -> Likeness {
  if a == b { return :identical }
  are_shots = a.action is :makes(_) | :misses(_) and b.action is :makes(_) | :misses(_)
  are_substitutions = a.action is :leaves(_) and b.action is :leaves(_)
  if a.player == b.player and are_shots { return :close }
  if a.player.team == b.player.team and (a.action == b.action or are_substitutions) {
    return :close
  }

  if a.player == b.player or a.action == b.action or are_substitutions {
    :related
  } else {
    :unrelated
  }
}

// Gives each stray entry to the latest missed play that's this like it, and returns the others.
fn pair_up(edit slips: List<Slip>, strays: [Entry], wanted: Likeness) -> List<Entry> {
  claim every cell: Cell { drift(slips, result, cell) == drift(old slips, strays, cell) }

  reach = if wanted is :identical { memory } else { grace }
  var others = List<Entry>()
  for index, entry in strays {
    invariant every cell: Cell {
      drift(slips, others, cell) == drift(old slips, strays[..index], cell)
    }

    found = slips.find_last_where(slip => {
      slip.entry is none
        and 0 <= entry.at - slip.play <= reach
        and slip.missed is some(missed)
        and likeness(missed, entry.event) == wanted
    })

    if found is some(at) { slips[at].entry = entry } else { others.push(entry) }
  }

  others
}

// An entry that stands for no missed play belongs to the play that it repeats, or failing that, to
// the line that was being narrated.
fn add_unpaired(edit slips: List<Slip>, strays: [Entry], plays: [Play]) {
  claim every cell: Cell { drift(slips, [], cell) == drift(old slips, strays, cell) }

  for index, entry in strays {
    invariant every cell: Cell {
      drift(slips, [], cell) == drift(old slips, strays[..index], cell)
    }

    first = max(entry.at - memory, 0)
    repeated = plays[first..entry.at + 1].find_last_where(play => play.event == entry.event)
    play = if repeated is some(offset) { first + offset } else { entry.at }
    slips.push(Slip { play, missed: none, entry })
  }
}

pub spec fn is_fair(slip: Slip, plays: [Play], credits: [Size?]) -> Bool {
  slip.missed is none
    or (slip.play < plays.size
      and plays[slip.play].event == slip.missed
      and not credits.has(slip.play))
}

// How far one of her totals is off, by the slips so far and the entries that are still to place.
spec fn drift(slips: [Slip], strays: [Entry], cell: Cell) -> Int {
  slips.sum(slip => slip.effect(cell)) + strays.sum(entry => cell.amount(entry.event))
}

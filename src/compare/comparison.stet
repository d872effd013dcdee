// Compares her log with the game. These are the steps, in order. Each is a module, which imports no
// later one.
//
// 1. `credit` gives each entry that's right and in time its play.
// 2. `pairing` makes slips of the plays and the entries that are left.
// 3. `links` gives each entry that's right its play, however late it came.
// 4. `miscounts` follows the links, to find the offensive rebounds that her log has wrong.
// 5. `blame` gives each of those to the slip behind it.
//
// So "which play is this entry for?" has two answers. Credits say what she has earned, and links
// say what she meant, which differs only if she was too late.
//
// Both answers are chosen with the help of `order`'s readings, which are the plays that would keep
// her log in order. It's read twice. The first two steps share the readings that take credit as
// given. The third ignores credit, since an entry that's too late for its own play may have credit
// for a like one.
import ../game { Play, events_of }
import ../scorebook { Entry, is_in_order }
import ../stats { Cell, total_of }
import ./blame
import ./credit { Credits, Matching }
import ./links
import ./miscounts
import ./pairing
import ./slips {
  Slip, is_fair, is_owed, is_placed, plays_missed, plays_owed, times_blamed, times_missed,
  times_uncredited,
}

// The slips are in the order of the game.
pub data Comparison { credits: Credits, slips: List<Slip> }

pub fn Comparison.new(plays: [Play], entries: [Entry]) -> Comparison {
  proved require is_in_order(entries)
  claim result.credits == credit.match_up(plays, entries).credits

  // She's never blamed for missing a play that she has credit for, or one that didn't happen.
  claim every slip in result.slips { is_fair(slip, plays, result.credits) }

  // Each play that has no credit is in just one slip, even a substitution, which moves no total.
  claim every play in 0..plays.size {
    times_missed(result.slips, play) == if is_owed(plays, result.credits, play) { 1 } else { 0 }
  }

  claim plays_missed(result.slips) == plays_owed(plays, result.credits)

  // So is each entry that has none, and no slip holds any other entry.
  claim every entry: Entry {
    times_blamed(result.slips, entry) == times_uncredited(entries, result.credits, entry)
  }

  claim every slip in result.slips { is_placed(slip, plays) }
  claim every later in 1..result.slips.size {
    result.slips[later - 1].play <= result.slips[later].play
  }

  // The slips account for all that her totals are off by.
  claim every cell: Cell {
    result.slips.sum(slip => slip.effect(cell)) == gap(plays, entries, cell)
  } by {
    game.events_add_up(plays, cell)
  }

  Matching { credits, readings } = credit.match_up(plays, entries)
  var found = pairing.find(plays, entries, credits, readings)
  linked = links.find(plays, entries, credits, found)
  miscounted = miscounts.find(plays, entries, linked)
  blame.hand_out(edit found, miscounted, plays, entries, credits, linked)
  found.sort_by(slip => slip.play)
  Comparison { credits, slips: found }
}

// How far one of her totals is from the true one.
spec fn gap(plays: [Play], entries: [Entry], cell: Cell) -> Int {
  total_of(entries.map(entry => entry.event), cell) - total_of(events_of(plays), cell)
}

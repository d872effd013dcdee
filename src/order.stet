// Works out what the order of her log says about which play each entry was meant for.
//
// A reading gives entries to plays, one each, so that both come in the same order. It may leave out
// any entry or play, so one slip doesn't put the rest of the game out of step. The best readings
// place the most right codes, then the most wrong codes that were in time, and then the most
// others.
import ./credit { grace, memory }
import ./event { Event, likeness }
import ./game { Play }
import ./scorebook { Entry }

// For each entry, the plays that it has in any of the best readings, latest first. There are
// several if her order can't tell, and none if the entry is extra or out of order.
pub type Readings = List<List<Size>>

// A play that an entry could stand for, and what that adds to a reading.
data Pair { index: Size, play: Size, worth: Int }

// It only matters which entries have credit, and not which of two like plays each one has.
pub fn readings(plays: [Play], entries: [Entry], credits: [Size?]) -> Readings {
  claim result.size == entries.size

  pairs = possible_pairs(plays, entries, credits)
  before = best_before(pairs, plays.size)
  after = best_before(mirrored(pairs, plays.size), plays.size).reversed()
  totals = List.filled_by(pairs.size, at => before[at] + pairs[at].worth + after[at])
  best = totals.max()

  var found = List.filled(entries.size, List<Size>())
  for at, pair in pairs {
    if totals[at] == best { found[pair.index].push(pair.play) }
  }

  found
}

// These are in the order of the log, and each entry's are latest first.
fn possible_pairs(plays: [Play], entries: [Entry], credits: [Size?]) -> List<Pair> {
  var owed = Set<Event>(), pairs = List<Pair>()
  for at, play in plays {
    if play.event is some(event) and not credits.has(at) { owed.add(event) }
  }

  // One pair of a better kind is worth more than a whole game of the next kind.
  scale = plays.size + 1
  for index, entry in entries {
    has_credit = credits[index] is not none
    reach = if has_credit { grace } else { memory }
    for play in reverse max(entry.at - reach, 0)..min(entry.at + 1, plays.size) {
      event = plays[play].event else continue

      // If every play like this one has credit, no entry that lacks credit was meant for it.
      if not has_credit and not owed.has(event) { continue }
      if event == entry.event {
        pairs.push(Pair { index, play, worth: scale * scale })
      } else if not has_credit and likeness(event, entry.event) is not :unrelated {
        pairs.push(Pair { index, play, worth: if entry.at - play <= grace { scale } else { 1 } })
      }
    }
  }

  pairs
}

// For each pair, the most that a reading of earlier entries and earlier plays is worth. An entry's
// latest play comes first, so none of its pairs builds on another of its own.
fn best_before(pairs: [Pair], play_count: Size) -> List<Int> {
  var ending_at = List.filled(play_count, 0), found = List<Int>()
  for pair in pairs {
    best = ending_at[..pair.play].max() else 0
    ending_at[pair.play] = max(ending_at[pair.play], best + pair.worth)
    found.push(best)
  }

  found
}

// The same pairs, with the log and the game both run backward.
fn mirrored(pairs: [Pair], play_count: Size) -> List<Pair> {
  pairs.reversed().map(pair => Pair { ..pair, play: play_count - 1 - pair.play })
}

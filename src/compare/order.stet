// Works out what the order of her log says about which play each entry was meant for.
//
// A reading gives entries to plays, one each, so that both come in the same order. It may leave out
// any entry or play, so one slip doesn't put the rest of the game out of step. The best readings
// place the most right codes, then the most wrong codes that were in time, and then the most
// others.
import ../event { Event, likeness }
import ../game { Play }
import ../scorebook { Entry }
import ./lateness { grace, memory }

// For each entry, the plays that it has in any of the best readings, latest first. There are
// several if her order can't tell, and none if the entry is extra or out of order.
pub type Readings = List<List<Size>>

// A play that an entry could stand for, and what that adds to a reading.
data Pair { index: Size, play: Size, worth: Int }

// An entry that has credit stands for a recent play that's just the same, and any other entry for
// an event that lacks credit somewhere. Which of two like plays has a credit makes no difference.
pub fn readings_given_credit(plays: [Play], entries: [Entry], credits: [Size?]) -> Readings {
  claim result.size == entries.size

  best_readings(pairs_given_credit(plays, entries, credits), entries.size, plays.size)
}

// Any entry may have come too late, and may stand for any play that's like it.
pub fn readings_ignoring_credit(plays: [Play], entries: [Entry]) -> Readings {
  claim result.size == entries.size

  best_readings(pairs_where(plays, entries, (_, _) => true), entries.size, plays.size)
}

fn best_readings(pairs: [Pair], entry_count: Size, play_count: Size) -> Readings {
  claim result.size == entry_count

  before = best_before(pairs, play_count)
  after = best_before(mirrored(pairs, play_count), play_count).reversed()
  totals = List.filled_by(pairs.size, at => before[at] + pairs[at].worth + after[at])
  best = totals.max()

  var found = List.filled(entry_count, List<Size>())
  for at, pair in pairs {
    if totals[at] == best { found[pair.index].push(pair.play) }
  }

  found
}

fn pairs_given_credit(plays: [Play], entries: [Entry], credits: [Size?]) -> List<Pair> {
  var owed = Set<Event>()
  for at, play in plays {
    if play.event is some(event) and not credits.has(at) { owed.add(event) }
  }

  pairs_where(plays, entries, (index, play) => {
    if credits[index] is none { return plays[play].event is some(event) and owed.has(event) }
    entries[index].at - play <= grace and plays[play].event == entries[index].event
  })
}

// These are in the order of the log, and each entry's are latest first.
fn pairs_where(plays: [Play], entries: [Entry], is_allowed: fn(Size, Size) -> Bool) -> List<Pair> {
  // One pair of a better kind is worth more than a whole game of the next kind.
  scale = plays.size + 1
  var pairs = List<Pair>()
  for index, entry in entries {
    for play in reverse max(entry.at - memory, 0)..min(entry.at + 1, plays.size) {
      if not is_allowed(index, play) { continue }
      event = plays[play].event else continue
      if event == entry.event {
        pairs.push(Pair { index, play, worth: scale * scale })
      } else if likeness(event, entry.event) is not :unrelated {
        pairs.push(Pair { index, play, worth: if entry.at - play <= grace { scale } else { 1 } })
      }
    }
  }

  pairs
}

// For each pair, the most that a reading of earlier entries and earlier plays is worth. An entry's
// latest play comes first, so none of its pairs builds on another of its own.
fn best_before(pairs: [Pair], play_count: Size) -> List<Int> {
  var ending_at = List.filled(play_count, 0), found = List<Int>()
  for pair in pairs {
    best = ending_at[..pair.play].max() else 0
    ending_at[pair.play] = max(ending_at[pair.play], best + pair.worth)
    found.push(best)
  }

  found
}

// The same pairs, with the log and the game both run backward.
fn mirrored(pairs: [Pair], play_count: Size) -> List<Pair> {
  pairs.reversed().map(pair => Pair { ..pair, play: play_count - 1 - pair.play })
}

// Decides which play, if any, each entry is credited with.
import ../game { Play }
import ../scorebook { Entry, is_in_order }
import ./lateness { grace }
import ./order { Readings }

// For each entry, the position of the play that it has claimed.
pub type Credits = List<Size?>

// The credits, and the readings of her order that chose between like plays.
pub data Matching { credits: Credits, readings: Readings }

pub fn match_up(plays: [Play], entries: [Entry]) -> Matching {
  proved require is_in_order(entries)
  claim is_sound(plays, entries, result.credits)
  claim is_complete(plays, entries, result.credits)
  claim is_first_come(plays, entries, result.credits)
  spec allowed = order.readings_given_credit(plays, entries, claim_oldest(plays, entries))
  claim is_newest_in_order(plays, entries, allowed, result.credits)

  var credits = claim_oldest(plays, entries)
  readings = order.readings_given_credit(plays, entries, credits)
  prefer_likeliest(plays, entries, readings, edit credits)
  Matching { credits, readings }
}

// Each entry takes the oldest play that it can. That one is the first to go out of reach, so a
// scorer who is running behind never loses a play to her own earlier entry.
fn claim_oldest(plays: [Play], entries: [Entry]) -> Credits {
  proved require is_in_order(entries)
  claim is_sound(plays, entries, result)
  claim is_complete(plays, entries, result)
  claim is_first_come(plays, entries, result)
  claim is_uncrossed(entries, result, entries.size)

  var credits: Credits = []
  for index, entry in entries {
    // No entry so far has passed over an older play that's still free.
    invariant every done in 0..index {
      every play in 0..plays.size {
        if credits[done] is some(claimed) and play < claimed and fits(plays, entries[done], play) {
          credits.has(play)
        }
      }
    }

    credits.push(unclaimed(plays, entry, credits).first())
  }

  credits
}

// If two plays were alike and she entered only one, the likelier one keeps her log in order. If
// both do, or neither, it's the one nearer to her entry. This changes which play is blamed, and
// never which entries have credit.
fn prefer_likeliest(plays: [Play], entries: [Entry], readings: Readings, edit credits: Credits) {
  proved require is_in_order(entries), is_sound(plays, entries, credits)
  proved require is_complete(plays, entries, credits), is_first_come(plays, entries, credits)
  proved require is_uncrossed(entries, credits, entries.size), readings.size == entries.size
  claim is_sound(plays, entries, credits)
  claim is_complete(plays, entries, credits)
  claim is_first_come(plays, entries, credits)
  claim is_newest_in_order(plays, entries, readings, credits)
  claim every index in 0..entries.size {
    (credits[index] is none) == ((old credits)[index] is none)
  }

  for index, entry in reverse entries {
    // An entry only ever frees a play that's older than those of the like entries after it.
    invariant is_sound(plays, entries, credits) and is_uncrossed(entries, credits, index)
    invariant is_complete(plays, entries, credits) and is_first_come(plays, entries, credits)
    invariant every done in index..entries.size {
      has_newest_in_order(plays, entries, readings, credits, done)
    }

    oldest = credits[index] else continue
    choices = [oldest] + unclaimed(plays, entry, credits).filter(play => play > oldest)
    in_order =
      choices.last_where(play => readings[index].has(play) and crosses_none(credits, index, play))
    credits[index] = in_order else choices[choices.size - 1]
  }
}

// A reading may leave out an entry that has credit, but her log still has to be in order with it.
fn crosses_none(credits: [Size?], index: Size, play: Size) -> Bool {
  not credits[..index].any(earlier => earlier is some(other) and other > play)
    and not credits[index + 1..].any(later => later is some(other) and other < play)
}

// The recent plays that match an entry and that nothing has claimed, oldest first.
fn unclaimed(plays: [Play], entry: Entry, credits: [Size?]) -> List<Size> {
  claim every play in result { fits(plays, entry, play) and not credits.has(play) }
  claim every later in 0..result.size {
    every earlier in 0..later { result[earlier] < result[later] }
  }

  claim every play in 0..plays.size {
    if fits(plays, entry, play) and not credits.has(play) { result.has(play) }
  }

  var found = List<Size>()
  for play in max(entry.at - grace, 0)..min(entry.at + 1, plays.size) {
    if plays[play].event == entry.event and not credits.has(play) { found.push(play) }
  }

  found
}

// The entry says just what happened in that play, and came with it or up to three lines later.
pub spec fn fits(plays: [Play], entry: Entry, play: Int) -> Bool {
  0 <= play < plays.size and plays[play].event == entry.event and 0 <= entry.at - play <= 3
}

// An entry has credit only for a play that it fits, and no play is credited twice.
pub spec fn is_sound(plays: [Play], entries: [Entry], credits: [Size?]) -> Bool {
  credits.size == entries.size and every index in 0..entries.size {
    if credits[index] is some(play) {
      fits(plays, entries[index], play) and every other in 0..index { credits[other] != play }
    }
  }
}

// An entry goes without credit only if every play that it fits has been claimed.
pub spec fn is_complete(plays: [Play], entries: [Entry], credits: [Size?]) -> Bool {
  credits.size == entries.size and every index in 0..entries.size {
    every play in 0..plays.size {
      if credits[index] is none and fits(plays, entries[index], play) { credits.has(play) }
    }
  }
}

// No entry goes without credit because a later one took its play.
pub spec fn is_first_come(plays: [Play], entries: [Entry], credits: [Size?]) -> Bool {
  credits.size == entries.size and every later in 0..entries.size {
    every index in 0..later {
      if credits[index] is none and credits[later] is some(play) {
        not fits(plays, entries[index], play)
      }
    }
  }
}

// No entry is credited with one play while a later one that it fits goes unclaimed, unless her
// order allows the first and rules out the second.
spec fn is_newest_in_order(
  plays: [Play],
  entries: [Entry],
  readings: Readings,
  credits: [Size?],
) -> Bool {
  credits.size == entries.size
    and readings.size == entries.size
    and every index in 0..entries.size {
      has_newest_in_order(plays, entries, readings, credits, index)
    }
}

spec fn has_newest_in_order(
  plays: [Play],
  entries: [Entry],
  readings: Readings,
  credits: [Size?],
  index: Int,
) -> Bool {
  every play in 0..plays.size {
    if credits[index] is some(claimed) and play > claimed and fits(plays, entries[index], play) {
      is_overtaken = any later in index + 1..entries.size {
        credits[later] is some(other) and other < play
      }

      credits.has(play)
        or (readings[index].has(claimed) and (is_overtaken or not readings[index].has(play)))
    }
  }
}

// Each of the first `count` entries has an earlier play than the like entries after it.
spec fn is_uncrossed(entries: [Entry], credits: [Size?], count: Int) -> Bool {
  credits.size == entries.size and every later in 0..entries.size {
    every earlier in 0..min(later, count) {
      if credits[earlier] is some(first) and credits[later] is some(second) {
        entries[earlier].event != entries[later].event or first < second
      }
    }
  }
}

// Decides which play, if any, each entry is credited with.
import ./game { Play }
import ./scorebook { Entry, is_in_order }

// How many more lines may have been narrated by the time that a play is entered.
pub const grace = 3

// For each entry, the position of the play that it has claimed.
pub type Credits = List<Size?>

pub fn match_up(plays: [Play], entries: [Entry]) -> Credits {
  proved require is_in_order(entries)
  claim is_sound(plays, entries, result)
  claim is_complete(plays, entries, result)
  claim is_first_come(plays, entries, result)
  claim is_newest(plays, entries, result)

  var credits = claim_oldest(plays, entries)
  prefer_newest(plays, entries, edit credits)
  credits
}

// Each entry takes the oldest play that it can. That one is the first to go out of reach, so a
// scorer who is running behind never loses a play to her own earlier entry.
fn claim_oldest(plays: [Play], entries: [Entry]) -> Credits {
  proved require is_in_order(entries)
  claim is_sound(plays, entries, result)
  claim is_complete(plays, entries, result)
  claim is_first_come(plays, entries, result)
  claim is_uncrossed(entries, result)

  var credits: Credits = []
  for index, entry in entries {
    // No entry so far has passed over an older play that's still free.
    invariant every done in 0..index {
      every play in 0..plays.size {
        if credits[done] is some(claimed) and play < claimed and fits(plays, entries[done], play) {
          credits.has(play)
        }
      }
    }

    credits.push(unclaimed(plays, entry, credits).first())
  }

  credits
}

// If two plays were alike and she entered only one, the likelier one is nearer to her entry. This
// changes which play is blamed, and never which entries have credit.
fn prefer_newest(plays: [Play], entries: [Entry], edit credits: Credits) {
  proved require is_in_order(entries), is_sound(plays, entries, credits)
  proved require is_complete(plays, entries, credits), is_first_come(plays, entries, credits)
  proved require is_uncrossed(entries, credits)
  claim is_sound(plays, entries, credits)
  claim is_complete(plays, entries, credits)
  claim is_first_come(plays, entries, credits)
  claim is_newest(plays, entries, credits)
  claim every index in 0..entries.size {
    (credits[index] is none) == ((old credits)[index] is none)
  }

  for index, entry in reverse entries {
    // An entry only ever frees a play that's older than those of the like entries after it.
    invariant is_sound(plays, entries, credits) and is_uncrossed(entries, credits)
    invariant is_first_come(plays, entries, credits)
    invariant every done in index..entries.size { has_newest(plays, entries, credits, done) }

    claimed = credits[index] else continue
    newest = unclaimed(plays, entry, credits).last() else continue
    if newest > claimed { credits[index] = newest }
  }
}

// The recent plays that match an entry and that nothing has claimed, oldest first.
fn unclaimed(plays: [Play], entry: Entry, credits: [Size?]) -> List<Size> {
  claim every play in result { fits(plays, entry, play) and not credits.has(play) }
  claim every play in 0..plays.size {
    if fits(plays, entry, play) and not credits.has(play) {
      result.size > 0 and result[0] <= play <= result[result.size - 1]
    }
  }

  var found = List<Size>()
  for play in max(entry.at - grace, 0)..min(entry.at + 1, plays.size) {
    if plays[play].event == entry.event and not credits.has(play) { found.push(play) }
  }

  found
}

// The entry says just what happened in that play, and came with it or up to three lines later.
pub spec fn fits(plays: [Play], entry: Entry, play: Int) -> Bool {
  0 <= play < plays.size and plays[play].event == entry.event and 0 <= entry.at - play <= 3
}

// An entry has credit only for a play that it fits, and no play is credited twice.
pub spec fn is_sound(plays: [Play], entries: [Entry], credits: [Size?]) -> Bool {
  credits.size == entries.size and every index in 0..entries.size {
    if credits[index] is some(play) {
      fits(plays, entries[index], play) and every other in 0..index { credits[other] != play }
    }
  }
}

// An entry goes without credit only if every play that it fits has been claimed.
pub spec fn is_complete(plays: [Play], entries: [Entry], credits: [Size?]) -> Bool {
  credits.size == entries.size and every index in 0..entries.size {
    every play in 0..plays.size {
      if credits[index] is none and fits(plays, entries[index], play) { credits.has(play) }
    }
  }
}

// No entry goes without credit because a later one took its play.
pub spec fn is_first_come(plays: [Play], entries: [Entry], credits: [Size?]) -> Bool {
  credits.size == entries.size and every later in 0..entries.size {
    every index in 0..later {
      if credits[index] is none and credits[later] is some(play) {
        not fits(plays, entries[index], play)
      }
    }
  }
}

// No entry is credited with one play while a later one that it fits goes unclaimed.
spec fn is_newest(plays: [Play], entries: [Entry], credits: [Size?]) -> Bool {
  credits.size == entries.size
    and every index in 0..entries.size { has_newest(plays, entries, credits, index) }
}

spec fn has_newest(plays: [Play], entries: [Entry], credits: [Size?], index: Int) -> Bool {
  every play in 0..plays.size {
    if credits[index] is some(claimed) and play > claimed and fits(plays, entries[index], play) {
      credits.has(play)
    }
  }
}

// Entries that are alike have their plays in the same order as themselves.
spec fn is_uncrossed(entries: [Entry], credits: [Size?]) -> Bool {
  credits.size == entries.size and every later in 0..entries.size {
    every earlier in 0..later {
      if credits[earlier] is some(first) and credits[later] is some(second) {
        entries[earlier].event != entries[later].event or first < second
      }
    }
  }
}

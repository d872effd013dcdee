// Picks the slip that put an offensive rebound wrong.
import ./credit { grace }
import ./game { Play }
import ./miscounts { Source }
import ./rebounds { decides_miss }
import ./scorebook { Entry }
import ./slips { Slip }

pub data Evidence {
  plays: [Play],
  entries: [Entry],
  credits: [Size?],
  links: [Size?],
  slips: [Slip],
}

// The slip's position, or none if only the order of her entries is at fault.
pub fn Evidence.culprit(self, source: Source) -> Size? {
  match source {
    :missed(play) => @slip_of_lost(play)
    :stray(index) => @slip_of_entry(index)
    :linked(play, index) => {
      is_too_late = @credits[index] != play
      cause = if is_too_late { @slip_of_lost_miss(play) } else { @slip_of_miss(play, index) }
      cause else @slip_of_play(play) else @slip_of_entry(index)
    }
  }
}

fn Evidence.miss_before(self, rebound: Size) -> Size? {
  @plays[..rebound].find_last_where(play => play.event is some(event) and decides_miss(event))
}

// The slip of a rebound's miss, if she left that out or mistyped it, and wasn't just late with it.
fn Evidence.slip_of_lost_miss(self, rebound: Size) -> Size? {
  miss = try @miss_before(rebound)
  if @links.has(miss) { none } else { @slip_of_lost(miss) }
}

// A play that she never typed rightly has its own slip, unless an entry that was too late for a
// like play was taken for it. Then it's the like play that seems to be missing.
fn Evidence.slip_of_lost(self, lost: Size) -> Size? {
  event = @plays[lost].event
  @slips.find_min_by(slip => {
    (slip.missed() != event, slip.kind is :too_late(_), slip.play > lost, (lost - slip.play).abs())
  })
}

// The slip that parted a rebound from its miss, though the entry at `index` has credit for it.
fn Evidence.slip_of_miss(self, rebound: Size, index: Size) -> Size? {
  miss = try @miss_before(rebound)

  // She may have logged the miss, rightly or not, and then something else that took its place.
  typo = @slips.first_where(slip => slip.play == miss and slip.missed() is not none)?.entry()
  logged = @credits.find(miss) else @entries.find_where(entry => entry == typo)
  last = @entries[..index].find_last_where(entry => decides_miss(entry.event))
  if logged is some(first) and last is some(between) and first < between {
    return @slip_of_entry(between) else @slip_of_play(miss)
  }

  @slip_of_play(miss)
}

// If she leaves out one of a run of like plays, an earlier one may be what goes without credit.
fn Evidence.slip_of_play(self, play: Size) -> Size? {
  var nearest = play
  for earlier, other in reverse @plays[..play + 1] {
    if nearest - earlier > grace { break }
    if other.event != @plays[play].event { continue }
    if not @credits.has(earlier) {
      return @slips.find_where(slip => slip.play == earlier and slip.missed() is not none)
    }

    nearest = earlier
  }

  none
}

// If she has one too many in a run of like entries, a later one may be what goes without credit.
fn Evidence.slip_of_entry(self, index: Size) -> Size? {
  var nearest = @entries[index]
  for later in index..@entries.size {
    entry = @entries[later]
    if entry.at - nearest.at > grace { break }
    if entry.event != nearest.event { continue }
    if @credits[later] is none {
      // Entries that are just the same each have a slip, and those take turns.
      return @slips.find_min_by(slip => (slip.entry() != entry, slip.miscounts.size))
    }

    nearest = entry
  }

  none
}

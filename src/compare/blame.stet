// Picks the slip that put an offensive rebound wrong.
import ../game { Play }
import ../rebounds { decides_miss }
import ../scorebook { Entry }
import ../stats { Cell }
import ./lateness { grace }
import ./links { Links }
import ./miscounts { is_at_rebound }
import ./slips {
  Miscount, Slip, Source, is_fair, is_placed, plays_missed, times_blamed, times_missed,
}

// Each miscount goes to the slip behind it, or else gets one of its own on the rebound's play.
pub fn hand_out(
  edit slips: List<Slip>,
  miscounts: [Miscount],
  plays: [Play],
  entries: [Entry],
  credits: [Size?],
  links: Links,
) {
  proved require every slip in slips { is_fair(slip, plays, credits) and is_placed(slip, plays) }
  proved require every miscount in miscounts { is_at_rebound(miscount, plays) }
  claim have_gained(slips, old slips, miscounts)
  claim every play: Int { times_missed(slips, play) == times_missed(old slips, play) }
  claim every entry: Entry { times_blamed(slips, entry) == times_blamed(old slips, entry) }
  claim plays_missed(slips) == plays_missed(old slips)
  claim every slip in slips { is_fair(slip, plays, credits) and is_placed(slip, plays) }

  slips_by_entry = index_by_entry(slips)
  for done, miscount in miscounts {
    invariant have_gained(slips, old slips, miscounts[..done])

    evidence = Evidence { plays, entries, credits, links, slips, slips_by_entry }
    if evidence.culprit(miscount.source) is some(at) {
      slips[at].miscounts.push(miscount)
    } else {
      slips.push(out_of_order_slip(miscount, entries))
    }
  }
}

fn out_of_order_slip(miscount: Miscount, entries: [Entry]) -> Slip {
  :linked(play, index) = miscount.source else panic("all that has no credit is in a slip")
  follows = entries[..index].last_where(entry => decides_miss(entry.event))?.event
  Slip { play, kind: :out_of_order(follows, miscount.is_extra), miscounts: [miscount] }
}

// The slips move the offensive rebounds by these miscounts too, and every other total as they did.
spec fn have_gained(slips: [Slip], earlier: [Slip], miscounts: [Miscount]) -> Bool {
  every cell: Cell {
    gain = if cell.stat is :offensive_rebounds {
      miscounts.sum(each => each.effect(cell.player))
    } else {
      0
    }

    slips.sum(slip => slip.effect(cell)) == earlier.sum(slip => slip.effect(cell)) + gain
  }
}

data Evidence {
  plays: [Play],
  entries: [Entry],
  credits: [Size?],
  links: read Links,
  slips: [Slip],
  slips_by_entry: read Map<Entry, List<Size>>,
}

// The positions of each entry's slips. It has several if her log has others that are just the same.
fn index_by_entry(slips: [Slip]) -> Map<Entry, List<Size>> {
  var positions = Map<Entry, List<Size>>()
  for at, slip in slips {
    if slip.entry() is some(entry) { positions.get_or_insert(entry, []).push(at) }
  }

  positions
}

// The slip's position, or none if only the order of her entries is at fault.
fn Evidence.culprit(self, source: Source) -> Size? {
  match source {
    :missed(play) => @blame_untyped_play(play)
    :stray(index) => @blame_uncredited_entry(index)
    :linked(play, index) => {
      is_too_late = @credits[index] != play
      cause = if is_too_late { @blame_untyped_miss(play) } else { @blame_what_parted(play, index) }
      cause else @blame_uncredited_play(play) else @blame_uncredited_entry(index)
    }
  }
}

fn Evidence.miss_before(self, rebound: Size) -> Size? {
  @plays[..rebound].find_last_where(play => play.event is some(event) and decides_miss(event))
}

// The slip of a rebound's miss, if she left that out or mistyped it, and wasn't just late with it.
fn Evidence.blame_untyped_miss(self, rebound: Size) -> Size? {
  miss = try @miss_before(rebound)
  if @links.entry_of(miss) is none { @blame_untyped_play(miss) } else { none }
}

// A play that she never typed rightly has its own slip, unless an entry that was too late for a
// like play was taken for it. Then it's the like play that seems to be missing.
fn Evidence.blame_untyped_play(self, untyped: Size) -> Size? {
  var alike = List<Size>()
  for at, slip in @slips {
    if slip.missed() == @plays[untyped].event { alike.push(at) }
  }

  missing = alike.filter(at => @slips[at].kind is not :too_late(_))
  @nearest(missing, untyped) else @nearest(alike, untyped)
}

// Of the slips at these positions, the latest that's at or before a play, or else the earliest.
fn Evidence.nearest(self, positions: [Size], play: Size) -> Size? {
  positions.filter(at => @slips[at].play <= play).max_by(at => @slips[at].play)
    else positions.min_by(at => @slips[at].play)
}

// The slip that parted a rebound from its miss, though the entry at `index` has credit for it.
fn Evidence.blame_what_parted(self, rebound: Size, index: Size) -> Size? {
  miss = try @miss_before(rebound)

  // She may have logged the miss, rightly or not, and then something else that took its place.
  typo = @slips.first_where(slip => slip.play == miss and slip.missed() is not none)?.entry()
  logged = @credits.find(miss) else @entries.find_where(entry => entry == typo)
  last = @entries[..index].find_last_where(entry => decides_miss(entry.event))
  if logged is some(first) and last is some(between) and first < between {
    return @blame_uncredited_entry(between) else @blame_uncredited_play(miss)
  }

  @blame_uncredited_play(miss)
}

// If she leaves out one of a run of like plays, an earlier one may be what goes without credit.
fn Evidence.blame_uncredited_play(self, play: Size) -> Size? {
  var nearest = play
  for earlier, other in reverse @plays[..play + 1] {
    if nearest - earlier > grace { break }
    if other.event != @plays[play].event { continue }
    if not @credits.has(earlier) {
      return @slips.find_where(slip => slip.play == earlier and slip.missed() is not none)
    }

    nearest = earlier
  }

  none
}

// If she has one too many in a run of like entries, a later one may be what goes without credit.
fn Evidence.blame_uncredited_entry(self, index: Size) -> Size? {
  var nearest = @entries[index]
  for later in index..@entries.size {
    entry = @entries[later]
    if entry.at - nearest.at > grace { break }
    if entry.event != nearest.event { continue }
    if @credits[later] is none {
      // Entries that are just the same each have a slip, and those take turns.
      own = @slips_by_entry.get(entry) else panic("an entry that has no credit is in a slip")
      return own.min_by(at => @slips[at].miscounts.size)
    }

    nearest = entry
  }

  none
}

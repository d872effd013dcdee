// Turns what wasn't credited, and each miscounted offensive rebound, into slips. Each is tied to
// the play responsible.
import ./blame
import ./credit { is_sound }
import ./event { Event }
import ./game { Play, events_of }
import ./links
import ./miscounts { Miscount }
import ./pairing
import ./rebounds { decides_miss }
import ./scorebook { Entry }
import ./stats { Cell, total_of }

// A mistake of hers, and the play that it leads to.
pub data Slip {
  play: Size,
  kind: Kind,
  // The offensive rebounds that this put wrong, which may be in later plays.
  miscounts: List<Miscount> = [],
}

pub type Kind =
  // No entry stands for the play.
  | left_out(missed: Event)
  // She typed the play rightly, but too late for credit.
  | too_late(entry: Entry)
  // She typed something else for the play.
  | mistyped(missed: Event, entry: Entry)
  // She typed the play an extra time.
  | repeated(entry: Entry)
  // The entry stands for no play, so it leads to the line that was showing.
  | stray(entry: Entry)
  // The play is a rebound that's miscounted just because of the order of her log. There it follows
  // this shot, rebound or turnover, which makes it offensive or not.
  | out_of_order(follows: Event?, is_offensive: Bool)

// The event that went without credit.
pub fn Slip.missed(self) -> Event? {
  match @kind {
    :left_out(missed) | :mistyped(missed, _) => missed
    :too_late(entry) => entry.event
    :repeated(_) | :stray(_) | :out_of_order(_, _) => none
  }
}

// The entry that went without credit.
pub fn Slip.entry(self) -> Entry? {
  match @kind {
    :too_late(entry) | :mistyped(_, entry) | :repeated(entry) | :stray(entry) => entry
    :left_out(_) | :out_of_order(_, _) => none
  }
}

// How far this slip moves one of her totals from the true one.
pub fn Slip.effect(self, cell: Cell) -> Int {
  if cell.stat is :offensive_rebounds { return @miscounts.sum(each => each.effect(cell.player)) }
  cell.amount_if_any(@entry()?.event) - cell.amount_if_any(@missed())
}

// The slips, in the order of the game.
pub fn find(plays: [Play], entries: [Entry], credits: [Size?]) -> List<Slip> {
  proved require is_sound(plays, entries, credits)

  // She's never blamed for missing a play that she has credit for, or one that didn't happen.
  claim every slip in result { is_fair(slip, plays, credits) }

  // Each play that has no credit is in just one slip, even a substitution, which moves no total.
  claim every play in 0..plays.size {
    times_missed(result, play) == if is_owed(plays, credits, play) { 1 } else { 0 }
  }

  claim plays_missed(result) == plays_owed(plays, credits)

  // So is each entry that has none, and no slip holds any other entry.
  claim every entry: Entry {
    times_blamed(result, entry) == times_uncredited(entries, credits, entry)
  }

  claim every slip in result { is_placed(slip, plays) }
  claim every later in 1..result.size { result[later - 1].play <= result[later].play }

  // The slips account for all that her totals are off by.
  claim every cell: Cell {
    result.sum(slip => slip.effect(cell)) == gap(plays, entries, cell)
  }

  var slips = pairing.find(plays, entries, credits)
  add_miscounts(edit slips, plays, entries, credits)
  slips.sort_by(slip => slip.play)
  slips
}

// Each miscount goes to the slip behind it, or else gets one of its own on the rebound's play.
fn add_miscounts(edit slips: List<Slip>, plays: [Play], entries: [Entry], credits: [Size?]) {
  proved require is_sound(plays, entries, credits)
  proved require every slip in slips { is_fair(slip, plays, credits) and is_placed(slip, plays) }
  proved require every cell: Cell {
    slips.sum(slip => slip.effect(cell))
      == entries.sum(entry => cell.amount(entry.event))
        - plays.sum(play => cell.amount_if_any(play.event))
  }

  claim every cell: Cell {
    slips.sum(slip => slip.effect(cell)) == gap(plays, entries, cell)
  } by {
    game.events_add_up(plays, cell)
  }

  claim every play: Int { times_missed(slips, play) == times_missed(old slips, play) }
  claim every entry: Entry { times_blamed(slips, entry) == times_blamed(old slips, entry) }
  claim plays_missed(slips) == plays_missed(old slips)
  claim every slip in slips { is_fair(slip, plays, credits) and is_placed(slip, plays) }

  linked = links.find(plays, entries, credits, slips)
  all = miscounts.find(plays, entries, linked)
  slips_by_entry = blame.index_by_entry(slips)
  for done, miscount in all {
    invariant every cell: Cell {
      slips.sum(slip => slip.effect(cell))
        == (old slips).sum(slip => slip.effect(cell))
          + if cell.stat is :offensive_rebounds {
            all[..done].sum(each => each.effect(cell.player))
          } else {
            0
          }
    }

    found = blame.Evidence {
      plays,
      entries,
      credits,
      links: linked,
      slips,
      slips_by_entry,
    }.culprit(miscount.source)

    if found is some(at) {
      slips[at].miscounts.push(miscount)
    } else {
      :linked(play, index) = miscount.source else panic("all that has no credit is in a slip")
      follows = entries[..index].last_where(entry => decides_miss(entry.event))?.event
      kind = Kind.out_of_order(follows, miscount.is_extra)
      slips.push(Slip { play, kind, miscounts: [miscount] })
    }
  }
}

pub spec fn is_fair(slip: Slip, plays: [Play], credits: [Size?]) -> Bool {
  slip.missed() is none
    or (slip.play < plays.size
      and plays[slip.play].event == slip.missed()
      and not credits.has(slip.play))
}

// The play had something to record, and no entry has credit for it.
pub spec fn is_owed(plays: [Play], credits: [Size?], play: Int) -> Bool {
  0 <= play < plays.size and plays[play].event is not none and not credits.has(play)
}

pub spec fn times_missed(slips: [Slip], play: Int) -> Int {
  slips.count(slip => slip.play == play and slip.missed() is not none)
}

pub spec fn plays_missed(slips: [Slip]) -> Int { slips.count(slip => slip.missed() is not none) }

pub spec fn plays_owed(plays: [Play], credits: [Size?]) -> Int {
  plays.count(play => play.event is not none) - credits.count(play => play is not none)
}

// Entries are counted, since her log may have several that are just the same.
pub spec fn times_blamed(slips: [Slip], entry: Entry) -> Int {
  slips.count(slip => slip.entry() == entry)
}

pub spec fn times_uncredited(entries: [Entry], credits: [Size?], entry: Entry) -> Int {
  range_list(0, entries.size).count(at => entries[at] == entry and credits[at] is none)
}

// A slip leads to a play of the game, and what its kind says of that play is so.
pub spec fn is_placed(slip: Slip, plays: [Play]) -> Bool {
  play = plays.get(slip.play) else return false
  match slip.kind {
    :left_out(_) => true
    :too_late(_) | :mistyped(_, _) => is_near(slip)
    :repeated(entry) => play.event == entry.event and 0 <= entry.at - slip.play <= 12
    :stray(entry) => play.event != entry.event and entry.at == slip.play
    :out_of_order(_, _) => is_of_order(slip, plays)
  }
}

// A slip of order leads to the rebound that's miscounted.
spec fn is_of_order(slip: Slip, plays: [Play]) -> Bool {
  slip.miscounts.size > 0 and miscounts.is_rebound_by(plays, slip.play, slip.miscounts[0].rebounder)
}

// The entry came within three lines of the missed play, or within 12 if it's the very same event.
pub spec fn is_near(slip: Slip) -> Bool {
  match slip.kind {
    :too_late(entry) => 0 <= entry.at - slip.play <= 12
    :mistyped(missed, entry) => missed != entry.event and 0 <= entry.at - slip.play <= 3
    else => false
  }
}

// How far one of her totals is from the true one.
spec fn gap(plays: [Play], entries: [Entry], cell: Cell) -> Int {
  total_of(entries.map(entry => entry.event), cell) - total_of(events_of(plays), cell)
}

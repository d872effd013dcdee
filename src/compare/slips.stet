// What a slip is, and the terms that the claims about slips use.
import ../event { Event }
import ../game { Play }
import ../roster { Player }
import ../scorebook { Entry }
import ../stats { Cell }

// A mistake of hers, and the play that it leads to.
pub data Slip {
  play: Size,
  kind: Kind,
  // The offensive rebounds that this put wrong, which may be in later plays.
  miscounts: List<Miscount> = [],
}

pub type Kind =
  // No entry stands for the play.
  | left_out(missed: Event)
  // She typed the play rightly, but too late for credit.
  | too_late(entry: Entry)
  // She typed something else for the play.
  | mistyped(missed: Event, entry: Entry)
  // She typed the play an extra time.
  | repeated(entry: Entry)
  // The entry stands for no play, so it leads to the line that was showing.
  | stray(entry: Entry)
  // The play is a rebound that's miscounted just because of the order of her log. There it follows
  // this shot, rebound or turnover, which makes it offensive or not.
  | out_of_order(follows: Event?, is_offensive: Bool)

// The event that went without credit.
pub fn Slip.missed(self) -> Event? {
  match @kind {
    :left_out(missed) | :mistyped(missed, _) => missed
    :too_late(entry) => entry.event
    :repeated(_) | :stray(_) | :out_of_order(_, _) => none
  }
}

// The entry that went without credit.
pub fn Slip.entry(self) -> Entry? {
  match @kind {
    :too_late(entry) | :mistyped(_, entry) | :repeated(entry) | :stray(entry) => entry
    :left_out(_) | :out_of_order(_, _) => none
  }
}

// How far this slip moves one of her totals from the true one.
pub fn Slip.effect(self, cell: Cell) -> Int {
  if cell.stat is :offensive_rebounds { return @miscounts.sum(each => each.effect(cell.player)) }
  cell.amount_if_any(@entry()?.event) - cell.amount_if_any(@missed())
}

// Where a rebound is among the plays, among her entries, or both.
pub type Source = missed(play: Size) | stray(index: Size) | linked(play: Size, index: Size)

// A rebound that's offensive in just one of her log and the game. It's extra if that's her log.
pub data Miscount { rebounder: Player, is_extra: Bool, source: Source }

// How far this moves a player's offensive rebounds from the true number.
pub fn Miscount.effect(self, player: Player) -> Int {
  if player != @rebounder { 0 } else if @is_extra { 1 } else { -1 }
}

pub spec fn is_fair(slip: Slip, plays: [Play], credits: [Size?]) -> Bool {
  slip.missed() is none
    or (slip.play < plays.size
      and plays[slip.play].event == slip.missed()
      and not credits.has(slip.play))
}

// The play had something to record, and no entry has credit for it.
pub spec fn is_owed(plays: [Play], credits: [Size?], play: Int) -> Bool {
  0 <= play < plays.size and plays[play].event is not none and not credits.has(play)
}

pub spec fn times_missed(slips: [Slip], play: Int) -> Int {
  slips.count(slip => slip.play == play and slip.missed() is not none)
}

pub spec fn plays_missed(slips: [Slip]) -> Int { slips.count(slip => slip.missed() is not none) }

pub spec fn plays_owed(plays: [Play], credits: [Size?]) -> Int {
  plays.count(play => play.event is not none) - credits.count(play => play is not none)
}

// Entries are counted, since her log may have several that are just the same.
pub spec fn times_blamed(slips: [Slip], entry: Entry) -> Int {
  slips.count(slip => slip.entry() == entry)
}

pub spec fn times_uncredited(entries: [Entry], credits: [Size?], entry: Entry) -> Int {
  range_list(0, entries.size).count(at => entries[at] == entry and credits[at] is none)
}

// A slip leads to a play of the game, and what its kind says of that play is so.
pub spec fn is_placed(slip: Slip, plays: [Play]) -> Bool {
  play = plays.get(slip.play) else return false
  match slip.kind {
    :left_out(_) => true
    :too_late(_) | :mistyped(_, _) => is_near(slip)
    :repeated(entry) => play.event == entry.event and 0 <= entry.at - slip.play <= 12
    :stray(entry) => play.event != entry.event and entry.at == slip.play
    :out_of_order(_, _) => is_of_order(slip, plays)
  }
}

// A slip of order leads to the rebound that's miscounted.
spec fn is_of_order(slip: Slip, plays: [Play]) -> Bool {
  slip.miscounts.size > 0 and is_rebound_by(plays, slip.play, slip.miscounts[0].rebounder)
}

pub spec fn is_rebound_by(plays: [Play], play: Int, player: Player) -> Bool {
  0 <= play < plays.size and plays[play].event == Event { player, action: :rebounds }
}

// The entry came within three lines of the missed play, or within 12 if it's the very same event.
pub spec fn is_near(slip: Slip) -> Bool {
  match slip.kind {
    :too_late(entry) => 0 <= entry.at - slip.play <= 12
    :mistyped(missed, entry) => missed != entry.event and 0 <= entry.at - slip.play <= 3
    else => false
  }
}

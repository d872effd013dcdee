// Decides which play each entry that has the right code stands for, even if it came too late for
// credit. Being late moves no total, so offensive rebounds are compared by this, and not by credit.
import ../game { Play }
import ../scorebook { Entry }
import ./credit { is_sound }
import ./lateness { grace }
import ./order
import ./slips { Slip, is_fair }

// For each entry, its play. These are just the credits, unless an entry came too late. Every entry
// that has credit has a link, and no play has two. Only `find` makes them, so credits can't be
// passed in their place.
pub type Links { pub readonly by_entry: List<Size?> }

pub fn Links.entry_of(self, play: Size) -> Size? { @by_entry.find(play) }

pub fn find(plays: [Play], entries: [Entry], credits: [Size?], slips: [Slip]) -> Links {
  proved require is_sound(plays, entries, credits)
  proved require every slip in slips { is_fair(slip, plays, credits) }
  claim are_links(plays, entries, result)

  // An entry that's too late for its own play may have credit for a like one that came since. So
  // her log is read without regard to credit.
  var links = copy credits
  for index, meant in order.readings_ignoring_credit(plays, entries) {
    entry = entries[index]
    if credits[index] is some(play) and meant.has(play) { continue }
    own = meant.first_where(play => {
      plays[play].event == entry.event
        and not links.has(play)
        and (entry.at - play > grace or credits.has(play))
    })

    if own is some(play) { links[index] = play }
  }

  // An entry that's out of order as well as too late is known only by its slip.
  late = slips.filter(slip => slip.kind is :too_late(_))
  for index, entry in entries {
    if links[index] is not none { continue }
    links[index] =
      late.first_where(slip => slip.entry() == entry and not links.has(slip.play))?.play
  }

  Links { by_entry: links }
}

pub spec fn are_links(plays: [Play], entries: [Entry], links: Links) -> Bool {
  links.by_entry.size == entries.size and every index in 0..entries.size {
    if links.by_entry[index] is some(play) {
      play < plays.size and plays[play].event == entries[index].event
    }
  }
}

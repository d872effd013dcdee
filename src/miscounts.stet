// Finds the offensive rebounds that only her log has, or only the game. Credit doesn't settle that,
// since whether a rebound is offensive depends on what comes before it.
import ./event { Event }
import ./game { Play, events_of }
import ./rebounds { own_misses_rebounded }
import ./roster { Player }
import ./scorebook { Entry }

// Where a rebound is among the plays, among her entries, or both.
pub type Source = missed(play: Size) | stray(index: Size) | credited(play: Size, index: Size)

// It's extra if it's offensive in her log, and otherwise it's offensive in the game.
pub data Miscount { rebounder: Player, is_extra: Bool, source: Source }

// How far this moves a player's offensive rebounds from the true number.
pub fn Miscount.effect(self, player: Player) -> Int {
  if player != @rebounder { 0 } else if @is_extra { 1 } else { -1 }
}

pub fn find(plays: [Play], entries: [Entry], credits: [Size?]) -> List<Miscount> {
  claim every player: Player {
    result.sum(miscount => miscount.effect(player))
      == own_misses_rebounded(entries.map(entry => entry.event), player)
        - own_misses_rebounded(events_of(plays), player)
  }

  events = entries.map(entry => entry.event)
  var owed = offensive_rebounders(plays), found = List<Miscount>()
  for index, event in events {
    if not rebounds.is_offensive(events[..index], event) { continue }
    source: Source = match credits[index] {
      some(play) if owed[play] == event.player => {
        owed[play] = none
        continue
      }
      some(play) => :credited(play, index)
      none => :stray(index)
    }

    found.push(Miscount { rebounder: event.player, is_extra: true, source })
  }

  for play, each in owed {
    rebounder = each else continue
    source: Source = if credits.find(play) is some(index) {
      :credited(play, index)
    } else {
      :missed(play)
    }

    found.push(Miscount { rebounder, is_extra: false, source })
  }

  found
}

// For each play, its player if it's an offensive rebound.
fn offensive_rebounders(plays: [Play]) -> List<Player?> {
  var rebounders = List<Player?>(), earlier = List<Event>()
  for play in plays {
    happened = play.event else {
      rebounders.push(none)
      continue
    }

    rebounders.push(if rebounds.is_offensive(earlier, happened) { happened.player } else { none })
    earlier.push(happened)
  }

  rebounders
}

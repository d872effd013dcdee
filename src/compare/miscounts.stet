// Finds the offensive rebounds that only her log has, or only the game. Credit doesn't settle that,
// since whether a rebound is offensive depends on what comes before it.
import ../event { Event }
import ../game { Play, events_of }
import ../rebounds { own_misses_rebounded }
import ../roster { Player }
import ../scorebook { Entry }
import ./links as linking { Links, are_links }
import ./slips { Miscount, Source, is_rebound_by }

pub fn find(plays: [Play], entries: [Entry], links: Links) -> List<Miscount> {
  proved require are_links(plays, entries, links)
  claim every miscount in result { is_at_rebound(miscount, plays) }
  claim every player: Player {
    result.sum(miscount => miscount.effect(player))
      == own_misses_rebounded(entries.map(entry => entry.event), player)
        - own_misses_rebounded(events_of(plays), player)
  }

  events = entries.map(entry => entry.event)
  var owed = offensive_rebounders(plays), found = List<Miscount>()
  for index, event in events {
    invariant are_rebounders(owed, plays)
    invariant every player: Player {
      found.sum(miscount => miscount.effect(player)) - owed.count(each => each == player)
        == own_misses_rebounded(events[..index], player)
          - own_misses_rebounded(events_of(plays), player)
    }

    if not rebounds.is_offensive(events[..index], event) { continue }
    source: Source = match links.by_entry[index] {
      some(play) if owed[play] == event.player => {
        owed[play] = none
        continue
      }
      some(play) => :linked(play, index)
      none => :stray(index)
    }

    found.push(Miscount { rebounder: event.player, is_extra: true, source })
  }

  spec extras = found
  for play, unmatched in owed {
    invariant every player: Player {
      found.sum(miscount => miscount.effect(player))
        == extras.sum(miscount => miscount.effect(player))
          - owed[..play].count(each => each == player)
    }

    rebounder = unmatched else continue
    source: Source = if links.entry_of(play) is some(index) {
      :linked(play, index)
    } else {
      :missed(play)
    }

    found.push(Miscount { rebounder, is_extra: false, source })
  }

  found
}

// For each play, its player if it's an offensive rebound.
fn offensive_rebounders(plays: [Play]) -> List<Player?> {
  claim are_rebounders(result, plays)
  claim every player: Player {
    result.count(each => each == player) == own_misses_rebounded(events_of(plays), player)
  }

  var rebounders = List<Player?>(), earlier = List<Event>()
  for at, play in plays {
    invariant earlier == events_of(plays[..at]) and are_rebounders(rebounders, plays[..at])

    happened = play.event else {
      rebounders.push(none)
      continue
    }

    rebounders.push(if rebounds.is_offensive(earlier, happened) { happened.player } else { none })
    earlier.push(happened)
  }

  rebounders
}

spec fn are_rebounders(players: [Player?], plays: [Play]) -> Bool {
  players.size == plays.size and every play in 0..plays.size {
    if players[play] is some(player) { is_rebound_by(plays, play, player) }
  }
}

pub spec fn is_at_rebound(miscount: Miscount, plays: [Play]) -> Bool {
  match miscount.source {
    :missed(play) | :linked(play, _) => is_rebound_by(plays, play, miscount.rebounder)
    :stray(_) => true
  }
}

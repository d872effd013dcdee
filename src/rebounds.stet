// Which miss a rebound belongs to, and so whether it's offensive. The same rules apply to her log
// and to the game's plays.
import ./event { Event }
import ./roster { Player }

// The latest of these decides whether there's a miss to rebound, and whose it is.
pub fn decides_miss(event: Event) -> Bool {
  event.action is :makes(_) | :misses(_) | :rebounds | :turns_over
}

// The miss that a rebound would have if it came after these events.
pub fn loose_miss(events: [Event]) -> Event? {
  last = try events.last_where(event => decides_miss(event))
  if last.action is :misses(_) { last } else { none }
}

pub fn is_offensive(earlier: [Event], event: Event) -> Bool {
  claim result == rebounds_own_miss(earlier, event)

  event.action is :rebounds and loose_miss(earlier)?.player.team == event.player.team
}

pub fn count_offensive(events: [Event], player: Player) -> Size {
  claim result == own_misses_rebounded(events, player)

  var count = 0
  for at, event in events {
    if event.player == player and is_offensive(events[..at], event) { count += 1 }
  }

  count
}

// The rebounder's team missed, and there has been no shot, rebound or turnover since.
pub spec fn rebounds_own_miss(earlier: [Event], event: Event) -> Bool {
  event.action is :rebounds and any at in 0..earlier.size {
    earlier[at].action is :misses(_)
      and earlier[at].player.team == event.player.team
      and every later in at + 1..earlier.size {
        earlier[later].action is not :makes(_) | :misses(_) | :rebounds | :turns_over
      }
  }
}

pub spec fn own_misses_rebounded(events: [Event], player: Player) -> Int {
  claim 0 <= result <= events.count(event => event.player == player and event.action is :rebounds)

  last = events.last() else return 0
  earlier = events[..events.size - 1]
  own_misses_rebounded(earlier, player)
    + if last.player == player and rebounds_own_miss(earlier, last) { 1 } else { 0 }
}

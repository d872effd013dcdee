// What a run of events implies about the court, and which events that rules out. This module never
// sees the true game, so a warning can't give it away.
import ./event { Event, is_basic }
import ./rebounds
import ./roster { Player, Roster }
import ./scorebook { Scorebook }

pub const foul_limit = 5

pub type Warning =
  | on_bench(Player)
  | fouled_out(Player)
  | already_on(Player)
  | no_miss_to_rebound
  | no_foul_for_free_throw
  | no_basket_for_assist
  | no_miss_for_block
  | no_turnover_for_steal

pub fn Warning.message(self, teams: Roster) -> Text {
  match self {
    :on_bench(player) => "you have {teams.mention(player)} on the bench"
    :fouled_out(player) => "you have {teams.mention(player)} fouled out"
    :already_on(player) => "you have {teams.mention(player)} on court already"
    :no_miss_to_rebound => "you have no missed shot to rebound"
    :no_foul_for_free_throw => "you have no foul for this free throw"
    :no_basket_for_assist => "you have no teammate's basket for this assist"
    :no_miss_for_block => "you have no opponent's miss for this block"
    :no_turnover_for_steal => "you have no opponent's turnover for this steal"
  }
}

// The last substitution that names a player decides, even if it drew a warning itself. That way a
// substitution that was missed stops causing warnings at the player's next one.
pub fn is_on_court(events: [Event], player: Player) -> Bool {
  claim result == not is_benched(events, player)

  last = events.last_where(event => event.action is :leaves(_) and event.involves(player))
    else return player.is_starter()
  last.substitute() == player
}

pub fn fouls(events: [Event], player: Player) -> Int {
  events.count(event => event == Event { player, action: :fouls })
}

pub fn has_fouled_out(events: [Event], player: Player) -> Bool {
  fouls(events, player) >= foul_limit
}

fn can_be_rebounded(events: [Event]) -> Bool {
  claim result == has_loose_miss(events)

  rebounds.loose_miss(events) is not none
}

// The latest event, passing over substitutions.
fn last_play(events: [Event]) -> Event? {
  events.last_where(event => event.action is not :leaves(_))
}

fn can_take_free_throw(events: [Event], shooter: Player) -> Bool {
  claim result == is_at_foul_line(events, shooter)

  last = last_play(events) else return false
  if last.action is :fouls { return last.player.team != shooter.team }
  last.is_free_throw() and last.player == shooter
}

fn can_assist(events: [Event], player: Player) -> Bool {
  claim result == has_basket_to_assist(events, player)

  last = last_play(events) else return false
  last.action is :makes(:two | :three) and last.player.team == player.team and last.player != player
}

fn can_block(events: [Event], player: Player) -> Bool {
  claim result == has_miss_to_block(events, player)

  last = last_play(events) else return false
  last.action is :misses(:two | :three) and last.player.team != player.team
}

fn can_steal(events: [Event], player: Player) -> Bool {
  claim result == has_turnover_to_steal(events, player)

  last = last_play(events) else return false
  last.action is :turns_over and last.player.team != player.team
}

// Says why `event` can't follow `earlier`, if it can't.
pub fn check(earlier: [Event], event: Event) -> Warning? {
  claim (result is none) == is_possible(earlier, event)
  claim if result is some(reason) { is_true_of(reason, earlier, event) }

  player = event.player
  if not is_on_court(earlier, player) { return :on_bench(player) }

  if event.substitute() is some(substitute) {
    if is_on_court(earlier, substitute) { return :already_on(substitute) }
    return if has_fouled_out(earlier, substitute) { :fouled_out(substitute) } else { none }
  }

  if has_fouled_out(earlier, player) { return :fouled_out(player) }
  if event.action is :rebounds and not can_be_rebounded(earlier) { return :no_miss_to_rebound }
  if event.is_free_throw() and not can_take_free_throw(earlier, player) {
    return :no_foul_for_free_throw
  }

  if event.action is :assists and not can_assist(earlier, player) { return :no_basket_for_assist }
  if event.action is :blocks and not can_block(earlier, player) { return :no_miss_for_block }
  if event.action is :steals and not can_steal(earlier, player) { return :no_turnover_for_steal }
  none
}

// The warning for one entry, given those before it as they now stand.
pub fn warning(book: Scorebook, index: Size) -> Warning? uses nothing {
  require index < book.entries.size
  claim if is_benched(book.events()[..index], book.entries[index].event.player) {
    result == :on_bench(book.entries[index].event.player)
  }

  claim if result is some(:on_bench(player)) { is_benched(book.events()[..index], player) }

  // Every impossible entry is pointed out and no other, and what she's told is true of her log.
  claim (result is none) == is_possible(book.events()[..index], book.entries[index].event)
  claim if result is some(reason) {
    is_true_of(reason, book.events()[..index], book.entries[index].event)
  }

  events = book.events()
  check(events[..index], events[index])
}

pub fn count_warnings(events: [Event]) -> Size {
  claim result == count_impossible(events)

  var count = 0
  for at, event in events {
    if check(events[..at], event) is not none { count += 1 }
  }

  count
}

// Only a player on court can act, and after five fouls can only go off. A substitute comes from the
// bench with fewer than five, a rebound needs a miss, and a free throw needs a foul. An assist, a
// block and a steal each need the play that they belong to.
pub spec fn is_possible(earlier: [Event], event: Event) -> Bool {
  player = event.player
  not is_benched(earlier, player) and match event.action {
    :leaves(seat) => may_come_on(earlier, Player { team: player.team, seat })
    :rebounds => not has_five_fouls(earlier, player) and has_loose_miss(earlier)
    :makes(:free_throw) | :misses(:free_throw) =>
      not has_five_fouls(earlier, player) and is_at_foul_line(earlier, player)
    :assists => not has_five_fouls(earlier, player) and has_basket_to_assist(earlier, player)
    :blocks => not has_five_fouls(earlier, player) and has_miss_to_block(earlier, player)
    :steals => not has_five_fouls(earlier, player) and has_turnover_to_steal(earlier, player)
    :makes(_) | :misses(_) | :fouls | :turns_over => not has_five_fouls(earlier, player)
  }
}

pub spec fn are_possible(events: [Event]) -> Bool {
  every at in 0..events.size { is_possible(events[..at], events[at]) }
}

pub spec fn count_impossible(events: [Event]) -> Int {
  claim result >= 0 and (result == 0) == are_possible(events)

  range_list(0, events.size).count(at => not is_possible(events[..at], events[at]))
}

spec fn is_true_of(reason: Warning, earlier: [Event], event: Event) -> Bool {
  match reason {
    :on_bench(player) => player == event.player and is_benched(earlier, player)
    :fouled_out(player) =>
      player == (event.substitute() else event.player) and has_five_fouls(earlier, player)
    :already_on(player) => player == event.substitute() and not is_benched(earlier, player)
    :no_miss_to_rebound => event.action is :rebounds and not has_loose_miss(earlier)
    :no_foul_for_free_throw => event.action is :makes(:free_throw) | :misses(:free_throw)
      and not is_at_foul_line(earlier, event.player)
      and not has_five_fouls(earlier, event.player)
    :no_basket_for_assist => event.action is :assists
      and not has_basket_to_assist(earlier, event.player)
      and not has_five_fouls(earlier, event.player)
    :no_miss_for_block => event.action is :blocks
      and not has_miss_to_block(earlier, event.player)
      and not has_five_fouls(earlier, event.player)
    :no_turnover_for_steal => event.action is :steals
      and not has_turnover_to_steal(earlier, event.player)
      and not has_five_fouls(earlier, event.player)
  }
}

pub spec fn may_come_on(events: [Event], player: Player) -> Bool {
  is_benched(events, player) and not has_five_fouls(events, player)
}

pub spec fn has_five_fouls(events: [Event], player: Player) -> Bool {
  events.count(event => event.player == player and event.action is :fouls) >= 5
}

// A shot was missed, and nobody has rebounded, scored or turned the ball over since.
pub spec fn has_loose_miss(events: [Event]) -> Bool {
  any at in 0..events.size {
    events[at].action is :misses(_) and every later in at..events.size {
      events[later].action is not :makes(_) | :rebounds | :turns_over
    }
  }
}

// The other team fouled, or this player took a free throw, with only substitutions since.
pub spec fn is_at_foul_line(events: [Event], shooter: Player) -> Bool {
  any at in 0..events.size {
    leads_to_free_throw(events[at], shooter) and has_only_substitutions_after(events, at)
  }
}

spec fn leads_to_free_throw(event: Event, shooter: Player) -> Bool {
  match event.action {
    :fouls => event.player.team != shooter.team
    :makes(:free_throw) | :misses(:free_throw) => event.player == shooter
    else => false
  }
}

// A teammate made a two or a three, with only substitutions since.
pub spec fn has_basket_to_assist(events: [Event], player: Player) -> Bool {
  any at in 0..events.size {
    events[at].action is :makes(shot)
      and shot.points > 1
      and events[at].player.team == player.team
      and events[at].player.seat != player.seat
      and has_only_substitutions_after(events, at)
  }
}

// An opponent missed a two or a three, with only substitutions since.
pub spec fn has_miss_to_block(events: [Event], player: Player) -> Bool {
  any at in 0..events.size {
    events[at].action is :misses(shot)
      and shot.points > 1
      and events[at].player.team == player.team.opponent()
      and has_only_substitutions_after(events, at)
  }
}

// An opponent turned the ball over, with only substitutions since.
pub spec fn has_turnover_to_steal(events: [Event], player: Player) -> Bool {
  any at in 0..events.size {
    events[at].action is :turns_over
      and events[at].player.team == player.team.opponent()
      and has_only_substitutions_after(events, at)
  }
}

spec fn has_only_substitutions_after(events: [Event], at: Int) -> Bool {
  every later in at + 1..events.size { events[later].action is :leaves(_) }
}

// A player is on the bench if they didn't start, or went off, and haven't come on since.
pub spec fn is_benched(events: [Event], player: Player) -> Bool {
  (player.seat >= 5 and stays_off(events, player, 0)) or any at in 0..events.size {
    events[at].player == player
      and events[at].action is :leaves(_)
      and stays_off(events, player, at)
  }
}

spec fn stays_off(events: [Event], player: Player, from: Int) -> Bool {
  every at in 0..events.size {
    if at >= from and events[at].player.team == player.team {
      events[at].action != :leaves(player.seat)
    }
  }
}

// What one more event does to the court.
pub spec fn follows(earlier: [Event], event: Event, events: [Event]) -> Bool {
  is_loose = event.action is :misses(_)
    or (has_loose_miss(earlier) and event.action is not :makes(_) | :rebounds | :turns_over)
  has_loose_miss(events) == is_loose and every player: Player {
    goes_off = event.player == player and event.action is :leaves(_)
    comes_on = event.player.team == player.team and event.action == :leaves(player.seat)
    has_fouled = event.player == player and event.action is :fouls
    stays_at_line = event.action is :leaves(_) and is_at_foul_line(earlier, player)
    is_benched(events, player) == (not comes_on and (goes_off or is_benched(earlier, player)))
      and (has_fouled or has_five_fouls(events, player) == has_five_fouls(earlier, player))
      and is_at_foul_line(events, player) == (leads_to_free_throw(event, player) or stays_at_line)
  }
}

pub proof fn one_more(events: [Event], event: Event) {
  claim follows(events, event, events + [event])
  claim if are_possible(events) and is_possible(events, event) { are_possible(events + [event]) }
}

pub spec fn basic_part(events: [Event]) -> [Event] { events.filter(each => is_basic(each)) }

// Leaving out what only the full book has never makes an event impossible.
pub proof fn basic_part_is_possible(events: [Event]) {
  claim if are_possible(events) { are_possible(basic_part(events)) }
  claim if has_loose_miss(events) { has_loose_miss(basic_part(events)) }
  claim every player: Player {
    is_benched(basic_part(events), player) == is_benched(events, player)
      and has_five_fouls(basic_part(events), player) == has_five_fouls(events, player)
      and (is_at_foul_line(basic_part(events), player) or not is_at_foul_line(events, player))
  }

  last = events.last() else return
  earlier = events[..events.size - 1]
  basic_part_is_possible(earlier)
  one_more(earlier, last)
  one_more(basic_part(earlier), last)
}

// The things that a scorer records.
import ./roster { Player, Roster }

pub table Shot | points: Int | noun: Str {
  free_throw   | 1           | "a free throw"
  two          | 2           | "a two"
  three        | 3           | "a three"
}

// `leaves` is a substitution, and holds the teammate who comes on.
pub type Action =
  | makes(Shot)
  | misses(Shot)
  | rebounds
  | fouls
  | leaves(roster.Seat)
  | assists
  | blocks
  | turns_over
  | steals

// Only the full book has assists, blocks, turnovers and steals.
pub type BookKind = basic | full

pub data Event { player: Player, action: Action }

// The player who comes on, if this is a substitution.
pub fn Event.substitute(self) -> Player? {
  if @action is :leaves(seat) { Player { team: @player.team, seat } } else { none }
}

pub fn Event.is_free_throw(self) -> Bool { @action is :makes(:free_throw) | :misses(:free_throw) }

// Whether the basic book records this too.
pub spec fn is_basic(event: Event) -> Bool {
  event.action is not :assists | :blocks | :turns_over | :steals
}

pub fn Event.involves(self, player: Player) -> Bool { @player == player or @substitute() == player }

pub fn Event.describe(self, teams: Roster) -> Text {
  who = teams.mention(@player)
  match @action {
    :makes(shot) => "{who} makes {shot.noun}"
    :misses(shot) => "{who} misses {shot.noun}"
    :rebounds => "{who} rebounds"
    :fouls => "{who} fouls"
    :leaves(seat) => "{who} goes off for {teams.mention(Player { team: @player.team, seat })}"
    :assists => "{who} assists"
    :blocks => "{who} blocks a shot"
    :turns_over => "{who} turns the ball over"
    :steals => "{who} steals the ball"
  }
}

pub type Likeness = identical | close | related | unrelated

pub fn likeness(a: Event, b: Event) -> Likeness {
  if a == b { return :identical }
  are_shots = a.action is :makes(_) | :misses(_) and b.action is :makes(_) | :misses(_)
  are_substitutions = a.action is :leaves(_) and b.action is :leaves(_)
  if a.player == b.player and are_shots { return :close }
  if a.player.team == b.player.team and (a.action == b.action or are_substitutions) {
    return :close
  }

  if a.player == b.player or a.action == b.action or are_substitutions {
    :related
  } else {
    :unrelated
  }
}

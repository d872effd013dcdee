// The compact codes that the scorer types: a team, a shirt number and an action, as in h12+2.
import ./event { Action, BookKind, Event, Shot }
import ./roster { Player, Roster, Team }

// Why a text isn't a code. Most are worded as what to type next, so they also serve as prompts.
pub type Problem =
  | needs_team
  | needs_number
  | needs_action(Player)
  | needs_points
  | needs_substitute
  | nobody_wears(Team, Text)

pub fn Problem.message(self, teams: Roster, kind: BookKind) -> Text {
  match self {
    :needs_team => "start with h for home or v for visitor"
    :needs_number if kind is :full => "type the shirt number, then + - r f s a b t or st"
    :needs_number => "type the shirt number, then + - r f or s"
    :needs_action(player) if kind is :full =>
      "{teams.mention(player)} needs one of + - r f s a b t st"
    :needs_action(player) => "{teams.mention(player)} needs one of + - r f s"
    :needs_points => "end with the shot's points: 1, 2 or 3"
    :needs_substitute if kind is :full => "end with the number coming on, or t for a steal"
    :needs_substitute => "end with the number of the player coming on"
    :nobody_wears(team, number) => "the {team.title} have no number {number}"
  }
}

pub fn write(teams: Roster, event: Event) -> Text {
  team = event.player.team
  action = match event.action {
    :makes(shot) => "+{shot.points}"
    :misses(shot) => "-{shot.points}"
    :rebounds => "r"
    :fouls => "f"
    :leaves(seat) => "s{teams.member(Player { team, seat }).number}"
    :assists => "a"
    :blocks => "b"
    :turns_over => "t"
    :steals => "st"
  }

  "{team.letter}{teams.member(event.player).number}{action}"
}

const digits = ascii_set("0123456789")

pub fn parse(teams: Roster, kind: BookKind, text: Str) -> Event {
  first = text.get(0) else fail Problem.needs_team
  team = Team.all.first_where(each => each.letter == Char(first)) else fail Problem.needs_team

  // A number with nothing after it may be only half typed, so it isn't looked up yet.
  end = text.bytes.skip(1, digits)
  if end == 1 or end == text.size { fail Problem.needs_number }
  player = wearer(teams, team, text[1..end])
  Event { player, action: parse_action(teams, kind, player, text[end..]) }
}

fn parse_action(teams: Roster, kind: BookKind, player: Player, text: Str) -> Action {
  if kind is :full {
    if text == "a" { return :assists }
    if text == "b" { return :blocks }
    if text == "t" { return :turns_over }
    if text == "st" { return :steals }
  }

  if text == "r" { return :rebounds }
  if text == "f" { return :fouls }
  if text.strip_prefix("+") is some(points) { return :makes(parse_shot(points)) }
  if text.strip_prefix("-") is some(points) { return :misses(parse_shot(points)) }

  number = text.strip_prefix("s") else fail Problem.needs_action(player)
  if number.is_empty() or not number.bytes.all(byte => byte.is_digit()) {
    fail Problem.needs_substitute
  }

  :leaves(wearer(teams, player.team, number).seat)
}

fn parse_shot(points: Str) -> Shot {
  Shot.all.first_where(shot => "{shot.points}" == points) else fail Problem.needs_points
}

fn wearer(teams: Roster, team: Team, number: Str) -> Player {
  team.players().first_where(player => "{teams.member(player).number}" == number)
    else fail Problem.nobody_wears(team, number)
}

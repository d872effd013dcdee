// The two teams, and who plays for them.
import random

pub const squad_size = 8
pub const lineup_size = 5

pub table Team | letter: Char | title: Str | side: Str {
  home         | 'h'          | "Otters"   | "home"
  visitors     | 'v'          | "Falcons"  | "visitor"
}

pub fn Team.opponent(self) -> Team {
  if self is :home { :visitors } else { :home }
}

// A place on a team's roster. The first five start the game.
pub type Seat = Int where 0 <= it < squad_size

// A player is a place on the roster and not a shirt number, so there's no way to name a stranger.
pub data Player { team: Team, seat: Seat }

pub fn Player.is_starter(self) -> Bool { @seat < lineup_size }

pub fn Team.players(self) -> List<Player> {
  var players = List<Player>()
  for seat in 0..squad_size { players.push(Player { team: self, seat }) }
  players
}

pub data Member { number: Int, name: Text }

pub data Roster { members: Map<Player, Member> }

const surnames: List<Text> = [
  "Abbott", "Baptiste", "Chen", "Delgado", "Eriksen", "Farah", "Gallo", "Haddad", "Ito", "Jensen",
  "Kowalski", "Lindgren", "Mbeki", "Novak", "Okafor", "Patel", "Quinn", "Reyes", "Silva", "Tanaka",
  "Ueda", "Varga", "Walsh", "Xiong", "Yilmaz", "Zhou",
]

// School shirts use only the digits that a referee can show on one hand.
const shirt_numbers: List<Int> = [
  1, 2, 3, 4, 5, 10, 11, 12, 13, 14, 15, 20, 21, 22, 23, 24, 25, 30, 31, 32, 33, 34, 35, 40, 41, 42,
  43, 44, 45, 50, 51, 52, 53, 54, 55,
]

pub fn Roster.invent(edit rng: random.Rng) -> Roster {
  names = rng.sample(surnames, 2 * squad_size)
  var members = Map<Player, Member>()
  for team in Team.all {
    numbers = rng.sample(shirt_numbers, squad_size)
    for player in team.players() {
      members[player] = Member { number: numbers[player.seat], name: names[members.size] }
    }
  }

  Roster { members }
}

pub fn Roster.member(self, player: Player) -> read Member {
  @members.get(player) else panic("every seat is filled")
}

// The team in the order that a box score lists it.
pub fn Roster.by_number(self, team: Team) -> List<Player> {
  team.players().sorted_by(player => @member(player).number)
}

// As in "Okafor (home 12)".
pub fn Roster.mention(self, player: Player) -> Text {
  member = @member(player)
  "{member.name} ({player.team.side} {member.number})"
}

test "no two players share a name, and no two teammates share a number" (seed: u32) {
  var rng = random.new(seed)
  roster = Roster.invent(edit rng)
  expect Set.of(roster.members.map((_, member) => member.name)).size == 16
  expect Set.of(roster.members.map((player, member) => (player.team, member.number))).size == 16
}

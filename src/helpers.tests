// What the tests of several modules share.
import random
import ./roster { Member, Player, Roster, Seat, Team }

pub fn home(seat: Seat) -> Player { Player { team: :home, seat } }
pub fn visitor(seat: Seat) -> Player { Player { team: :visitors, seat } }

pub fn teams_for(seed: u32) -> Roster {
  var rng = random.new(seed)
  Roster.invent(edit rng)
}

// On both teams, numbers 10 to 14 start, and 15 to 17 are on the bench.
pub fn sample_teams() -> Roster {
  var members = Map<Player, Member>()
  for team in Team.all {
    for player in team.players() {
      members[player] = Member { number: 10 + player.seat, name: "Player{members.size}" }
    }
  }

  Roster { members }
}

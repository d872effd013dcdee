// What the tests of several modules share.
import random
import ./code
import ./event { Event }
import ./roster { Member, Player, Roster, Seat, Team }
import ./scorebook { Entry, Scorebook }

pub fn home(seat: Seat) -> Player { Player { team: :home, seat } }
pub fn visitor(seat: Seat) -> Player { Player { team: :visitors, seat } }

pub fn teams_for(seed: u32) -> Roster {
  var rng = random.new(seed)
  Roster.invent(edit rng)
}

// On both teams, numbers 10 to 14 start, and 15 to 17 are on the bench.
pub fn sample_teams() -> Roster {
  var members = Map<Player, Member>()
  for team in Team.all {
    for player in team.players() {
      members[player] = Member { number: 10 + player.seat, name: "Player{members.size}" }
    }
  }

  Roster { members }
}

pub fn coded(text: Str) -> Event {
  code.parse(sample_teams(), text) catch _ { panic("a bad code") }
}

// Each word is a code and its time, as in "h10+2@0 v11r@3".
pub fn book_of(words: Str) -> Scorebook {
  var book = Scorebook.new()
  for word in words.words() {
    (text, at) = word.cut('@')
    _ = book.add(Entry {
      event: coded(text),
      at: Size((at else "0").to_int() else panic("a bad time")),
    })
  }

  book
}

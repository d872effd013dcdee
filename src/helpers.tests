// What the tests of several modules share.
import random
import ./code
import ./event { BookKind, Event }
import ./game { Game, Line, Play }
import ./review { Review }
import ./roster { Member, Player, Roster, Seat, Team }
import ./scorebook { Entry, Scorebook }

pub fn home(seat: Seat) -> Player { Player { team: :home, seat } }
pub fn visitor(seat: Seat) -> Player { Player { team: :visitors, seat } }

pub fn teams_for(seed: u32) -> Roster {
  var rng = random.new(seed)
  Roster.invent(edit rng)
}

// On both teams, numbers 10 to 14 start, and 15 to 17 are on the bench.
pub fn sample_teams() -> Roster {
  var members = Map<Player, Member>()
  for team in Team.all {
    for player in team.players() {
      members[player] = Member { number: 10 + player.seat, name: "Player{members.size}" }
    }
  }

  Roster { members }
}

pub fn coded(text: Str) -> Event {
  code.parse(sample_teams(), :full, text) catch _ { panic("a bad code") }
}

// Each word is a code and its time, as in "h10+2@0 v11r@3".
pub fn book_of(words: Str) -> Scorebook {
  var book = Scorebook.new()
  for word in words.words() {
    (text, at) = word.cut('@')
    _ = book.add(Entry {
      event: coded(text),
      at: Size((at else "0").to_int() else panic("a bad time")),
    })
  }

  book
}

// Each word is a play's code, or "." for a line with nothing to record.
pub fn plays_of(words: Str) -> List<Play> {
  words.words().map(word => Play {
    line: Line { quarter: 1, seconds_left: 1, sentence: word },
    event: if word == "." { none } else { coded(word) },
  })
}

// For generated games and logs. There are few of these, so that entries compete for plays.
pub table Sample | code: Str {
  basket         | "h10+2"
  three          | "h10+3"
  teammate       | "h11+2"
  foul           | "v10f"
}

pub type Time = Int where 0 <= it < 10

pub fn sample_plays(samples: [Sample?; 10]) -> List<Play> {
  plays_of(samples.map(sample => Text(sample?.code else ".")).join(" "))
}

pub fn sample_book(typed: [(Sample, Time)]) -> Scorebook {
  book_of(typed.map(((sample, at)) => "{sample.code}@{at}").join(" "))
}

// Each text is a quarter's plays, and gets a buzzer at its end.
pub fn game_of(quarters: [Str], book_kind: BookKind = :basic) -> Game {
  var plays = List<Play>()
  for index, words in quarters {
    for play in plays_of("{words} .") {
      plays.push(Play { ..play, line: Line { ..play.line, quarter: index + 1 } })
    }
  }

  Game { number: 0, book_kind, teams: sample_teams(), plays }
}

// Counts a player's offensive rebounds as she would by hand, sharing no code with the program.
pub fn offensive_by_hand(events: [Event], player: Player) -> Int {
  var count = 0, missed_by: Team? = none
  for event in events {
    if event == Event { player, action: :rebounds } and missed_by == player.team { count += 1 }
    match event.action {
      :misses(_) => missed_by = event.player.team
      :makes(_) | :rebounds | :turns_over => missed_by = none
      :fouls | :leaves(_) | :assists | :blocks | :steals => {}
    }
  }

  count
}

// Each difference as its seat and statistic, both totals, and the plays that it leads to.
pub fn differences_for(game: Str, typed: Str) -> List<Text> {
  Review.new(plays_of(game), book_of(typed)).differences.map(each => {
    plays = each.causes.map(slip => slip.play)
    "{each.cell.player.seat} {each.cell.stat.name} {each.hers}/{each.actual} {plays}"
  })
}

// Just those of offensive rebounds, as in "0 0/1 [1], 2 1/0 [1]".
pub fn offensive_differences(game: Str, typed: Str) -> Text {
  differences_for(game, typed)
    .filter(each => each.contains("offensive"))
    .join(", ")
    .replace(" offensive_rebounds", "")
}

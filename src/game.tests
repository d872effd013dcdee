import codec
import sha256
import ./code
import ./listener

// Referees the game with a lineup of its own, and calls nothing that the warnings use.
test "an invented game keeps the rules of basketball" (number: u32) {
  game = Game.invent(number, 4, each(BookKind.all))
  var playing =
    Set.of((Team.home.players() + Team.visitors.players()).filter(each => each.seat < 5))
  var fouls = Map<Player, Int>(), points = [0, 0], previous: Action = :rebounds
  for event in game.plays.filter_map(play => play.event) {
    player = event.player
    expect playing.has(player)
    expect (fouls.get(player) else 0) < 5 or event.action is :leaves(_)
    expect event.action is :rebounds | :blocks or previous is not :misses(:two | :three) | :blocks
    expect game.book_kind is :full or event.action is not :assists | :blocks | :turns_over | :steals
    match event.action {
      :makes(shot) => points[Int(player.team)] += shot.points
      :misses(_) | :turns_over => {}
      :rebounds => expect previous is :misses(_) | :blocks
      :fouls => fouls.increment(player)
      :leaves(seat) => {
        substitute = Player { team: player.team, seat }
        expect not playing.has(substitute) and (fouls.get(substitute) else 0) < 5
        _ = playing.swap_remove(player)
        playing.add(substitute)
      }
      :assists => expect previous is :makes(:two | :three)
      :blocks => expect previous is :misses(:two)
      :steals => expect previous is :turns_over
    }

    previous = event.action
  }

  expect points[0] != points[1]
  expect game.plays[game.plays.size - 1].line.sentence.ends_with(
    "Otters {points[0]}, Falcons {points[1]}."
  )
}

test "the true events draw no warning" (number: u32) {
  events = Game.invent(number, 4, each(BookKind.all)).plays.filter_map(play => play.event)
  for at, event in events { expect court.check(events[..at], event) is none }
}

test "a sentence names its players, and fits on one row" (number: u32) {
  game = Game.invent(number, 4, each(BookKind.all))
  for play in game.plays {
    expect play.line.sentence.size <= 66
    event = play.event else continue
    expect play.line.sentence.contains(game.teams.mention(event.player))
    if event.substitute() is some(other) {
      expect play.line.sentence.contains(game.teams.mention(other))
    }
  }
}

test "a sentence says just what its play has to record" (number: u32) {
  game = Game.invent(number, 4, each(BookKind.all))
  for play in game.plays {
    expect listener.code_for(play.line.sentence)
      == play.event.map(event => code.write(game.teams, event))
  }
}

test "each buzzer announces the baskets that she has heard" (number: u32) {
  var points = [0, 0]
  for play in Game.invent(number, 4).plays {
    if listener.code_for(play.line.sentence) is some(heard)
        and heard.cut('+').1?.to_int() is some(worth) {
      points[if heard.starts_with("h") { 0 } else { 1 }] += worth
    }

    if play.line.seconds_left == 0 {
      expect play.line.sentence.ends_with("Otters {points[0]}, Falcons {points[1]}.")
    }
  }
}

test "free throws follow an opponent's foul, as a pair or after a basket" (number: u32) {
  plays = Game.invent(number, 4).plays.filter(play => play.event?.action is not some(:leaves(_)))
  for at, play in plays {
    if not play.line.sentence.contains("free throw") { continue }
    shooter = play.event?.player else panic("nobody took it")
    if play.line.sentence.contains("second") {
      expect plays[at - 1].line.sentence.contains("first free throw")
        and plays[at - 1].event?.player == shooter
      continue
    }

    expect plays[at - 1].event is some(foul)
      and foul.action is :fouls
      and foul.player.team != shooter.team
    if play.line.sentence.contains("extra") {
      expect plays[at - 2].event == Event { player: shooter, action: :makes(:two) }
    } else {
      expect plays[at + 1].line.sentence.contains("second free throw")
    }
  }
}

test "only the team that has the ball shoots it or loses it" (number: u32) {
  var offense: Team = :home
  for play in Game.invent(number, 4).plays {
    if Team.all.first_where(team => play.line.sentence.starts_with("The {team.title} "))
        is some(named) {
      is_start = play.line.seconds_left == 8 * 60
      expect is_start or named == offense
      offense = if is_start { named } else { named.opponent() }
    }

    event = play.event else continue
    if event.action is :makes(:two | :three) | :misses(:two | :three) {
      expect event.player.team == offense
    }

    if event.action is :makes(_) { offense = event.player.team.opponent() }
    if event.action is :rebounds { offense = event.player.team }
  }
}

test "the game clock runs down from eight minutes in each quarter" (number: u32) {
  for quarter in Game.invent(number, 4).plays.chunks_by(play => play.line.quarter) {
    expect quarter[0].line.time() == "Q{quarter[0].line.quarter} 8:00"
    expect quarter.map(play => play.line.seconds_left).reversed().is_sorted()
  }
}

test "each quarter ends at a buzzer, with nothing to record" (number: u32, quarters: Quarter) {
  game = Game.invent(number, quarters, each(BookKind.all))
  var buzzers = 0
  for at, play in game.plays {
    expect game.ends_quarter(at) == (play.line.seconds_left == 0)
    if game.ends_quarter(at) {
      buzzers += 1
      expect play.event is none and play.line.quarter == buzzers
    }
  }

  expect buzzers == quarters
}

test "a number always gives the same game" {
  expect Game.invent(7, 4) == Game.invent(7, 4)
  expect Game.invent(7, 4).plays != Game.invent(8, 4).plays
}

// The digest was taken before there was a full book.
test "games 0 to 99 keep their times and their words" {
  var told = ""
  for number in 0..100 {
    for quarters in 1..=4 {
      for play in Game.invent(u32(number), quarters).plays {
        told.add("{play.line.time()} {play.line.sentence}\n")
      }
    }
  }

  expect codec.hex(sha256.sha256(told))
    == "9a54521e33181f1ae0d6c3ab5bb83115bc7a766965e788fde33b21140a9bd465"
}

test "a number gives the same teams at any length" (number: u32, quarters: Quarter) {
  game = Game.invent(number, quarters)
  expect game == Game.invent(number, quarters) and game.teams == Game.invent(number, 4).teams
}

test "a short game needn't be the start of the long one, since a level game is played again" {
  number: u32 = each(4, 17, 47, 48, 53)
  short = Game.invent(number, 1).plays
  expect short != Game.invent(number, 4).plays[..short.size]
}

test "some games have a player foul out, but not most" {
  var games = 0
  for number in 0..40 {
    events = Game.invent(u32(number), 4).plays.filter_map(play => play.event)
    if events.any(event => court.has_fouled_out(events, event.player)) { games += 1 }
  }

  expect 4 <= games <= 20
}

fn Play.is_extra(self) -> Bool { @event?.action is some(:assists | :blocks | :steals) }

test "the full game is the basic one, with more lines and a player for each turnover" (
  number: u32,
  quarters: Quarter,
) {
  (basic, full) = (Game.invent(number, quarters, :basic), Game.invent(number, quarters, :full))
  kept = full.plays.filter(play => not play.is_extra())
  expect full.teams == basic.teams and kept.size == basic.plays.size
  for at, play in basic.plays {
    if kept[at].event is some(event) and event.action is :turns_over {
      expect play.event is none and play.line.time() == kept[at].line.time()
      expect play.line.sentence.starts_with("The {event.player.team.title} ")
    } else {
      expect play == kept[at]
      expect play.event is not none or play.line.seconds_left is 0 | 480
    }
  }
}

test "the full game 7 has the basic game's 27 lines, besides its assists and blocks" {
  kept = Game.invent(7, 1, :full).plays
    .filter(play => play.event?.action is not some(:assists | :blocks))
  expect kept == Game.invent(7, 1).plays and kept.size == 27
  expect kept[26].line.sentence.ends_with("Otters 4, Falcons 8.")
}

test "game 19 has a turnover that's stolen, and one that a substitution follows" {
  told = Game.invent(19, 1, :full).plays.map(play => "{play.line.time()} {play.line.sentence}")
  expect told[15] == "Q1 3:55 Abbott (home 3) is trapped, and turns the ball over."
  expect told[16] == "Q1 3:55 Tanaka (visitor 43) comes away with the steal."
  expect told.last_items(3) == [
    "Q1 0:01 Baptiste (home 31) loses the ball on a three-second call.",
    "Q1 0:01 Novak (home 4) goes off for Silva (home 35).",
    "Q1 0:00 The buzzer ends the first quarter: Otters 2, Falcons 7.",
  ]
}

test "an assist is by a teammate, and a block or a steal by an opponent, at their play's time" (
  number: u32,
) {
  plays = Game.invent(number, 4, :full).plays
  for at, play in plays {
    if not play.is_extra() { continue }
    (some(extra), some(before)) = (play.event, plays[at - 1].event) else panic("it has no play")
    expect play.line.time() == plays[at - 1].line.time() and extra.player != before.player
    expect (extra.player.team == before.player.team) == (extra.action is :assists)
  }
}

test "a turnover is stolen unless a substitution comes next, and only then has a whistle" (
  number: u32,
) {
  plays = Game.invent(number, 4, :full).plays
  for at, play in plays {
    if play.event?.action is not some(:turns_over) { continue }
    next = plays[at + 1].event?.action
    has_whistle =
      ["bounds", "travel", "call", "whistle"].any(cue => play.line.sentence.contains(cue))
    expect next is some(:steals | :leaves(_))
    expect has_whistle == (next is some(:leaves(_)))
  }
}

test "about half of the baskets have an assist, and a fifth of the missed twos are blocked" {
  var actions = List<Action>()
  for number in 0..100 {
    actions += Game.invent(u32(number), 4, :full).plays.filter_map(play => play.event?.action)
  }

  baskets = actions.count(action => action is :makes(:two | :three))
  misses = actions.count(action => action is :misses(:two))
  expect 40 * baskets <= 100 * actions.count(action => action is :assists) <= 60 * baskets
  expect 15 * misses <= 100 * actions.count(action => action is :blocks) <= 25 * misses
}

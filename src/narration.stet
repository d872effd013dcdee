// The announcer's words. Each sentence about an event has all that its code needs.
import random
import ./event { Event }
import ./roster { Player, Roster, Team }

pub type Quarter = Int where 1 <= it <= 4

table ordinal(quarter: Quarter) -> Str {
  1    => "first"
  2    => "second"
  3    => "third"
  else => "fourth"
}

fn one_of(edit rng: random.Rng, phrases: List<Text>) -> Text { phrases[rng.below(phrases.size)] }

// `attempt` says which free throw this is, so that two in a row never read the same.
pub fn of_event(edit rng: random.Rng, teams: Roster, event: Event, attempt: Str) -> Text {
  who = teams.mention(event.player)
  one_of(edit rng, match event.action {
    :makes(:two) => [
      "{who} drives and lays it in.",
      "{who} banks in a short jumper for two.",
      "A quick pass inside, and {who} scores two.",
      "{who} spins in the post and scores.",
      "{who} floats one in from the lane.",
    ]
    :misses(:two) => [
      "{who} drives, but the layup rolls out.",
      "A short jumper from {who} hits the back rim.",
      "{who} misses a hook shot in the lane.",
      "{who} tries for two and comes up short.",
    ]
    :makes(:three) => [
      "{who} sinks a three from the corner.",
      "{who} lets fly from behind the arc. It's good!",
      "Nothing but net for {who}, a three-pointer.",
    ]
    :misses(:three) => [
      "{who} misses a three from the wing.",
      "{who} lets fly from behind the arc. No good.",
      "A three from {who} rattles in and out.",
    ]
    :makes(:free_throw) => [
      "{who} makes the {attempt} free throw.",
      "The {attempt} free throw by {who} is good.",
    ]
    :misses(:free_throw) => [
      "{who} misses the {attempt} free throw.",
      "The {attempt} free throw by {who} bounces out.",
    ]
    :rebounds => [
      "{who} pulls down the rebound.",
      "The rebound falls to {who}.",
      "{who} boxes out and grabs the miss.",
    ]
    :fouls => [
      "{who} is whistled for a foul.",
      "The referee calls a pushing foul on {who}.",
      "{who} reaches in, and that's a foul.",
    ]
    :leaves(seat) => {
      substitute = teams.mention(Player { team: event.player.team, seat })
      ["{who} goes off for {substitute}.", "{substitute} comes on for {who}."]
    }
    :assists => [
      "{who} gets the assist.",
      "The assist goes to {who}.",
      "That was set up by {who}, for an assist.",
    ]
    :blocks => ["The shot was blocked by {who}.", "{who} got a hand on it, for a block."]
    // These leave the ball in play, for a steal.
    :turns_over => [
      "{who} throws a careless pass, for a turnover.",
      "{who} loses the dribble, and it's a turnover.",
      "{who} is trapped, and turns the ball over.",
    ]
    :steals => ["{who} comes away with the steal.", "The ball is stolen by {who}."]
  })
}

// The ways to lose the ball that stop play.
pub table Whistle | of_team: Str                           | of_player: Str {
  out_of_bounds   | "throw the ball out of bounds"         | "throws the ball out of bounds"
  traveling       | "are called for traveling"             | "is called for traveling"
  three_seconds   | "lose the ball on a three-second call" | "loses the ball on a three-second call"
}

pub fn of_team_turnover(team: Team, whistle: Whistle) -> Text {
  "The {team.title} {whistle.of_team}."
}

pub fn of_whistled_turnover(teams: Roster, player: Player, whistle: Whistle) -> Text {
  "{teams.mention(player)} {whistle.of_player}."
}

pub fn of_start(quarter: Quarter, offense: Team) -> Text {
  if quarter == 1 {
    return "The {offense.title} win the tip, and the game is on."
  }

  "The {offense.title} have the ball to start the {ordinal(quarter)} quarter."
}

pub fn of_buzzer(quarter: Quarter, home: Int, visitors: Int) -> Text {
  score = "{Team.home.title} {home}, {Team.visitors.title} {visitors}"
  "The buzzer ends the {ordinal(quarter)} quarter: {score}."
}

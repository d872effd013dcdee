import ../code
import ../driver { Rig, playing }
import ../event { Event }
import ../helpers

data Figure { value: Int, is_highlighted: Bool }

// Reads a player's nine figures off the screen, from left to right.
fn figures_of(frame: tui.Frame, player: Player) -> List<Figure> {
  rows = frame.runs()
  heading = rows.find_where(row => row.any(each => each.text.contains(" PTS ")))
    else panic("there's no box score")

  // A highlighted digit gets a star.
  var text = ""
  for each in rows[heading + 1 + player.seat] {
    for char in each.text.chars {
      text.add(if each.style.reverse and char.is_digit() { "{char}*" } else { "{char}" })
    }
  }

  member = helpers.sample_teams().member(player)
  rest = text.cut_text("{member.number} {member.name} ").1 else panic("the player isn't there")
  rest.replace("-", " ").words().list()[..9].map(word => Figure {
    value: word.replace("*", "").to_int() else panic("it isn't a number"),
    is_highlighted: word.contains("*"),
  })
}

// Works out the same nine from the codes' text.
fn tally(codes: [Text], player: Player) -> List<Int> {
  who = "{player.team.letter}{10 + player.seat}"
  counts = ["+1", "-1", "+2", "-2", "+3", "-3", "r", "f"].map(
    action => codes.count(each => each == who + action)
  )
  [ones, ones_missed, twos, twos_missed, threes, threes_missed, rebounds, fouls] =
    counts else panic("there are eight")
  points = ones + 2 * twos + 3 * threes
  [
    points,
    twos,
    twos + twos_missed,
    threes,
    threes + threes_missed,
    ones,
    ones + ones_missed,
    rebounds,
    fouls,
  ]
}

fn written(events: [Event]) -> List<Text> {
  events.map(event => code.write(helpers.sample_teams(), event))
}

test "every figure is her log's, and just the wrong ones are highlighted, after the game" (
  caught: [Event; 6],
  missed: [Event; 4],
  invented: [Event; 4],
) {
  (happened, typed) = (written(caught[..] + missed), written(caught[..] + invented))
  var rig = playing([happened.join(" ")])
  for keys in [typed.join("\r") + "\r", "\t".repeat(happened.size + 1), "o"] {
    _ = rig.press(keys)
    frame = rig.frame()
    for player in Team.home.players() + Team.visitors.players() {
      (hers, actual) = (tally(typed, player), tally(happened, player))
      expect figures_of(frame, player) == List.filled_by(9, at => Figure {
        value: hers[at],
        is_highlighted: keys == "o" and hers[at] != actual[at],
      })
    }
  }
}

test "a miss that she took for a basket highlights the points and the makes, but not the attempts" {
  var rig = playing(["h10-2"])
  _ = rig.press("h10+2\r\t\to")
  highlights = figures_of(rig.frame(), helpers.home(0)).map(each => each.is_highlighted)
  expect highlights == [true, true, false, false, false, false, false, false, false]
}

test "ten threes or free throws don't push a player's fouls out of sight" {
  screen = playing(["."]).press("h10+1\rv10+1\rv10+3\r".repeat(10) + "h10f\rh10f\rv10f\r")
  expect screen.contains("•10 Player0   10   0-0  0-0 10-10  0  2")
  expect screen.contains("•10 Player8   40   0-0 10-10 10-10 0  1")
}

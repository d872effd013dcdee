import ../code
import ../driver { at_break, at_tip, playing }
import ../event { BookKind, Event }
import ../helpers

test "the box score shows her totals and her lineup" {
  screen = playing(["h10+2"]).press("h10+2\rh10-2\rh10r\rh10+3\rh10-1\rh10f\rv11s17\r")
  expect screen.contains(" h  Otters   PTS    2P   3P   FT REB PF")
  expect screen.contains("•10 Player0    5   1-2  1-1  0-1 1-1  1")
  expect screen.contains(" 11 Player9 ") and screen.contains("•17 Player15")
}

data Figure { value: Int, is_highlighted: Bool }

// Reads a player's figures off the screen, from left to right.
fn figures_of(frame: tui.Frame, player: Player, count: Size) -> List<Figure> {
  rows = frame.runs()
  heading = rows.find_where(row => row.any(each => each.text.contains(" PTS ")))
    else panic("there's no box score")

  // A highlighted digit gets a star.
  var text = ""
  for each in rows[heading + 1 + player.seat] {
    for char in each.text.chars {
      text.add(if each.style.reverse and char.is_digit() { "{char}*" } else { "{char}" })
    }
  }

  member = helpers.sample_teams().member(player)
  rest = text.cut_text("{member.number} {member.name} ").1 else panic("the player isn't there")
  rest.replace("-", " ").words().list()[..count].map(word => Figure {
    value: word.replace("*", "").to_int() else panic("it isn't a number"),
    is_highlighted: word.contains("*"),
  })
}

type Showing = shots | swapped | everything

// Works out the same figures from the codes' text.
fn tally(codes: [Text], player: Player, showing: Showing) -> List<Int> {
  who = "{player.team.letter}{10 + player.seat}"
  counts = ["+1", "-1", "+2", "-2", "+3", "-3", "r", "f"].map(
    action => codes.count(each => each == who + action)
  )
  [ones, ones_missed, twos, twos_missed, threes, threes_missed, rebounds, fouls] =
    counts else panic("there are eight")
  points = ones + 2 * twos + 3 * threes
  shots: List<Int> = [
    twos,
    twos + twos_missed,
    threes,
    threes + threes_missed,
    ones,
    ones + ones_missed,
  ]
  others = ["a", "st", "b", "t"].map(action => Int(codes.count(each => each == who + action)))
  middle = match showing {
    :shots => shots
    :swapped => others
    :everything => shots + others
  }

  offensive = helpers.offensive_by_hand(codes.map(text => helpers.coded(text)), player)
  [points] + middle + [offensive, rebounds, fouls]
}

fn written(events: [Event]) -> List<Text> {
  events.map(event => code.write(helpers.sample_teams(), event))
}

test "every figure is her log's, and just the wrong ones are highlighted, after the game" (
  caught: [Event; 6],
  missed: [Event; 4],
  invented: [Event; 4],
) {
  set_time_limit(120s)
  (happened, typed) = (written(caught[..] + missed), written(caught[..] + invented))
  (kind, showing) = each(
    (BookKind.basic, Showing.shots),
    (BookKind.full, Showing.shots),
    (BookKind.full, Showing.swapped),
    (BookKind.full, Showing.everything),
  )
  logged =
    typed.filter(text => kind is :full or not ["a", "b", "t"].any(end => text.ends_with(end)))
  var rig = playing([happened.join(" ")], kind)
  if showing is :swapped { _ = rig.press("/") }
  if showing is :everything { rig.session.resize((120, 22)) }

  for keys in [typed.join("\r") + "\r", "\t".repeat(happened.size + 1), "o"] {
    _ = rig.press(keys)
    frame = rig.frame()
    for player in Team.home.players() + Team.visitors.players() {
      (hers, actual) = (tally(logged, player, showing), tally(happened, player, showing))
      expect figures_of(frame, player, hers.size) == List.filled_by(hers.size, at => Figure {
        value: hers[at],
        is_highlighted: keys == "o" and hers[at] != actual[at],
      })
    }
  }
}

test "a miss that she took for a basket highlights the points and the makes, but not the attempts" {
  var rig = playing(["h10-2"])
  _ = rig.press("h10+2\r\t\to")
  highlights = figures_of(rig.frame(), helpers.home(0), 10).map(each => each.is_highlighted)
  expect highlights == [true, true, false, false, false, false, false, false, false, false]
}

test "an offensive rebound given to an opponent highlights his rebounds, but not offensive ones" {
  var rig = at_break(7, [(20, "v4r")])
  screen = rig.press("o")
  expect screen.contains("24 of 25 plays credited, 3 differences")

  row = screen.lines().find_where(each => each.contains("Abbott")) else panic("Abbott isn't there")
  marked = rig.frame()
    .runs()[row]
    .map(each => if each.style.reverse { "[{each.text}]" } else { each.text })
  expect marked.join("").contains("Abbott     0   0-1  0-0  0-0 0-[1]  0")
}

test "ten threes or free throws don't push a player's fouls out of sight" {
  screen = playing(["."]).press("h10+1\rv10+1\rv10+3\r".repeat(10) + "h10f\rh10f\rv10f\r")
  expect screen.contains("•10 Player0   10   0-0  0-0 10-10 0-0 2")
  expect screen.contains("•10 Player8   40   0-0 10-10 10-10 0-0 1")
}

test "a row that's too long closes up, and then loses the end of the name" {
  var rig = playing(["."])
  tens = "h10+1\rh10+2\rh10+3\rh10f\rv10+1\rv10+2\rv10+3\rv10f\r".repeat(10)

  // The home half has 39 columns, and the visitors' has 40.
  expect rig.press(tens)
    .contains("•10 Player0 60 10-10 10-10 10-10 0-0 10 •10 Player8  60 10-10 10-10 10-10 0-0 10\n")
  expect rig.press(tens.repeat(9))
    .contains("•10 600 100-100 100-100 100-100 0-0 100 •10  600 100-100 100-100 100-100 0-0 100\n")
}

test "four figures of 10-10 cut the name short, and leave the visitors' half where it was" {
  var rig = at_tip(7)
  rig.session.resize((80, 22))
  screen = rig.press("h14+2\rh14+3\rh14+1\r".repeat(10) + "h3-2\rh14r\r".repeat(10) + "h14f\r")
  expect screen.contains("•14 Delgad 60 10-10 10-10 10-10 10-10 1 ")

  var fresh = at_tip(7)
  fresh.session.resize((80, 22))
  for row in 11..20 {
    expect screen.lines()[row].char_list()[39..] == fresh.screen().lines()[row].char_list()[39..]
  }
}

test "the full book's totals show in place of the shots, or beside them in a wide window" {
  var rig = at_tip(7, :full)
  _ = rig.enter("h13+2 h12a h3t v4st v10-2")
  expect rig.enter("h25/b").contains("Logged h25b: Haddad (home 25) blocks a shot")
  expect rig.warnings().is_empty()
  for screen in [rig.screen(), rig.press("\t".repeat(30))] {
    expect screen.contains(" h  Otters   PTS AST STL BLK  TO REB PF")
    expect screen.contains("•12 Walsh      0   1   0   0   0 0-0  0")
    expect screen.contains("• 3 Zhou       0   0   0   0   1 0-0  0")
    expect screen.contains("• 4 Abbott     0   0   1   0   0 0-0  0")
    expect screen.contains("•25 Haddad     0   0   0   1   0 0-0  0")
    expect screen.contains("•13 Silva      2   0   0   0   0 0-0  0")
  }

  expect rig.app.drill.phase is :on_break
  expect rig.press("/").contains("•13 Silva      2   1-1  0-0  0-0 0-0  0")

  rig.session.resize((120, 22))
  wide = rig.screen()
  expect wide.contains("•13 Silva      2   1-1  0-0  0-0   0   0   0   0 0-0  0")
  expect wide.contains("•12 Walsh      0   0-0  0-0  0-0   1   0   0   0 0-0  0")
  expect rig.press("/") == wide
}

const with_shots = "Otters   PTS    2P   3P   FT REB PF"
const swapped = "Otters   PTS AST STL BLK  TO REB PF"

// These lead from the tip to play, the break and the summary.
const to_each_screen: List<Text> = ["", "\t\t", "\t\to"]

test "/ swaps the columns and back, and is listed, on each screen that has the box score" {
  var rig = playing(["."], :full)
  rig.session.resize((each(80, 119), 22))
  before = rig.press(each(to_each_screen))
  expect before.contains(with_shots) and before.contains("q quit  / more stats")
  expect rig.press("/").contains(swapped) and rig.screen().contains("q quit  / shots")
  expect rig.press("/") == before
}

test "the columns stay as she left them, and / does nothing in a pause or on the other pages" {
  var rig = playing([".", "."], :full)
  for keys in ["/", "p/\r", "\t\t", "o", "\t\to", "\t/\t\t", "\t\t/\t"] {
    expect rig.press(keys).contains(swapped)
  }
}

test "/ leaves a half-typed code and the selection alone" {
  var rig = playing(["h10+2"], :full)
  _ = rig.press("h10+2\r{each("", "\t\t{driver.down}")}h1")
  before = copy rig.app
  _ = rig.press("/")
  expect rig.app == App { ..before, are_columns_swapped: true }
}

test "/ leaves the clock alone" {
  var rig = playing(["h10f h11f"], :full)
  for _ in 0..120 {
    expect rig.press("/").contains("▶ h10f")
    rig.session.advance(50ms)
  }

  expect rig.screen().contains("▶ h11f")
}

test "a wide window shows everything, and there / does nothing" {
  var rig = playing(["."], :full)
  _ = rig.press("{each("", "/")}{each(to_each_screen)}h1")
  before = copy rig.app
  rig.session.resize((120, 22))
  screen = rig.press("/")
  expect screen.count("PTS    2P   3P   FT AST STL BLK  TO REB PF") == 2
  expect rig.app == before and not screen.contains("/")
}

test "her choice of columns outlasts a wide window, even if she presses / there" {
  var rig = at_tip(7, :full)
  _ = rig.press("/")
  rig.session.resize((120, 22))
  _ = rig.press("/")
  rig.session.resize((80, 22))
  expect rig.screen().contains(swapped)
}

test "the basic book has no more columns at any width, and / is typed like any other key" {
  var rig = playing(["."], :basic)
  rig.session.resize((each(80, 120), 22))
  expect not rig.screen().contains("/")
  expect rig.press("h1/").contains(with_shots) and rig.app.draft == "h1/"
}

import random
import ../driver { Rig, at_break, down, escape, panel_rows, playing, right }

// She has one play on time, one late, one mistyped, one missed, and one entry too many.
fn reviewing() -> Rig {
  var rig = playing(["h10r v11f h12+3 v13+1"])
  _ = rig.press("h10r\rh10r\r\t\tv11f\rh12+2\r\t\t\to")
  rig
}

test "the summary sets her score beside the true one" {
  screen = reviewing().screen()
  expect screen.contains("Final score  Otters 3 - 1 Falcons")
  expect screen.contains("Your book    Otters 2 - 0 Falcons")
  expect screen.contains("2 of 4 plays credited, 9 differences in the totals")
  expect screen.contains("1 on time, 1 late, 0 corrected")
}

test "a difference names its play, and Enter goes there and Esc back" {
  var rig = reviewing()
  screen = rig.press("{right}{down}")
  expect screen.contains("Player0 (home 10), rebounds: you have 2, and it was 1")
  expect screen.contains("You logged h10r an extra time.")
  expect rig.highlighted().contains("Player2 (home 12), points: you have 2, and it was 3")
  expect rig.highlighted().contains("-1 Q1 0:01 h12+3")

  expect rig.press("\r").contains("3 slips")
  expect rig.highlighted().contains("You logged h12+2, and it was h12+3.")
  _ = rig.press("n")
  expect rig.highlighted().contains("You didn't log v13+1.")
  _ = rig.press(escape)
  expect rig.highlighted().contains("points: you have 2, and it was 3")
}

test "slips that leave the totals right are still shown" {
  var rig = playing(["h10+2 . . . v10s15"])
  _ = rig.press("\t\t\t\th10+2\r\th11s16\r\to")
  expect rig.press("\t\r").contains("Every player's totals are right.")
  screen = rig.press("\t")
  expect screen.contains("You logged h10+2 4 lines later, too late for credit.")
  expect screen.contains("You logged h11s16, and it was v10s15.")
}

// She has three plays on time, two late and one corrected, and has made each kind of slip.
fn mixed_game() -> Rig {
  var rig = playing(["h10f h11f h12f h13f h14f v10f v11+3 v12f ."])
  _ = rig.press("\th11f\r\th12f\r\th13f\rh13f\r\t\th14f\r\tv10f\rv11+2\r\t\th10r\r\t\t")
  _ = rig.press("h10f\ro")
  rig
}

test "the summary counts each kind of credit apart" {
  expect panel_rows(mixed_game().screen())[..4] == [
    " Final score  Otters 0 - 3 Falcons",
    " Your book    Otters 0 - 2 Falcons",
    " 6 of 8 plays credited, 8 differences in the totals",
    " 3 on time, 2 late, 1 corrected in a break",
  ]
}

test "every play is listed with its mark and its slips" {
  screen = mixed_game().press("{right}{right}")
  expect screen.contains("✓ on time  ~ late  + corrected  ✗ slip")
  expect panel_rows(screen) == [
    "+ Q1 0:01 h10f",
    "✓ Q1 0:01 h11f",
    "✓ Q1 0:01 h12f",
    "✓ Q1 0:01 h13f",
    "          You logged h13f an extra time.",
    "~ Q1 0:01 h14f",
    "~ Q1 0:01 v10f",
    "✗ Q1 0:01 v11+3",
    "          You logged v11+2, and it was v11+3.",
    "✗ Q1 0:01 v12f",
    "          You didn't log v12f.",
    "✗ Q1 0:01 .",
    "          You logged h10r here, and no recent play matches it.",
    "  Q1 0:01 .",
  ]
}

test "n goes round the slips" {
  var rig = mixed_game()
  _ = rig.press("{right}{right}")
  for play in [3, 6, 7, 8, 3] {
    _ = rig.press("n")
    expect rig.app.selected_play == play
  }
}

test "n finds the next slip with Caps Lock on" {
  var rig = mixed_game()
  _ = rig.press("{right}{right}N")
  expect rig.app.selected_play == 3
}

test "each difference lists all of its causes, and each cause leads to its own play" {
  var rig = playing(["v10f h11r . . . . h11r"])
  screen = rig.press("h11r\r\t\t\t\t\t\th12r\r\t\to{right}")
  expect panel_rows(screen) == [
    "Player1 (home 11), rebounds: you have 1, and it was 2",
    " +1 Q1 0:01 v10f",
    "            You logged h11r here, and no recent play matches it.",
    " -1 Q1 0:01 h11r",
    "            You didn't log h11r.",
    " -1 Q1 0:01 h11r",
    "            You logged h12r, and it was h11r.",
    "Player2 (home 12), rebounds: you have 1, and it was 0",
    " +1 Q1 0:01 h11r",
    "            You logged h12r, and it was h11r.",
    "Player8 (visitor 10), fouls: you have 0, and it was 1",
    " -1 Q1 0:01 v10f",
    "            You didn't log v10f.",
  ]

  for play in [0, 1, 6, 6, 0] {
    _ = rig.press("\r")
    expect rig.app.page is :plays and rig.app.selected_play == play
    _ = rig.press(escape)
    _ = rig.press(down)
  }
}

test "a steal given to the wrong Falcon makes two differences, which lead to its line" {
  steal = 17
  var rig = at_break(19, [(steal, "v2st")], book_kind: :full)
  expect rig.screen().contains("(0 warnings)")
  expect rig.press("o").contains("31 of 32 plays credited, 2 differences")
  expect rig.screen().contains("█")

  screen = rig.press(right)
  expect screen.contains("Ito (visitor 2), steals: you have 1, and it was 0")
  expect screen.contains("Tanaka (visitor 43), steals: you have 0, and it was 1")
  for keys in ["\r", "{escape}{down}\r"] {
    _ = rig.press(keys)
    expect rig.app.page is :plays and rig.app.selected_play == steal - 1
  }

  expect rig.app.selected_cause == 1
}

test "the drift chart rises at a slip, and falls when another cancels it" {
  // There are six lines, so each gets 13 of the 78 columns.
  screen = playing([". . . . h10f"]).press("\th10f\r\t\t\t\t\to")
  expect panel_rows(screen)[4..] == List.filled(5, " ".repeat(13) + "█".repeat(3 * 13))
}

test "the drift chart of a full game shows a drift that lasted just one play" {
  // There are 101 lines for the 78 columns, and she has two free throws the wrong way round.
  var rig = playing([". ".repeat(30) + "h10+1 h10-1" + " .".repeat(68)])
  screen = rig.press("\t".repeat(30) + "h10-1\r\th10+1\r" + "\t".repeat(70) + "o")
  expect screen.contains("1 of 2 plays credited, 0 differences") and screen.contains("█")
}

test "an offensive rebound that's given to a teammate makes four differences" {
  var rig = at_break(7, [(20, "h12r")])
  expect rig.press("o").contains("24 of 25 plays credited, 4 differences")
  expect driver.panel_rows(rig.press(right)).filter(row => row.contains("you have")) == [
    "Zhou (home 3), offensive rebounds: you have 0, and it was 1",
    "Zhou (home 3), rebounds: you have 0, and it was 1",
    "Walsh (home 12), offensive rebounds: you have 1, and it was 0",
    "Walsh (home 12), rebounds: you have 1, and it was 0",
  ]
}

test "an offensive rebound that's lost with its miss is explained by that one slip" {
  var rig = playing(["h11-2 h10r"])
  expect panel_rows(rig.press("\th10r\r\t\to{right}"))[..3] == [
    "Player0 (home 10), offensive rebounds: you have 0, and it was 1",
    " -1 Q1 0:01 h11-2",
    "            You didn't log h11-2.",
  ]

  expect rig.press("\r").contains(" 1 slip ") and rig.app.selected_play == 0
}

test "a rebound that's logged before its miss is explained on both pages" {
  var rig = playing(["h11-2 h10r"])
  explanation = "In your log this follows no shot, so it didn't count as offensive."
  expect panel_rows(rig.press("\th10r\rh11-2\r\t\to{right}")) == [
    "Player0 (home 10), offensive rebounds: you have 0, and it was 1",
    " -1 Q1 0:01 h10r",
    "           {explanation}",
  ]

  expect panel_rows(rig.press("\r"))[..3]
    == ["~ Q1 0:01 h11-2", "✓ Q1 0:01 h10r", "          {explanation}"]
}

test "a rebound that her order made offensive is explained on both pages" {
  screen =
    playing(["h11-2 v10r v11-2"]).press("h11-2\r\t\tv11-2\rv10r\r\t\to{right.repeat(each(1, 2))}")
  expect screen.contains("In your log this follows v11-2, so it counted as offensive.")
}

test "the longest explanation shows whole beside a scroll bar" {
  var rig = playing(["h11-2 h10r v10+2 v11+2 v12+2 v13+2" + " .".repeat(20)])
  _ = rig.press("\th10r\rh11-2\r" + "\t".repeat(26) + "o")
  screen = rig.press(right.repeat(each(1, 2)))
  expect screen.contains("┃")
  expect screen.contains("In your log this follows no shot, so it didn't count as offensive.")
}

table Told  | action: Str | decides_miss: Bool {
  miss      | "-2"        | true
  free_miss | "-1"        | true
  basket    | "+3"        | true
  rebound   | "r"         | true
  turnover  | "t"         | true
  foul      | "f"         | false
  block     | "b"         | false
}

data Code { told: Told, team: Str, text: Text }

// The last shot, rebound or turnover before a rebound, and whether that makes it offensive.
fn lead_up(codes: [Code], rebound: Code) -> (Text, Bool) {
  earlier = codes[..codes.find(rebound) else panic("it isn't there")]
  last = earlier.last_where(each => each.told.decides_miss) else return ("no shot", false)
  (last.text, last.told is :miss | :free_miss and last.team == rebound.team)
}

test "in any order, a miscounted rebound is explained by just what her log holds" (
  drawn: [(Told, Bool); 2],
  seed: u32,
) {
  var rng = random.new(seed), game = List<Code>()
  for seat, (told, is_home) in drawn[..] + [(Told.miss, true), (Told.rebound, true)] {
    team = if is_home { "h" } else { "v" }
    game.push(Code { told, team, text: "{team}1{seat}{told.action}" })
  }

  rng.shuffle(edit game)
  var log = copy game
  rng.shuffle(edit log)

  var expected = List<Text>()
  for rebound in game.filter(each => each.told is :rebound) {
    (earlier, is_offensive) = lead_up(log, rebound)
    if is_offensive == lead_up(game, rebound).1 { continue }
    outcome = if is_offensive { "counted" } else { "didn't count" }
    expected.push("In your log this follows {earlier}, so it {outcome} as offensive.")
  }

  var rig = playing([game.map(each => each.text).join(" ")], :full)
  _ = rig.press("\t\t\t" + log.map(each => "{each.text}\r").join("") + "\t\to")
  for page in [Page.differences, :plays] {
    said = panel_rows(rig.press(right)).filter(row => row.starts_with("     "))
    expect rig.app.page == page
    expect said.map(row => Text(row.trim())).sorted() == expected.sorted()
  }
}

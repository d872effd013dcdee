// Whole runs with `--quarters 1 --book full`, untimed, in a window of 80 by 22.
import ./driver { at_break, at_tip, down, escape, rebounds_shown, right }
import ./game { Game }

const no_basket = "you have no teammate's basket for this assist"
const no_miss = "you have no opponent's miss for this block"
const no_turnover = "you have no opponent's turnover for this steal"

// Game 19's lines at 3:55, where line 1 is the tip.
const turnover = 16
const steal = 17

test "game 7 has the basic game's 27 lines, besides its assists and blocks" {
  kept = Game.invent(7, 1, :full).plays
    .filter(play => play.event?.action is not some(:assists | :blocks))
  expect kept == Game.invent(7, 1).plays and kept.size == 27
  expect kept[26].line.sentence.ends_with("Otters 4, Falcons 8.")
}

test "game 7, typed as told, has every play on time" {
  var rig = at_break(7, [], book_kind: :full)
  expect rig.screen().contains("(0 warnings)")
  screen = rig.press("o")
  expect screen.contains("Game 7, full book") and screen.contains("28 on time")
  expect screen.contains("28 of 28 plays credited, 0 differences")
  expect rebounds_shown(screen) == "Delgado 1-2, Haddad 0-1, Patel 0-1, Varga 2-3, Zhou 1-1"
}

test "game 19 has a turnover that's stolen, and one that a substitution follows" {
  told = Game.invent(19, 1, :full).plays.map(play => "{play.line.time()} {play.line.sentence}")
  expect told[turnover - 1] == "Q1 3:55 Abbott (home 3) is trapped, and turns the ball over."
  expect told[steal - 1] == "Q1 3:55 Tanaka (visitor 43) comes away with the steal."
  expect told.last_items(3) == [
    "Q1 0:01 Baptiste (home 31) loses the ball on a three-second call.",
    "Q1 0:01 Novak (home 4) goes off for Silva (home 35).",
    "Q1 0:00 The buzzer ends the first quarter: Otters 2, Falcons 7.",
  ]
}

test "a steal given to the wrong Falcon makes two differences, which lead to its line" {
  var rig = at_break(19, [(steal, "v2st")], book_kind: :full)
  expect rig.screen().contains("(0 warnings)")
  expect rig.press("o").contains("31 of 32 plays credited, 2 differences")
  expect rig.screen().contains("█")

  screen = rig.press(right)
  expect screen.contains("Ito (visitor 2), steals: you have 1, and it was 0")
  expect screen.contains("Tanaka (visitor 43), steals: you have 0, and it was 1")
  for keys in ["\r", "{escape}{down}\r"] {
    _ = rig.press(keys)
    expect rig.app.page is :plays and rig.app.selected_play == steal - 1
  }

  expect rig.app.selected == 1
}

test "a new code that has its play draws no warning" {
  codes = each("h13+2 h12a v43f h13+1", "h13+2 h3s41 h12a", "h13-2 v34b h25r", "h12t v4st")
  var rig = at_tip(7, :full)
  expect not rig.enter(codes).contains("!") and rig.log() == codes
}

test "just the entry that lacks its play is flagged, and it's kept" {
  (earlier, last, reason) = each(
    ("h13+2", "h13a", no_basket),
    ("h13+2", "v4a", no_basket),
    ("v43f h13+1", "h12a", no_basket),
    ("h13+3 h12a", "h3a", no_basket),
    ("", "h41a", "you have Xiong (home 41) on the bench"),
    ("h12f h12f h12f h12f h12f", "h12a", "you have Walsh (home 12) fouled out"),
    ("h13-2", "h12b", no_miss),
    ("v43f h13-1", "v34b", no_miss),
    ("h13-2 h25r", "v34b", no_miss),
    ("h12t", "h3st", no_turnover),
    ("", "v4st", no_turnover),
    ("h13-2 h12t", "v34r", "you have no missed shot to rebound"),
    ("v43f h12t", "h13+1", "you have no foul for this free throw"),
  )

  var rig = at_tip(7, :full)
  expect rig.enter("{earlier} {last}").contains("! Logged {last}, but {reason}")
  expect rig.warnings().size == 1 and rig.log().ends_with(last)
}

test "the new totals show in place of the shots, or beside them in a wide window" {
  var rig = at_tip(7, :full)
  _ = rig.enter("h13+2 h12a h3t v4st v10-2")
  expect rig.enter("h25/b").contains("Logged h25b: Haddad (home 25) blocks a shot")
  expect rig.warnings().is_empty()
  for screen in [rig.screen(), rig.press("\t".repeat(30))] {
    expect screen.contains(" h  Otters   PTS AST STL BLK  TO REB PF")
    expect screen.contains("•12 Walsh      0   1   0   0   0 0-0  0")
    expect screen.contains("• 3 Zhou       0   0   0   0   1 0-0  0")
    expect screen.contains("• 4 Abbott     0   0   1   0   0 0-0  0")
    expect screen.contains("•25 Haddad     0   0   0   1   0 0-0  0")
    expect screen.contains("•13 Silva      2   0   0   0   0 0-0  0")
  }

  expect rig.app.drill.phase is :on_break
  expect rig.press("/").contains("•13 Silva      2   1-1  0-0  0-0 0-0  0")

  rig.session.resize((120, 22))
  wide = rig.screen()
  expect wide.contains("•13 Silva      2   1-1  0-0  0-0   0   0   0   0 0-0  0")
  expect wide.contains("•12 Walsh      0   0-0  0-0  0-0   1   0   0   0 0-0  0")
  expect rig.press("/") == wide
}

test "a rebound is offensive after a block but not a turnover, whichever columns are showing" {
  (between, shown) = each(("v34b", "Haddad 1-1"), ("h12t", "Haddad 0-1"))
  var rig = at_tip(7, :full)
  expect rebounds_shown(rig.enter("h13-2 {between} h25r")) == shown
  expect rebounds_shown(rig.press("/")) == shown
  rig.session.resize((120, 22))
  expect rebounds_shown(rig.screen()) == shown
}

test "an assist that's added lands after her late entry for its basket" {
  var rig = at_tip(7, :full)
  _ = rig.press("\t\th13+2\rv4-2\r" + "\t".repeat(28))
  screen = rig.press("{down}h12a\r")
  expect rig.log() == "h13+2 h12a v4-2"
  expect screen.contains("(0 warnings)") and screen.contains("Added under a later line: h12a")
}

test "two lines behind, adding the missed turnover clears her steal's warning" {
  var rig = at_break(19, [(turnover, "")], lag: 2, book_kind: :full)
  screen = rig.press("w")
  expect screen.contains("(1 warning)") and screen.contains("v43st   ! {no_turnover}")

  expect rig.type_on(turnover, "h3t").contains("(0 warnings)")
  expect rig.press("o").contains("32 of 32 plays credited, 0 differences")
  expect rig.screen().contains(" 1 corrected")
}

test "a flagged steal still counts, and earns credit" {
  expect at_break(19, [(turnover, "")], book_kind: :full)
    .press("o")
    .contains("31 of 32 plays credited, 1 difference ")
}

test "nothing is cut off on any screen, and play shows four lines" {
  var rig = at_tip(19, :full)
  _ = rig.press(each("", "/"))
  for at in 0..Game.invent(19, 1, :full).plays.size {
    screen = rig.enter("v43st")
    expect not screen.contains("…") and driver.panel_rows(screen).size == min(at + 1, 4)
    _ = rig.press("\t")
  }

  for keys in ["", "v43z\r", "v43s\r", "o", "\t", "\t"] { expect not rig.press(keys).contains("…") }
}

// The warnings as she sees them, during play and in a break. Here line 1 is the tip. The rules
// behind them are tested in court.tests.
import ./driver { at_break, at_tip }

const no_foul = "you have no foul for this free throw"
const no_basket = "you have no teammate's basket for this assist"
const no_miss = "you have no opponent's miss for this block"
const no_turnover = "you have no opponent's turnover for this steal"

test "a missed foul flags the first of two free throws, until she adds it" {
  var rig = at_break(7, [(10, "")])
  expect rig.warnings() == ["11: {no_foul}"]
  screen = rig.press("w")
  expect screen.contains("(1 warning)") and screen.contains("h12-1   ! {no_foul}")
  expect screen.contains("•12 Walsh      0   0-0  0-1  0-2")

  _ = rig.type_on(10, "v43f")
  expect rig.codes_under(10) == "v43f"
  rig.expect_full_credit(25, "24 on time, 0 late, 1 corrected")
}

test "a free throw that has no foul still earns credit" {
  expect at_break(7, [(10, "")]).press("o").contains("24 of 25 plays credited")
}

test "a foul by the shooter's team, or a change of shooter, flags just one free throw" {
  expect at_break(7, [(10, "h3f")]).warnings() == ["11: {no_foul}"]
  expect at_break(7, [(12, "h14-1")]).warnings() == ["12: {no_foul}"]
}

test "a substitution or a basket before the foul doesn't flag a free throw" {
  var rig = at_tip(7)
  expect not rig.press(each("v43f\rv43s13\rh12+1\r", "h13+2\rv43f\rh13+1\r")).contains("!")
  expect rig.app.drill.book.entries.size == 3 and rig.warnings().is_empty()
}

test "a free throw with no foul is pointed out during play" {
  (earlier, last, reason) = each(
    ("v43f\rh13+2\r", "h13+1", no_foul),
    ("", "h12+1", no_foul),
    ("", "h41+1", "you have Xiong (home 41) on the bench"),
  )

  var rig = at_tip(7)
  screen = rig.press("{earlier}{last}\r")
  expect screen.contains("! Logged {last}, but {reason}") and screen.contains(" !{last}\n")
  expect rig.warnings() == ["1: {reason}"]
}

test "an assist, a block or a steal that has its play draws no warning" {
  codes = each("h13+2 h12a v43f h13+1", "h13+2 h3s41 h12a", "h13-2 v34b h25r", "h12t v4st")
  var rig = at_tip(7, :full)
  expect not rig.enter(codes).contains("!") and rig.log() == codes
}

test "just the entry that lacks its play is flagged, and it's kept" {
  (earlier, last, reason) = each(
    ("h13+2", "h13a", no_basket),
    ("h13+2", "v4a", no_basket),
    ("v43f h13+1", "h12a", no_basket),
    ("h13+3 h12a", "h3a", no_basket),
    ("", "h41a", "you have Xiong (home 41) on the bench"),
    ("h12f h12f h12f h12f h12f", "h12a", "you have Walsh (home 12) fouled out"),
    ("h13-2", "h12b", no_miss),
    ("v43f h13-1", "v34b", no_miss),
    ("h13-2 h25r", "v34b", no_miss),
    ("h12t", "h3st", no_turnover),
    ("", "v4st", no_turnover),
    ("h13-2 h12t", "v34r", "you have no missed shot to rebound"),
    ("v43f h12t", "h13+1", "you have no foul for this free throw"),
  )

  var rig = at_tip(7, :full)
  expect rig.enter("{earlier} {last}").contains("! Logged {last}, but {reason}")
  expect rig.warnings().size == 1 and rig.log().ends_with(last)
}

// In game 19 of the full book, this line's turnover is stolen on the next.
const turnover = 16

test "two lines behind, adding the missed turnover clears her steal's warning" {
  var rig = at_break(19, [(turnover, "")], lag: 2, book_kind: :full)
  screen = rig.press("w")
  expect screen.contains("(1 warning)") and screen.contains("v43st   ! {no_turnover}")

  expect rig.type_on(turnover, "h3t").contains("(0 warnings)")
  expect rig.press("o").contains("32 of 32 plays credited, 0 differences")
  expect rig.screen().contains(" 1 corrected")
}

test "a flagged steal still counts, and earns credit" {
  expect at_break(19, [(turnover, "")], book_kind: :full)
    .press("o")
    .contains("31 of 32 plays credited, 1 difference ")
}

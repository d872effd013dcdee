// The warnings as she sees them, during play and in a break. Here line 1 is the tip. The rules
// behind them are tested in court.tests.
import ./driver { at_break, at_tip }

const no_foul = "you have no foul for this free throw"

test "a missed foul flags the first of two free throws, until she adds it" {
  var rig = at_break(7, [(10, "")])
  expect rig.warnings() == ["11: {no_foul}"]
  screen = rig.press("w")
  expect screen.contains("(1 warning)") and screen.contains("h12-1   ! {no_foul}")
  expect screen.contains("•12 Walsh      0   0-0  0-1  0-2")

  _ = rig.type_on(10, "v43f")
  expect rig.codes_under(10) == "v43f"
  rig.expect_full_credit(25, "24 on time, 0 late, 1 corrected")
}

test "a free throw that has no foul still earns credit" {
  expect at_break(7, [(10, "")]).press("o").contains("24 of 25 plays credited")
}

test "a foul by the shooter's team, or a change of shooter, flags just one free throw" {
  expect at_break(7, [(10, "h3f")]).warnings() == ["11: {no_foul}"]
  expect at_break(7, [(12, "h14-1")]).warnings() == ["12: {no_foul}"]
}

test "a substitution or a basket before the foul doesn't flag a free throw" {
  var rig = at_tip(7)
  expect not rig.press(each("v43f\rv43s13\rh12+1\r", "h13+2\rv43f\rh13+1\r")).contains("!")
  expect rig.app.drill.book.entries.size == 3 and rig.warnings().is_empty()
}

test "a free throw with no foul is pointed out during play" {
  (earlier, last, reason) = each(
    ("v43f\rh13+2\r", "h13+1", no_foul),
    ("", "h12+1", no_foul),
    ("", "h41+1", "you have Xiong (home 41) on the bench"),
  )

  var rig = at_tip(7)
  screen = rig.press("{earlier}{last}\r")
  expect screen.contains("! Logged {last}, but {reason}") and screen.contains(" !{last}\n")
  expect rig.warnings() == ["1: {reason}"]
}

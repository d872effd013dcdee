import ../driver { escape, playing }

test "a code is explained as it's typed, and logged at Enter" {
  var rig = playing(["h10+2"])
  expect rig.press("h10+").contains("end with the shot's points")
  expect rig.press("3").contains("Player0 (home 10) makes a three") and rig.log() == ""
  expect rig.press("\r").contains("Otters 3 - 0 Falcons") and rig.log() == "h10+3"
}

test "Backspace, Esc, capitals, spaces and = do what she'd expect" {
  var rig = playing(["h10+2"])
  _ = rig.press("h1é\x7f0r\x7ff\rv1{escape}")
  _ = rig.press("V11 =2\r\r")
  expect rig.log() == "h10f v11+2"
}

test "_ stands for -, and pasted text is ignored" {
  var rig = playing(["h10+2"])
  _ = rig.press("\x1b[200~h10+2\r\x1b[201~\rh11_3\r")
  expect rig.log() == "h11-3"
}

test "a text that isn't a code is refused, and doesn't spoil the next one" {
  var rig = playing(["h10+2"])
  expect rig.press("h99+2\r").contains("! Not logged: h99+2 (the Otters have no number 99)")
  _ = rig.press("h10+2\r")
  expect rig.log() == "h10+2"
}

test "the full book's prompts and line of codes teach its four codes" {
  var rig = playing(["."], :full)
  expect rig.press(each("", "\t\t")).contains(" s4 sub a assist b block t turnover st steal\n")
  expect rig.press("h12").contains("then + - r f s a b t or st\n")
  expect rig.press("z").contains("needs one of + - r f s a b t st\n")
  expect rig.press("\x7fs\r")
    .contains("! Not logged: h12s (end with the number coming on, or t for a steal)")
  expect rig.press("H12 ST").contains("Player2 (home 12) steals the ball")
}

test "the basic book refuses the full book's codes, and never mentions them" {
  var rig = playing(["."], :basic)
  expect rig.press(each("", "\t\t")).contains("v5f foul  h12s4 sub\n")
  expect rig.press("h12").contains("then + - r f or s\n")
  expect rig.press("a\r").contains("! Not logged: h12a (Player2 (home 12) needs one of + - r f s)")
  expect rig.press("h12st\r")
    .contains("! Not logged: h12st (end with the number of the player coming on)")
  expect rig.log() == ""
}

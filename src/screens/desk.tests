import ../driver { playing }

test "the full book's prompts and line of codes teach its four codes" {
  var rig = playing(["."], :full)
  expect rig.press(each("", "\t\t")).contains(" s4 sub a assist b block t turnover st steal\n")
  expect rig.press("h12").contains("then + - r f s a b t or st\n")
  expect rig.press("z").contains("needs one of + - r f s a b t st\n")
  expect rig.press("\x7fs\r")
    .contains("! Not logged: h12s (end with the number coming on, or t for a steal)")
  expect rig.press("H12 ST").contains("Player2 (home 12) steals the ball")
}

test "the basic book refuses them, and never mentions them" {
  var rig = playing(["."], :basic)
  expect rig.press(each("", "\t\t")).contains("v5f foul  h12s4 sub\n")
  expect rig.press("h12").contains("then + - r f or s\n")
  expect rig.press("a\r").contains("! Not logged: h12a (Player2 (home 12) needs one of + - r f s)")
  expect rig.press("h12st\r")
    .contains("! Not logged: h12st (end with the number of the player coming on)")
  expect rig.log() == ""
}

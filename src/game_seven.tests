// Whole runs through `--game 7 --quarters 1`, untimed. Here line 1 is the tip, and 27 the buzzer.
import ./driver { Rig, at_break, at_tip, codes_told, keys_for, rebounds_shown, right }
import ./game { Game }

const no_foul = "you have no foul for this free throw"

fn Rig.expect_full_credit(edit self, counts: Str) {
  expect @screen().contains("(0 warnings)")
  expect @press("o").contains("25 of 25 plays credited, 0 differences")
  expect @screen().contains(counts)
}

test "a missed foul flags the first of two free throws, until she adds it" {
  var rig = at_break(7, [(10, "")])
  expect rig.warnings() == ["11: {no_foul}"]
  screen = rig.press("w")
  expect screen.contains("(1 warning)") and screen.contains("h12-1   ! {no_foul}")
  expect screen.contains("•12 Walsh      0   0-0  0-1  0-2")

  _ = rig.type_on(10, "v43f")
  expect rig.codes_under(10) == "v43f"
  rig.expect_full_credit("24 on time, 0 late, 1 corrected")
}

test "a free throw that has no foul still earns credit" {
  expect at_break(7, [(10, "")]).press("o").contains("24 of 25 plays credited")
}

test "a foul by the shooter's team, or a change of shooter, flags just one free throw" {
  expect at_break(7, [(10, "h3f")]).warnings() == ["11: {no_foul}"]
  expect at_break(7, [(12, "h14-1")]).warnings() == ["12: {no_foul}"]
}

test "a substitution or a basket before the foul doesn't flag a free throw" {
  var rig = at_tip(7)
  expect not rig.press(each("v43f\rv43s13\rh12+1\r", "h13+2\rv43f\rh13+1\r")).contains("!")
  expect rig.app.drill.book.entries.size == 3 and rig.warnings().is_empty()
}

test "a free throw with no foul is pointed out during play" {
  (earlier, last, reason) = each(
    ("v43f\rh13+2\r", "h13+1", no_foul),
    ("", "h12+1", no_foul),
    ("", "h41+1", "you have Xiong (home 41) on the bench"),
  )

  var rig = at_tip(7)
  screen = rig.press("{earlier}{last}\r")
  expect screen.contains("! Logged {last}, but {reason}") and screen.contains(" !{last}\n")
  expect rig.warnings() == ["1: {reason}"]
}

test "deleting an entry and typing it again keeps the one before it" {
  key = each("x", driver.delete)
  var rig = at_break(7, [(2, ""), (3, "v34-3 v34r")])
  rig.go_to(:entry(1))
  _ = rig.press(key.repeat(each(1, 2)))
  selected = rig.app.rows()[rig.app.selected]
  expect rig.codes_under(3) == "v34-3"

  _ = rig.press("v34r\r")
  expect rig.codes_under(3) == "v34-3 v34r"
  expect selected == :play(2)
  rig.expect_full_credit("23 on time, 1 late, 1 corrected")
}

test "two lines behind, a rebound that she adds on its own line follows her entry for the miss" {
  var rig = at_break(7, [(15, "")], lag: 2)
  screen = rig.type_on(15, "v43r")
  expect rig.warnings() == []
  expect rig.codes_under(16) == "h14-2 v43r" and rig.app.rows()[rig.app.selected] == :play(15)
  expect screen.contains("Added under a later line: v43r")
  rig.expect_full_credit("0 on time, 24 late, 1 corrected")
}

test "the wrong player's rebound lands in the same place, and only the review shows it" {
  var rig = at_break(7, [(15, "")], lag: 2)
  expect rig.type_on(15, "v4r").contains("(0 warnings)")
  expect rig.codes_under(16) == "h14-2 v4r"
  expect rig.press("o").contains("24 of 25 plays credited, 2 differences")
}

test "an added entry can land between two entries of one line" {
  var rig = at_break(7, [(14, ""), (15, ""), (16, "h14-2 v4-2")])
  _ = rig.type_on(15, "v43r")
  expect rig.codes_under(16) == "h14-2 v43r v4-2"
  rig.expect_full_credit("23 on time, 1 late, 1 corrected")
}

test "an added entry stays under its line if a later place is only as good" {
  var rig = at_break(7, [(18, "")], lag: 3)
  expect rig.type_on(18, "v43+2").contains("Added v43+2: Patel (visitor 43) makes a two")
  expect rig.codes_under(18) == "v43r v43+2"
  rig.expect_full_credit("0 on time, 24 late, 1 corrected")
}

test "an added entry that's impossible everywhere stays under its line, flagged" {
  var rig = at_break(7, [])
  _ = rig.type_on(5, "h41+2")
  expect rig.codes_under(5) == "h13+2 h41+2"
  expect rig.warnings() == ["5: you have Xiong (home 41) on the bench"]
}

const true_rebounds = "Delgado 1-2, Haddad 0-1, Patel 0-1, Varga 2-3, Zhou 1-1"

test "typed as told, REB is the same at the buzzer, in the break and in the review" {
  var rig = at_tip(7)
  for keys in [keys_for(codes_told(Game.invent(7, 1))), "\t", "o"] {
    expect rebounds_shown(rig.press(keys)) == true_rebounds
  }

  expect rig.screen().contains("25 of 25 plays credited, 0 differences in the totals")
}

test "a rebound is offensive if its miss is by its own team" {
  (earlier, figure) = each(
    ("h13-2", "1-1"),
    ("h12-3", "1-1"),
    ("v43f\rh13-1", "1-1"),
    ("h13-2\rv43f\rh3s41", "1-1"),
    ("v4-2", "0-1"),
    ("h13-2\rv4-2", "0-1"),
  )
  expect rebounds_shown(at_tip(7).press("{earlier}\rh12r\r")) == "Walsh {figure}"
}

test "a rebound with no miss isn't offensive, and any other warning makes no difference" {
  (no_miss, benched) = ("no missed shot to rebound", "Xiong (home 41) on the bench")
  (typed, shown, reason) = each(
    ("h12r", "Walsh 0-1", no_miss),
    ("h13-2\rh3r\rh12r", "Walsh 0-1, Zhou 1-1", no_miss),
    ("v43f\rh13-1\rh13+1\rh12r", "Walsh 0-1", no_miss),
    ("h13-2\rh41r", "Xiong 1-1", benched),
    ("h41-2\rh12r", "Walsh 1-1", benched),
  )

  var rig = at_tip(7)
  expect rebounds_shown(rig.press("{typed}\r")) == shown
  expect rig.warnings() == ["1: you have {reason}"]
}

test "an offensive rebound that's given to a teammate makes four differences" {
  var rig = at_break(7, [(20, "h12r")])
  expect rig.press("o").contains("24 of 25 plays credited, 4 differences")
  expect driver.panel_rows(rig.press(right)).filter(row => row.contains("you have")) == [
    "Zhou (home 3), offensive rebounds: you have 0, and it was 1",
    "Zhou (home 3), rebounds: you have 0, and it was 1",
    "Walsh (home 12), offensive rebounds: you have 1, and it was 0",
    "Walsh (home 12), rebounds: you have 1, and it was 0",
  ]
}

test "given to an opponent it makes three, and only the wrong figure is highlighted" {
  var rig = at_break(7, [(20, "v4r")])
  screen = rig.press("o")
  expect screen.contains("24 of 25 plays credited, 3 differences")

  row = screen.lines().find_where(each => each.contains("Abbott")) else panic("Abbott isn't there")
  marked =
    rig.frame().runs()[row].map(run => if run.style.reverse { "[{run.text}]" } else { run.text })
  expect marked.join("").contains("Abbott     0   0-1  0-0  0-0 0-[1]  0")
}

test "an offensive rebound that she adds in the break counts at once" {
  var rig = at_break(7, [(17, "")])
  expect rebounds_shown(rig.screen()).contains("Varga 1-2")
  expect rebounds_shown(rig.type_on(17, "v34r")) == true_rebounds
  rig.expect_full_credit("24 on time, 0 late, 1 corrected")
}

test "four figures of 10-10 cut the name short, and leave the visitors' half where it was" {
  var rig = at_tip(7)
  rig.session.resize((80, 22))
  screen = rig.press("h14+2\rh14+3\rh14+1\r".repeat(10) + "h3-2\rh14r\r".repeat(10) + "h14f\r")
  expect screen.contains("•14 Delgad 60 10-10 10-10 10-10 10-10 1 ")

  var fresh = at_tip(7)
  fresh.session.resize((80, 22))
  for row in 11..20 {
    expect screen.lines()[row].char_list()[39..] == fresh.screen().lines()[row].char_list()[39..]
  }
}

test "two codes in a row in a break go under two lines, and the last line takes the rest" {
  var rig = at_break(7, [(25, ""), (26, "")])
  _ = rig.type_on(25, "v10-3")
  expect rig.highlighted().contains(rig.app.drill.line(25).sentence)
  _ = rig.press("h14r\r")
  expect rig.codes_under(25) == "v10-3" and rig.codes_under(26) == "h14r"
  expect rig.highlighted().contains("The buzzer")

  if each(true, false) {
    return rig.expect_full_credit("23 on time, 0 late, 2 corrected")
  }

  _ = rig.press("h3f\rv4f\r")
  expect rig.codes_under(27) == "h3f v4f" and rig.highlighted().contains("The buzzer")
}

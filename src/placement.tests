import ./driver { at_break, at_tip, down }
import ./helpers { book_of, coded }

// The position and the line of a code that's typed on line 1.
fn placed(typed: Str, log: Str) -> (Size, Size) {
  place = choose(book_of(log), 1, coded(typed))
  (place.index, place.at)
}

test "an entry stays after those of its own line unless another place is better" {
  expect placed("v10r", "") == (0, 1)
  expect placed("v10f", "h10f@0 h11f@1 h12f@2 h13f@3") == (2, 1)
  expect placed("v10r", "h10-2@1 h10+2@1") == (2, 1)
}

test "an added entry may follow an entry of the next two lines, but not of the third" {
  expect placed("v10r", "h10-2@2 v10+2@2") == (1, 2)
  expect placed("v10r", "h10-2@3") == (1, 3)
  expect placed("v10r", "h10-2@4") == (0, 1)
}

test "the earliest of the best places wins" {
  expect placed("v10r", "h10-2@2 h11-2@2 h12-2@3") == (1, 2)
}

test "the warnings of the whole log count, even if the entry is left flagged" {
  expect placed("v10f", "h10+2@2 h10+1@9") == (1, 2)
  expect placed("h15s16", "h16f@2 h16f@2 h10s15@3") == (0, 1)
}

test "two lines behind, a rebound that she adds on its own line follows her entry for the miss" {
  var rig = at_break(7, [(15, "")], lag: 2)
  screen = rig.type_on(15, "v43r")
  expect rig.warnings() == []
  expect rig.codes_under(16) == "h14-2 v43r" and rig.app.rows()[rig.app.selected_row] == :play(15)
  expect screen.contains("Added under a later line: v43r")
  rig.expect_full_credit(25, "0 on time, 24 late, 1 corrected")
}

test "a rebound added for the wrong player follows the miss, and only the review shows it" {
  var rig = at_break(7, [(15, "")], lag: 2)
  expect rig.type_on(15, "v4r").contains("(0 warnings)")
  expect rig.codes_under(16) == "h14-2 v4r"
  expect rig.press("o").contains("24 of 25 plays credited, 2 differences")
}

test "an added entry can land between two entries of one line" {
  var rig = at_break(7, [(14, ""), (15, ""), (16, "h14-2 v4-2")])
  _ = rig.type_on(15, "v43r")
  expect rig.codes_under(16) == "h14-2 v43r v4-2"
  rig.expect_full_credit(25, "23 on time, 1 late, 1 corrected")
}

test "an added entry stays under its line if a later place is only as good" {
  var rig = at_break(7, [(18, "")], lag: 3)
  expect rig.type_on(18, "v43+2").contains("Added v43+2: Patel (visitor 43) makes a two")
  expect rig.codes_under(18) == "v43r v43+2"
  rig.expect_full_credit(25, "0 on time, 24 late, 1 corrected")
}

test "an added entry that's impossible everywhere stays under its line, flagged" {
  var rig = at_break(7, [])
  _ = rig.type_on(5, "h41+2")
  expect rig.codes_under(5) == "h13+2 h41+2"
  expect rig.warnings() == ["5: you have Xiong (home 41) on the bench"]
}

test "an assist that's added lands after her late entry for its basket" {
  var rig = at_tip(7, :full)
  _ = rig.press("\t\th13+2\rv4-2\r" + "\t".repeat(28))
  screen = rig.press("{down}h12a\r")
  expect rig.log() == "h13+2 h12a v4-2"
  expect screen.contains("(0 warnings)") and screen.contains("Added under a later line: h12a")
}

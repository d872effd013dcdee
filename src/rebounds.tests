import ./driver { at_break, at_tip, codes_told, keys_for, rebounds_shown }
import ./game { Game }
import ./helpers { book_of, home }

fn offensive_for_h10(codes: Str) -> Size { count_offensive(book_of(codes).events(), home(0)) }

test "a rebound of any miss by the rebounder's own team is offensive" {
  expect offensive_for_h10("{each("h10", "h11")}-{each(1, 2, 3)} h10r") == 1
}

test "a rebound of the other team's miss, or of none, isn't offensive" {
  expect offensive_for_h10(each("v10-1 h10r", "v10-2 h10r", "v10-3 h10r", "h10r h11-2", "")) == 0
}

test "the latest miss decides whether a rebound is offensive" {
  expect offensive_for_h10("h11-2 v11-2 h10r") == 0 and offensive_for_h10("v11-2 h11-2 h10r") == 1
}

test "a made shot, a rebound or a turnover by either team ends a miss" {
  between = "{each("h", "v")}12{each("+1", "+2", "+3", "r", "t")}"
  expect offensive_for_h10("h11-2 {between} h10r") == 0
}

test "a foul, a substitution, an assist, a block or a steal doesn't end a miss" {
  between = "{each("h", "v")}12{each("f", "s15", "a", "b", "st")}"
  expect offensive_for_h10("h11-2 {between} {between} h10r") == 1
}

test "each miss gives at most one, and only to its rebounder" {
  expect offensive_for_h10("h11-2 h10r h10r h10-2 h11r h12-3 h10r v11-2 v10r") == 2
}

test "REB shows a rebound as offensive just if its miss is by its own team" {
  (earlier, figure) = each(
    ("h13-2", "1-1"),
    ("h12-3", "1-1"),
    ("v43f\rh13-1", "1-1"),
    ("h13-2\rv43f\rh3s41", "1-1"),
    ("v4-2", "0-1"),
    ("h13-2\rv4-2", "0-1"),
  )
  expect rebounds_shown(at_tip(7).press("{earlier}\rh12r\r")) == "Walsh {figure}"
}

test "a rebound with no miss isn't offensive, and any other warning makes no difference" {
  (no_miss, benched) = ("no missed shot to rebound", "Xiong (home 41) on the bench")
  (typed, shown, reason) = each(
    ("h12r", "Walsh 0-1", no_miss),
    ("h13-2\rh3r\rh12r", "Walsh 0-1, Zhou 1-1", no_miss),
    ("v43f\rh13-1\rh13+1\rh12r", "Walsh 0-1", no_miss),
    ("h13-2\rh41r", "Xiong 1-1", benched),
    ("h41-2\rh12r", "Walsh 1-1", benched),
  )

  var rig = at_tip(7)
  expect rebounds_shown(rig.press("{typed}\r")) == shown
  expect rig.warnings() == ["1: you have {reason}"]
}

test "a rebound of a teammate's miss is offensive across a break, and draws no warning" {
  var rig = at_tip(7, quarters: 2)
  while not rig.app.drill.is_at_buzzer() { _ = rig.press("\t") }
  expect rebounds_shown(rig.press("h13-2\r\toh12r\r")) == "Walsh 1-1"
  expect rig.app.drill.latest().quarter == 2 and rig.warnings().is_empty()
}

test "a rebound is offensive after a block but not a turnover, whichever columns are showing" {
  (between, shown) = each(("v34b", "Haddad 1-1"), ("h12t", "Haddad 0-1"))
  var rig = at_tip(7, :full)
  expect rebounds_shown(rig.enter("h13-2 {between} h25r")) == shown
  expect rebounds_shown(rig.press("/")) == shown
  rig.session.resize((120, 22))
  expect rebounds_shown(rig.screen()) == shown
}

const true_rebounds = "Delgado 1-2, Haddad 0-1, Patel 0-1, Varga 2-3, Zhou 1-1"

test "typed as told, REB is the same at the buzzer, in the break and in the review" {
  var rig = at_tip(7)
  for keys in [keys_for(codes_told(Game.invent(7, 1))), "\t", "o"] {
    expect rebounds_shown(rig.press(keys)) == true_rebounds
  }

  expect rig.screen().contains("25 of 25 plays credited, 0 differences in the totals")
}

test "typed as told, the full book has every play on time, and the basic book's REB" {
  var rig = at_break(7, [], book_kind: :full)
  expect rig.screen().contains("(0 warnings)")
  screen = rig.press("o")
  expect screen.contains("Game 7, full book") and screen.contains("28 on time")
  expect screen.contains("28 of 28 plays credited, 0 differences")
  expect rebounds_shown(screen) == true_rebounds
}

test "an offensive rebound that she adds in the break counts at once" {
  var rig = at_break(7, [(17, "")])
  expect rebounds_shown(rig.screen()).contains("Varga 1-2")
  expect rebounds_shown(rig.type_on(17, "v34r")) == true_rebounds
  rig.expect_full_credit(25, "24 on time, 0 late, 1 corrected")
}

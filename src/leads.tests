// Where the review leads, in whole runs of one untimed quarter. Here line 1 is the tip.
import ./code
import ./driver { Rig, at_break, at_tip, codes_told, down, escape, panel_rows, right }
import ./game { Game }

// All that the review shows at 80 columns.
data Shown {
  summary: Text,
  // Each cause of each difference, as in "Xiong points -2 on 4: You didn't log v11+2."
  leads: List<Text>,
  // Each line's mark and slips under "Every play", as in "✗ You didn't log v11+2."
  lines: List<Text>,
}

fn reviewed(take rig: Rig) -> Shown {
  rig.session.resize((80, 80))
  summary = rig.press("o")

  var leads = List<Text>(), total = "", effect = ""
  for row in panel_rows(rig.press(right)) {
    if not row.starts_with(" ") {
      total = "{row.cut(' ').0}{row.cut(':').0.cut_last(',').1 else panic("there's no total")}"
    } else if row.starts_with("  ") {
      _ = rig.press("\r")
      leads.push("{total} {effect} on {rig.app.selected_play + 1}: {row.trim()}")
      _ = rig.press("{escape}")
      _ = rig.press(down)
    } else {
      effect = row.trim().cut(' ').0
    }
  }

  var lines = List<Text>()
  for row in panel_rows(rig.press(right)) {
    if row.starts_with("   ") {
      lines[lines.size - 1] += " {row.trim()}"
    } else {
      lines.push(row.cut(' ').0)
    }
  }

  Shown { summary, leads, lines }
}

fn Shown.line(self, line: Int) -> Text { @lines[line - 1] }

test "the first drill in README.md runs as it's shown there" {
  var rig = at_tip(7)
  for (sentence, typed) in [
    ("A three from Varga (visitor 34) rattles in and out.", "v34-3"),
    ("The rebound falls to Varga (visitor 34).", "v34r"),
    ("Nothing but net for Eriksen (visitor 14), a three-pointer.", "v14+2"),
    ("Silva (home 13) banks in a short jumper for two.", "h13+2"),
    ("Silva (home 13) is whistled for a foul.", "h13f"),
    ("Baptiste (home 42) comes on for Silva (home 13).", "h13s42"),
  ] {
    expect rig.press("\t{typed}\r").contains("▶ {sentence}")
  }

  rest = "v10-2 h25r v43f h12-1 h12-1 h14r h14-2 v43r v4-2 v34r "
    + "v43+2 h25-2 h3r h12-3 v34r v10+3 h14+2 v10-3 h14r"
  for typed in rest.words() { _ = rig.press("\t{typed}\r") }
  expect rig.press("\t\to").contains("24 of 25 plays credited, 5 differences in the totals")
  expect panel_rows(rig.press(right))[..3] == [
    "Eriksen (visitor 14), points: you have 2, and it was 3",
    " -1 Q1 6:43 Nothing but net for Eriksen (visitor 14), a three-pointer.",
    "            You logged v14+2, and it was v14+3.",
  ]
}

test "a wrong code soon after a like play leads to its own play alone" {
  shown = reviewed(at_break(28, [(4, "v30+2")], lag: 2))
  expect shown.summary.contains("13 of 14 plays credited, 6 differences")
  expect shown.summary.contains("0 on time, 13 late")
  expect shown.leads.size == 6
  expect shown.leads.all(lead => lead.ends_with(" on 4: You logged v30+2, and it was v11+2."))
}

test "a wrong code soon after a like play leads to its own, though she leaves out a later one" {
  shown = reviewed(at_break(28, [(4, "v30+2"), (14, "")], lag: 2))
  expect shown.summary.contains("12 of 14 plays credited")
  expect shown.leads.filter(lead => lead.starts_with("Xiong"))
    == ["points -2", "twos made -1", "twos attempted -1"].flat_map(total => [
      "Xiong {total} on 4: You logged v30+2, and it was v11+2.",
      "Xiong {total} on 14: You didn't log v11+2.",
    ])
}

test "the entry between two like plays shows which one she left out" {
  shown = reviewed(at_break(29, [(5, "")], lag: 2))
  expect shown.summary.contains("28 of 29 plays credited")
  expect shown.summary.contains("0 on time, 28 late")
  expect shown.leads == [
    "Chen offensive rebounds -1 on 5: You didn't log v2r.",
    "Chen rebounds -1 on 5: You didn't log v2r.",
  ]
}

test "if her order fits either free throw, the later has the credit" {
  shown = reviewed(at_break(7, [(12, "")], lag: 1))
  expect shown.line(11) == "✗ You didn't log h12-1." and shown.line(12) == "✓"
}

test "a wrong code after her one right free throw shows that it was the first" {
  shown = reviewed(at_break(7, [(12, "h3-1")], lag: 3))
  expect shown.summary.contains("24 of 25 plays credited, 2 differences")
  expect shown.leads == [
    "Zhou free throws attempted +1 on 12: You logged h3-1, and it was h12-1.",
    "Walsh free throws attempted -1 on 12: You logged h3-1, and it was h12-1.",
  ]
}

test "two wrong codes in a row each lead to their own free throw" {
  shown = reviewed(at_break(6, [(3, "h12-2"), (4, "h12+2")], lag: 1))
  expect shown.summary.contains("32 of 34 plays credited, 5 differences")
  expect shown.line(3) == "✗ You logged h12-2, and it was h12-1."
  expect shown.line(4) == "✗ You logged h12+2, and it was h12+1."
  expect shown.leads.filter(lead => lead.starts_with("Gallo points"))
    == ["Gallo points +1 on 4: You logged h12+2, and it was h12+1."]
}

test "the same wrong code twice, three lines late, leads to each of two free throws" {
  shown = reviewed(at_break(7, [(11, "h3-1"), (12, "h3-1")], lag: 3))
  expect shown.summary.contains("23 of 25 plays credited, 2 differences")
  expect shown.leads == [
    "Zhou free throws attempted +1 on 11: You logged h3-1, and it was h12-1.",
    "Zhou free throws attempted +1 on 12: You logged h3-1, and it was h12-1.",
    "Walsh free throws attempted -1 on 11: You logged h3-1, and it was h12-1.",
    "Walsh free throws attempted -1 on 12: You logged h3-1, and it was h12-1.",
  ]
}

test "a wrong code leads to its own play, whichever distant play she leaves out or repeats" {
  set_time_limit(120s)
  (number, lag, wrong) = each(
    (28, 2, copy [(4, "v30+2")][..]),
    (6, 1, copy [(3, "h12-2"), (4, "h12+2")][..]),
    (7, 3, copy [(11, "h3-1"), (12, "h3-1")][..]),
    (7, 3, copy [(12, "h3-1")][..]),
  )

  game = Game.invent(u32(number), 1)
  for at, told in codes_told(game) {
    if told.is_empty() or wrong.any(((line, _)) => (line - 1 - at).abs() <= 2) { continue }
    for times in [0, 2] {
      other = "{told} ".repeat(times)
      var rig = at_break(u32(number), wrong + [(at + 1, other[..])], lag)
      _ = rig.press("o")
      :finished(review) = rig.app.drill.phase else panic("the game is over")
      for (line, typed) in wrong {
        slip = review.slips.first_where(each => each.play == line - 1 and each.missed() is not none)
        expect slip?.entry().map(entry => code.write(game.teams, entry.event)) == typed
      }
    }
  }
}

fn follows(earlier: Str, outcome: Str) -> Text {
  "In your log this follows {earlier}, so it {outcome} as offensive."
}

test "a rebound that landed ahead of its miss is explained by what her log holds" {
  var rig = at_break(6, [(4, ""), (7, "")], lag: 2)
  _ = rig.type_on(4, "h12+1")
  _ = rig.type_on(7, "v50r")
  shown = reviewed(rig)
  expect shown.summary.contains("34 of 34 plays credited")
  expect shown.leads == ["Okafor offensive rebounds -1 on 7: {follows("h12-1", "didn't count")}"]
}

test "a rebound whose miss has credit from a wrong code is explained by what her log holds" {
  expect reviewed(at_break(36, [(3, ""), (5, "h14-2")])).leads
    .has("Reyes offensive rebounds -1 on 4: {follows("v41+2", "didn't count")}")
}

test "a rebound that's out of order may be said to follow a miss, a rebound or no shot" {
  swapped = reviewed(at_break(7, [(15, ""), (16, "v4-2 v43r")]))
  expect swapped.leads == [
    "Varga offensive rebounds -1 on 17: {follows("v43r", "didn't count")}",
    "Patel offensive rebounds +1 on 15: {follows("v4-2", "counted")}",
  ]

  expect swapped.line(15) == "~ {follows("v4-2", "counted")}"
  expect reviewed(at_break(7, [(2, ""), (3, "v34r v34-3")])).leads
    == ["Varga offensive rebounds -1 on 3: {follows("no shot", "didn't count")}"]
}

test "four lines late, a miss that she left out is blamed, and not her lateness" {
  shown = reviewed(at_break(7, [(19, "")], lag: 4))
  expect shown.summary.contains("4 of 25 plays credited, 2 differences")
  expect shown.leads == [
    "Zhou offensive rebounds -1 on 19: You didn't log h25-2.",
    "Haddad twos attempted -1 on 19: You didn't log h25-2.",
  ]

  expect shown.line(20) == "✗ You logged h3r 4 lines later, too late for credit."
}

test "four lines late, a miss that she mistyped is blamed, and not her lateness" {
  shown = reviewed(at_break(7, [(16, "h3-2")], lag: 4))
  expect shown.leads.filter(lead => lead.starts_with("Varga"))
    == ["Varga offensive rebounds -1 on 16: You didn't log v4-2."]
}

test "a rebound that's too late keeps the blame when an extra shot parts it from its miss" {
  shown = reviewed(at_break(7, [(19, "h25-2 v14-2")], lag: 4))
  expect shown.summary.contains(" 4 of 25 plays credited, 2 differences")
  expect shown.leads == [
    "Zhou offensive rebounds -1 on 20: You logged h3r 4 lines later, too late for credit.",
    "Eriksen twos attempted +1 on 23: You logged v14-2 here, and no recent play matches it.",
  ]
}

test "an extra shot has the blame if the rebound that it parts from its miss is in time" {
  shown = reviewed(at_break(7, [(19, "h25-2 v14-2")], lag: 3))
  expect shown.summary.contains("25 of 25 plays credited, 2 differences")
  expect shown.leads == [
    "Zhou offensive rebounds -1 on 22: You logged v14-2 here, and no recent play matches it.",
    "Eriksen twos attempted +1 on 22: You logged v14-2 here, and no recent play matches it.",
  ]
}

test "four lines late, leaving out the later of two like misses leads to the earlier" {
  shown = reviewed(at_break(3, [(18, "")], lag: 4))
  expect shown.summary.contains(" 5 of 25 plays credited")
  expect shown.summary.contains(" 1 on time, 4 late")
  expect shown.leads == [
    "Quinn offensive rebounds -1 on 16: You didn't log v55-2.",
    "Mbeki twos attempted -1 on 16: You didn't log v55-2.",
  ]
}

test "three lines late, leaving out the later of two like misses leads to that one" {
  shown = reviewed(at_break(3, [(18, "")], lag: 3))
  expect shown.summary.contains("24 of 25 plays credited")
  expect shown.leads == [
    "Quinn offensive rebounds -1 on 18: You didn't log v55-2.",
    "Mbeki twos attempted -1 on 18: You didn't log v55-2.",
  ]
}

// She has logged line 4's three as a two, four lines late, and that entry is selected in the break.
fn on_a_late_wrong_code() -> Rig {
  var rig = at_break(7, [(4, ""), (8, "v10-2 v14+2")])
  rig.go_to(:entry(6))
  expect rig.highlighted().contains("v14+2")
  rig
}

test "an entry that was too late is still too late once she has changed it to the right code" {
  var rig = on_a_late_wrong_code()
  _ = rig.enter("v14+3")
  shown = reviewed(rig)
  expect shown.summary.contains("24 of 25 plays credited, 0 differences")
  expect shown.summary.contains(" 0 corrected")
  expect shown.line(4) == "✗ You logged v14+3 4 lines later, too late for credit."
}

test "an entry that was too late earns credit once she deletes it and adds it under its play" {
  var rig = on_a_late_wrong_code()
  _ = rig.press("x")
  _ = rig.type_on(4, "v14+3")
  rig.expect_full_credit(25, " 1 corrected")
  expect rig.press("{right}{right}").contains(" 0 slips ")
}

test "a play that's added ahead of her late entry for it is corrected, and that entry is extra" {
  var rig = at_break(7, [], lag: 1)
  _ = rig.type_on(4, "v14+3")
  shown = reviewed(rig)
  expect shown.summary.contains("25 of 25 plays credited, 3 differences")
  expect shown.summary.contains(" 0 on time, 24 late, 1 corrected")
  expect shown.line(4) == "+ You logged v14+3 an extra time."
  expect shown.leads == ["points +3", "threes made +1", "threes attempted +1"].map(
    total => "Eriksen {total} on 4: You logged v14+3 an extra time."
  )
}

import ./code
import ./helpers { coded, sample_teams }
import ./listener

const every_action: List<Text> = [
  "+1", "+2", "+3", "-1", "-2", "-3", "r", "f", "s16", "a", "b", "t", "st",
]

test "however an event is worded, the words give its code" {
  typed = "{each("h12", "v10")}{each(every_action)}"
  (teams, event, attempt) = (sample_teams(), coded(typed), each("first", "second", "extra"))

  // No event has more than a few phrases, so this many draws reach them all.
  var rng = random.new(1)
  for _ in 0..100 {
    expect listener.code_for(of_event(edit rng, teams, event, attempt)) == typed
  }
}

test "each event has at least two wordings" {
  event = coded("h12{each(every_action)}")
  var rng = random.new(1), wordings = Set<Text>()
  for _ in 0..100 {
    wordings.add(of_event(edit rng, sample_teams(), event, "first"))
  }

  expect wordings.size >= 2
}

test "an entry is described as what its code says" (seed: u32, event: Event) {
  teams = helpers.teams_for(seed)
  expect listener.code_for(event.describe(teams)) == code.write(teams, event)
}

test "each quarter is called by its name" {
  (quarter, name) = each((1, "first"), (2, "second"), (3, "third"), (4, "fourth"))
  expect of_buzzer(quarter, 12, 9) == "The buzzer ends the {name} quarter: Otters 12, Falcons 9."
  expect of_start(quarter, :visitors).starts_with("The Falcons ")
  expect of_start(quarter, :home).contains(if quarter == 1 { "the tip" } else { name })
}

import ./helpers { home, sample_teams, visitor }

test "each kind of code is read" {
  teams = sample_teams()
  expect parse(teams, "h10+2") == Event { player: home(0), action: :makes(:two) }
  expect parse(teams, "h11+1") == Event { player: home(1), action: :makes(:free_throw) }
  expect parse(teams, "v10-3") == Event { player: visitor(0), action: :misses(:three) }
  expect parse(teams, "v14r") == Event { player: visitor(4), action: :rebounds }
  expect parse(teams, "h17f") == Event { player: home(7), action: :fouls }
  expect parse(teams, "v12s16") == Event { player: visitor(2), action: :leaves(6) }
}

test "a text that isn't a code says what it lacks" {
  teams = sample_teams()
  expect parse(teams, each("", "10+2", "é")) fails :needs_team
  expect parse(teams, each("h", "h1", "h+2", "hé")) fails :needs_number
  expect parse(teams, each("h10x", "h10rr", "h10é")) fails :needs_action(_)
  expect parse(teams, each("h10+", "h10+4", "h10-0", "h10+22")) fails :needs_points
  expect parse(teams, each("h10s", "h10sh11", "h10s11r")) fails :needs_substitute
  expect parse(teams, each("v9r", "v10s9")) fails :nobody_wears(:visitors, "9")
  expect parse(teams, "h99999999999999999999999f") fails :nobody_wears(:home, _)
}

test "every event has a code that reads back" (seed: u32, event: Event) {
  teams = helpers.teams_for(seed)
  expect parse(teams, write(teams, event)) == event
}

test "a text is either refused or exactly one event's code" (tail: Text) {
  teams = sample_teams()
  text = each("", "h", "v10", "h11s", "h12+") + tail
  event = parse(teams, text) catch _ { return }
  expect write(teams, event) == text
}

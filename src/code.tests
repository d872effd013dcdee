import ./helpers { home, sample_teams, visitor }

test "each kind of code is read" {
  (teams, kind) = (sample_teams(), each(BookKind.all))
  expect parse(teams, kind, "h10+2") == Event { player: home(0), action: :makes(:two) }
  expect parse(teams, kind, "h11+1") == Event { player: home(1), action: :makes(:free_throw) }
  expect parse(teams, kind, "v10-3") == Event { player: visitor(0), action: :misses(:three) }
  expect parse(teams, kind, "v14r") == Event { player: visitor(4), action: :rebounds }
  expect parse(teams, kind, "h17f") == Event { player: home(7), action: :fouls }
  expect parse(teams, kind, "v12s16") == Event { player: visitor(2), action: :leaves(6) }
}

test "a text that isn't a code says what it lacks" {
  (teams, kind) = (sample_teams(), each(BookKind.all))
  expect parse(teams, kind, each("", "10+2", "é")) fails :needs_team
  expect parse(teams, kind, each("h", "h1", "h+2", "hé")) fails :needs_number
  expect parse(teams, kind, each("h10x", "h10rr", "h10é")) fails :needs_action(_)
  expect parse(teams, kind, each("h10+", "h10+4", "h10-0", "h10+22")) fails :needs_points
  expect parse(teams, kind, each("h10s", "h10sh11", "h10s11r")) fails :needs_substitute
  expect parse(teams, kind, each("v9r", "v10s9")) fails :nobody_wears(:visitors, "9")
  expect parse(teams, kind, "h99999999999999999999999f") fails :nobody_wears(:home, _)
}

test "the full book reads four more codes" {
  teams = sample_teams()
  expect parse(teams, :full, "h12a") == Event { player: home(2), action: :assists }
  expect parse(teams, :full, "v12b") == Event { player: visitor(2), action: :blocks }
  expect parse(teams, :full, "h12t") == Event { player: home(2), action: :turns_over }
  expect parse(teams, :full, "v12st") == Event { player: visitor(2), action: :steals }
  expect parse(teams, :full, each("h12s", "h12st4", "h12stt")) fails :needs_substitute
}

test "the basic book refuses an assist, a block, a turnover and a steal" {
  expect parse(sample_teams(), :basic, each("h12a", "h12b", "h12t")) fails :needs_action(_)
  expect parse(sample_teams(), :basic, "h12st") fails :needs_substitute
}

test "every event has a code that reads back" (seed: u32, event: Event) {
  teams = helpers.teams_for(seed)
  expect parse(teams, :full, write(teams, event)) == event
}

test "a text is either refused or exactly one event's code" (tail: Text) {
  (teams, kind) = (sample_teams(), each(BookKind.all))
  text = each("", "h", "v10", "h11s", "h12+") + tail
  event = parse(teams, kind, text) catch _ { return }
  expect write(teams, event) == text
}

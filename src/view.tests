import random

test "the screen lists both teams" {
  var rng = random.new(1), session = ui.Session.new((80, 24))
  teams = Roster.invent(edit rng)
  screen = session.render((edit provider) => with ui.View = edit provider { show(teams) }).text()
  expect screen.count("(home ") == 8 and screen.count("(visitor ") == 8
}

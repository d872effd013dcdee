// What holds across the screens: capitals, the pause, the window, and that nothing gives a hint.
import extra/tui
import ./driver { Rig, at_tip, codes_told, down, keys_for, playing, up }
import ./event { BookKind, Event }
import ./game { Game }
import ./helpers { game_of }

table Screen  | keys: Str {
  welcome     | ""
  in_play     | "\r"
  in_a_code   | "\rh10"
  paused      | "\rp"
  on_an_entry | "\rh15f\r\t\t\t\x1b[B"
  on_a_line   | "\rh15f\r\t\t\t"
  summary     | "\r\t\t\to"
  differences | "\r\t\t\to\t"
  every_play  | "\r\t\t\to\t\t"
}

test "on every screen, a capital does just what its small letter does" {
  (screen, letter) = (each(Screen.all), Char(u8('a' + each(0..26))))
  var small = Rig.new(game_of(["h10+2 v11f"])), capital = Rig.new(game_of(["h10+2 v11f"]))
  _ = small.press("{screen.keys}{letter}")
  _ = capital.press("{screen.keys}{letter.upper_ascii()}")
  expect capital.app == small.app and capital.session.has_quit() == small.session.has_quit()
}

test "nothing shows whether a possible entry is true" {
  var truthful = playing(["h10+2"])
  var game = game_of(["v13f"])
  game.plays[0].line.sentence = "h10+2"
  var mistaken = Rig.new(game)
  _ = mistaken.press("\r")
  expect truthful.press("h10+2\r") == mistaken.press("h10+2\r")
}

test "a pause stops the clock and the typing" {
  var rig = playing(["h10+2 v11f"])
  expect rig.press("p").contains("Paused")
  rig.wait(10s)
  _ = rig.press("\th10+2\r")
  expect rig.app.drill.now == 0 and rig.log() == "" and not rig.app.is_paused
}

test "p pauses in the middle of a code, and she can finish the code afterward" {
  var rig = playing(["h10+2 v11f"])
  expect rig.press("h1p").contains("Paused")
  rig.wait(10s)
  _ = rig.press("\r0+2\r")
  expect rig.app.drill.now == 0 and rig.log() == "h10+2"
}

test "one stray q doesn't end the game" {
  var rig = playing(["h10+2"])
  _ = rig.press("q")
  expect not rig.session.has_quit()
  _ = rig.press("q")
  expect rig.session.has_quit()
}

test "a scorer who types what she's told has no warning and no difference" (number: u32) {
  game = Game.invent(number, 1, each(BookKind.all))
  var rig = Rig.new(game)
  expect rig.press("\r{keys_for(codes_told(game))}\t").contains("(0 warnings)")
  expect rig.press("o").contains("0 differences") and rig.screen().contains("never drifted")
}

test "the game waits while the window is too small to read it" {
  var rig = playing(["h10+2 v11f"])
  rig.session.resize(each((79, 24), (80, 21), (1, 1)))
  rig.wait(10s)
  rig.session.resize((80, 22))
  expect rig.screen().contains("▶ h10+2")
  rig.wait(6s)
  expect rig.screen().contains("▶ v11f")
}

test "nothing is cut off on any screen, and play shows four lines" {
  var rig = at_tip(19, :full)
  _ = rig.press(each("", "/"))
  for at in 0..Game.invent(19, 1, :full).plays.size {
    screen = rig.enter("v43st")
    expect not screen.contains("…") and driver.panel_rows(screen).size == min(at + 1, 4)
    _ = rig.press("\t")
  }

  for keys in ["", "v43z\r", "v43s\r", "o", "\t", "\t"] { expect not rig.press(keys).contains("…") }
}

table Key      | bytes: Str {
  basket       | "h10+2\r"
  from_bench   | "h15+3\r"
  rebound      | "v11r\r"
  substitution | "h10s15\r"
  assist       | "h11a\r"
  turnover     | "h10t\r"
  steal        | "v11st\r"
  swap         | "/"
  half_a_code  | "v1"
  nonsense     | "é?"
  enter        | "\r"
  tab          | "\t"
  two_tabs     | "\t\t"
  up           | "\x1b[A"
  down         | "\x1b[B"
  end          | "\x1b[F"
  right        | "\x1b[C"
  escape       | "\x1b"
  backspace    | "\x7f"
  delete       | "x"
  next_warning | "w"
  next_slip    | "n"
  onward       | "o"
  pause        | "p"
}

test "whatever she presses, the score on the screen is her log's" (
  keys: [Key; 60],
  breaks: [Bool; 2],
  kind: BookKind,
) {
  var rig = playing(["h10+2 v11r", "h15+3"], kind)
  for is_skipped in breaks {
    if is_skipped { _ = rig.press("h10+2\r\t\t\t") }
  }

  for key in keys {
    (before, was_break) = (copy rig.log(), rig.app.drill.phase is :on_break)
    screen = rig.press(key.bytes)
    log = rig.log()
    expect was_break or log.starts_with(before)
    if rig.app.page is :summary {
      expect screen.contains("Otters {2 * log.count("h10+2") + 3 * log.count("h15+3")} - 0 Falcons")
    }
  }
}

test "whatever she has pressed, a pause holds everything as it is, and q twice quits" (
  keys: [Key; 8],
  is_break: Bool,
  is_by_q: Bool,
  kind: BookKind,
) {
  set_time_limit(120s)

  // Eight keys can't get through this many quarters, so she never reaches the review.
  var rig = playing(["h10+2 v11r", "h15+3 v10f", "v11f v12f", "h11f h12f"], kind)
  if is_break { _ = rig.press("h10+2\r\t\t\t") }
  for key in keys { _ = rig.press(key.bytes) }
  if rig.app.is_paused { _ = rig.press("\r") }

  before = copy rig.app
  expect rig.press(if is_by_q { "q" } else { "p" }).contains("Paused")
  rig.wait(500ms)
  _ = rig.press("\r")
  expect rig.app == before

  _ = rig.press("qq")
  expect rig.session.has_quit()
}

// All that's drawn, with its colors, but for the true score that a break shows.
fn Rig.seen(edit self) -> List<List<tui.Run>> {
  var rows = @frame().runs()
  drill = @app.drill
  if drill.phase is :on_break {
    score = "Scoreboard: {drill.scoreboard(:home)} - {drill.scoreboard(:visitors)}"
    for edit run in rows[0] { run.text = run.text.replace(score, "").trim_end() }
  }

  rows
}

// Presses the same keys in two games that are narrated alike, though other things happened in the
// second. They have to look the same until the review.
fn expect_no_hint(other_events: [Event?], keys: [Str]) {
  game = game_of(["h10+2 v11r h10s15", "h15+3"], each(BookKind.all))
  var other_game = game
  for at, event in other_events { other_game.plays[at].event = event }

  var real = Rig.new(game), other = Rig.new(other_game)
  for key in ["\r"] + keys {
    _ = real.press(key)
    _ = other.press(key)
    if real.app.drill.phase is :finished(_) { return }
    expect real.seen() == other.seen()
  }
}

test "nothing in a break shows which entries are true, or which plays she missed" {
  first_quarter = ["h10+2", "\r", "\t", "h15+3\r", "\t", "h11s15\r", "\t", "\t"]
  corrections = [down, "h10+3\r", "h10+2", "\r", "w", "x", "v11r\r", up, "x", "w", "o"]
  second_quarter = ["h15+3\r", "h15+3\r", "\t", "\t", up]
  other: Event? = each(none, helpers.coded("h11s15"), helpers.coded("h15+3"))
  expect_no_hint([other; 6], first_quarter[..] + corrections + second_quarter)
}

test "where an added entry lands doesn't show what really happened" {
  other: Event? = each(none, helpers.coded("h10-2"), helpers.coded("v11r"))
  added = each("v11r\r", "v12r\r")
  expect_no_hint([other; 6], ["\t\t", "h10-2\r", "\t\t", down, added, down, down, "x"])
}

test "whatever she presses, nothing before the review depends on what really happened" (
  other_events: [Event?; 6],
  in_play: [Key; 10],
  in_break: [Key; 15],
) {
  set_time_limit(120s)
  to_the_break = [Key.escape, :two_tabs, :two_tabs]
  expect_no_hint(other_events, (in_play[..] + to_the_break + in_break).map(key => key.bytes))
}

// For tests: runs the screens with no terminal, and presses their keys. Wherever a helper takes or
// gives a line's number, line 1 is the tip.
import extra/term_ui as ui
import extra/tui
import ./app { App, Row }
import ./code
import ./court
import ./event { BookKind }
import ./game { Game }
import ./helpers { game_of }
import ./listener
import ./narration { Quarter }
import ./view

pub const escape = "\x1b"
pub const up = "\x1b[A"
pub const down = "\x1b[B"
pub const right = "\x1b[C"
pub const left = "\x1b[D"
pub const delete = "\x1b[3~"

pub data Rig { app: App, session: ui.Session }

pub fn Rig.new(take game: Game) -> Rig {
  var rig = Rig { app: App.new(game), session: ui.Session.new((80, 24)) }
  _ = rig.screen()
  rig
}

pub fn Rig.frame(edit self) -> tui.Frame {
  @session.render((edit provider) => with ui.View = edit provider { view.show(edit @app) })
}

pub fn Rig.screen(edit self) -> Text { @frame().text() }

pub fn Rig.highlighted(edit self) -> Text { ui.highlighted_text(@frame()) }

// Returns the screen after these keys.
pub fn Rig.press(edit self, keys: Str) -> Text {
  @session.send_keys(keys, uses_alt: false)
  @screen()
}

// Types each word as a code, with Enter after it.
pub fn Rig.enter(edit self, codes: Str) -> Text { @press(codes.replace(" ", "\r") + "\r") }

// Goes to a row of the break's list by the arrows.
pub fn Rig.go_to(edit self, row: Row) {
  distance = (@app.rows().find(row) else panic("there's no such row")) - @app.selected_row
  arrow = if distance < 0 { up } else { down }
  _ = @press(arrow.repeat(distance.abs()))
}

pub fn Rig.wait(edit self, time: Duration) {
  for _ in 0..time.ms() / 100 {
    @session.advance(100ms)
    _ = @screen()
  }
}

pub fn Rig.log(self) -> Text {
  @app.drill.book.events().map(event => code.write(@app.drill.teams(), event)).join(" ")
}

// As in "11: you have no missed shot to rebound".
pub fn Rig.warnings(self) -> List<Text> {
  var found = List<Text>()
  for index, entry in @app.drill.book.entries {
    warning = court.warning(@app.drill.book, index) else continue
    found.push("{entry.at + 1}: {warning.message(@app.drill.teams())}")
  }

  found
}

// Just after the tip, at the steady pace.
pub fn playing(quarters: [Str], book_kind: BookKind = :basic) -> Rig {
  var rig = Rig.new(game_of(quarters, book_kind))
  _ = rig.press("\r")
  rig
}

// At the tip of an invented game, untimed, in the smallest window.
pub fn at_tip(number: u32, book_kind: BookKind = :basic, quarters: Quarter = 1) -> Rig {
  var rig = Rig.new(Game.invent(number, quarters, book_kind))
  rig.session.resize((80, 22))
  _ = rig.press("{up}{up}\r")
  rig
}

// The code that each line's words call for, which is empty if there's nothing to record.
pub fn codes_told(game: Game) -> List<Text> {
  game.plays.map(play => listener.code_for(play.line.sentence) else "")
}

// The keys from the tip to the buzzer. She types each line's codes `lag` lines late, and what's
// left at the buzzer.
pub fn keys_for(codes: [Text], lag: Size = 0) -> Text {
  var keys = List.filled(codes.size, Text(""))
  for at, typed in codes {
    for word in typed.words() { keys[min(at + lag, codes.size - 1)] += "{word}\r" }
  }

  keys.join("\t")
}

// In the break of an invented game of one quarter. She has typed what she was told, but for a line
// that's in `instead`, she has typed those codes in place of its play.
pub fn at_break(
  number: u32,
  instead: [(Int, Str)],
  lag: Size = 0,
  book_kind: BookKind = :basic,
) -> Rig {
  var codes = codes_told(Game.invent(number, 1, book_kind))
  for (line, typed) in instead { codes[line - 1] = typed }

  var rig = at_tip(number, book_kind)
  _ = rig.press(keys_for(codes, lag) + "\t")
  rig
}

pub fn Rig.type_on(edit self, line: Int, typed: Str) -> Text {
  @go_to(:play(line - 1))
  @press("{typed}\r")
}

pub fn Rig.codes_under(self, line: Int) -> Text {
  entries = @app.drill.book.entries.filter(entry => entry.at == line - 1)
  entries.map(entry => code.write(@app.drill.teams(), entry.event)).join(" ")
}

// Goes from the last break to the review, which has to credit every play and find nothing wrong.
pub fn Rig.expect_full_credit(edit self, plays: Int, counts: Str) {
  expect @screen().contains("(0 warnings)")
  expect @press("o").contains("{plays} of {plays} plays credited, 0 differences")
  expect @screen().contains(counts)
}

// The rows inside the panels, without their borders.
pub fn panel_rows(screen: Str) -> List<Text> {
  screen.lines()
    .filter_map(row => row.strip_prefix("│"))
    .map(row => Text(row.trim_suffix("│").trim_suffix("┃").trim_end()))
    .filter(row => not row.is_empty())
}

// Each player whose REB isn't 0-0, as in "Patel 0-1, Varga 2-3".
pub fn rebounds_shown(screen: Str) -> Text {
  rows = screen.lines()
  heading = rows.find_where(row => row.contains(" REB PF")) else panic("there's no box score")
  figure_count = (rows[heading].words().list().find("PF") else panic("PF is cut off")) - 1
  var shown = List<Text>()
  for row in rows[heading + 1..heading + 9] {
    for words in row.replace("•", " ").words().list().chunks(2 + figure_count) {
      (name, figure) = (words[1], words[figure_count])
      if figure != "0-0" { shown.push("{name} {figure}") }
    }
  }

  shown.sorted().join(", ")
}

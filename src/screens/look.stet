// The colors and small pieces that the screens share. Color is never the only sign of anything.
import extra/term_ui as ui
import extra/tui { Run, Style }
import ../roster { Team }

pub const plain = Style {}
pub const muted = Style { dim: true }
pub const strong = Style { bold: true }
pub const good = Style { color: :green }
pub const bad = Style { color: :red }
pub const warning = Style { color: :yellow, bold: true }

pub table team_style(team: Team) -> Style {
  :home     => Style { color: :cyan, bold: true }
  :visitors => Style { color: :magenta, bold: true }
}

pub fn run(take text: Text, style: Style = plain) -> Run { Run { text, style } }

pub fn line(take runs: List<Run>) { ui.styled_text(runs, wraps: false) }

// As in "Otters 12 - 10 Falcons".
pub fn score(points: fn(Team) -> Int) -> List<Run> {
  [
    run("{Team.home.title} {points(:home)}", team_style(:home)),
    run(" - "),
    run("{points(:visitors)} {Team.visitors.title}", team_style(:visitors)),
  ]
}

// Caps Lock doesn't matter.
pub fn is_letter_pressed(letter: Char) -> Bool {
  ui.is_pressed(:char(letter)) or ui.is_pressed(:char(letter.upper_ascii()))
}

// A row of keys, each with what it does, and `gap` spaces between them.
pub fn legend(items: [(Str, Str)], gap: Size = 2) {
  var runs = List<Run>()
  for (key, meaning) in items {
    if not runs.is_empty() { runs.push(run(" ".repeat(gap), muted)) }
    runs += [run(key, strong), run(" {meaning}", muted)]
  }

  line(runs)
}

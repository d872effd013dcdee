// The scorer's desk: what surrounds the plays, both during a quarter and in a break.
import extra/term_ui as ui
import extra/tui
import ../app { App }
import ../code
import ../drill { Drill }
import ../event { BookKind }
import ./look { line, run }

pub fn header(drill: Drill, title: Str, aside: Str = "") {
  line(
    [run(" {title} ", tui.Style { reverse: true, bold: true }), run("  Your book: ", look.muted)]
      + look.score(team => drill.book.score(team))
      + [run("   {aside}")]
  )
}

// The code that she's typing, what it means so far, and what came of the last one.
pub fn prompt(app: App, idle_hint: Str) {
  hint = if app.draft.is_empty() { idle_hint } else { meaning(app) }
  line([
    run("> {app.draft}", look.strong),
    run(" ", tui.Style { reverse: true }),
    run("  {hint}", look.muted),
  ])

  match app.notice {
    some(notice) if notice.tone is :warning => ui.label("! {notice.text}", style: look.warning)
    some(notice) => ui.label("  {notice.text}")
    none => ui.label("")
  }
}

fn meaning(app: App) -> Text {
  (teams, kind) = (app.drill.teams(), app.drill.book_kind())
  code.parse(teams, kind, app.draft).describe(teams) catch problem { problem.message(teams, kind) }
}

// The smallest window has one row for these, so the full book's are packed into 80 columns.
pub fn codes(kind: BookKind) {
  if kind is :full {
    return look.legend(
      [
        ("v5+2", "made"),
        ("-3", "miss"),
        ("+1", "FT"),
        ("r", "reb"),
        ("f", "foul"),
        ("s4", "sub"),
        ("a", "assist"),
        ("b", "block"),
        ("t", "turnover"),
        ("st", "steal"),
      ],
      gap: 1,
    )
  }

  look.legend([
    ("h12+2", "made"),
    ("h12-3", "missed"),
    ("v5+1", "free throw"),
    ("v5r", "rebound"),
    ("v5f", "foul"),
    ("h12s4", "sub"),
  ])
}

// No code has a p or a q, so those pause at any time. Every code starts with h or v, so any other
// letter typed before one can be a command. `command` returns whether it knows the letter.
pub fn read_keys(edit app: App, command: fn(edit App, Char) -> Bool) {
  ui.on_event(event => {
    match event {
      :key(:char(char), :plain) => if char.lower_ascii() is 'p' | 'q' {
        app.is_paused = true
      } else if not app.draft.is_empty() or not command(edit app, char.lower_ascii()) {
        app.type_char(char)
      }
      :key(:backspace, _) => _ = app.draft.pop()
      :key(:escape, _) => app.draft.clear()
      :key(:enter, _) => app.submit()
      else => return false
    }

    true
  })
}

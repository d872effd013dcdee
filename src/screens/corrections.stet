// The screen during a break: the game so far, with her entries under the lines that were showing
// when she typed them. It doesn't say which of them are right.
import extra/term_ui as ui
import ../app { App, Row }
import ../code
import ../court
import ../drill { Drill }
import ./box_score
import ./desk
import ./look { line, run }

pub fn show(edit app: App, window_width: Size) {
  rows = app.rows()
  desk.header(app.drill, "Break after Q{app.drill.latest().quarter}", scoreboard(app.drill))
  title = "Correct your log ({app.warned_rows().size.with_noun("warning", "warnings")})"
  ui.panel(title, height: :fill, () => {
    app.selected_row =
      ui.list("log", rows.size, app.selected_row, index => row(app.drill, rows[index]))
  })

  desk.prompt(app, match rows[app.selected_row] {
    :play(_) => "type a code to add an entry under this line"
    :entry(_) => "type a code to replace this entry"
  })

  box_score.show(edit app, window_width)
  desk.codes(app.drill.book_kind())
  onward = if app.drill.is_at_end() { "on to the review" } else { "on with the game" }
  look.legend(
    [("↑↓", "select"), ("x", "delete"), ("w", "next warning"), ("o", onward), ("q", "quit")]
      + box_score.legend_items(app, window_width)
  )

  desk.read_keys(edit app, (edit current, letter) => {
    match letter {
      'x' => current.delete_selected()
      'w' => current.select_next_warning()
      'o' => current.move_on()
      else => return false
    }

    true
  })

  if ui.is_pressed(:delete) and app.draft.is_empty() { app.delete_selected() }
}

// The score that was announced at the buzzer, for her to check her book against.
fn scoreboard(drill: Drill) -> Text {
  "Scoreboard: {drill.scoreboard(:home)} - {drill.scoreboard(:visitors)}"
}

fn row(drill: Drill, item: Row) {
  match item {
    :play(at) => {
      play = drill.line(at)
      line([run("{play.time()} ", look.muted), run(play.sentence)])
    }
    :entry(index) => {
      (teams, entry) = (drill.teams(), drill.book.entries[index])
      written = code.write(teams, entry.event).pad_end(8)
      note = match court.warning(drill.book, index) {
        some(warning) => run("! {warning.message(teams)}", look.warning)
        none => run(entry.event.describe(teams), look.muted)
      }

      line([run("        └ "), run(written, look.team_style(entry.event.player.team)), note])
    }
  }
}

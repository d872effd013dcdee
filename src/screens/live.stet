// The screen during a quarter.
import extra/term_ui as ui
import extra/tui { Run }
import ../app { App }
import ../code
import ../compare/lateness
import ../court
import ../drill { Drill }
import ./box_score
import ./desk
import ./look { line, run }

const tick = 100ms

pub fn show(edit app: App, window_width: Size) {
  claim Drill.scoreboard never called

  desk.header(app.drill, app.drill.latest().time())
  ui.panel(
    "Play by play",
    height: :fill,
    () => ui.with_size((_, rows) => narration(app.drill, rows)),
  )
  countdown(app.drill)
  ui.with_size(height: :fixed(1), (columns, _) => recent_entries(app.drill, columns))
  desk.prompt(app, "type a code, then Enter")
  box_score.show(edit app, window_width)
  desk.codes(app.drill.book_kind())
  tab = if app.drill.is_at_buzzer() { "take the break" } else { "next play" }
  look.legend(
    [("Enter", "log it"), ("Esc", "clear"), ("Tab", tab), ("p", "pause"), ("q", "quit")]
      + box_score.legend_items(app, window_width)
  )

  desk.read_keys(edit app, (edit _app, _) => false)
  if ui.is_pressed(:tab) { app.move_on() }

  // Time is counted in ticks, so no plays go by while the program is suspended.
  if not app.is_paused and ui.every("clock", tick) { app.drill.pass_time(tick) }
}

// The latest line is always on the bottom row. A bar marks those that can still earn credit.
fn narration(drill: Drill, rows: Size) {
  ui.spacer()
  for at in max(drill.now + 1 - rows, 0)..=drill.now {
    play = drill.line(at)
    (marker, style) = match drill.now - at {
      0 => ("▶", look.strong)
      age if age <= lateness.grace => ("│", look.plain)
      else => (" ", look.muted)
    }

    line([run("{play.time()} ", look.muted), run("{marker} {play.sentence}", style)])
  }
}

fn countdown(drill: Drill) {
  if drill.is_at_buzzer() {
    ui.label("The clock has stopped. Finish your entries, then press Tab.", style: look.strong)
  } else if drill.pace.time_per_play is some(limit) {
    ui.with_size(height: :fixed(1), (columns, _) => {
      left = columns * (limit - drill.waited).ms() / limit.ms()
      ui.label("━".repeat(left), style: tui.Style { color: :green })
    })
  } else {
    ui.label("Press Tab for the next play.", style: look.muted)
  }
}

// As many of her latest entries as fit.
fn recent_entries(drill: Drill, columns: Size) {
  title = "Your log:"
  var runs = List<Run>(), width = title.size
  for index, entry in reverse drill.book.entries {
    text = code.write(drill.teams(), entry.event)
    item = if court.warning(drill.book, index) is none {
      run(" {text}")
    } else {
      run(" !{text}", look.warning)
    }

    width += item.text.size
    if width > columns { break }
    runs.push(item)
  }

  line([run(title, look.muted)] + runs.reversed())
}

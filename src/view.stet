// Chooses the screen. This runs again after every key and tick, so the screens change the state
// only inside a handler.
import extra/term_ui as ui
import ./app { App }
import ./screens/corrections
import ./screens/live
import ./screens/look
import ./screens/results
import ./screens/welcome

const min_columns = 80
const min_rows = 22

// While the plays can't be read, the game isn't shown, which also stops its clock.
pub fn show(edit app: App) {
  ui.with_size((columns, rows) => {
    if columns >= min_columns and rows >= min_rows { return show_phase(edit app, columns) }
    ui.text(
      "The game is waiting. Make this window at least {min_columns} by {min_rows}, or quit with Ctrl-C."
    )
  })
}

fn show_phase(edit app: App, window_width: Size) {
  match app.drill.phase {
    :before_game => welcome.show(edit app)
    :live => live.show(edit app, window_width)
    :on_break => corrections.show(edit app, window_width)
    :finished(review) => results.show(edit app, review, window_width)
  }

  if app.is_paused { pause_dialog(edit app) }
}

fn pause_dialog(edit app: App) {
  ui.dialog("pause", "Paused", () => {
    ui.text("The game isn't saved if you quit.")
    look.legend([("Enter", "carry on"), ("q", "quit")])
    if ui.is_pressed(:enter) or ui.is_pressed(:escape) or look.is_letter_pressed('p') {
      app.is_paused = false
    }

    if look.is_letter_pressed('q') { ui.quit() }
  })
}

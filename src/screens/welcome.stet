// The first screen, which teaches the codes and asks for a pace.
import extra/term_ui as ui
import ../app { App }
import ../code
import ../credit
import ../drill { Pace }
import ../event { Action, Event }
import ../roster { Player, Roster, Team }
import ./look { line, run }

pub fn show(edit app: App) {
  ui.panel(
    "Courtside Scorer's Practice: game {app.drill.number()}",
    height: :fill,
    padding: (1, 0),
    () => {
      ui.text(
        "You're keeping the book for the {Team.home.title} (h, home) against the {Team.visitors.title} "
          + "(v, visitors). For each play, type the team, the shirt number and what happened, then Enter."
      )
      ui.label("")
      examples(app.drill.teams())
      ui.label("")
      ui.text(
        "An entry counts if it's up to {credit.grace} lines late. Turnovers need no entry. "
          + "You can correct your log after each quarter."
      )
      ui.label("")
      app.selected =
        ui.list("pace", Pace.all.size, app.selected, index => pace_row(Pace.all[index]))
    },
  )
  look.legend([("↑↓", "choose a pace"), ("Enter", "tip off"), ("q", "quit")])

  if ui.is_pressed(:enter) { app.drill.start(Pace.all[app.selected]) }
  if look.is_letter_pressed('q') { ui.quit() }
}

const example_actions: List<(Team, Action)> = [
  (:home, :makes(:two)),
  (:home, :misses(:three)),
  (:visitors, :makes(:free_throw)),
  (:visitors, :rebounds),
  (:visitors, :fouls),
  (:home, :leaves(roster.lineup_size)),
]

fn examples(teams: Roster) {
  for (team, action) in example_actions {
    event = Event { player: Player { team, seat: 0 }, action }
    line([
      run("  {code.write(teams, event).pad_end(9)}", look.team_style(team)),
      run(event.describe(teams)),
    ])
  }
}

fn pace_row(pace: Pace) {
  detail = if pace.time_per_play is some(time) {
    "{time} for each play"
  } else {
    "Tab brings the next play"
  }

  ui.label("  {pace.title.pad_end(9)}{detail}")
}

// The first screen, which teaches the codes and asks for a book and a pace.
import extra/term_ui as ui
import ../app { App }
import ../code
import ../compare/lateness
import ../drill { Pace }
import ../event { Action, BookKind, Event }
import ../roster { Player, Roster, Team }
import ./look { line, run }

pub fn show(edit app: App) {
  kind = app.drill.book_kind()
  ui.panel(
    "Courtside Scorer's Practice: game {app.drill.number()}",
    height: :fill,
    padding: (1, 0),
    () => {
      ui.text(
        "You're keeping the book for the {Team.home.title} (h, home) against the {Team.visitors.title} "
          + "(v, visitors). For each play, type the team, the shirt number and what happened, then Enter."
      )
      ui.label("")
      examples(app.drill.teams())
      if kind is :full { full_book_examples(app.drill.teams()) } else { ui.label("") }
      ui.text(
        "An entry counts if it's up to {lateness.grace} lines late. {turnover_advice(kind)} "
          + "You can correct your log after each quarter."
      )
      ui.label("")
      book_row(kind)
      chosen = ui.list("pace", Pace.all.size, Int(app.selected_pace), at => pace_row(Pace.all[at]))
      app.selected_pace = Pace.all[chosen]
    },
  )
  look.legend([
    ("↑↓", "choose a pace"),
    ("←→", "change the book"),
    ("Enter", "tip off"),
    ("q", "quit"),
  ])

  if ui.is_pressed(:left) or ui.is_pressed(:right) { app.drill.switch_book() }
  if ui.is_pressed(:enter) { app.drill.start(app.selected_pace) }
  if look.is_letter_pressed('q') { ui.quit() }
}

const example_actions: List<(Team, Action)> = [
  (:home, :makes(:two)),
  (:home, :misses(:three)),
  (:visitors, :makes(:free_throw)),
  (:visitors, :rebounds),
  (:visitors, :fouls),
  (:home, :leaves(roster.lineup_size)),
]

fn examples(teams: Roster) {
  for (team, action) in example_actions {
    event = Event { player: Player { team, seat: 0 }, action }
    line([
      run("  {code.write(teams, event).pad_end(9)}", look.team_style(team)),
      run(event.describe(teams)),
    ])
  }
}

const full_book_actions: List<(Action, Text)> = [
  (:assists, "assist"),
  (:blocks, "block"),
  (:turns_over, "turnover"),
  (:steals, "steal"),
]

// These share a row, so that the screen fits the smallest window.
fn full_book_examples(teams: Roster) {
  line(full_book_actions.flat_map(((action, noun)) => {
    event = Event { player: Player { team: :home, seat: 0 }, action }
    [run("  {code.write(teams, event)}", look.team_style(:home)), run(" {noun}  ")]
  }))
}

table turnover_advice(kind: BookKind) -> Str {
  :basic => "Turnovers need no entry."
  :full  => "Traveling, or any other lost ball, is a turnover."
}

fn book_row(chosen: BookKind) {
  choices = BookKind.all.map(kind => {
    if kind == chosen { run("  (•) {kind.name}", look.strong) } else { run("  ( ) {kind.name}") }
  })

  line([run("  Book   ")] + choices + [run(", with assists, blocks, turnovers and steals")])
}

fn pace_row(pace: Pace) {
  detail = if pace.time_per_play is some(time) {
    "{time} for each play"
  } else {
    "Tab brings the next play"
  }

  ui.label("  {pace.title.pad_end(9)}{detail}")
}

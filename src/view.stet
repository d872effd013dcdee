// What the screen shows, and what each key does.
import extra/term_ui as ui
import ./roster { Roster, Team }

pub fn show(roster: Roster) {
  ui.row(height: :fill, () => {
    for team in Team.all {
      ui.panel(team.title, width: :fill, () => {
        for player in roster.by_number(team) { ui.label(roster.mention(player)) }
      })
    }
  })

  if ui.is_pressed(:char('q'), help: "quit") { ui.quit() }
  ui.key_help()
}

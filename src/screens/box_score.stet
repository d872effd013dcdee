// Her box score, with the teams side by side. After the game, the wrong figures are highlighted.
import extra/term_ui as ui
import extra/tui { Run, Style }
import ../app { App }
import ../court
import ../drill { Drill }
import ../roster { Player, Team }
import ../stats { Cell, Stat }
import ./look { line, run }

// A shooting column shows the makes, and then the attempts.
table Column  | title: Str | width: Size | first: Stat       | second: Stat? {
  points      | "PTS"      | 4           | :points           | none
  twos        | "2P"       | 6           | :twos_made        | :twos_tried
  threes      | "3P"       | 5           | :threes_made      | :threes_tried
  free_throws | "FT"       | 5           | :free_throws_made | :free_throws_tried
  assists     | "AST"      | 4           | :assists          | none
  steals      | "STL"      | 4           | :steals           | none
  blocks      | "BLK"      | 4           | :blocks           | none
  turnovers   | "TO"       | 4           | :turnovers        | none
  rebounds    | "REB"      | 4           | :rebounds         | none
  fouls       | "PF"       | 3           | :fouls            | none
}

const name_width = 12

// A window this wide has room for every column.
const wide_window = 120

pub fn show(edit app: App, window_width: Size) {
  columns = Column.all.filter(column => is_shown(column, app, window_width))
  ui.row(height: :fixed(1 + roster.squad_size), gap: 1, () => {
    for team in Team.all {
      ui.column(width: :fill, () => team_table(app.drill, team, columns))
    }
  })

  // The full book takes this key even when there's nothing to swap, so it never gets into a code.
  if app.drill.book_kind() is :full and ui.is_pressed(:char('/')) and can_swap(app, window_width) {
    app.are_columns_swapped = not app.are_columns_swapped
  }
}

// The legend's item for the key that swaps the columns, if it does anything.
pub fn legend_items(app: App, window_width: Size) -> List<(Str, Str)> {
  if not can_swap(app, window_width) { return [] }
  [("/", if app.are_columns_swapped { "shots" } else { "more stats" })]
}

fn can_swap(app: App, window_width: Size) -> Bool {
  app.drill.book_kind() is :full and window_width < wide_window
}

fn is_shown(column: Column, app: App, window_width: Size) -> Bool {
  match column {
    :points | :rebounds | :fouls => true
    :twos | :threes | :free_throws => not (can_swap(app, window_width) and app.are_columns_swapped)
    :assists | :steals | :blocks | :turnovers => if can_swap(app, window_width) {
      app.are_columns_swapped
    } else {
      app.drill.book_kind() is :full
    }
  }
}

fn team_table(drill: Drill, team: Team, columns: [Column]) {
  var heading = " {team.letter}  {team.title}".pad_end(name_width)
  for column in columns { heading += column.title.pad_start(column.width) }
  line([run(heading, Style { ..look.team_style(team), reverse: true })])

  events = drill.book.events()
  for player in drill.teams().by_number(team) {
    member = drill.teams().member(player)
    is_playing = court.is_on_court(events, player)
    style = if is_playing { look.plain } else { look.muted }
    marker = if is_playing { "•" } else { " " }
    number = "{member.number}".pad_start(2)
    var runs: List<Run> = [run("{marker}{number} {member.name}".pad_end(name_width), style)]

    // Figures that outgrow their column take room from the next ones, so the fouls stay in sight.
    var overhang = 0
    for column in columns {
      shown = figures(drill, player, column, style)
      room = column.width - overhang - shown.sum(each => each.text.size)
      padding = max(room, 1)
      overhang = padding - room
      runs += [run(" ".repeat(padding))] + shown
    }

    line(runs)
  }
}

fn figures(drill: Drill, player: Player, column: Column, style: Style) -> List<Run> {
  var runs: List<Run> = [figure(drill, Cell { player, stat: column.first }, style)]
  if column.second is some(stat) {
    runs += [run("-", style), figure(drill, Cell { player, stat }, style)]
  }

  runs
}

fn figure(drill: Drill, cell: Cell, style: Style) -> Run {
  is_wrong = drill.phase is :finished(review) and review.is_wrong(cell)
  run(
    "{drill.book.total(cell)}",
    if is_wrong { Style { ..look.bad, reverse: true } } else { style },
  )
}

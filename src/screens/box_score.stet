// Her box score, with the teams side by side. After the game, the wrong figures are highlighted.
import extra/term_ui as ui
import extra/tui { Run, Style }
import ../app { App }
import ../court
import ../drill { Drill }
import ../event { Event }
import ../roster { Player, Team }
import ../stats { Cell, Stat }
import ./look { line, run }

// A shooting column shows the makes, and then the attempts. REB shows the offensive rebounds, and
// then all of them.
table Column  | title: Str | width: Size | first: Stat         | second: Stat? {
  points      | "PTS"      | 4           | :points             | none
  twos        | "2P"       | 6           | :twos_made          | :twos_tried
  threes      | "3P"       | 5           | :threes_made        | :threes_tried
  free_throws | "FT"       | 5           | :free_throws_made   | :free_throws_tried
  assists     | "AST"      | 4           | :assists            | none
  steals      | "STL"      | 4           | :steals             | none
  blocks      | "BLK"      | 4           | :blocks             | none
  turnovers   | "TO"       | 4           | :turnovers          | none
  rebounds    | "REB"      | 4           | :offensive_rebounds | :rebounds
  fouls       | "PF"       | 3           | :fouls              | none
}

// A row begins with the dot and the shirt number, and then a space and the name.
const shirt_width = 3
const name_width = 9

// A window this wide has room for every column.
const wide_window = 120

pub fn show(edit app: App, window_width: Size) {
  columns = Column.all.filter(column => is_shown(column, app, window_width))
  ui.row(height: :fixed(1 + roster.squad_size), gap: 1, () => {
    for team in Team.all {
      ui.with_size(width: :fill, (width, _) => team_table(app.drill, team, columns, width))
    }
  })

  // The full book takes this key even when there's nothing to swap, so it never gets into a code.
  if app.drill.book_kind() is :full and ui.is_pressed(:char('/')) and can_swap(app, window_width) {
    app.are_columns_swapped = not app.are_columns_swapped
  }
}

// The legend's item for the key that swaps the columns, if it does anything.
pub fn legend_items(app: App, window_width: Size) -> List<(Str, Str)> {
  if not can_swap(app, window_width) { return [] }
  [("/", if app.are_columns_swapped { "shots" } else { "more stats" })]
}

fn can_swap(app: App, window_width: Size) -> Bool {
  app.drill.book_kind() is :full and window_width < wide_window
}

fn is_shown(column: Column, app: App, window_width: Size) -> Bool {
  match column {
    :points | :rebounds | :fouls => true
    :twos | :threes | :free_throws => not (can_swap(app, window_width) and app.are_columns_swapped)
    :assists | :steals | :blocks | :turnovers => if can_swap(app, window_width) {
      app.are_columns_swapped
    } else {
      app.drill.book_kind() is :full
    }
  }
}

fn team_table(drill: Drill, team: Team, columns: [Column], width: Size) {
  var heading = " {team.letter}  {team.title}".pad_end(shirt_width + name_width)
  for column in columns { heading += column.title.pad_start(column.width) }
  line([run(heading, Style { ..look.team_style(team), reverse: true })])

  events = drill.book.events()
  for player in drill.teams().by_number(team) {
    member = drill.teams().member(player)
    is_playing = court.is_on_court(events, player)
    style = if is_playing { look.plain } else { look.muted }
    marker = if is_playing { "•" } else { " " }
    number = "{member.number}".pad_start(2)
    shown = columns.map(column => figures(drill, events, player, column, style))
    name = run(" {member.name}", style)
    line([run("{marker}{number}", style)] + lay_out(name, shown, columns, width - shirt_width))
  }
}

// Figures that outgrow their column take room from the next ones, then from the earlier ones, and
// last from the name.
fn lay_out(name: Run, shown: [List<Run>], columns: [Column], width: Int) -> List<Run> {
  sizes = shown.map(parts => parts.sum(each => each.text.size))
  var needed = sizes.sum(size => 1 + size)
  name_room = (width - needed).clamp(0, name_width)
  var runs: List<Run> = [run(name.text.pad_end(name_room).first_bytes(name_room), name.style)]

  var used: Int = name_room, column_end = name_width
  for at, column in columns {
    column_end += column.width
    needed -= 1 + sizes[at]
    padding = max(min(column_end, width - needed) - used - sizes[at], 1)
    runs += [run(" ".repeat(padding))] + shown[at]
    used += padding + sizes[at]
  }

  runs
}

fn figures(
  drill: Drill,
  events: [Event],
  player: Player,
  column: Column,
  style: Style,
) -> List<Run> {
  var runs: List<Run> = [figure(drill, events, Cell { player, stat: column.first }, style)]
  if column.second is some(stat) {
    runs += [run("-", style), figure(drill, events, Cell { player, stat }, style)]
  }

  runs
}

fn figure(drill: Drill, events: [Event], cell: Cell, style: Style) -> Run {
  is_wrong = drill.phase is :finished(review) and review.is_wrong(cell)
  run("{cell.total(events)}", if is_wrong { Style { ..look.bad, reverse: true } } else { style })
}

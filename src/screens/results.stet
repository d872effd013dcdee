// The screens after the game, which are the only ones to say which entries were right.
import extra/term_ui as ui
import extra/tui { Run }
import ../app { App, Page }
import ../code
import ../compare/slips { Slip }
import ../drill { Drill }
import ../review { Difference, Mark, Review }
import ../roster { Roster }
import ../scorebook { Entry }
import ./box_score
import ./look { line, run }

// What's left of 80 columns, inside the borders and beside the scroll bar.
const list_width = 77

pub fn show(edit app: App, review: Review, window_width: Size) {
  var tab: Size = Int(app.page)
  ui.tabs("pages", Page.all.map(page => page.title), edit tab, takes_focus: false)
  if ui.is_pressed(:tab) { tab = (tab + 1) % Page.all.size }
  app.page = Page.all[tab]

  match app.page {
    :summary => summary(edit app, review, window_width)
    :differences => differences(edit app, review)
    :plays => every_play(edit app, review)
  }

  if look.is_letter_pressed('q') { ui.quit() }
}

fn summary(edit app: App, findings: Review, window_width: Size) {
  drill = app.drill
  ui.panel(drill.title(), padding: (1, 0), () => {
    line([run("Final score  ")] + look.score(team => drill.scoreboard(team)))
    line([run("Your book    ")] + look.score(team => drill.book.score(team)))
    ui.label(findings.verdict(), style: look.strong)
    ui.label(
      "{findings.count(:on_time)} on time, {findings.count(:late)} late, "
        + "{findings.count(:corrected)} corrected in a break"
    )
  })

  ui.panel(
    "Drift of your totals, from tip-off to the end",
    height: :fill,
    () => drift_chart(findings.drift),
  )
  box_score.show(edit app, window_width)
  look.legend(
    [("←→", "change page"), ("q", "quit")]
      + box_score.legend_items(app, window_width)
      + [("", "A highlighted figure is wrong.")]
  )
}

fn drift_chart(drift: [Size]) {
  if drift.all(gap => gap == 0) {
    return ui.label(" Your totals never drifted.", style: look.good)
  }

  ui.with_size((columns, rows) => {
    ui.sparkline(bars(drift, columns), style: look.bad, height: :fixed(rows))
  })
}

// A full game has more plays than the chart has columns, so each bar shows the worst of its plays.
fn bars(drift: [Size], columns: Size) -> List<Size> {
  require not drift.is_empty()
  claim result.size == columns

  // No play's drift is hidden, and no bar shows a drift that she didn't have at that time.
  claim every play in 0..drift.size {
    columns == 0 or result[play * columns / drift.size] >= drift[play]
  }

  claim every column in 0..columns {
    any play in 0..drift.size {
      result[column] == drift[play]
        and play * columns < (column + 1) * drift.size
        and column * drift.size < (play + 1) * columns
    }
  }

  List.filled_by(columns, column => {
    (first, last) = (column * drift.size / columns, ((column + 1) * drift.size - 1) / columns)
    drift[first..last + 1].max() else panic("every column has a play")
  })
}

// Each cause is an item of its own, so that Enter can lead to its play.
fn differences(edit app: App, review: Review) {
  var items = List<(Size, Size)>()
  for index, difference in review.differences {
    for cause in 0..difference.causes.size { items.push((index, cause)) }
  }

  // This is the order of the box score.
  items.sort_by(((index, _)) => {
    player = review.differences[index].cell.player
    (Int(player.team), app.drill.teams().member(player).number)
  })

  ui.panel(review.differences.size.with_noun("difference", "differences"), height: :fill, () => {
    if items.is_empty() {
      return ui.label(" Every player's totals are right.", style: look.good)
    }

    app.selected_cause = ui.list("differences", items.size, app.selected_cause, item => {
      (index, cause) = items[item]
      if cause == 0 { heading(app.drill, review.differences[index]) }
      cause_lines(app.drill, review.differences[index], review.differences[index].causes[cause])
    })

    if ui.is_pressed(:enter) {
      (index, cause) = items[app.selected_cause]
      (app.page, app.selected_play) = (:plays, review.differences[index].causes[cause].play)
    }
  })

  look.legend([("↑↓", "select"), ("Enter", "go to the play"), ("←→", "change page"), ("q", "quit")])
}

fn heading(drill: Drill, difference: Difference) {
  cell = difference.cell
  line([
    run(drill.teams().mention(cell.player), look.team_style(cell.player.team)),
    run(
      ", {cell.stat.title}: you have {difference.hers}, and it was {difference.actual}",
      look.strong,
    ),
  ])
}

fn cause_lines(drill: Drill, difference: Difference, slip: Slip) {
  (play, effect) = (drill.line(slip.play), slip.effect(difference.cell))
  signed = if effect > 0 { "+{effect}" } else { "{effect}" }
  line([run(" {signed} ", look.bad), run("{play.time()} ", look.muted), run(play.sentence)])

  // The longest explanation needs a column of the indent, to show whole in the smallest window.
  explanation = explain(drill.teams(), slip)
  ui.label(" ".repeat(min(12, list_width - explanation.size)) + explanation, style: look.muted)
}

fn every_play(edit app: App, review: Review) {
  ui.panel(review.slips.size.with_noun("slip", "slips"), height: :fill, () => {
    app.selected_play = ui.list("plays", review.marks.size, app.selected_play, at => {
      play = app.drill.line(at)
      slips = review.slips.filter(slip => slip.play == at)
      line([sign(review.marks[at], slips), run(" {play.time()} ", look.muted), run(play.sentence)])
      for slip in slips {
        ui.label("          {explain(app.drill.teams(), slip)}", style: look.bad)
      }
    })
  })

  look.legend([
    ("✓", "on time"),
    ("~", "late"),
    ("+", "corrected"),
    ("✗", "slip"),
    ("n", "next slip"),
    ("←→", "change page"),
    ("q", "quit"),
  ])

  if ui.is_pressed(:escape) { app.page = :differences }
  if look.is_letter_pressed('n') and review.slips.first() is some(first) {
    app.selected_play =
      (review.slips.first_where(slip => slip.play > app.selected_play) else first).play
  }
}

fn sign(mark: Mark?, slips: [Slip]) -> Run {
  match mark {
    some(:on_time) => run("✓", look.good)
    some(:late) => run("~", look.good)
    some(:corrected) => run("+", look.good)
    none => if slips.is_empty() { run(" ") } else { run("✗", look.bad) }
  }
}

fn explain(teams: Roster, slip: Slip) -> Text {
  match slip.kind {
    :left_out(missed) => "You didn't log {code.write(teams, missed)}."
    :too_late(entry) =>
      "{you_logged(teams, entry)} {entry.at - slip.play} lines later, too late for credit."
    :mistyped(missed, entry) =>
      "{you_logged(teams, entry)}, and it was {code.write(teams, missed)}."
    :repeated(entry) => "{you_logged(teams, entry)} an extra time."
    :stray(entry) => "{you_logged(teams, entry)} here, and no recent play matches it."
    :out_of_order(follows, is_offensive) => {
      // This doesn't say whose fault the order is, since she may not have chosen where an entry
      // went.
      earlier = follows.map(event => code.write(teams, event)) else "no shot"
      outcome = if is_offensive { "counted" } else { "didn't count" }
      "In your log this follows {earlier}, so it {outcome} as offensive."
    }
  }
}

fn you_logged(teams: Roster, entry: Entry) -> Text { "You logged {code.write(teams, entry.event)}" }

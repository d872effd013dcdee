import ../driver { at_break, delete, down, playing, up }

test "a break opens at the quarter that has ended, and shows nothing of the next" {
  var rig = playing(["h10+2", "v11+2", "v12+3"])
  screen = rig.press("h10+2\r\t\to\t\t")
  expect rig.app.rows()[rig.app.selected_row] == :play(2)
  expect screen.contains("v11+2") and not screen.contains("v12+3")
  expect screen.contains("Your book: Otters 2 - 0 Falcons   Scoreboard: 2 - 2")
}

test "in a break, a code replaces the selected entry, and the totals follow" {
  var rig = playing(["h10+2 v11f"])
  _ = rig.press("h11+3\r\tv11f\r\t\t")
  screen = rig.press("{down}h10+2\r")
  expect rig.log() == "h10+2 v11f" and screen.contains("Otters 2 - 0")
  expect screen.contains("•10 Player0    2") and screen.contains("•11 Player1    0")
}

test "a code typed on a narrated line adds an entry, and replaces none" {
  var rig = playing(["h10-2 v11r v12+2"])
  _ = rig.press("\th10-2\r\tv12+2\r\t\t")
  _ = rig.press("{down}v11r\r")
  expect rig.log() == "h10-2 v11r v12+2" and rig.app.drill.book.entries[1].at == 1
}

test "only an entry can be deleted, even on the last row" {
  var rig = playing(["h10+2"])
  key = each("x", delete)
  expect rig.press("\th10+2\r\t{key}").contains("Select one of your entries")
  expect rig.press("{down}{down}{key}").contains("Deleted h10+2") and rig.log() == ""
}

test "w goes round the warnings, and adding the missed substitution clears them" {
  var rig = playing(["h10s15 h15+2 h15f"])
  expect rig.press("\th15+2\r\th15f\r\t\t").contains("(2 warnings)")
  for row in [2, 4, 2] {
    _ = rig.press("w")
    expect rig.app.selected_row == row
  }

  expect rig.press("{up}{up}h10s15\r").contains("(0 warnings)")
  expect rig.press("w").contains("Your log has no warnings")
}

table Step           | keys: Str {
  basket             | "h10+2\r"
  from_bench         | "h15+3\r"
  substitution       | "h10s15\r"
  other_substitution | "h11s16\r"
  not_a_code         | "h99f\r"
  tab                | "\t"
  up                 | "\x1b[A"
  down               | "\x1b[B"
  delete             | "\x1b[3~"
  onward             | "o\x7f"  // During play, Backspace takes the letter out of her code again.
}

// A row of the break's list. It has no code if it's a narrated line.
data PlainRow { at: Size, code: Text? = none, is_correction: Bool = false }

// A plain version of the drill, for a game whose quarters have two lines each.
type Model {
  rows: List<PlainRow> = [PlainRow { at: 0 }],
  now: Size = 0,
  is_break: Bool = false,
  selected: Size = 0,
}

fn Model.take_step(edit self, step: Step) {
  match step {
    :basket | :from_bench | :substitution | :other_substitution => @type_code(step.keys.trim_end())
    :not_a_code => {}
    :tab => if not @is_break { @tab() }
    :up => @selected = max(@selected - 1, 0)
    :down => @selected = min(@selected + 1, @rows.size - 1)
    :delete => if @is_break and @rows[@selected].code is not none {
      deleted = @rows.remove(@selected)
      @selected = @rows.count(each => each.at < deleted.at)
    }
    :onward => if @is_break { @narrate() }
  }
}

fn Model.tab(edit self) {
  if @now % 2 == 0 { return @narrate() }
  @is_break = true
  @selected = @rows.count(each => each.at < @now - 1)
}

fn Model.narrate(edit self) {
  (@now, @is_break) = (@now + 1, false)
  @rows.push(PlainRow { at: @now })
}

fn Model.type_code(edit self, typed: Str) {
  if not @is_break { return @rows.push(PlainRow { at: @now, code: typed }) }

  correction = PlainRow { at: @rows[@selected].at, code: typed, is_correction: true }
  if @rows[@selected].code is none {
    @add(correction)
  } else if @rows[@selected].code != correction.code {
    @rows[@selected] = correction
  }
}

// Tries each place that the entry may go, from the earliest.
fn Model.add(edit self, added: PlainRow) {
  var places: List<Size> = [@rows.count(each => each.at <= added.at)]
  for position, other in @rows {
    if other.code is not none and (other.at - added.at) is 1 | 2 { places.push(position + 1) }
  }

  counts = places.map(place => plain_warnings(with_row(@rows, place, added)))
  best = places[counts.find_where(count => count == counts.min()) else panic("no place")]
  @rows = with_row(@rows, best, added)
  next = if added.at == @now { @now } else { added.at + 1 }
  @selected = @rows.count(each => each.at < next)
}

fn with_row(rows: [PlainRow], place: Size, added: PlainRow) -> List<PlainRow> {
  rows[..place] + [PlainRow { ..added, at: rows[place - 1].at }] + rows[place..]
}

// With these steps, an entry is impossible just if its player is on the bench.
fn plain_warnings(rows: [PlainRow]) -> Int {
  var playing: List<Text> = ["10", "11"], count = 0
  for typed in rows.filter_map(each => each.code) {
    number = typed[1..3]
    if not playing.has(number) { count += 1 }
    if typed.cut('s').1 is some(substitute) {
      playing.retain(each => each != number)
      playing.push(substitute)
    }
  }

  count
}

fn plain_rows(app: App) -> List<PlainRow> {
  app.rows().map(item => match item {
    :play(at) => PlainRow { at }
    :entry(index) => {
      entry = app.drill.book.entries[index]
      PlainRow {
        at: entry.at,
        code: code.write(app.drill.teams(), entry.event),
        is_correction: entry.is_correction,
      }
    }
  })
}

test "her keys change the log just as they change a plain list" (
  first: [Step; 15],
  second: [Step; 15],
) {
  set_time_limit(120s)
  var rig = playing(["h10s15", "h15+3", "v10f"]), model = Model {}
  quarter = [Step.substitution, :basket, :tab, :other_substitution, :substitution, :tab, :down]
  for step in quarter[..] + first + [Step.onward] + quarter + second {
    _ = rig.press(step.keys)
    if rig.app.drill.phase is :finished(_) { break }
    model.take_step(step)
    expect plain_rows(rig.app) == model.rows
    expect (rig.app.drill.phase is :on_break) == model.is_break
    expect not model.is_break or rig.app.selected_row == model.selected
  }

  expect plain_rows(rig.app) == model.rows
}

table Typed    | code: Str {
  miss         | "h10-2"
  rebound      | "v11r"
  from_bench   | "h15+3"
  substitution | "h10s15"
  not_a_code   | "h99f"
}

test "codes in a row from a narrated line lose no entry, and each selects the next line" (
  live: [Typed?; 5],
  start: u8,
  added: [Typed; 7],
) {
  var rig = playing(["h10-2 v11r h10s15 h15+3"]), line = start % 5
  _ = rig.press(live.map(typed => "{typed?.code else ""}\r\t").join(""))
  rig.go_to(:play(line))
  for typed in added {
    var expected = rig.log().words().map(word => Text(word))
    if typed is not :not_a_code {
      expected.push(typed.code)
      line = min(line + 1, 4)
    }

    _ = rig.press("{typed.code}\r")
    expect rig.log().words().map(word => Text(word)).sorted() == expected.sorted()
    expect rig.app.rows()[rig.app.selected_row] == :play(line)
  }
}

test "a break shows each entry under its line, with its meaning or its warning" {
  var rig = playing(["h10+2 v11f"])
  screen = rig.press("h11+3\r\tv11f\rh15f\r\t\t")
  expect driver.panel_rows(screen) == [
    "Q1 0:01 h10+2",
    "        └ h11+3   Player1 (home 11) makes a three",
    "Q1 0:01 v11f",
    "        └ v11f    Player9 (visitor 11) fouls",
    "        └ h15f    ! you have Player5 (home 15) on the bench",
    "Q1 0:01 .",
  ]
}

test "a basket from the bench is pointed out when it's added or changed in a break" {
  var rig = playing(["h10+2"])
  _ = rig.press("h10+2\r\t\t")
  expect rig.press("h15+2\r").contains("! Added h15+2, but you have Player5 (home 15) on the bench")
  expect rig.press("{up}h16+2\r")
    .contains("! Changed to h16+2, but you have Player6 (home 16) on the bench")
}

test "an entry that goes under a later line is still flagged if it's impossible there" {
  var rig = playing(["h10+2 v10f h10+1"])
  _ = rig.press("\t\th10+2\r\th10+1\r\t")
  expect rig.press("{down}v17f\r")
    .contains("! Added under a later line, but you have Player15 (visitor 17) on the bench")
  expect rig.log() == "h10+2 v17f h10+1"
}

test "an added entry isn't placed again after a later correction, nor when it's replaced" {
  var rig = playing(["h10-2 v11r ."])
  _ = rig.press("\t\th10+2\r\t\t{down}v11r\r")
  expect rig.press("{down}h10-2\r").contains("(1 warning)") and rig.log() == "v11r h10-2"
  expect rig.press("{up}{up}v12r\r").contains("(1 warning)") and rig.log() == "v12r h10-2"
}

test "deleting a substitution flags the later basket that relied on it" {
  var rig = playing(["h10s15 h15+2"])
  expect rig.press("h10s15\r\th15+2\r\t\t").contains("(0 warnings)")
  expect rig.press("{down}x").contains("h15+2   ! you have Player5 (home 15) on the bench")
}

test "a delete shows the entry's line selected, even if it had scrolled away" {
  var rig = playing(["v10f"])
  _ = rig.press("h10+2\r".repeat(15) + "\t\t")
  rig.go_to(:entry(14))
  expect not rig.screen().contains("v10f")
  _ = rig.press(each("x", delete))
  expect rig.highlighted().contains("Q1 0:01 v10f")
}

test "nothing is deleted while a code is half typed, or behind the pause dialog" {
  var rig = playing(["h10+2"])
  _ = rig.press("h10+2\r\t\t{down}{each("h1", "p")}")
  _ = rig.press("x{delete}o")
  expect rig.log() == "h10+2" and rig.app.drill.phase is :on_break
}

test "deleting an entry and typing it again keeps the one before it" {
  key = each("x", delete)
  var rig = at_break(7, [(2, ""), (3, "v34-3 v34r")])
  rig.go_to(:entry(1))
  _ = rig.press(key.repeat(each(1, 2)))
  selected = rig.app.rows()[rig.app.selected_row]
  expect rig.codes_under(3) == "v34-3"

  _ = rig.press("v34r\r")
  expect rig.codes_under(3) == "v34-3 v34r"
  expect selected == :play(2)
  rig.expect_full_credit(25, "23 on time, 1 late, 1 corrected")
}

test "two codes in a row in a break go under two lines, and the last line takes the rest" {
  var rig = at_break(7, [(25, ""), (26, "")])
  _ = rig.type_on(25, "v10-3")
  expect rig.highlighted().contains(rig.app.drill.line(25).sentence)
  _ = rig.press("h14r\r")
  expect rig.codes_under(25) == "v10-3" and rig.codes_under(26) == "h14r"
  expect rig.highlighted().contains("The buzzer")

  if each(true, false) {
    return rig.expect_full_credit(25, "23 on time, 0 late, 2 corrected")
  }

  _ = rig.press("h3f\rv4f\r")
  expect rig.codes_under(27) == "h3f v4f" and rig.highlighted().contains("The buzzer")
}

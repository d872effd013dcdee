// The state of the interface, and what the scorer can do to it.
import ./code
import ./court
import ./drill { Drill, Pace }
import ./event { Event }
import ./game { Game }
import ./scorebook { Entry }

pub type Tone = plain | warning

// What came of her last action.
pub data Notice { tone: Tone, text: Text }

// A row of the list that she corrects in a break.
pub type Row = play(Size) | entry(Size)

// A page of the review.
pub table Page | title: Str {
  summary      | "Summary"
  differences  | "Differences"
  plays        | "Every play"
}

pub data App {
  drill: Drill,
  draft: Text = "",
  notice: Notice? = none,
  is_paused: Bool = false,
  // Whether a narrow box score has the full book's four totals in place of the shots.
  are_columns_swapped: Bool = false,
  page: Page = :summary,
  // Each list has its own selection: the first screen's paces, a break's rows, and the review's
  // causes and plays. So she can return from a play to the difference that led there.
  selected_pace: Pace = :steady,
  selected_row: Size = 0,
  selected_cause: Size = 0,
  selected_play: Size = 0,
}

pub fn App.new(take game: Game) -> App { App { drill: Drill.new(game) } }

// Neither Caps Lock nor Shift matters, and spaces are left out.
pub fn App.type_char(edit self, char: Char) {
  match char {
    ' ' => {}
    '=' => @draft.push('+')
    '_' => @draft.push('-')
    else => @draft.push_char(char.lower_ascii())
  }
}

pub fn App.submit(edit self) {
  // A code on a narrated line keeps every entry, and leaves a narrated line selected. So no entry
  // is lost, however many codes she types in a row.
  claim if old @drill.phase is :on_break
      and (old self).rows().get(old @selected_row) is some(:play(_)) {
    @drill.phase is :on_break and @rows()[@selected_row] is :play(_) and every entry: Entry {
      @drill.book.entries.count_of(entry) >= (old @drill.book.entries).count_of(entry)
    }
  }

  event = @take_draft() else return
  if @drill.phase is :live { return @report("Logged", @drill.enter(event)) }

  match @rows()[@selected_row] {
    :play(at) => {
      index = @drill.add_missed(at, event)
      @report("Added", index, is_moved: @drill.book.entries[index].at > at)
      @select(:play(min(at + 1, @drill.now)))
    }
    :entry(index) => {
      @drill.correct(index, event)
      @report("Changed to", index)
    }
  }
}

// The draft is cleared even if it's refused, or her next code would be typed onto the end of it.
fn App.take_draft(edit self) -> Event? {
  if @draft.is_empty() { return none }
  text = replace(edit @draft, "")
  code.parse(@drill.teams(), @drill.book_kind(), text) catch problem {
    @warn("Not logged: {text} ({problem.message(@drill.teams(), @drill.book_kind())})")
    none
  }
}

fn App.report(edit self, verb: Str, index: Size, is_moved: Bool = false) {
  claim @notice is some(notice)
    and (notice.tone is :warning) == (court.warning(@drill.book, index) is not none)

  (teams, event) = (@drill.teams(), @drill.book.entries[index].event)
  written = code.write(teams, event)

  // To say where an entry went in 80 columns, the notice says less of what it is.
  done = if is_moved { "{verb} under a later line" } else { "{verb} {written}" }
  detail = if is_moved { written } else { event.describe(teams) }
  @notice = match court.warning(@drill.book, index) {
    some(warning) => Notice { tone: :warning, text: "{done}, but {warning.message(teams)}" }
    none => Notice { tone: :plain, text: "{done}: {detail}" }
  }
}

fn App.warn(edit self, take text: Text) { @notice = Notice { tone: :warning, text } }

pub fn App.move_on(edit self) {
  changes_screen = @drill.is_at_buzzer()
  if changes_screen and not @draft.is_empty() {
    return @warn("Finish that code with Enter, or clear it with Esc")
  }

  @drill.move_on()
  if changes_screen { @notice = none }

  // A break opens at the start of the quarter that has just ended.
  if @drill.phase is :on_break { @select(:play(@drill.quarter_start())) }
}

// Each line that has been narrated, followed by the entries of its time.
pub fn App.rows(self) -> List<Row> {
  entries = @drill.book.entries
  var rows = List<Row>(), next = 0
  for at in 0..=@drill.now {
    rows.push(:play(at))
    while next < entries.size and entries[next].at == at {
      rows.push(:entry(next))
      next += 1
    }
  }

  rows
}

fn App.select(edit self, row: Row) {
  @selected_row = @rows().find(row) else panic("there's no such row")
}

pub fn App.delete_selected(edit self) {
  // She's left on the entry's line, where neither a code nor a delete can cost her another entry.
  claim if (old self).rows()[old @selected_row] is :entry(index) {
    @rows()[@selected_row] == :play((old @drill.book.entries)[index].at)
  } else {
    @drill.book == old @drill.book and @selected_row == old @selected_row
  }

  :entry(index) = @rows()[@selected_row] else return @warn("Select one of your entries to delete")
  entry = @drill.book.entries[index]
  @drill.remove(index)
  @notice = Notice { tone: :plain, text: "Deleted {code.write(@drill.teams(), entry.event)}" }
  @select(:play(entry.at))
}

// The positions of the rows whose entries are impossible.
pub fn App.warned_rows(self) -> List<Size> {
  var warned = List<Size>()
  for position, row in @rows() {
    if row is :entry(index) and court.warning(@drill.book, index) is not none {
      warned.push(position)
    }
  }

  warned
}

pub fn App.select_next_warning(edit self) {
  warned = @warned_rows()
  first = warned.first() else {
    @notice = Notice { tone: :plain, text: "Your log has no warnings" }
    return
  }

  @selected_row = warned.first_where(position => position > @selected_row) else first
}

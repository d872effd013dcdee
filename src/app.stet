// The state of the interface, and what the scorer can do to it.
import ./code
import ./court
import ./drill { Drill }
import ./event { Event }
import ./game { Game }

pub type Tone = plain | warning

// What came of her last action.
pub data Notice { tone: Tone, text: Text }

pub data App {
  drill: Drill,
  draft: Text = "",
  notice: Notice? = none,
  // The selected row of whichever list is showing.
  selected: Size = 0,
  is_paused: Bool = false,
}

pub fn App.new(take game: Game) -> App {
  App { drill: Drill.new(game), selected: Int(drill.Pace.steady) }
}

// Neither Caps Lock nor Shift matters, and spaces are left out.
pub fn App.type_char(edit self, char: Char) {
  match char {
    ' ' => {}
    '=' => @draft.push('+')
    '_' => @draft.push('-')
    else => @draft.push_char(char.lower_ascii())
  }
}

pub fn App.submit(edit self) {
  event = @take_draft() else return
  @report("Logged", @drill.enter(event))
}

// The draft is cleared even if it's refused, or her next code would be typed onto the end of it.
fn App.take_draft(edit self) -> Event? {
  if @draft.is_empty() { return none }
  text = replace(edit @draft, "")
  code.parse(@drill.teams(), text) catch problem {
    @warn("Not logged: {text} ({problem.message(@drill.teams())})")
    none
  }
}

fn App.report(edit self, verb: Str, index: Size) {
  (teams, event) = (@drill.teams(), @drill.book.entries[index].event)
  done = "{verb} {code.write(teams, event)}"
  @notice = match court.warning(@drill.book, index) {
    some(warning) => Notice { tone: :warning, text: "{done}, but {warning.message(teams)}" }
    none => Notice { tone: :plain, text: "{done}: {event.describe(teams)}" }
  }
}

fn App.warn(edit self, take text: Text) { @notice = Notice { tone: :warning, text } }

pub fn App.move_on(edit self) {
  changes_screen = @drill.is_at_buzzer()
  if changes_screen and not @draft.is_empty() {
    return @warn("Finish that code with Enter, or clear it with Esc")
  }

  @drill.move_on()
  if changes_screen { (@notice, @selected) = (none, 0) }
}

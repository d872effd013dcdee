// One run through a game: what has been narrated, and when the log may change.
import ./event { Event }
import ./game { Game, Play }
import ./review { Review }
import ./roster { Roster }
import ./scorebook { Entry, Scorebook }

pub table Pace | title: Str | time_per_play: Duration? {
  untimed      | "Untimed"  | none
  learner      | "Learner"  | 10s
  steady       | "Steady"   | 6s
  quick        | "Quick"    | 3500ms
}

// There's a break after every quarter, even the last.
pub type Phase = before_game | live | on_break | finished(Review)

pub type Drill {
  // This is private, so that the screen can't show a play before its time.
  game: Game,
  pub readonly book: Scorebook = Scorebook.new(),
  pub readonly phase: Phase = :before_game,
  pub readonly pace: Pace = :steady,
  // The position of the latest line to be narrated, and how long it has been showing.
  pub readonly now: Size = 0,
  pub readonly waited: Duration = 0s,
}
  claim @now < @game.plays.size
  claim every entry in @book.entries { entry.at <= @now }

  // Outside a break, what she has logged stays as it is.
  claim every method {
    old @phase is :on_break or begins_with(@book.entries, old @book.entries)
  }

  // The review is of the log as it now stands.
  claim if @phase is :finished(review) { review == Review.new(@game.plays, @book) }

spec fn begins_with(entries: [Entry], earlier: [Entry]) -> Bool {
  earlier.size <= entries.size and entries[..earlier.size] == earlier
}

pub fn Drill.new(take game: Game) -> Drill {
  require not game.plays.is_empty()

  Drill { game }
}

pub fn Drill.number(self) -> u32 { @game.number }
pub fn Drill.teams(self) -> read Roster { @game.teams }
pub fn Drill.narrated(self) -> [Play] { @game.plays[..@now + 1] }
pub fn Drill.latest(self) -> Play { @game.plays[@now] }
pub fn Drill.is_at_buzzer(self) -> Bool { @game.ends_quarter(@now) }
pub fn Drill.is_at_end(self) -> Bool { @now + 1 == @game.plays.size }

pub fn Drill.start(edit self, pace: Pace) {
  require @phase is :before_game

  (@pace, @phase) = (pace, :live)
}

// The clock stops at a buzzer, so that a break never interrupts a code.
pub fn Drill.pass_time(edit self, time: Duration) {
  if @phase is not :live or @is_at_buzzer() { return }
  limit = @pace.time_per_play else return
  @waited += time
  if @waited >= limit { @move_on() }
}

// Goes to the next play, or into or out of a break.
pub fn Drill.move_on(edit self) {
  require @phase is :live | :on_break

  @waited = 0s
  if @phase is :live and @is_at_buzzer() {
    @phase = :on_break
  } else if @is_at_end() {
    @phase = :finished(Review.new(@game.plays, @book))
  } else {
    (@now, @phase) = (@now + 1, :live)
  }
}

// Logs an event during play, and returns its position. An impossible one is logged too.
pub fn Drill.enter(edit self, event: Event) -> Size {
  require @phase is :live
  claim @book.entries == old @book.entries + [Entry { event, at: @now }]

  @book.add(Entry { event, at: @now })
}

// Adds an entry beside an earlier play, and returns its position.
pub fn Drill.add_missed(edit self, play: Size, event: Event) -> Size {
  require @phase is :on_break, play <= @now

  @book.add(Entry { event, at: play, is_correction: true })
}

pub fn Drill.correct(edit self, index: Size, event: Event) {
  require @phase is :on_break, index < @book.entries.size

  @book.correct(index, event)
}

pub fn Drill.remove(edit self, index: Size) {
  require @phase is :on_break, index < @book.entries.size

  @book.remove(index)
}

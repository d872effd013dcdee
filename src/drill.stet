// One run through a game: what has been narrated, and when the log may change.
import ./court
import ./event { BookKind, Event }
import ./game { Game, Line }
import ./placement
import ./review { Review }
import ./roster { Roster, Team }
import ./scorebook { Entry, Scorebook }

pub table Pace | title: Str | time_per_play: Duration? {
  untimed      | "Untimed"  | none
  learner      | "Learner"  | 10s
  steady       | "Steady"   | 6s
  quick        | "Quick"    | 3500ms
}

// There's a break after every quarter, even the last.
pub type Phase = before_game | live | on_break | finished(Review)

pub type Drill {
  // This is private, so that the screen can't show a play before its time, or give away its event.
  game: Game,
  pub readonly book: Scorebook = Scorebook.new(),
  pub readonly phase: Phase = :before_game,
  pub readonly pace: Pace = :steady,
  // The position of the latest line to be narrated, and how long it has been showing.
  pub readonly now: Size = 0,
  pub readonly waited: Duration = 0s,
}
  claim @now < @game.plays.size
  claim if @phase is :before_game { @now == 0 }
  claim every entry in @book.entries { entry.at <= @now }

  // Outside a break, what she has logged stays as it is.
  claim every method {
    old @phase is :on_break or begins_with(@book.entries, old @book.entries)
  }

  // No line is skipped or narrated twice.
  claim every method { old @now <= @now <= old @now + 1 }

  // A break comes only at a buzzer, and play never gets past a buzzer without one.
  claim if @phase is :on_break { @game.ends_quarter(@now) }
  claim every method {
    if old @phase is :live and @game.ends_quarter(old @now) {
      @now == old @now and @phase is :live | :on_break
    }
  }

  // The review comes after the last line.
  claim if @phase is :finished(_) { @now + 1 == @game.plays.size }

  // The review is of the log as it now stands.
  claim if @phase is :finished(review) { review == Review.new(@game.plays, @book) }

spec fn begins_with(entries: [Entry], earlier: [Entry]) -> Bool {
  earlier.size <= entries.size and entries[..earlier.size] == earlier
}

pub fn Drill.new(take game: Game) -> Drill {
  require not game.plays.is_empty()

  Drill { game }
}

pub fn Drill.number(self) -> u32 { @game.number }
pub fn Drill.book_kind(self) -> BookKind { @game.book_kind }
pub fn Drill.teams(self) -> read Roster { @game.teams }
pub fn Drill.latest(self) -> read Line { @line(@now) }
pub fn Drill.is_at_buzzer(self) -> Bool { @game.ends_quarter(@now) }
pub fn Drill.is_at_end(self) -> Bool { @now + 1 == @game.plays.size }

// As in "Game 7, full book".
pub fn Drill.title(self) -> Text {
  if @book_kind() is :full { "Game {@number()}, full book" } else { "Game {@number()}" }
}

pub fn Drill.line(self, at: Size) -> read Line {
  require at <= @now

  @game.plays[at].line
}

// The position of this quarter's first line.
pub fn Drill.quarter_start(self) -> Size {
  @game.plays.count(play => play.line.quarter < @latest().quarter)
}

// The true score, as it was announced at the buzzer.
pub fn Drill.scoreboard(self, team: Team) -> Int {
  require @phase is :on_break | :finished(_)

  review.true_score(@game.plays[..@now + 1], team)
}

pub fn Drill.switch_book(edit self) {
  require @phase is :before_game
  claim @book == old @book

  other: BookKind = if @book_kind() is :full { :basic } else { :full }
  @game = Game.invent(@game.number, @game.quarters(), other)
}

pub fn Drill.start(edit self, pace: Pace) {
  require @phase is :before_game
  claim @book == old @book

  (@pace, @phase) = (pace, :live)
}

// The clock stops at a buzzer, so that a break never interrupts a code.
pub fn Drill.pass_time(edit self, time: Duration) {
  claim @book == old @book and @phase == old @phase

  if @phase is not :live or @is_at_buzzer() { return }
  limit = @pace.time_per_play else return
  @waited += time
  if @waited >= limit { @move_on() }
}

// Goes to the next play, or into or out of a break.
pub fn Drill.move_on(edit self) {
  require @phase is :live | :on_break
  claim @book == old @book

  @waited = 0s
  if @phase is :live and @is_at_buzzer() {
    @phase = :on_break
  } else if @is_at_end() {
    @phase = :finished(Review.new(@game.plays, @book))
  } else {
    (@now, @phase) = (@now + 1, :live)
  }
}

// Logs an event during play, and returns its position. An impossible one is logged too.
pub fn Drill.enter(edit self, event: Event) -> Size {
  require @phase is :live
  claim @book.entries == old @book.entries + [Entry { event, at: @now }]

  @book.add(Entry { event, at: @now })
}

// Adds an entry for an earlier play, and returns its position. It may go under a later line.
pub fn Drill.add_missed(edit self, play: Size, event: Event) -> Size {
  require @phase is :on_break, play <= @now
  spec chosen = placement.choose(old @book, play, event)
  claim result == chosen.index and result <= (old @book.entries).size
  claim @book.entries
    == (old @book.entries)[..result]
      + [Entry { event, at: chosen.at, is_correction: true }]
      + (old @book.entries)[result..]

  // If this is all that her log lacked, and she was at most three lines behind, no warning is left.
  claim every gap in 0..=(old @book.entries).size {
    if placement.lacks_only(old @book, gap, play, event) { court.are_possible(@book.events()) }
  }

  place = placement.choose(@book, play, event)
  @book.insert(place.index, Entry { event, at: place.at, is_correction: true })
  place.index
}

pub fn Drill.correct(edit self, index: Size, event: Event) {
  require @phase is :on_break, index < @book.entries.size
  claim @book.entries.size == (old @book.entries).size
  claim @book.entries[index].event == event
  claim @book.entries[index].at == (old @book.entries)[index].at
  claim every other in 0..@book.entries.size {
    other == index or @book.entries[other] == (old @book.entries)[other]
  }

  @book.correct(index, event)
}

pub fn Drill.remove(edit self, index: Size) {
  require @phase is :on_break, index < @book.entries.size
  claim @book.entries == (old @book.entries)[..index] + (old @book.entries)[index + 1..]

  @book.remove(index)
}

// The scorer's event log. It stores no totals, so they can't fall behind a correction.
import ./event { Event }
import ./roster { Team }
import ./stats { Cell, is_plain_sum }

pub data Entry {
  event: Event,
  // The position of the line that was being narrated when this was entered, or that it was put
  // beside in a break. It's only a time, and says nothing about what that line was.
  at: Size,
  is_correction: Bool = false,
}

pub type Scorebook { pub readonly entries: List<Entry> = [] }
  claim is_in_order(@entries)

pub spec fn is_in_order(entries: [Entry]) -> Bool {
  every later in 0..entries.size {
    every earlier in 0..later { entries[earlier].at <= entries[later].at }
  }
}

pub fn Scorebook.new() -> Scorebook { Scorebook {} }

pub fn Scorebook.events(self) -> List<Event> {
  claim result.size == @entries.size
  claim every index in 0..result.size { result[index] == @entries[index].event }

  @entries.map(entry => entry.event)
}

pub fn Scorebook.total(self, cell: Cell) -> Int {
  claim result == stats.total_of(@events(), cell)
  claim if is_plain_sum(cell) { result == @entries.sum(entry => cell.amount(entry.event)) }

  cell.total(@events())
}

pub fn Scorebook.score(self, team: Team) -> Int {
  claim result == @entries.sum(entry => stats.points_for(team, entry.event))

  events = @events()
  team.players().sum(player => Cell { player, stat: :points }.total(events))
}

// The position just after all the entries up to this time.
pub fn Scorebook.end_of(self, at: Int) -> Size {
  claim result <= @entries.size
  claim every index in 0..@entries.size { (index < result) == (@entries[index].at <= at) }

  @entries.find_where(entry => entry.at > at) else @entries.size
}

// Adds an entry after all the others of its time, and returns its position.
pub fn Scorebook.add(edit self, entry: Entry) -> Size {
  claim result <= (old @entries).size
  claim @entries == (old @entries)[..result] + [entry] + (old @entries)[result..]
  claim every later in @entries[result + 1..] { later.at > entry.at }
  claim if (old @entries).all(other => other.at <= entry.at) { @entries == old @entries + [entry] }
  claim every cell: Cell {
    if is_plain_sum(cell) {
      @total(cell) == (old self).total(cell) + cell.amount(entry.event)
    }
  }

  index = @end_of(entry.at)
  @insert(index, entry)
  index
}

pub fn Scorebook.insert(edit self, index: Size, entry: Entry) {
  proved require index <= @entries.size
  proved require every earlier in @entries[..index] { earlier.at <= entry.at }
  proved require every later in @entries[index..] { entry.at <= later.at }
  claim @entries == (old @entries)[..index] + [entry] + (old @entries)[index..]
  claim every cell: Cell {
    if is_plain_sum(cell) {
      @total(cell) == (old self).total(cell) + cell.amount(entry.event)
    }
  }

  @entries.insert(index, entry)
}

pub fn Scorebook.correct(edit self, index: Size, event: Event) {
  require index < @entries.size

  // That entry says what she typed, even if it's worth nothing, and keeps its time and its place.
  claim @entries.size == (old @entries).size
  claim @entries[index].event == event and @entries[index].at == (old @entries)[index].at
  claim every other in 0..@entries.size {
    other == index or @entries[other] == (old @entries)[other]
  }

  // It counts as typed live only if it was, and still says the same.
  claim @entries[index].is_correction
    == ((old @entries)[index].is_correction or (old @entries)[index].event != event)
  claim every cell: Cell {
    if is_plain_sum(cell) {
      @total(cell)
        == (old self).total(cell) - cell.amount((old @entries)[index].event) + cell.amount(event)
    }
  }

  // Typing the same code again isn't a correction, and mustn't cost an entry its live credit.
  if @entries[index].event == event { return }
  @entries[index] = Entry { event, at: @entries[index].at, is_correction: true }
}

pub fn Scorebook.remove(edit self, index: Size) {
  require index < @entries.size
  claim @entries == (old @entries)[..index] + (old @entries)[index + 1..]
  claim every cell: Cell {
    if is_plain_sum(cell) {
      @total(cell) == (old self).total(cell) - cell.amount((old @entries)[index].event)
    }
  }

  _ = @entries.remove(index)
}

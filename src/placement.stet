// Decides where in her log an entry goes when she adds it in a break. Like the warnings, this
// module never sees the true game.
import ./court
import ./event { Event }
import ./scorebook { Entry, Scorebook }

// If she's three lines behind, her entry for the play before a line is this many lines after it.
const reach = 2

// A position in the log, and the line that an entry there is under.
pub data Place { index: Size, at: Size }

// The place that leaves her log with the fewest warnings. The earliest wins a tie.
pub fn choose(book: Scorebook, line: Size, event: Event) -> Place uses nothing {
  claim is_allowed(book.entries, line, result)
  claim every other: Place {
    if is_allowed(book.entries, line, other) {
      wins(book.events(), event, result.index, other.index)
    }
  }

  // Two lines are enough for a scorer who is three behind.
  claim every gap in 0..=book.entries.size {
    if lacks_only(book, gap, line, event) {
      court.are_possible(inserted(book.events(), result.index, event))
    }
  }

  (events, first) = (book.events(), book.end_of(line))
  var best = first, fewest = warnings_with(events, first, event)
  for index in first + 1..book.end_of(line + reach) + 1 {
    invariant first <= best < index
    invariant fewest == court.count_impossible(inserted(events, best, event))
    invariant every tried in first..index { wins(events, event, best, tried) }

    warnings = warnings_with(events, index, event)
    if warnings < fewest { (best, fewest) = (index, warnings) }
  }

  Place { index: best, at: if best == first { line } else { book.entries[best - 1].at } }
}

fn warnings_with(events: [Event], index: Size, event: Event) -> Size {
  require index <= events.size
  claim result == court.count_impossible(inserted(events, index, event))

  court.count_warnings(events[..index] + [event] + events[index..])
}

// It's under that line, after any entries there, or just after an entry of the next two lines.
pub spec fn is_allowed(entries: [Entry], line: Int, place: Place) -> Bool {
  if place.index > entries.size { return false }
  if place.at == line {
    every other in 0..entries.size { (other < place.index) == (entries[other].at <= line) }
  } else {
    place.index > 0 and entries[place.index - 1].at == place.at and line < place.at <= line + 2
  }
}

// The event leaves fewer warnings at `index` than at `rival`, or as many and comes no later.
pub spec fn wins(events: [Event], event: Event, index: Int, rival: Int) -> Bool {
  here = court.count_impossible(inserted(events, index, event))
  there = court.count_impossible(inserted(events, rival, event))
  here < there or (here == there and index <= rival)
}

pub spec fn inserted(events: [Event], index: Int, event: Event) -> [Event] {
  events[..index] + [event] + events[index..]
}

// The log would be a possible game with this event in the gap. The entries before the gap are in
// time for earlier plays, and those after it came with later ones.
pub spec fn lacks_only(book: Scorebook, gap: Int, play: Int, event: Event) -> Bool {
  0 <= gap <= book.entries.size
    and (every entry in book.entries[..gap] { entry.at - 3 < play })
    and (every entry in book.entries[gap..] { entry.at > play })
    and court.are_possible(inserted(book.events(), gap, event))
}

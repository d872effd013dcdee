// For tests: a made-up scorer, who remembers which play she meant by each entry.
import random
import ./event { Action, BookKind, Event, Shot }
import ./game { Game, Play }
import ./helpers { Sample }
import ./roster { Team }
import ./scorebook { Entry, Scorebook }

pub data Meant { entry: Entry, play: Size }

// A game and her log of it. The checked entries are those that the review has to get right.
pub data Sitting { plays: List<Play>, log: List<Meant>, checked: List<Meant> }

pub fn Sitting.entries(self) -> List<Entry> { @log.map(meant => meant.entry) }

// One right entry for each play, as many lines late as `lag` gives for its position, or else at the
// last buzzer. If she keeps their order, an entry also waits for the one before it.
pub fn faithful_log(plays: [Play], keeps_order: Bool = true, lag: fn(Size) -> Size) -> List<Meant> {
  var log = List<Meant>(), earliest: Size = 0
  for play, told in plays {
    event = told.event else continue
    at = max(earliest, min(play + lag(play), plays.size - 1))
    log.push(Meant { entry: Entry { event, at }, play })
    if keeps_order { earliest = at }
  }

  log
}

pub fn book_with(log: [Meant]) -> Scorebook {
  var book = Scorebook.new()
  for meant in log { _ = book.add(meant.entry) }
  book
}

// A code that keeps the entry's player or action, and matches no play of the last 12 lines.
pub fn wrong_code(edit rng: random.Rng, plays: [Play], entry: Entry) -> Event {
  actions: List<Action> =
    Shot.all.flat_map(shot => [Action.makes(shot), :misses(shot)]) + [Action.rebounds, :fouls]
  players = Team.all.flat_map(team => team.players())
  codes = actions.map(action => Event { ..entry.event, action })
    + players.map(player => Event { ..entry.event, player })
  recent = plays[max(entry.at - 12, 0)..entry.at + 1]
  wrong = codes.filter(event => recent.all(play => play.event != event))
  wrong[rng.below(wrong.size)]
}

// Her log is in order and in time, but the plays from `first` up to `end` may have wrong codes.
fn mistyping(edit rng: random.Rng, take plays: List<Play>, first: Size, end: Size) -> Sitting {
  // Without a steady lag, she's up to three lines late at random.
  lag: Size? = if rng.chance(0.3) { none } else { rng.below(4) }
  share = [0.15, 0.5, 0.9][rng.below(3)]
  var log = faithful_log(plays, _ => lag else rng.below(4))
  for edit meant in log {
    if first <= meant.play < end and rng.chance(share) {
      meant.entry.event = wrong_code(edit rng, plays, meant.entry)
    }
  }

  checked = log.filter(meant => first <= meant.play < end)
  Sitting { plays, log, checked }
}

// She leaves out, repeats, swaps or delays the entry at `index`, or gives it any recent play's
// code.
fn Sitting.slip_at(edit self, edit rng: random.Rng, index: Size) {
  var meant = @log.remove(index)
  match rng.below(5) {
    0 => return
    1 => @log.insert(index, meant)
    2 => meant.entry.at = @log.get(index)?.entry.at else meant.entry.at
    3 => meant.entry.at = min(meant.entry.at + rng.between(4, 8), @plays.size - 1)
    else => meant.entry.event = @log[max(index - 1 - rng.below(6), 0)].entry.event
  }

  @log.insert(@log.count(other => other.entry.at <= meant.entry.at), meant)
}

// Logs with wrong codes in them: of a game that's full of like plays, of an invented game, and of
// six of its lines, with a slip of another kind that's well away from them.
pub fn sittings(seed: u32, samples: [Sample?; 10], kind: BookKind) -> List<Sitting> {
  var rng = random.new(seed), all = List<Sitting>()
  (crowded, invented) = (helpers.sample_plays(samples), Game.invent(seed, 2, kind).plays)
  for _ in 0..5 {
    all.push(mistyping(edit rng, crowded, 0, crowded.size))
    all.push(mistyping(edit rng, invented, 0, invented.size))

    first = rng.below(invented.size)
    var sitting = mistyping(edit rng, invented, first, first + 6)
    index = rng.below(sitting.log.size)
    if not (first - 16 < sitting.log[index].play < first + 20) { sitting.slip_at(edit rng, index) }
    all.push(sitting)
  }

  all
}

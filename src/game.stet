// Invents a whole game from its number, before the drill begins.
import random
import ./court { are_possible, has_five_fouls, is_at_foul_line, is_benched }
import ./event { Action, BookKind, Event, Shot, is_basic }
import ./narration { Quarter, Whistle }
import ./roster { Player, Roster, Team }
import ./stats { Cell }

const quarter_seconds = 8 * 60

// All that she's told of a play.
pub data Line { quarter: Quarter, seconds_left: Size, sentence: Text }

// As in "Q2 6:05".
pub fn Line.time(self) -> Text {
  "Q{@quarter} {@seconds_left / 60}:{(@seconds_left % 60).zero_pad(2)}"
}

// A play has no event if there's nothing to record, as for a turnover in the basic book.
pub data Play { line: Line, event: Event? }

pub data Game { number: u32, book_kind: BookKind, teams: Roster, plays: List<Play> }

pub fn Game.invent(number: u32, quarters: Quarter, book_kind: BookKind = :basic) -> Game {
  // Each event can follow those before it, and one team wins.
  claim are_possible(events_of(result.plays))
  claim points(events_of(result.plays), :home) != points(events_of(result.plays), :visitors)

  // In the basic book, she's never told a play that she has no code for.
  claim result.book_kind == book_kind
  claim book_kind is :full or every event in events_of(result.plays) { is_basic(event) }

  script = Script.invent(number, quarters)
  proof court.basic_part_is_possible(script.events)
  plays = if book_kind is :full { script.full_plays } else { script.basic_plays }
  Game { number, book_kind, teams: script.teams, plays }
}

pub proof fn both_books_tell_the_same_game(number: u32, quarters: Quarter) {
  claim if Game.invent(number, quarters, :full) returns full {
    if Game.invent(number, quarters, :basic) returns basic {
      full.teams == basic.teams and is_same_game(full.plays, basic.plays) and every team: Team {
        points(events_of(full.plays), team) == points(events_of(basic.plays), team)
      }
    }
  }
}

// Without its assists, blocks and steals, the full game has the basic one's plays, in order.
spec fn is_same_game(full: [Play], basic: [Play]) -> Bool {
  kept = full.filter(play => not is_extra(play))
  kept.size == basic.size and every at in 0..kept.size { is_same_play(kept[at], basic[at]) }
}

spec fn is_extra(play: Play) -> Bool { play.event?.action is some(:assists | :blocks | :steals) }

// Only a turnover is told differently, and it keeps its time.
spec fn is_same_play(full: Play, basic: Play) -> Bool {
  if full.event?.action is not some(:turns_over) { return full == basic }
  basic.event is none
    and basic.line.quarter == full.line.quarter
    and basic.line.seconds_left == full.line.seconds_left
}

pub fn Game.quarters(self) -> Quarter { @plays[@plays.size - 1].line.quarter }

// Whether the play at this position is the buzzer.
pub fn Game.ends_quarter(self, at: Size) -> Bool {
  at + 1 == @plays.size or @plays[at + 1].line.quarter != @plays[at].line.quarter
}

// A game while it's being made up, as each book tells it.
type Script {
  rng: random.Rng,
  // What only the full book has is drawn from this, so that each number keeps its basic game.
  extra_rng: random.Rng,
  teams: Roster,
  basic_plays: List<Play> = [],
  full_plays: List<Play> = [],
  events: List<Event> = [],
  quarter: Quarter = 1,
  seconds_left: Size = quarter_seconds,
}
  claim @events == events_of(@full_plays)
  claim are_possible(@events)
  claim is_same_game(@full_plays, @basic_plays)
  claim events_of(@basic_plays) == court.basic_part(@events)
  claim every team: Team {
    points(events_of(@basic_plays), team) == points(@events, team)
  }

pub spec fn events_of(plays: [Play]) -> [Event] { plays.filter_map(play => play.event) }

// A sum over the game's events is the same as one over its plays.
pub proof fn events_add_up(plays: [Play], cell: Cell) {
  claim events_of(plays).sum(event => cell.amount(event))
    == plays.sum(play => cell.amount_if_any(play.event))

  if not plays.is_empty() { events_add_up(plays[..plays.size - 1], cell) }
}

spec fn points(events: [Event], team: Team) -> Int {
  events.sum(event => stats.points_for(team, event))
}

// Play can go on, since everyone who has fouled out has gone off.
spec fn is_ready(events: [Event]) -> Bool {
  every player: Player {
    is_benched(events, player) or not has_five_fouls(events, player)
  }
}

fn Script.invent(number: u32, quarters: Quarter) -> Script {
  claim points(result.events, :home) != points(result.events, :visitors)

  var rng = random.new(number)
  teams = Roster.invent(edit rng)

  // There's no overtime, so a game that ends level is played again.
  loop {
    seed = rng.next()
    var script = Script { rng: random.new(seed), extra_rng: random.stream(seed, 1), teams }
    for quarter in 1..=quarters { script.play_quarter(quarter) }
    if script.score(:home) != script.score(:visitors) { return script }
  }
}

fn Script.play_quarter(edit self, quarter: Quarter) {
  proved require is_ready(@events)
  claim is_ready(@events)

  (@quarter, @seconds_left) = (quarter, quarter_seconds)
  var offense: Team = if @rng.chance(0.5) { :home } else { :visitors }
  @announce(narration.of_start(quarter, offense))
  if quarter > 1 { @dead_ball() }

  loop {
    seconds = @rng.between(20, 45)
    if seconds >= @seconds_left { break }
    @seconds_left -= seconds
    offense = @possession(offense)
  }

  @seconds_left = 0
  @announce(narration.of_buzzer(quarter, @score(:home), @score(:visitors)))
}

// Returns the team that has the ball afterward, as `free_throws` and `rebound` do.
fn Script.possession(edit self, offense: Team) -> Team {
  proved require is_ready(@events)
  claim is_ready(@events)

  defense = offense.opponent()
  roll = @rng.below(100)
  if roll < 8 {
    @turnover(offense)
    @dead_ball()
    return defense
  }

  // A team with nobody left to bring on commits no more fouls, so it always has five players.
  can_foul = not @bench(defense).is_empty()
  shooter = @pick(@lineup(offense))
  if can_foul and roll < 30 {
    @foul(defense)
    if roll < 20 { return @free_throws(shooter, is_pair: true) }
    @dead_ball()
    return offense
  }

  shot: Shot = if @rng.chance(0.3) { :three } else { :two }
  if not @shoot(shooter, shot) {
    if shot is :two and @extra_rng.chance(0.2) { @record_extra(@lineup(defense), :blocks) }
    return @rebound(offense)
  }

  if @extra_rng.chance(0.5) {
    @record_extra(@lineup(offense).filter(each => each != shooter), :assists)
  }

  if can_foul and shot is :two and @rng.chance(0.1) {
    @foul(defense)
    return @free_throws(shooter, is_pair: false)
  }

  defense
}

fn Script.turnover(edit self, offense: Team) {
  proved require is_ready(@events)
  claim is_ready(@events)

  whistle = Whistle.all[@rng.below(Whistle.all.size)]
  event = Event { player: @pick_extra(@lineup(offense)), action: :turns_over }
  is_stolen = not @would_substitute()
  sentence = if is_stolen {
    narration.of_event(edit @extra_rng, @teams, event, "")
  } else {
    narration.of_whistled_turnover(@teams, event.player, whistle)
  }

  @tell(@play(sentence, event), basic: @play(narration.of_team_turnover(offense, whistle), none))
  if is_stolen { @record_extra(@lineup(offense.opponent()), :steals) }
}

table accuracy(shot: Shot) -> F64 {
  :free_throw => 0.68
  :two        => 0.55
  :three      => 0.36
}

fn Script.shoot(edit self, shooter: Player, shot: Shot, attempt: Str = "") -> Bool {
  proved require is_ready(@events), not is_benched(@events, shooter)
  proved require shot is not :free_throw or is_at_foul_line(@events, shooter)
  claim is_ready(@events) and not is_benched(@events, shooter)
  claim shot is not :free_throw or is_at_foul_line(@events, shooter)
  claim result or court.has_loose_miss(@events)
  claim @events.last()
    == Event { player: shooter, action: if result { :makes(shot) } else { :misses(shot) } }

  is_good = @rng.chance(accuracy(shot))
  @record(shooter, if is_good { :makes(shot) } else { :misses(shot) }, attempt)
  is_good
}

fn Script.free_throws(edit self, shooter: Player, is_pair: Bool) -> Team {
  proved require is_ready(@events), not is_benched(@events, shooter)
  proved require is_at_foul_line(@events, shooter)
  claim is_ready(@events)

  if is_pair { _ = @shoot(shooter, :free_throw, "first") }
  if not @shoot(shooter, :free_throw, if is_pair { "second" } else { "extra" }) {
    return @rebound(shooter.team)
  }

  @dead_ball()
  shooter.team.opponent()
}

fn Script.rebound(edit self, offense: Team) -> Team {
  proved require is_ready(@events), court.has_loose_miss(@events)
  claim is_ready(@events)

  team = if @rng.chance(0.3) { offense } else { offense.opponent() }
  @record(@pick(@lineup(team)), :rebounds)
  team
}

// Fouls tend to follow one player, so that even so short a game sometimes has a disqualification.
fn Script.foul(edit self, team: Team) {
  proved require is_ready(@events)
  claim is_ready(@events)
  claim every other: Player {
    other.team == team or is_benched(@events, other) == is_benched(old @events, other)
  }

  claim every other: Player { other.team == team or is_at_foul_line(@events, other) }

  lineup = @lineup(team)
  var player = @pick(lineup)
  if @rng.chance(0.3) {
    player = lineup.max_by(each => court.fouls(@events, each)) else panic("the lineup is empty")
  }

  @record(player, :fouls)
  if court.has_fouled_out(@events, player) { @record(player, :leaves(@pick(@bench(team)).seat)) }
}

fn Script.dead_ball(edit self) {
  proved require is_ready(@events)
  claim is_ready(@events)

  for team in Team.all {
    bench = @bench(team)
    if substitutes(edit @rng, bench) { @record(@pick(@lineup(team)), :leaves(@pick(bench).seat)) }
  }
}

fn substitutes(edit rng: random.Rng, bench: [Player]) -> Bool {
  not bench.is_empty() and rng.chance(0.35)
}

// Whether `dead_ball` would now make a substitution. This makes the same first draws, on a copy.
fn Script.would_substitute(self) -> Bool {
  var rng = copy @rng
  Team.all.any(team => substitutes(edit rng, @bench(team)))
}

fn Script.lineup(self, team: Team) -> List<Player> {
  claim every player in result { player.team == team and not is_benched(@events, player) }

  team.players().filter(player => court.is_on_court(@events, player))
}

// The players who may come on.
fn Script.bench(self, team: Team) -> List<Player> {
  claim every player in result { player.team == team and court.may_come_on(@events, player) }

  team.players().filter(player => {
    not court.is_on_court(@events, player) and not court.has_fouled_out(@events, player)
  })
}

fn Script.pick(edit self, players: [Player]) -> Player { players[@rng.below(players.size)] }

fn Script.pick_extra(edit self, players: [Player]) -> Player {
  players[@extra_rng.below(players.size)]
}

fn Script.score(self, team: Team) -> Int {
  claim result == points(@events, team)

  team.players().sum(player => @events.sum(event => Cell { player, stat: :points }.amount(event)))
}

fn Script.record(edit self, player: Player, action: Action, attempt: Str = "") {
  proved require court.is_possible(@events, Event { player, action })
  proved require is_basic(Event { player, action })
  claim @events == old @events + [Event { player, action }]
  claim court.follows(old @events, Event { player, action }, @events)

  event = Event { player, action }
  @announce(narration.of_event(edit @rng, @teams, event, attempt), event)
}

// Adds a line that only the full book has, about one of these players.
fn Script.record_extra(edit self, players: [Player], action: Action) {
  proved require action is :assists | :blocks | :steals, is_ready(@events)
  proved require every player in players { court.is_possible(@events, Event { player, action }) }
  claim is_ready(@events) and court.has_loose_miss(@events) == court.has_loose_miss(old @events)
  claim every player: Player {
    is_benched(@events, player) == is_benched(old @events, player)
  }

  event = Event { player: @pick_extra(players), action }
  sentence = narration.of_event(edit @extra_rng, @teams, event, "")
  @tell(@play(sentence, event), basic: none)
}

// Adds a line that's the same in both books.
fn Script.announce(edit self, take sentence: Text, event: Event? = none) {
  proved require if event is some(happened) {
    is_basic(happened) and court.is_possible(@events, happened)
  }

  play = @play(sentence, event)
  @tell(play, basic: play)
}

fn Script.play(self, take sentence: Text, event: Event?) -> Play {
  Play { line: Line { quarter: @quarter, seconds_left: @seconds_left, sentence }, event }
}

fn Script.tell(edit self, take full: Play, take basic: Play?) {
  proved require if full.event is some(happened) { court.is_possible(@events, happened) }
  proved require is_extra(full) == (basic is none)
  proved require if basic is some(play) { is_same_play(full, play) }
  claim if full.event is some(happened) {
    @events == old @events + [happened] and court.follows(old @events, happened, @events)
  } else {
    @events == old @events
  }

  if full.event is some(happened) {
    proof court.one_more(@events, happened)
    @events.push(happened)
  }

  @full_plays.push(full)
  if basic is some(play) { @basic_plays.push(play) }
}

import ./compare/credit
import ./event { BookKind }
import ./helpers { coded, game_of }
import ./scorer

fn started(pace: Pace) -> Drill {
  var drill = Drill.new(game_of(["h10+2 v10f", "v11+3"]))
  drill.start(pace)
  drill
}

test "play moves on when its time is up" {
  var drill = started(:steady)
  drill.pass_time(5900ms)
  expect drill.now == 0
  drill.pass_time(100ms)
  expect drill.now == 1 and drill.waited == 0s
}

test "an untimed game waits" {
  var drill = started(:untimed)
  drill.pass_time(1h)
  expect drill.now == 0
}

test "the clock waits at the buzzer, and through the break" {
  var drill = started(:quick)
  for _ in 0..10 { drill.pass_time(1m) }
  expect drill.now == 2 and drill.phase is :live
  drill.move_on()
  drill.pass_time(1h)
  expect drill.now == 2 and drill.phase is :on_break
  drill.move_on()
  expect drill.now == 3 and drill.phase is :live
}

test "the last break can still correct the first quarter" {
  var drill = started(:untimed)
  _ = drill.enter(coded("h11+2"))
  _ = drill.enter(coded("h12r"))
  while not drill.is_at_end() { drill.move_on() }
  _ = drill.enter(coded("v11+3"))
  drill.move_on()

  drill.correct(0, coded("h10+2"))
  drill.remove(1)
  expect drill.add_missed(1, coded("v10f")) == 1
  drill.move_on()

  :finished(review) = drill.phase else panic("it didn't finish")
  expect review.slips.is_empty() and review.marks == [:corrected, :corrected, none, :late, none]
}

type Lag = Int where 0 <= it <= 3

// The last break, after she has typed every play but one, in order. The lags are taken in turn.
fn running_behind(game: Game, lags: [Lag], missed: Size) -> Drill {
  var drill = Drill.new(game)
  drill.start(:untimed)
  log = scorer.faithful_log(game.plays, at => if at == missed { 0 } else { lags[at % lags.size] })
  for meant in log.filter(each => each.play != missed) {
    while drill.now < meant.entry.at { drill.move_on() }
    _ = drill.enter(meant.entry.event)
  }

  while not drill.is_at_end() { drill.move_on() }
  drill.move_on()
  drill
}

test "the one play that she missed, added on its own line, leaves no warning and full credit" (
  number: u32,
  lags: [Lag; 7],
) {
  set_time_limit(120s)
  game = Game.invent(number, 2, each(BookKind.all))
  for missed, play in game.plays {
    event = play.event else continue
    var drill = running_behind(game, lags, missed)
    _ = drill.add_missed(missed, event)

    entries = drill.book.entries
    for index in 0..entries.size { expect court.warning(drill.book, index) is none }
    expect credit.match_up(game.plays, entries).credits.count(earned => earned is not none)
      == game.plays.count(each => each.event is not none)
  }
}

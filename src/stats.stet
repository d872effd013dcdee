// What each event adds to the box score.
import ./event { Action, Event }
import ./rebounds
import ./roster { Player, Team }

pub table Stat       | title: Str {
  points             | "points"
  twos_made          | "twos made"
  twos_tried         | "twos attempted"
  threes_made        | "threes made"
  threes_tried       | "threes attempted"
  free_throws_made   | "free throws made"
  free_throws_tried  | "free throws attempted"
  offensive_rebounds | "offensive rebounds"
  rebounds           | "rebounds"
  fouls              | "fouls"
  assists            | "assists"
  steals             | "steals"
  blocks             | "blocks"
  turnovers          | "turnovers"
}

// One number in the box score.
pub data Cell { player: Player, stat: Stat }

pub fn Cell.all() -> List<Cell> {
  claim every cell: Cell { result.has(cell) }
  claim result.size == 2 * roster.squad_size * Stat.all.size  // So none is there twice.

  Team.all
    .flat_map(team => team.players())
    .flat_map(player => Stat.all.map(stat => Cell { player, stat }))
}

pub type Amount = Int where 0 <= it <= 3

table worth(stat: Stat, action: Action) -> Amount {
  :points            | :makes(:free_throw)               => 1
  :points            | :makes(:two)                      => 2
  :points            | :makes(:three)                    => 3
  :twos_made         | :makes(:two)                      => 1
  :twos_tried        | :makes(:two) or :misses(:two)     => 1
  :threes_made       | :makes(:three)                    => 1
  :threes_tried      | :makes(:three) or :misses(:three) => 1
  :free_throws_made  | :makes(:free_throw)               => 1
  :free_throws_tried | :makes(:free_throw) or :misses(:free_throw) => 1
  :rebounds          | :rebounds                         => 1
  :fouls             | :fouls                            => 1
  :assists           | :assists                          => 1
  :steals            | :steals                           => 1
  :blocks            | :blocks                           => 1
  :turnovers         | :turns_over                       => 1
  _                  | _                                 => 0
}

pub fn Cell.total(self, events: [Event]) -> Int {
  claim result == total_of(events, self)

  if @stat is :offensive_rebounds { return rebounds.count_offensive(events, @player) }
  events.sum(event => @amount(event))
}

pub spec fn total_of(events: [Event], cell: Cell) -> Int {
  if cell.stat is :offensive_rebounds { return rebounds.own_misses_rebounded(events, cell.player) }
  events.sum(event => cell.amount(event))
}

// Whether a total is the sum of what each event is worth by itself. Offensive rebounds aren't,
// since a change to one event, such as a miss, can change what a later rebound is worth. So a claim
// about one event's worth leaves them out, and it's `total_of` that says what they come to.
pub spec fn is_plain_sum(cell: Cell) -> Bool { cell.stat is not :offensive_rebounds }

// In any log and in any game, no player has more offensive rebounds than rebounds.
claim every events: List<Event>, player: Player {
  total_of(events, Cell { player, stat: :offensive_rebounds })
    <= total_of(events, Cell { player, stat: :rebounds })
}

// What an event is worth by itself, which is never an offensive rebound. This is inline because
// each frame calls it for every entry and every figure.
pub inline fn Cell.amount(self, event: Event) -> Amount {
  if event.player == @player { worth(@stat, event.action) } else { 0 }
}

pub fn Cell.amount_if_any(self, event: Event?) -> Amount {
  if event is some(happened) { @amount(happened) } else { 0 }
}

// An event never counts for anyone else.
claim every cell: Cell, event: Event { cell.player == event.player or cell.amount(event) == 0 }

// What each column counts, in words that don't rely on the table.
claim every cell: Cell, event: Event {
  if cell.player == event.player { cell.amount(event) == counted(cell.stat, event.action) }
}

spec fn counted(stat: Stat, action: Action) -> Int {
  scored = if action is :makes(shot) { shot.points } else { 0 }
  tried = if action is :makes(shot) | :misses(shot) { shot.points } else { 0 }
  counts = match stat {
    :points => return scored
    :twos_made => scored == 2
    :twos_tried => tried == 2
    :threes_made => scored == 3
    :threes_tried => tried == 3
    :free_throws_made => scored == 1
    :free_throws_tried => tried == 1
    :offensive_rebounds => false
    :rebounds => action is :rebounds
    :fouls => action is :fouls
    :assists => action is :assists
    :steals => action is :steals
    :blocks => action is :blocks
    :turnovers => action is :turns_over
  }

  if counts { 1 } else { 0 }
}

// The points agree with the shooting columns.
claim every action: Action {
  worth(:points, action)
    == worth(:free_throws_made, action)
      + 2 * worth(:twos_made, action)
      + 3 * worth(:threes_made, action)
}

pub spec fn points_for(team: Team, event: Event?) -> Int {
  happened = event else return 0
  if happened.player.team == team and happened.action is :makes(shot) { shot.points } else { 0 }
}

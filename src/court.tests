import ./helpers { book_of, home, visitor }

fn last_warning(words: Str) -> Warning? {
  book = book_of(words)
  warning(book, book.entries.size - 1)
}

test "nothing can be done from the bench" {
  action = each("+2", "-3", "+1", "r", "f", "s16")
  on_court: Warning? = if action == "+1" { :no_foul_for_free_throw } else { none }
  expect last_warning("v10-2 h15{action}") == :on_bench(home(5))
  expect last_warning("h10s15 v10-2 h10{action}") == :on_bench(home(0))
  expect last_warning("h10s15 v10-2 h15{action}") == on_court
  expect last_warning("h10s15 h15s10 v10-2 h10{action}") == on_court
  expect last_warning("h10s15 v10-2 v10{action}") == on_court
}

test "a substitute has to come from the bench" {
  expect last_warning("v10s11") == :already_on(visitor(1))
  expect last_warning("v10s10") == :already_on(visitor(0))
  expect last_warning("v10s10 v10+2") is none
}

test "after five fouls a player can only go off" {
  four = "h10f ".repeat(4)
  expect last_warning("{four} h10f") is none
  expect last_warning("{four} h10f h10+2") == :fouled_out(home(0))
  expect last_warning("{four} h10f h10f") == :fouled_out(home(0))
  expect last_warning("{four} h10f h10s15") is none
  expect last_warning("{four} h10f h10s15 h11s10") == :fouled_out(home(0))
}

test "each miss has one rebound" {
  expect last_warning(each("h10r", "v10+2 h10r", "v10-2 v11r h10r")) == :no_miss_to_rebound
  expect last_warning(each("v10-2 h10r", "h10-1 h10r", "v10-3 h11s15 h10r")) is none
}

test "a free throw follows the other team's foul, or the same player's free throw" {
  shot = "{each("", "v10s15", "v10s15 h11s16")} h10{each("+1", "-1")}"
  expect last_warning("{each("v10f", "v17f", "h10+2 v10f", "h10+1", "h10-1")} {shot}") is none
}

test "a free throw is flagged after all but an opponent's foul or its shooter's free throw" {
  shot = "{each("", "v10s15")} h10{each("+1", "-1")}"
  earlier = each("", "h11f", "v10f h11f", "v10f h10+2", "v10f h11+1", "v10+1", "v10f h10-1 h10r")
  expect last_warning("{earlier} {shot}") == :no_foul_for_free_throw
}

test "the bench and five fouls come before a missing foul" {
  expect last_warning("h15+1") == :on_bench(home(5))
  expect last_warning("h10f ".repeat(5) + "h10+1") == :fouled_out(home(0))
}

test "an assist follows a teammate's two or three, even a flagged one" {
  assist = "{each("", "v10s15", "v10s15 h12s16")} h10a"
  expect last_warning("{each("h11+2", "h11+3", "h17+2")} {assist}") is none
}

test "an assist is flagged after anything but a teammate's two or three" {
  earlier = each("", "h10+2", "v11+2", "h11-2", "v11f h11+1", "h11+3 h12a", "h11+2 v11f")
  expect last_warning("{earlier} {each("", "v10s15")} h10a") == :no_basket_for_assist
}

test "a block follows an opponent's missed two or three, even a flagged one" {
  expect last_warning("{each("v11-2", "v11-3", "v17-2")} {each("", "v10s15")} h10b") is none
}

test "a block is flagged after anything but an opponent's missed two or three" {
  earlier = each("", "h11-2", "v11+2", "h11f v11-1", "v11-2 h11r", "v11-2 h11b")
  expect last_warning("{earlier} {each("", "v10s15")} h10b") == :no_miss_for_block
}

test "a steal follows an opponent's turnover, even a flagged one" {
  expect last_warning("{each("v11t", "v17t")} {each("", "v10s15")} h10st") is none
}

test "a steal is flagged after anything but an opponent's turnover" {
  earlier = each("", "h11t", "v11-2", "v11t h11st", "v11t v11f")
  expect last_warning("{earlier} {each("", "v10s15")} h10st") == :no_turnover_for_steal
}

test "the bench and five fouls come first for each of the full book's codes" {
  action = each("a", "b", "t", "st")
  expect last_warning("h15{action}") == :on_bench(home(5))
  expect last_warning("h10f ".repeat(5) + "h10{action}") == :fouled_out(home(0))
}

test "a turnover ends a miss, and an assist, a block or a steal doesn't" {
  expect last_warning("h10-2 {each("h11t", "v11t")} v10r") == :no_miss_to_rebound
  expect last_warning("h10-2 {each("h11a", "v11b", "v11st")} v10r") is none
}

test "an assist, a block, a turnover or a steal parts a free throw from its foul" {
  expect last_warning("v10f h11{each("a", "b", "t", "st")} h10+1") == :no_foul_for_free_throw
}

test "too many free throws, and a basket with six on court, aren't flagged" {
  expect last_warning("v10f h10+1 h10+1 h10+1 h10+1") is none
  expect last_warning("h15s16 h{each(10, 11, 12, 13, 14, 16)}+2") is none
}

test "a missed substitution stops causing warnings at the player's next one" {
  expect last_warning("h15s16") == :on_bench(home(5))
  expect last_warning("h15s16 h16+2") is none
}

test "correcting an earlier entry clears a later warning" {
  var book = book_of("h10s16 h15+2")
  expect warning(book, 1) == :on_bench(home(5))
  book.correct(0, helpers.coded("h10s15"))
  expect warning(book, 1) is none
}

test "each warning says what's wrong, and with whom" {
  teams = helpers.sample_teams()
  expect Warning.on_bench(home(5)).message(teams) == "you have Player5 (home 15) on the bench"
  expect Warning.fouled_out(home(0)).message(teams) == "you have Player0 (home 10) fouled out"
  expect Warning.already_on(visitor(1)).message(teams)
    == "you have Player9 (visitor 11) on court already"
  expect Warning.no_miss_to_rebound.message(teams) == "you have no missed shot to rebound"
  expect Warning.no_foul_for_free_throw.message(teams) == "you have no foul for this free throw"
  expect Warning.no_basket_for_assist.message(teams)
    == "you have no teammate's basket for this assist"
  expect Warning.no_miss_for_block.message(teams) == "you have no opponent's miss for this block"
  expect Warning.no_turnover_for_steal.message(teams)
    == "you have no opponent's turnover for this steal"
}

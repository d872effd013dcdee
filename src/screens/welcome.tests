import ../driver { Rig, down, left, right }
import ../game { Game }
import ../helpers { game_of }
import ../narration { Quarter }

test "the first screen teaches the codes and sets the pace" {
  var rig = Rig.new(game_of(["h10+2"]))
  expect rig.screen().contains("h10s15   Player0 (home 10) goes off for Player5 (home 15)")
  _ = rig.press("{down}\r")
  expect rig.app.drill.pace is :quick and rig.app.drill.phase is :live
}

test "Left and Right give the very game that the other book would have" (
  number: u32,
  quarters: Quarter,
) {
  var rig = Rig.new(Game.invent(number, quarters, :basic))
  expect rig.press(each(left, right)).contains("( ) basic  (•) full")
  expect rig.app == App.new(Game.invent(number, quarters, :full))
  expect rig.press(left).contains("(•) basic  ( ) full")
  expect rig.app == App.new(Game.invent(number, quarters, :basic))
}

test "changing the book keeps the pace, and can't be done after the tip" {
  var rig = Rig.new(Game.invent(7, 1))
  _ = rig.press("{down}{right}\r{each(left, right)}")
  expect rig.app.drill.pace is :quick and rig.app.drill.book_kind() is :full
}

test "the first screen teaches the chosen book, in the smallest window" {
  kind = each(BookKind.all)
  var rig = Rig.new(Game.invent(7, 1, kind))
  rig.session.resize((80, 22))
  screen = rig.screen()
  expect screen.contains("h13a assist    h13b block    h13t turnover    h13st steal")
    == (kind is :full)
  expect screen.contains("Turnovers need no entry") == (kind is :basic)
  expect Pace.all.all(pace => screen.contains(pace.title)) and not screen.contains("…")
}

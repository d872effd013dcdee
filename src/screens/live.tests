import ../driver { Rig, delete, down, playing, up }
import ../event { BookKind }
import ../game { Game }
import ../helpers
import ../listener

// The row of the play by play that has this text, from its marker on.
fn marked_row(screen: Str, text: Str) -> Text {
  row = screen.lines().first_where(each => each.starts_with("│Q") and each.contains(text))
    else panic("it isn't showing")
  row["│Q1 0:00 ".size..].trim_suffix("│").trim_end()
}

test "a line is marked as open just if typing it now earns credit, even across a break" {
  var rig = playing(["h10f h11f h12f", "h13f h14f v10f v11f"])
  rig.session.resize((80, 30))
  _ = rig.press("\t\t\t\to" + "\t".repeat(each(0..3)))
  (at, typed) = each((0, "h10f"), (1, "h11f"), (2, "h12f"), (4, "h13f"))
  row = marked_row(rig.screen(), typed)
  is_latest = at == rig.app.drill.now

  _ = rig.press("{typed}\r\t\t\t\t\to")
  :finished(review) = rig.app.drill.phase else panic("it didn't finish")
  marker = if review.marks[at] is none { " " } else if is_latest { "▶" } else { "│" }
  expect row == "{marker} {typed}"
}

test "the smallest window shows every open line" {
  var rig = playing(["h10f h11f h12f h13f"])
  rig.session.resize((80, 22))
  expect marked_row(rig.press("\t\t\t"), "h10f") == "│ h10f"
}

test "a scorer who goes by the screen alone has every play on time" (number: u32) {
  set_time_limit(120s)
  var rig = Rig.new(Game.invent(number, 2, each(BookKind.all)))
  var screen = rig.press("\r"), typed = 0
  while rig.app.drill.phase is :live {
    if listener.code_for(marked_row(screen, "▶")) is some(heard) {
      rig.session.send_keys("{heard}\r")
      typed += 1
    }

    screen = rig.press("\t")
    if screen.contains("Break after") {
      expect screen.contains("(0 warnings)")
      screen = rig.press("o")
    }
  }

  expect screen.contains("{typed} of {typed} plays credited, 0 differences")
  expect screen.contains("{typed} on time, 0 late, 0 corrected")
}

test "each pace gives a play the time that the first screen promised" {
  (keys, promise, time) = each((up, "10s", 10s), ("", "6s", 6s), (down, "3.5s", 3500ms))
  var rig = Rig.new(helpers.game_of(["h10f h11f"]))
  _ = rig.press(keys)
  expect rig.highlighted().contains(" {promise} for each play")
  _ = rig.press("\r")
  rig.wait(time - 100ms)
  expect rig.screen().contains("▶ h10f")
  rig.wait(100ms)
  expect rig.screen().contains("▶ h11f")
}

test "play moves on by itself, and a half-typed code survives" {
  var rig = playing(["h10+2 v11f"])
  _ = rig.press("h10")
  rig.wait(5900ms)
  expect not rig.screen().contains("v11f")
  rig.wait(100ms)
  expect rig.press("+2\r").contains("▶ v11f") and rig.log() == "h10+2"
}

test "the break waits for a half-typed code" {
  var rig = playing(["h10+2"])
  expect rig.press("\th10\t").contains("Finish that code") and rig.app.drill.phase is :live
  _ = rig.press("+2\r\t")
  expect rig.app.drill.phase is :on_break and rig.log() == "h10+2"
}

test "the countdown shows how much of the play's time is left" {
  var rig = playing(["h10f h11f"])
  rig.wait(1500ms)
  expect rig.screen().count("━") == 60
  expect rig.press("\t").count("━") == 80
}

test "her latest entries are listed in order, and just the impossible ones are flagged" {
  var rig = playing(["."])
  expect rig.press("h10+2\rh15+2\rv10f\r").contains("Your log: h10+2 !h15+2 v10f\n")
  expect rig.press("h11-2\r".repeat(12) + "h16f\r").contains(" h11-2 !h16f\n")
}

test "a basket from her bench is pointed out and kept, even if the player really came on" {
  var rig = playing(["h10s15 h15+2"])
  screen = rig.press("\th15+2\r")
  expect screen.contains("! Logged h15+2, but you have Player5 (home 15) on the bench")
  expect screen.contains("Your log: !h15+2")
}

test "nothing can be deleted during play" {
  var rig = playing(["h10+2"])
  _ = rig.press("h10+2\r{up}{delete}x\r")
  expect rig.log() == "h10+2"
}

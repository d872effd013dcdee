import ../driver { playing }

test "ten threes or free throws don't push a player's fouls out of sight" {
  screen = playing(["."]).press("h10+1\rv10+1\rv10+3\r".repeat(10) + "h10f\rh10f\rv10f\r")
  expect screen.contains("•10 Player0   10   0-0  0-0 10-10  0  2")
  expect screen.contains("•10 Player8   40   0-0 10-10 10-10 0  1")
}

import ../helpers { offensive_differences }

test "a rebound that's up to 12 lines late, even out of order, leads to the miss that she lost" {
  game = ". h11-2 h10r v10f" + " .".repeat(12)
  miss = each("", "v11-2@1", "h11+2@1")
  expect offensive_differences(game, "{miss} v10f@3 h10r@{each(6, 14)}") == "0 0/1 [1]"
}

test "a late rebound that has credit for a like one leads to its own miss" {
  game = "h11-2 h10r h12-2 h10r . . . ."
  expect offensive_differences(game, "h10r@5 h12-2@6 h10r@7") == "0 1/2 [0]"
  expect offensive_differences(game, "h11-2@4 h10r@5 h10r@7") == "0 1/2 [2]"
}

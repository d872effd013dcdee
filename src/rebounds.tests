import ./helpers { book_of, home }

fn offensive_for_h10(codes: Str) -> Size { count_offensive(book_of(codes).events(), home(0)) }

test "a rebound of any miss by the rebounder's own team is offensive" {
  expect offensive_for_h10("{each("h10", "h11")}-{each(1, 2, 3)} h10r") == 1
}

test "a rebound of the other team's miss, or of none, isn't" {
  expect offensive_for_h10(each("v10-1 h10r", "v10-2 h10r", "v10-3 h10r", "h10r h11-2", "")) == 0
}

test "the latest miss decides" {
  expect offensive_for_h10("h11-2 v11-2 h10r") == 0 and offensive_for_h10("v11-2 h11-2 h10r") == 1
}

test "a made shot, a rebound or a turnover by either team ends a miss" {
  between = "{each("h", "v")}12{each("+1", "+2", "+3", "r", "t")}"
  expect offensive_for_h10("h11-2 {between} h10r") == 0
}

test "nothing else does" {
  between = "{each("h", "v")}12{each("f", "s15", "a", "b", "st")}"
  expect offensive_for_h10("h11-2 {between} {between} h10r") == 1
}

test "each miss gives at most one, and only to its rebounder" {
  expect offensive_for_h10("h11-2 h10r h10r h10-2 h11r h12-3 h10r v11-2 v10r") == 2
}

const usual = Options {}

test "near periods share a group, and others don't" {
  var groups = Groups.new()
  placed = [60s, 66s, 90s, 58s, 88s].map(period => groups.place("{period}", none, period, usual))
  expect placed == [1, 1, 2, 1, 2]
}

test "a group follows a period that drifts" {
  var groups = Groups.new(), id = groups.place("a", none, 60s, usual)
  for seconds in 61..=200 { id = groups.place("a", id, 1s * seconds, usual) }
  expect id == 1 and groups.period(1) == 200s
}

test "groups merge when their periods converge" {
  var groups = Groups.new()
  first = groups.place("a", none, 60s, usual)
  var second = groups.place("b", none, 80s, usual)
  for seconds in reverse 60..80 { second = groups.place("b", second, 1s * seconds, usual) }
  expect second == first and groups.oldest_first.size == 1
}

test "each group counts exactly the loops that are in it" (moves: List<(u8, u8?)>) {
  var groups = Groups.new(), loops = List<GroupId?>.filled(4, none)
  for (pick, seconds) in moves {
    at = Int(pick) % 4
    loops[at] = groups.place("{at}", loops[at], seconds.map(n => 1s * (Int(n) + 1)), usual)
    for group in groups.oldest_first {
      expect group.members > 0 and group.members == loops.count(id => id == group.id)
    }
  }
}

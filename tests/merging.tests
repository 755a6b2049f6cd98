import unseen { Row, Survey }
import ./steps { Moth }
import ./surveys { sessions_of, sessions_with_a_starling }

test "a kind that two surveys each saw once has been seen twice" {
  var north = Survey<Text>.new(), south = Survey<Text>.new()
  north.observe_session(["wren", "jay"])
  south.observe_session(["wren", "owl"])
  north.merge(south)
  expect north.samples == 2 and north.kinds() == 3
  expect north.tally() == [Row { times: 1, kinds: 2 }, Row { times: 2, kinds: 1 }]
}

test "a merge lists the other survey's new kinds last, even if that survey is larger" {
  var north = Survey<Text>.new(), south = Survey<Text>.new()
  north.observe_session(["wren", "jay"])
  south.observe_session(["rook", "jay", "kite", "wren", "owl"])
  for _ in 0..9 { south.observe_session(["owl"]) }
  north.merge(south)
  expect north.counts().keys() == ["wren", "jay", "rook", "kite", "owl"]
}

test "a merge of single observations lists a larger survey's new kinds last too" {
  var north = Survey<Text>.new(), south = Survey<Text>.new()
  for bird in ["wren", "jay"] { north.observe(bird) }
  for bird in ["rook", "jay", "kite", "wren", "owl"] { south.observe(bird) }
  south.observe("owl", 9)
  north.merge(south)
  expect north.counts().keys() == ["wren", "jay", "rook", "kite", "owl"]
}

test "a merge of sessions that doesn't fit is refused whole" {
  var north = sessions_with_a_starling(Int.max_value() - 2), south = Survey<Text>.new()
  south.observe_session(["wren", "jay", "owl"])
  expect north.merge(south) fails :too_many
  expect north.kinds() == 1 and north.samples == Int.max_value() - 2
}

test "a merge of single observations that doesn't fit is refused whole" {
  var north = Survey<Text>.new(), south = Survey<Text>.new(), east = Survey<Text>.new()
  north.observe("starling", Int.max_value() - 2)
  for bird in ["wren", "jay", "owl"] { south.observe(bird) }
  expect north.merge(south) fails :too_many
  expect north.kinds() == 1 and north.samples == Int.max_value() - 2

  east.observe("wren", 2)
  north.merge(east)
  expect north.samples == Int.max_value() and north.observations() == Int.max_value()
}

test "a merge is refused if just its samples don't fit" {
  var north = sessions_with_a_starling(Int.max_value() - 1), south = Survey<Text>.new()
  south.observe_session([])
  north.merge(south)
  expect north.merge(south) fails :too_many
  expect north.samples == Int.max_value() and north.observations() == Int.max_value() - 1
}

test "a merge has the estimates of one survey of all the samples" (
  first: List<List<Moth>>,
  second: List<List<Moth>>,
) {
  var merged = sessions_of(second)
  merged.merge(sessions_of(first))
  whole = sessions_of(first + second)
  expect merged.chance_of_new() == whole.chance_of_new()
  expect merged.chance_per_observation() == whole.chance_per_observation()
  expect merged.richness() == whole.richness()
  expect merged.expected_gain(10) == whole.expected_gain(10)
}

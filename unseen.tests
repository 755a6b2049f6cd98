test "the tally follows kinds as they're seen again" {
  var birds = Survey<Text>.new()
  for bird in ["wren", "robin", "wren", "jay", "wren"] { birds.observe(bird) }
  expect birds.samples == 5 and birds.observations() == 5 and birds.kinds() == 3
  expect birds.count("wren") == 3 and birds.count("owl") == 0
  expect birds.counts().keys() == ["wren", "robin", "jay"]
  expect birds.kinds_seen(1) == 2 and birds.kinds_seen(2) == 0 and birds.kinds_seen(0) == 0
  expect birds.tally() == [Row { times: 1, kinds: 2 }, Row { times: 3, kinds: 1 }]
}

data Crash { signal: Int, frames: List<Text> }

test "a kind can be a record" {
  var crashes = Survey<Crash>.new()
  crashes.observe(Crash { signal: 11, frames: ["parse", "main"] })
  crashes.observe(Crash { signal: 11, frames: ["parse", "main"] })
  crashes.observe(Crash { signal: 11, frames: ["print", "main"] })
  expect crashes.tally() == [Row { times: 1, kinds: 1 }, Row { times: 2, kinds: 1 }]
}

test "a kind that's observed 0 times hasn't been seen" {
  var birds = Survey<Text>.new()
  birds.observe("dodo", 0)
  expect birds.samples == 0 and birds.kinds() == 0 and birds.tally().is_empty()
}

test "a negative count or one too many is refused, and changes nothing" {
  var birds = Survey<Text>.new()
  birds.observe("starling", Int.max_value())
  expect birds.observe("starling", -1) fails :negative_count
  expect birds.observe("wren") fails :too_many
  expect birds.samples == Int.max_value()
  expect birds.tally() == [Row { times: Int.max_value(), kinds: 1 }]
}

test "a session counts each of its kinds once" {
  var birds = Survey<Text>.new()
  birds.observe_session(["wren", "wren", "jay", "wren"])
  birds.observe_session(["wren", "robin"])
  expect birds.samples == 2 and birds.observations() == 4
  expect birds.tally() == [Row { times: 1, kinds: 2 }, Row { times: 2, kinds: 1 }]
}

test "a session's new kinds are listed last, in the order that it first saw them" {
  var birds = Survey<Text>.new()
  birds.observe("owl", 0)
  birds.observe_session(["robin"])
  birds.observe_session(["wren", "jay", "robin", "owl", "wren"])
  expect birds.counts().keys() == ["robin", "wren", "jay", "owl"]
}

test "kinds that are observed singly are listed in the order that they were first seen" {
  var birds = Survey<Text>.new()
  birds.observe("owl", 0)
  for bird in ["robin", "wren", "jay", "robin", "owl", "wren"] { birds.observe(bird) }
  expect birds.counts().keys() == ["robin", "wren", "jay", "owl"]
}

test "a session that finds nothing is still a sample" {
  var birds = Survey<Text>.new()
  birds.observe_session([])
  expect birds.samples == 1 and birds.observations() == 0 and birds.kinds() == 0
}

fn sessions_with_a_starling(sessions: Int) -> Survey<Text> {
  var birds = Survey<Text>.new()
  birds.observe_summary(sessions, Map.of_pairs([("starling", sessions)]))
  birds
}

test "a session that doesn't fit is refused whole" {
  var birds = sessions_with_a_starling(Int.max_value() - 1)
  expect birds.observe_session(["wren", "jay"]) fails :too_many
  expect birds.kinds() == 1 and birds.samples == Int.max_value() - 1
  birds.observe_session(["wren", "wren"])
  expect birds.observe_session([]) fails :too_many
}

test "a kind that two surveys each saw once has been seen twice" {
  var north = Survey<Text>.new(), south = Survey<Text>.new()
  north.observe_session(["wren", "jay"])
  south.observe_session(["wren", "owl"])
  north.merge(south)
  expect north.samples == 2 and north.kinds() == 3
  expect north.tally() == [Row { times: 1, kinds: 2 }, Row { times: 2, kinds: 1 }]
}

test "a merge lists the other survey's new kinds last, even if that survey is larger" {
  var north = Survey<Text>.new(), south = Survey<Text>.new()
  north.observe_session(["wren", "jay"])
  south.observe_session(["rook", "jay", "kite", "wren", "owl"])
  for _ in 0..9 { south.observe_session(["owl"]) }
  north.merge(south)
  expect north.counts().keys() == ["wren", "jay", "rook", "kite", "owl"]
}

test "a merge of single observations lists a larger survey's new kinds last too" {
  var north = Survey<Text>.new(), south = Survey<Text>.new()
  for bird in ["wren", "jay"] { north.observe(bird) }
  for bird in ["rook", "jay", "kite", "wren", "owl"] { south.observe(bird) }
  south.observe("owl", 9)
  north.merge(south)
  expect north.counts().keys() == ["wren", "jay", "rook", "kite", "owl"]
}

test "a merge of sessions that doesn't fit is refused whole" {
  var north = sessions_with_a_starling(Int.max_value() - 2), south = Survey<Text>.new()
  south.observe_session(["wren", "jay", "owl"])
  expect north.merge(south) fails :too_many
  expect north.kinds() == 1 and north.samples == Int.max_value() - 2
}

test "a merge of single observations that doesn't fit is refused whole" {
  var north = Survey<Text>.new(), south = Survey<Text>.new(), east = Survey<Text>.new()
  north.observe("starling", Int.max_value() - 2)
  for bird in ["wren", "jay", "owl"] { south.observe(bird) }
  expect north.merge(south) fails :too_many
  expect north.kinds() == 1 and north.samples == Int.max_value() - 2

  east.observe("wren", 2)
  north.merge(east)
  expect north.samples == Int.max_value() and north.observations() == Int.max_value()
}

test "a merge is refused if just its samples don't fit" {
  var north = sessions_with_a_starling(Int.max_value() - 1), south = Survey<Text>.new()
  south.observe_session([])
  north.merge(south)
  expect north.merge(south) fails :too_many
  expect north.samples == Int.max_value() and north.observations() == Int.max_value() - 1
}

test "a refusal says why" {
  expect "{Problem.negative_count}" == "a count can't be negative"
  expect "{Problem.too_many}"
    == "a survey holds at most 9223372036854775807 samples, and as many observations"
  expect "{Problem.count_above_sessions}"
    == "a count can't be above the summary's number of sessions"
  expect "{Problem.mixed_sorts}" == "a survey can't hold both single observations and sessions"
}

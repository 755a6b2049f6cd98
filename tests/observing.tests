import unseen { Problem, Row, Survey }
import ./surveys { sessions_with_a_starling }

test "the tally follows kinds as they're seen again" {
  var birds = Survey<Text>.new()
  for bird in ["wren", "robin", "wren", "jay", "wren"] { birds.observe(bird) }
  expect birds.samples == 5 and birds.observations() == 5 and birds.kinds() == 3
  expect birds.count("wren") == 3 and birds.count("owl") == 0
  expect birds.counts().keys() == ["wren", "robin", "jay"]
  expect birds.kinds_seen(1) == 2 and birds.kinds_seen(2) == 0 and birds.kinds_seen(0) == 0
  expect birds.tally() == [Row { times: 1, kinds: 2 }, Row { times: 3, kinds: 1 }]
}

data Crash { signal: Int, frames: List<Text> }

test "a kind can be a record" {
  var crashes = Survey<Crash>.new()
  crashes.observe(Crash { signal: 11, frames: ["parse", "main"] })
  crashes.observe(Crash { signal: 11, frames: ["parse", "main"] })
  crashes.observe(Crash { signal: 11, frames: ["print", "main"] })
  expect crashes.tally() == [Row { times: 1, kinds: 1 }, Row { times: 2, kinds: 1 }]
}

test "a kind that's observed 0 times hasn't been seen" {
  var birds = Survey<Text>.new()
  birds.observe("dodo", 0)
  expect birds.samples == 0 and birds.kinds() == 0 and birds.tally().is_empty()
}

test "a negative count or one too many is refused, and changes nothing" {
  var birds = Survey<Text>.new()
  birds.observe("starling", Int.max_value())
  expect birds.observe("starling", -1) fails :negative_count
  expect birds.observe("wren") fails :too_many
  expect birds.samples == Int.max_value()
  expect birds.tally() == [Row { times: Int.max_value(), kinds: 1 }]
}

test "a session counts each of its kinds once" {
  var birds = Survey<Text>.new()
  birds.observe_session(["wren", "wren", "jay", "wren"])
  birds.observe_session(["wren", "robin"])
  expect birds.samples == 2 and birds.observations() == 4
  expect birds.tally() == [Row { times: 1, kinds: 2 }, Row { times: 2, kinds: 1 }]
}

test "a session's new kinds are listed last, in the order that it first saw them" {
  var birds = Survey<Text>.new()
  birds.observe("owl", 0)
  birds.observe_session(["robin"])
  birds.observe_session(["wren", "jay", "robin", "owl", "wren"])
  expect birds.counts().keys() == ["robin", "wren", "jay", "owl"]
}

test "kinds that are observed singly are listed in the order that they were first seen" {
  var birds = Survey<Text>.new()
  birds.observe("owl", 0)
  for bird in ["robin", "wren", "jay", "robin", "owl", "wren"] { birds.observe(bird) }
  expect birds.counts().keys() == ["robin", "wren", "jay", "owl"]
}

test "a session that finds nothing is still a sample" {
  var birds = Survey<Text>.new()
  birds.observe_session([])
  expect birds.samples == 1 and birds.observations() == 0 and birds.kinds() == 0
}

test "a session that doesn't fit is refused whole" {
  var birds = sessions_with_a_starling(Int.max_value() - 1)
  expect birds.observe_session(["wren", "jay"]) fails :too_many
  expect birds.kinds() == 1 and birds.samples == Int.max_value() - 1
  birds.observe_session(["wren", "wren"])
  expect birds.observe_session([]) fails :too_many
}

test "a refusal says why" {
  expect "{Problem.negative_count}" == "a count can't be negative"
  expect "{Problem.too_many}"
    == "a survey holds at most 9223372036854775807 samples, and as many observations"
  expect "{Problem.count_above_sessions}"
    == "a count can't be above the summary's number of sessions"
  expect "{Problem.mixed_sorts}" == "a survey can't hold both single observations and sessions"
}

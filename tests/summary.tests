import unseen { StopRule, Survey }
import ./surveys { hundred_sessions }

test "a summary carries on a survey of sessions" {
  original = hundred_sessions()
  var summarized = Survey<Int>.new()
  summarized.observe_summary(100, original.counts())
  expect summarized.counts().keys() == original.counts().keys()
  for survey in [original, summarized] {
    expect survey.samples == 100 and survey.observations() == 920 and survey.kinds() == 29
    expect survey.chance_of_new() == 0.2 and survey.richness().is_near(217.1, 1e-12)
    expect survey.advice(StopRule { min_samples: 60, threshold: 0.05 }) == :keep_going
  }
}

test "a summary adds to the sessions so far, and a kind with a count of 0 isn't seen" {
  var birds = Survey<Text>.new()
  birds.observe_session(["owl", "jay"])
  birds.observe_session(["jay"])
  birds.observe_summary(3, Map.of_pairs([("kite", 1), ("owl", 1), ("rook", 0), ("jay", 3)]))

  // The limit is the summary's own sessions, and not the survey's.
  expect birds.observe_summary(1, Map.of_pairs([("kite", 2)])) fails :count_above_sessions
  expect birds.samples == 5 and birds.observations() == 8
  expect birds.counts().keys() == ["owl", "jay", "kite"] and birds.counts().values() == [2, 5, 1]
  expect birds.chance_of_new() == 0.2 and birds.richness().is_near(3.4, 1e-14)
}

test "a summary of a survey's own sessions counts them twice" {
  var birds = Survey<Text>.new()
  birds.observe_session(["owl", "jay"])
  birds.observe_summary(birds.samples, birds.counts())
  expect birds.samples == 2 and birds.counts().values() == [2, 2]
}

test "a negative number comes before a count above the sessions, and that before too many" {
  var birds = Survey<Text>.new()
  most = Int.max_value()
  expect birds.observe_summary(each(-1, Int.min_value()), Map()) fails :negative_count
  expect birds.observe_summary(-1, Map.of_pairs([("owl", 0)])) fails :negative_count
  expect birds.observe_summary(2, Map.of_pairs([("owl", 3), ("jay", -1)])) fails :negative_count

  counts = Map<Text, Int>.of_pairs([("owl", most - 1), ("jay", most - 1), ("kite", most)])
  expect birds.observe_summary(most - 1, counts) fails :count_above_sessions
  expect birds.samples == 0 and birds.kinds() == 0
}

test "a summary can have as many sessions as fit" {
  var birds = Survey<Text>.new()
  half = 1 << 62
  expect birds.observe_summary(half, Map.of_pairs([("owl", half), ("jay", half)])) fails :too_many
  expect birds.samples == 0 and birds.kinds() == 0

  birds.observe_summary(Int.max_value(), Map.of_pairs([("owl", 1)]))
  expect birds.observe_session([]) fails :too_many
  expect birds.observe_summary(1, Map()) fails :too_many
  expect birds.samples == Int.max_value() and birds.observations() == 1
}

test "a summary's observations have to fit beside the survey's" {
  var birds = Survey<Text>.new()
  half = 1 << 62
  birds.observe_session(["wren", "rook"])
  expect birds.observe_summary(half, Map.of_pairs([
    ("owl", half),
    ("jay", half - 2),
  ])) fails :too_many
  expect birds.samples == 1 and birds.kinds() == 2

  birds.observe_summary(half, Map.of_pairs([("owl", half), ("jay", half - 3)]))
  expect birds.observations() == Int.max_value()
}

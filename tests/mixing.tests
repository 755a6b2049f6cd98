import unseen { StopRule, Survey }

fn a_thousand_wrens() -> Survey<Text> {
  var survey = Survey<Text>.new()
  survey.observe("wren", 1000)
  survey
}

fn thirty_new_moths() -> Survey<Text> {
  var survey = Survey<Text>.new()
  for night in 0..30 { survey.observe_session(["moth {night}"]) }
  survey
}

test "single sightings can't advise stopping while every session finds something new" {
  var survey = thirty_new_moths()
  expect survey.observe("wren", 1000) fails :mixed_sorts
  expect survey.merge(a_thousand_wrens()) fails :mixed_sorts
  expect survey.advice(StopRule { min_samples: 60, threshold: 0.05 }) != :stop
  expect survey.chance_of_new() == 1.0
}

test "a survey of single observations refuses sessions, even empty ones" {
  var survey = a_thousand_wrens()
  expect survey.observe_session(["moth"]) fails :mixed_sorts
  expect survey.observe_session([]) fails :mixed_sorts
  expect survey.observe_summary(1, Map()) fails :mixed_sorts
  survey.observe_summary(0, Map.of_pairs([("moth", 0)]))
  expect survey.sort == :single_observations and survey.samples == 1000 and survey.kinds() == 1
}

test "a survey of sessions refuses single observations, unless there are none" {
  var survey = thirty_new_moths()
  expect survey.observe("wren", 1000) fails :mixed_sorts
  expect survey.observe("wren", -1) fails :negative_count
  survey.observe("wren", 0)
  expect survey.sort == :sessions and survey.samples == 30 and survey.kinds() == 30
  expect survey.chance_of_new() == 1.0
  expect survey.advice(StopRule { min_samples: 30, threshold: 0.05 }) == :keep_going
}

test "surveys of different sorts can't be merged, in either direction" {
  var wrens = a_thousand_wrens(), moths = thirty_new_moths()
  expect wrens.merge(moths) fails :mixed_sorts
  expect moths.merge(wrens) fails :mixed_sorts
}

test "merging an empty survey changes nothing" {
  before = each(a_thousand_wrens(), thirty_new_moths())
  var survey = copy before
  survey.merge(Survey.new())
  expect survey == before
}

test "an empty survey takes the sort of the one that's merged into it" {
  var moths = Survey<Text>.new(), wrens = Survey<Text>.new()
  moths.merge(thirty_new_moths())
  expect moths.sort == :sessions
  expect moths.observe("wren") fails :mixed_sorts

  wrens.merge(a_thousand_wrens())
  expect wrens.sort == :single_observations
  expect wrens.observe_session(["moth"]) fails :mixed_sorts
}

test "a session that finds nothing settles the sort" {
  var survey = Survey<Text>.new()
  survey.observe_session([])
  expect survey.sort == :sessions
  expect survey.observe("wren") fails :mixed_sorts
}

test "a call that adds no samples, or that's refused, settles nothing" {
  var survey = Survey<Text>.new()
  survey.observe("wren", 0)
  survey.observe_summary(0, Map.of_pairs([("owl", 0)]))
  counts = Map<Text, Int>.of_pairs([("jay", 1), ("owl", 3)])
  expect survey.observe_summary(2, counts) fails :count_above_sessions
  expect survey.sort is none and survey.kinds() == 0

  survey.observe("wren")
  expect survey.sort == :single_observations
}

test "a mix comes after a negative number and a count above the sessions, and before too many" {
  var wrens = a_thousand_wrens(), moths = thirty_new_moths()
  most = Int.max_value()
  expect wrens.observe_summary(2, Map.of_pairs([("owl", 3), ("jay", -1)])) fails :negative_count
  expect wrens.observe_summary(2, Map.of_pairs([("owl", 3)])) fails :count_above_sessions
  expect wrens.observe_summary(most, Map()) fails :mixed_sorts
  expect wrens.observe_summary(most, Map.of_pairs([("owl", most), ("jay", 1)])) fails :mixed_sorts
  expect moths.observe("wren", most) fails :mixed_sorts

  wrens.observe("wren", most - 1000)
  expect wrens.observe_session([]) fails :mixed_sorts
  expect wrens.merge(moths) fails :mixed_sorts
}

// Checks the ranges against answers that were worked out elsewhere.
import unseen { Level, Range, Survey }
import ./surveys { hundred_sessions, mostly_one_kind, rounded, sixteen_birds, with_rare_kinds }

const any_chance = Range { low: 0.0, high: 1.0 }

fn sessions_of_ten_new_kinds(sessions: Int) -> Survey<Int> {
  var survey = Survey<Int>.new()
  for session in 0..sessions {
    survey.observe_session(List.filled_by(10, at => 10 * session + at))
  }

  survey
}

fn most_sessions() -> Survey<Text> {
  var birds = Survey<Text>.new()
  birds.observe_summary(Int.max_value(), Map.of_pairs([("owl", 1), ("jay", 1), ("kite", 2)]))
  birds
}

test "both chances have the same range for single observations" {
  birds = sixteen_birds()
  expect rounded(birds.chance_of_new_range(:percent_95), 6) == "0.003362 to 0.736729"
  expect rounded(birds.chance_of_new_range(:percent_99), 6) == "0.000000 to 0.957671"

  level = each(Level.all)
  expect birds.chance_per_observation_range(level) == birds.chance_of_new_range(level)
}

test "for sessions, the range per observation divides by the observations" {
  survey = hundred_sessions()
  expect rounded(survey.chance_of_new_range(:percent_95), 6) == "0.129475 to 0.308939"
  expect rounded(survey.chance_per_observation_range(:percent_95), 6) == "0.014073 to 0.033580"
}

test "the chance's high end rises with the level" {
  survey = mostly_one_kind()
  expect survey.chance_of_new() == 0.04
  expect Level.all.map(level => survey.chance_of_new_range(level).high.to_fixed(6))
    == ["0.080660", "0.096029", "0.110916", "0.144459"]
}

test "with nothing to divide by, a chance could be anything" {
  var survey = Survey<Int>.new()
  expect survey.chance_of_new_range(:percent_95) == any_chance
  expect survey.chance_per_observation_range(:percent_95) == any_chance

  for _ in 0..10 { survey.observe_session([]) }
  expect rounded(survey.chance_of_new_range(:percent_95), 6) == "0.000000 to 0.384146"
  expect survey.chance_per_observation_range(:percent_95) == any_chance
}

test "neither end of a chance is above 1" {
  survey = sessions_of_ten_new_kinds(2)
  expect survey.chance_of_new_range(:percent_95) == Range { low: 1.0, high: 1.0 }
  expect rounded(survey.chance_per_observation_range(:percent_95), 6) == "0.647376 to 1.000000"
}

test "a chance of 0 has a low end of exactly 0" {
  expect with_rare_kinds(0, each(0, 1), 76).chance_of_new_range(each(Level.all)).low == 0.0
}

test "a tiny high end of a chance isn't rounded away" {
  range = most_sessions().chance_of_new_range(:percent_95)
  expect range.low == 0.0 and range.high.is_near(8.98363e-19, 0.000005e-19)
}

test "a chance's low end keeps its precision when its terms nearly cancel" {
  // L was worked out to 80 digits. Subtracting floats would get just 8 of them right.
  low = with_rare_kinds(148, 2851, 1000).chance_of_new_range(:percent_95).low
  expect low.is_near(4.865405328252862e-9, 1e-23)
}

test "the richness is the kinds seen plus each end for the unseen kinds" {
  birds = sixteen_birds()
  expect rounded(birds.unseen_range(:percent_95), 4) == "0.5192 to 27.0838"
  expect rounded(birds.richness_range(:percent_95), 4) == "7.5192 to 34.0838"
  expect rounded(birds.richness_range(:percent_80), 4) == "8.0294 to 20.6613"
}

test "the richness has a range when no kind was seen twice" {
  expect rounded(hundred_sessions().richness_range(:percent_95), 2) == "108.81 to 472.33"
  expect rounded(sessions_of_ten_new_kinds(2).richness_range(:percent_95), 3) == "60.257 to 244.187"
}

test "the unseen kinds have a range in the largest survey" {
  expect rounded(most_sessions().unseen_range(:percent_95), 4) == "0.1808 to 22.1284"
}

fn expect_only_chances(survey: Survey<Int>) {
  for level in Level.all {
    expect survey.unseen_range(level) is none and survey.richness_range(level) is none
    for more in [0, 1] { expect survey.expected_gain_range(more, level) is none }
  }
}

test "only the chances have ranges while no kinds are thought to be unseen" {
  var survey = Survey<Int>.new()
  expect_only_chances(survey)
  for (kind, times) in [(0, 76), (0, 1), (1, 1)] {
    survey.observe(kind, times)
    expect_only_chances(survey)
  }

  expect_only_chances(sessions_of_ten_new_kinds(1))
}

test "the gain's range is the gain from the low ends and from the high ends" {
  birds = sixteen_birds()
  expect rounded(birds.expected_gain_range(16, :percent_95), 4) == "0.0509 to 9.4552"
  expect rounded(birds.expected_gain_range(16, :percent_99), 4) == "0.0000 to 13.1069"
  expect birds.expected_gain_range(0, :percent_95) == Range { low: 0.0, high: 0.0 }
  expect rounded(hundred_sessions().expected_gain_range(100, :percent_95), 3) == "11.943 to 29.832"
}

test "single observations aren't said to find more kinds than their number" {
  var survey = Survey<Int>.new()
  for kind in 0..10 { survey.observe(kind) }
  efforts = [1, 10, 100]
  expect efforts.map(more => (survey.expected_gain(more) else -1.0).to_fixed(4))
    == ["0.9759", "8.7660", "36.9670"]
  expect efforts.map(more => rounded(survey.expected_gain_range(more, :percent_95), 4))
    == ["0.5203 to 1.0000", "4.3174 to 10.0000", "12.1541 to 99.4221"]
}

test "sessions of one kind each may still find more kinds than their number" {
  survey = with_rare_kinds(10, 0, 10)
  expect [1, 10, 100].map(more => rounded(survey.expected_gain_range(more, :percent_95), 4))
    == ["0.5203 to 1.8158", "4.3174 to 17.0836", "12.1541 to 99.4221"]
}

test "the gain's range isn't limited to one kind for each session, as the chance's is" {
  survey = sessions_of_ten_new_kinds(2)
  expect rounded(survey.expected_gain_range(1, :percent_95), 3) == "5.577 to 14.451"
}

test "the gain has a range for the least and the most effort in the largest survey" {
  birds = most_sessions()
  next = birds.expected_gain_range(1, :percent_95) else panic("some kinds are unseen")
  expect next.low == 0.0 and next.high.is_near(8.98363e-19, 0.000005e-19)
  expect rounded(birds.expected_gain_range(Int.max_value(), :percent_95), 4) == "0.0000 to 6.9114"
}

test "a summary has exactly the ranges of its sessions" {
  original = hundred_sessions()
  var summarized = Survey<Int>.new()
  summarized.observe_summary(100, original.counts())

  level = each(Level.all)
  expect summarized.chance_of_new_range(level) == original.chance_of_new_range(level)
  expect summarized.chance_per_observation_range(level)
    == original.chance_per_observation_range(level)
  expect summarized.unseen_range(level) == original.unseen_range(level)
  expect summarized.richness_range(level) == original.richness_range(level)
  expect summarized.expected_gain_range(100, level) == original.expected_gain_range(100, level)
}

// Surveys and helpers that several files of tests share.
import unseen { Level, Range, StopRule, Survey }

// A survey of single observations, with one kind for each of these counts.
pub fn observed_singly(counts: [Int]) -> Survey<Int> {
  var survey = Survey<Int>.new()
  for kind, count in counts { survey.observe(kind, count) }
  survey
}

pub fn sessions_of<Kind: Key + Copy + Owned>(sessions: [List<Kind>]) -> Survey<Kind> {
  var survey = Survey<Kind>.new()
  for session in sessions { survey.observe_session(session) }
  survey
}

// A survey of this many sessions, in which `once` kinds were seen once and `twice` kinds twice.
pub fn with_rare_kinds(once: Size, twice: Size, sessions: Int) -> Survey<Int> {
  var counts = Map<Int, Int>(), survey = Survey<Int>.new()
  for kind in 0..once + twice {
    counts[kind] = if kind < once { 1 } else { 2 }
  }

  survey.observe_summary(sessions, counts)
  survey
}

pub fn sessions_with_a_starling(sessions: Int) -> Survey<Text> {
  var birds = Survey<Text>.new()
  birds.observe_summary(sessions, Map.of_pairs([("starling", sessions)]))
  birds
}

// A hundred single observations, whose chance of a new kind is 0.04.
pub fn mostly_one_kind() -> Survey<Int> { observed_singly([94, 2, 1, 1, 1, 1]) }

// They all have the same nine kinds, and twenty have one of their own too.
pub fn hundred_sessions() -> Survey<Int> {
  var survey = Survey<Int>.new()
  common = List.filled_by(9, kind => kind)
  for session in 0..100 {
    survey.observe_session(if session < 20 { common + [100 + session] } else { common })
  }

  survey
}

pub fn sixteen_birds() -> Survey<Text> {
  var birds = Survey<Text>.new()
  birds.observe("wren", 8)
  for bird in ["robin", "jay"] { birds.observe(bird, 2) }
  for bird in ["owl", "kite", "rook", "swift"] { birds.observe(bird) }
  birds
}

pub fn rounded(range: Range?, places: Int) -> Text {
  ends = range else return "no range"
  "{ends.low.to_fixed(places)} to {ends.high.to_fixed(places)}"
}

pub fn expect_same_answers<Kind: Key + Copy + Owned>(a: Survey<Kind>, b: Survey<Kind>) {
  rule = StopRule { min_samples: 3, threshold: 0.3 }
  expect a.sort == b.sort and a.samples == b.samples and a.observations() == b.observations()
  expect a.counts().entry_list() == b.counts().entry_list() and a.tally() == b.tally()
  expect a.chance_of_new() == b.chance_of_new() and a.advice(rule) == b.advice(rule)
  expect a.chance_per_observation() == b.chance_per_observation()
  expect a.richness() == b.richness() and a.expected_gain(10) == b.expected_gain(10)
  for level in Level.all {
    expect a.chance_of_new_range(level) == b.chance_of_new_range(level)
    expect a.chance_per_observation_range(level) == b.chance_per_observation_range(level)
    expect a.unseen_range(level) == b.unseen_range(level)
    expect a.richness_range(level) == b.richness_range(level)
    expect a.expected_gain_range(10, level) == b.expected_gain_range(10, level)
    expect a.cautious_advice(rule, level) == b.cautious_advice(rule, level)
  }
}

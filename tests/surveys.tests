// Surveys and helpers that several files of tests share.
import unseen { Range, Survey }

// A survey of this many sessions, in which `once` kinds were seen once and `twice` kinds twice.
pub fn with_rare_kinds(once: Size, twice: Size, sessions: Int) -> Survey<Int> {
  var counts = Map<Int, Int>(), survey = Survey<Int>.new()
  for kind in 0..once + twice {
    counts[kind] = if kind < once { 1 } else { 2 }
  }

  survey.observe_summary(sessions, counts)
  survey
}

// A hundred single observations, whose chance of a new kind is 0.04.
pub fn mostly_one_kind() -> Survey<Int> {
  var survey = Survey<Int>.new()
  for kind, count in [94, 2, 1, 1, 1, 1] { survey.observe(kind, count) }
  survey
}

pub fn rounded(range: Range?, places: Int) -> Text {
  ends = range else return "no range"
  "{ends.low.to_fixed(places)} to {ends.high.to_fixed(places)}"
}

pub fn sixteen_birds() -> Survey<Text> {
  var birds = Survey<Text>.new()
  birds.observe("wren", 8)
  for bird in ["robin", "jay"] { birds.observe(bird, 2) }
  for bird in ["owl", "kite", "rook", "swift"] { birds.observe(bird) }
  birds
}

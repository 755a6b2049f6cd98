import unseen { Level, StopRule, Survey }
import ./surveys { mostly_one_kind, rounded, with_rare_kinds }

test "a higher level takes more to be sure" {
  survey = mostly_one_kind()
  rule = StopRule { min_samples: 60, threshold: 0.1 }
  expect Level.all.map(level => survey.cautious_advice(rule, level))
    == [:stop, :stop, :not_sure_yet, :not_sure_yet]
}

test "too early and keep going are as in the plain advice, at every level" {
  survey = mostly_one_kind()
  level = each(Level.all)
  expect survey.cautious_advice(StopRule { min_samples: 60, threshold: 0.04 }, level) == :keep_going
  expect survey.cautious_advice(StopRule { min_samples: 101, threshold: 0.1 }, level) == :too_early
}

test "cautious advice waits for the high end, and isn't final" {
  rule = StopRule { min_samples: 60, threshold: 0.05 }
  var birds = Survey<Text>.new()
  birds.observe("wren", 76)
  expect rounded(birds.chance_of_new_range(:percent_95), 6) == "0.000000 to 0.050546"
  expect birds.advice(rule) == :stop and birds.cautious_advice(rule, :percent_95) == :not_sure_yet

  birds.observe("wren")
  expect rounded(birds.chance_of_new_range(:percent_95), 6) == "0.000000 to 0.049889"
  expect birds.advice(rule) == :stop and birds.cautious_advice(rule, :percent_95) == :stop

  birds.observe("owl")
  expect rounded(birds.chance_of_new_range(:percent_95), 6) == "0.002263 to 0.072627"
  expect birds.advice(rule) == :stop and birds.cautious_advice(rule, :percent_95) == :not_sure_yet
}

test "a high end that equals the threshold isn't below it" {
  survey = mostly_one_kind()
  level = each(Level.all)
  high = survey.chance_of_new_range(level).high
  equal = StopRule { min_samples: 60, threshold: high }
  just_above = StopRule { min_samples: 60, threshold: high.nextafter(1.0) }
  expect survey.cautious_advice(equal, level) == :not_sure_yet
  expect survey.cautious_advice(just_above, level) == :stop
}

test "even a threshold of 1 takes some evidence" {
  rule = StopRule { min_samples: 0, threshold: 1.0 }
  var birds = Survey<Text>.new()
  expect birds.cautious_advice(rule, :percent_95) == :keep_going

  birds.observe("wren", 2)
  expect birds.advice(rule) == :stop and birds.cautious_advice(rule, :percent_95) == :not_sure_yet
}

test "cautious advice for sessions goes by the next session" {
  var branches = Survey<Int>.new()
  for _ in 0..60 { branches.observe_session([1, 2, 3]) }

  rule = StopRule { min_samples: 60, threshold: 0.05 }
  expect branches.chance_per_observation_range(:percent_95).high < rule.threshold
  expect branches.cautious_advice(rule, :percent_95) == :not_sure_yet
}

test "enough sessions that find nothing give a cautious stop too" {
  rule = StopRule { min_samples: 60, threshold: 0.05 }
  var crashes = Survey<Text>.new()
  for _ in 0..76 { crashes.observe_session([]) }
  expect crashes.advice(rule) == :stop
  expect crashes.cautious_advice(rule, :percent_95) == :not_sure_yet

  crashes.observe_session([])
  expect crashes.cautious_advice(rule, :percent_95) == :stop
  expect crashes.chance_of_new_range(:percent_95).high.to_fixed(6) == "0.049889"
  expect crashes.cautious_advice(rule, :percent_99) == :not_sure_yet
  expect crashes.chance_of_new_range(:percent_99).high.to_fixed(6) == "0.086167"
  expect crashes.richness() == 0.0 and crashes.richness_range(each(Level.all)) is none
  expect crashes.chance_per_observation() == 1.0
}

type Few = Int where 0 <= it <= 40
type Sessions = Int where it >= 2

test "a stop at one level is a stop at every lower one, and in the plain advice" (
  once: Few,
  twice: Few,
  sessions: Sessions,
  level: Level,
) {
  survey = with_rare_kinds(once, twice, sessions)

  // This is the lowest threshold that could give a stop.
  high = survey.chance_of_new_range(level).high
  rule = StopRule { min_samples: 0, threshold: high.nextafter(1.0) }
  expect (survey.cautious_advice(rule, level) is :stop) == (high < 1.0)
  if high < 1.0 {
    expect survey.advice(rule) == :stop
    for lower in Level.all[..Int(level)] { expect survey.cautious_advice(rule, lower) == :stop }
  }
}

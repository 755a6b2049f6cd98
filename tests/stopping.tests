import unseen { StopRule, Survey, Threshold }

test "stopping waits for the minimum sample" {
  rule = StopRule { min_samples: 100, threshold: 0.05 }
  var birds = Survey<Text>.new()
  birds.observe("wren", 99)
  expect birds.chance_of_new() == 0.0 and birds.advice(rule) == :too_early
  birds.observe("wren")
  expect birds.advice(rule) == :stop
}

test "a chance that equals the threshold isn't below it" {
  rule = StopRule { min_samples: 10, threshold: 0.05 }
  var birds = Survey<Text>.new()
  birds.observe("owl")
  birds.observe("wren", 19)
  expect birds.advice(rule) == :keep_going
  birds.observe("wren")
  expect birds.advice(rule) == :stop
  birds.observe("jay")
  expect birds.advice(rule) == :keep_going
}

test "one large session isn't a large sample" {
  var branches = Survey<Int>.new()
  branches.observe_session(List.filled_by(1000, branch => branch))
  expect branches.advice(StopRule { min_samples: 2, threshold: 1.0 }) == :too_early
}

test "sessions that each find something new never advise stopping" {
  var branches = Survey<Int>.new()
  for run in 0..50 {
    branches.observe_session(List.filled_by(1000, branch => branch) + [1000 + run])
  }

  expect branches.chance_per_observation() < 0.001
  expect branches.advice(StopRule { min_samples: 10, threshold: 0.01 }) == :keep_going
}

test "enough sessions that find nothing advise stopping" {
  var crashes = Survey<Text>.new()
  for _ in 0..300 { crashes.observe_session([]) }
  expect crashes.advice(StopRule { min_samples: 300, threshold: 0.01 }) == :stop
}

test "neither an empty survey nor a threshold of 0 advises stopping" {
  var birds = Survey<Text>.new()
  expect birds.advice(StopRule { min_samples: 0, threshold: 1.0 }) == :keep_going
  birds.observe("wren", 1_000_000)
  expect birds.advice(StopRule { min_samples: 0, threshold: 0.0 }) == :keep_going
}

test "a threshold has to be a chance" {
  expect Threshold.of(each(-0.1, 5.0, F64.nan(), F64.infinity())) is none
  expect Threshold.of(each(0.0, 0.05, 1.0)) is not none
}

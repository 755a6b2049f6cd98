// The checks that README.md says are made at run time. Proofs assume them, and so wouldn't always
// notice if one were lost.
import sim
import tasks
import unseen { StopRule, Survey }

fn two_wrens() -> Survey<Text> {
  var birds = Survey<Text>.new()
  birds.observe("wren", 2)
  birds
}

test "asking for the gain from a negative effort panics" {
  sim.allow_panics(1)
  birds = two_wrens()
  more = each(-1, Int.min_value())
  expect tasks.isolated(() => birds.expected_gain(more)) fails tasks.StopReport {
    reason: :panic,
    ..,
  }
}

test "asking for the gain's range from a negative effort panics, even if there's no range" {
  sim.allow_panics(1)
  var birds = two_wrens()
  if each(false, true) { birds.observe("owl") }
  more = each(-1, Int.min_value())
  expect tasks.isolated(() => birds.expected_gain_range(more, :percent_95)) fails tasks.StopReport {
    reason: :panic,
    ..,
  }
}

test "a rule that's out of range panics" {
  sim.allow_panics(1)
  birds = two_wrens()
  (min_samples, threshold) = each((-1, 0.5), ((1 << 56) + 1, 0.5), (0, 5.0), (0, F64.nan()))
  expect tasks.isolated(() => birds.advice(StopRule {
    min_samples,
    threshold,
  })) fails tasks.StopReport { reason: :panic, .. }
}

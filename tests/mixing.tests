import unseen { StopRule, Survey }

fn a_thousand_wrens() -> Survey<Text> {
  var survey = Survey<Text>.new()
  survey.observe("wren", 1000)
  survey
}

fn thirty_new_moths() -> Survey<Text> {
  var survey = Survey<Text>.new()
  for night in 0..30 { survey.observe_session(["moth {night}"]) }
  survey
}

test "single sightings can't advise stopping while every session finds something new" {
  var survey = thirty_new_moths()
  {
    if each(false, true) { survey.merge(a_thousand_wrens()) } else { survey.observe("wren", 1000) }
  } catch _ {}  // What matters here is the advice, whether or not the call is refused.

  expect survey.advice(StopRule { min_samples: 60, threshold: 0.05 }) != :stop
  expect survey.chance_of_new() == 1.0
}

// A generic function is proved only for the types that something calls it with, so these calls have
// all of the package's claims proved for Text. The package's users can't import this file.
import ./unseen { Advice, StopRule, Survey }

pub fn use_with_text(kind: Text, session: [Text], rule: StopRule) -> Advice {
  var survey = Survey<Text>.new()
  survey.observe(kind)
  survey.observe_session(session)
  survey.merge(survey)
  _ = (survey.count(kind), survey.counts().size, survey.tally())
  _ = (survey.chance_per_observation(), survey.richness(), survey.expected_gain(1))
  survey.advice(rule)
}

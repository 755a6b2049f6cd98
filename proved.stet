// A generic function is proved only for the types that something calls it with, so these calls have
// all of the package's claims proved for several sorts of kind. A user's release proves them again
// for the user's own type, and fails if it can't, so a proof mustn't suit just one type. The
// package's users can't import this file.
import ./unseen { Advice, StopRule, Survey }

fn use_all<Kind: Key + Copy + Owned>(kind: Kind, session: [Kind], rule: StopRule) -> Advice {
  var survey = Survey<Kind>.new()
  survey.observe(kind)
  survey.observe_session(session)
  survey.observe_summary(survey.samples, survey.counts())
  survey.merge(survey)
  _ = (survey.count(kind), survey.counts().size, survey.tally())
  _ = (survey.chance_per_observation(), survey.richness(), survey.expected_gain(1))
  survey.advice(rule)
}

data Crash { signal: Int, frames: List<Text> }
type Moth = hawk | tiger | other(Text)

pub fn use_with_each_type(rule: StopRule) {
  _ = use_all<Text>("wren", [], rule)
  _ = use_all<Int>(0, [], rule)
  _ = use_all<u64>(0, [], rule)
  _ = use_all<u8>(0, [], rule)
  _ = use_all<Crash>(Crash { signal: 11, frames: [] }, [], rule)
  _ = use_all<Moth>(:hawk, [], rule)
}

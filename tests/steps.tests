// The calls that change a survey, as steps that a test can draw.
import unseen { Survey }
import ./surveys { sessions_of }

// With only five, samples often have a kind in common.
pub type Moth = hawk | tiger | ermine | carpet | pug
pub type Times = Int where 0 <= it <= 4

pub type SingleStep = observe(Moth, Times) | merge(List<Moth>)
pub type SessionStep = session(List<Moth>) | merge(List<List<Moth>>) | summary(List<List<Moth>>)

pub type Step =
  | singly(SingleStep)
  | by_session(SessionStep)
  | combine(Moth, Moth)
  | combine_all(Map<Moth, Moth>)

pub fn Step.apply(self, edit survey: Survey<Moth>) {
  match self {
    :singly(:observe(moth, times)) => survey.observe(moth, times)
    :singly(:merge(moths)) => {
      var other = Survey<Moth>.new()
      for moth in moths { other.observe(moth) }
      survey.merge(other)
    }
    :by_session(:session(moths)) => survey.observe_session(moths)
    :by_session(:merge(sessions)) => survey.merge(sessions_of(sessions))
    :by_session(:summary(sessions)) => survey.observe_summary(sessions.size, summary_of(sessions))
    :combine(drop, keep) => survey.combine(drop, keep)
    :combine_all(pairs) => survey.combine_all(pairs)
  }
}

// The moths that no session had come first, with counts of 0.
fn summary_of(sessions: [List<Moth>]) -> Map<Moth, Int> {
  sightings = sessions.flat_map(session => session)
  absent = Moth.all.filter(moth => not sightings.has(moth))
  Map.of(absent + sightings, moth => (moth, sessions.count(session => session.has(moth))))
}

// Applies the step, and returns why it was refused, if it was.
pub fn Step.attempt(self, edit survey: Survey<Moth>) -> Text? {
  @apply(edit survey) catch problem { return "{problem}" }
  none
}

// A survey that has had each of these steps, apart from those that it refused.
pub fn survey_after(steps: [Step]) -> Survey<Moth> {
  var survey = Survey<Moth>.new()
  for step in steps { _ = step.attempt(edit survey) }
  survey
}

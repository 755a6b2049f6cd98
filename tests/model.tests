// Compares a survey with a plain list of all its samples, which is recounted after each step.
import unseen { CountAboveSessions, KeptAndDropped, Row, Sort, Survey }
import ./steps { Moth, SessionStep, SingleStep, Step }
import ./surveys { sessions_of }

data Sample { sort: Sort, moths: List<Moth> }

fn single_sample(moth: Moth) -> Sample { Sample { sort: :single_observations, moths: [moth] } }

// A kind counts once in a session, however often it's listed.
fn session_samples(sessions: [List<Moth>]) -> List<Sample> {
  sessions.map(session => Sample { sort: :sessions, moths: without_repeats(session) })
}

fn without_repeats(moths: [Moth]) -> List<Moth> {
  var found = List<Moth>()
  for moth in moths { found.push_unique(moth) }
  found
}

// Counts add up, so a session that had both kinds now has the kept one twice.
fn combined(samples: [Sample], drop: Moth, keep: Moth) -> List<Sample> {
  samples.map(sample => {
    Sample { ..sample, moths: sample.moths.map(moth => if moth == drop { keep } else { moth }) }
  })
}

// What the samples would be if the step weren't refused.
fn samples_after(samples: [Sample], step: Step) -> List<Sample> {
  match step {
    :singly(:observe(moth, times)) => samples + List.filled(times, single_sample(moth))
    :singly(:merge(moths)) => samples + moths.map(single_sample)
    :by_session(:session(moths)) => samples + session_samples([moths])
    :by_session(:merge(sessions) | :summary(sessions)) => samples + session_samples(sessions)
    :combine(drop, keep) => combined(samples, drop, keep)
    :combine_all(pairs) => {
      var after = copy samples
      for drop, keep in pairs { after = combined(after, drop, keep) }
      after
    }
  }
}

fn keeps_a_dropped_kind(pairs: Map<Moth, Moth>) -> Bool {
  needed = pairs.filter((drop, keep) => drop != keep)
  needed.values().any(keep => needed.has(keep))
}

fn recount(samples: [Sample], moth: Moth) -> Int {
  samples.sum(sample => sample.moths.count(other => other == moth))
}

fn expect_agreement(survey: Survey<Moth>, samples: [Sample]) {
  counts = Moth.all.map(moth => recount(samples, moth))
  expect survey.sort == samples.first()?.sort
  expect survey.samples == samples.size
  expect Moth.all.map(moth => survey.count(moth)) == counts
  expect survey.kinds() == counts.count(count => count > 0)
  expect survey.observations() == counts.sum()
  expect survey.counts().keys() == without_repeats(samples.flat_map(sample => sample.moths))

  var rows = List<Row>()
  for times in 1..=samples.size {
    kinds = counts.count(count => count == times)
    expect survey.kinds_seen(times) == kinds
    if kinds > 0 { rows.push(Row { times, kinds }) }
  }

  expect survey.tally() == rows
}

// The samples say whether the survey should refuse the step, and what it should then hold.
fn apply_to_both(edit survey: Survey<Moth>, edit samples: List<Sample>, step: Step) {
  after = samples_after(samples, step)
  if step is :combine_all(pairs) and keeps_a_dropped_kind(pairs) {
    expect step.apply(edit survey) fails KeptAndDropped {}
  } else if Moth.all.any(moth => recount(after, moth) > after.size) {
    expect step.apply(edit survey) fails CountAboveSessions {}
  } else if after.any(sample => sample.sort != after[0].sort) {
    expect step.apply(edit survey) fails :mixed_sorts
  } else {
    step.apply(edit survey)
    samples = after
  }

  expect_agreement(survey, samples)
}

test "a survey agrees with its samples after any calls, and refuses just those that it should" (
  steps: List<Step>,
) {
  var survey = Survey<Moth>.new(), samples = List<Sample>()
  for step in steps { apply_to_both(edit survey, edit samples, step) }
}

// Many of those calls are refused as a mix, so the tests below each draw fewer kinds of step.
test "a survey of single observations agrees with a recount of its samples" (
  steps: List<SingleStep>,
) {
  var survey = Survey<Moth>.new(), samples = List<Sample>()
  for step in steps { apply_to_both(edit survey, edit samples, :singly(step)) }
}

test "a survey of sessions agrees with a recount of its samples" (steps: List<SessionStep>) {
  var survey = Survey<Moth>.new(), samples = List<Sample>()
  for step in steps { apply_to_both(edit survey, edit samples, :by_session(step)) }
}

test "combining kinds agrees with renaming one in the samples" (
  sessions: List<List<Moth>>,
  pairs: List<(Moth, Moth)>,
) {
  var survey = sessions_of(sessions), samples = session_samples(sessions)
  for (drop, keep) in pairs {
    apply_to_both(edit survey, edit samples, :combine(drop, keep))
  }
}

test "every table of pairs agrees with renaming kinds in the samples" {
  sessions: List<List<Moth>> = [[:pug, :hawk], [:tiger], [:hawk, :ermine], [:hawk], [:tiger]]
  var survey = sessions_of(sessions), samples = session_samples(sessions), pairs = Map<Moth, Moth>()
  for drop in Moth.all { pairs[drop] = each(Moth.all) }
  apply_to_both(edit survey, edit samples, :combine_all(pairs))
}

test "merging a survey with itself doubles every count" (sessions: List<List<Moth>>) {
  var survey = sessions_of(sessions)
  survey.merge(survey)
  expect_agreement(survey, session_samples(sessions + sessions))
}

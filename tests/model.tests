// Compares a survey with a plain list of all its samples, which is recounted after each step.
import unseen { CountAboveSessions, KeptAndDropped, Row, Sort, Survey }
import ./steps { Moth, SessionStep, SingleStep, Step }
import ./surveys { sessions_of }

fn SingleStep.samples(self) -> List<List<Moth>> {
  match self {
    :observe(moth, times) => List.filled(times, [moth])
    :merge(moths) => moths.map(moth => [moth])
  }
}

fn SessionStep.samples(self) -> List<List<Moth>> {
  match self {
    :session(moths) => without_repeats([moths])
    :merge(sessions) | :summary(sessions) => without_repeats(sessions)
  }
}

// A kind counts once in a session, however often it's listed.
fn without_repeats(sessions: [List<Moth>]) -> List<List<Moth>> {
  sessions.map(session => order_of_discovery([session]))
}

// Counts add up, so a session that had both kinds now has the kept one twice.
fn renamed(samples: [List<Moth>], drop: Moth, keep: Moth) -> List<List<Moth>> {
  samples.map(sample => sample.map(moth => if moth == drop { keep } else { moth }))
}

fn recount(samples: [List<Moth>], moth: Moth) -> Int {
  samples.sum(sample => sample.count(other => other == moth))
}

fn order_of_discovery(samples: [List<Moth>]) -> List<Moth> {
  var found = List<Moth>()
  for sample in samples {
    for moth in sample { found.push_unique(moth) }
  }

  found
}

fn expect_agreement(survey: Survey<Moth>, samples: [List<Moth>]) {
  counts = Moth.all.map(moth => recount(samples, moth))
  expect survey.samples == samples.size
  expect Moth.all.map(moth => survey.count(moth)) == counts
  expect survey.kinds() == counts.count(count => count > 0)
  expect survey.observations() == counts.sum()
  expect survey.counts().keys() == order_of_discovery(samples)

  var rows = List<Row>()
  for times in 1..=samples.size {
    kinds = counts.count(count => count == times)
    expect survey.kinds_seen(times) == kinds
    if kinds > 0 { rows.push(Row { times, kinds }) }
  }

  expect survey.tally() == rows
}

test "a survey of single observations agrees with a recount of its samples" (
  steps: List<SingleStep>,
) {
  var survey = Survey<Moth>.new(), samples = List<List<Moth>>()
  for step in steps {
    Step.singly(step).apply(edit survey)
    samples.extend(step.samples())
    expect_agreement(survey, samples)
  }
}

test "a survey of sessions agrees with a recount of its samples" (steps: List<SessionStep>) {
  var survey = Survey<Moth>.new(), samples = List<List<Moth>>()
  for step in steps {
    Step.by_session(step).apply(edit survey)
    samples.extend(step.samples())
    expect_agreement(survey, samples)
  }
}

// Combines two kinds in the survey and in its samples, and returns those.
fn combine_both(
  edit survey: Survey<Moth>,
  samples: [List<Moth>],
  drop: Moth,
  keep: Moth,
) -> List<List<Moth>> {
  var after = renamed(samples, drop, keep)
  if recount(after, keep) > samples.size {
    expect survey.combine(drop, keep) fails CountAboveSessions {}
    after = copy samples
  } else {
    survey.combine(drop, keep)
  }

  expect_agreement(survey, after)
  after
}

test "combining kinds agrees with renaming one in the samples" (
  sessions: List<List<Moth>>,
  pairs: List<(Moth, Moth)>,
) {
  var survey = sessions_of(sessions), samples = without_repeats(sessions)
  for (drop, keep) in pairs { samples = combine_both(edit survey, samples, drop, keep) }
}

// Combines many pairs in the survey and in its samples, and returns those.
fn combine_all_in_both(
  edit survey: Survey<Moth>,
  samples: [List<Moth>],
  pairs: Map<Moth, Moth>,
) -> List<List<Moth>> {
  needed = pairs.filter((drop, keep) => drop != keep)
  var after = copy samples
  for drop, keep in needed { after = renamed(after, drop, keep) }

  if needed.values().any(keep => needed.has(keep)) {
    expect survey.combine_all(pairs) fails KeptAndDropped {}
    after = copy samples
  } else if Moth.all.any(moth => recount(after, moth) > samples.size) {
    expect survey.combine_all(pairs) fails CountAboveSessions {}
    after = copy samples
  } else {
    survey.combine_all(pairs)
  }

  expect_agreement(survey, after)
  after
}

test "every table of pairs agrees with renaming kinds in the samples" {
  sessions: List<List<Moth>> = [[:pug, :hawk], [:tiger], [:hawk, :ermine], [:hawk], [:tiger]]
  var pairs = Map<Moth, Moth>(), survey = sessions_of(sessions)
  for drop in Moth.all { pairs[drop] = each(Moth.all) }
  _ = combine_all_in_both(edit survey, sessions, pairs)
}

test "a survey takes just the samples that are of its first sample's sort" (steps: List<Step>) {
  var survey = Survey<Moth>.new(), samples = List<List<Moth>>(), sorts = List<Sort>()
  for step in steps {
    (sort, added) = match step {
      :singly(single) => (Sort.single_observations, single.samples())
      :by_session(session) => (Sort.sessions, session.samples())
      :combine(drop, keep) => {
        samples = combine_both(edit survey, samples, drop, keep)
        expect survey.sort == sorts.first()
        continue
      }
      :combine_all(pairs) => {
        samples = combine_all_in_both(edit survey, samples, pairs)
        expect survey.sort == sorts.first()
        continue
      }
    }

    all_sorts = sorts + List.filled(added.size, sort)
    if all_sorts.has(:single_observations) and all_sorts.has(:sessions) {
      expect step.apply(edit survey) fails :mixed_sorts
    } else {
      step.apply(edit survey)
      samples.extend(added)
      sorts = all_sorts
    }

    expect survey.sort == sorts.first()
    expect_agreement(survey, samples)
  }
}

test "merging a survey with itself doubles every count" (sessions: List<List<Moth>>) {
  var survey = sessions_of(sessions)
  survey.merge(survey)
  expect_agreement(survey, without_repeats(sessions + sessions))
}

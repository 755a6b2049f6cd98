// Compares a survey with a plain list of all its samples, which is recounted after each step.
import unseen { CountAboveSessions, KeptAndDropped, Level, Row, Sort, StopRule, Survey }
import ./surveys { sessions_of }

// With only five, samples often have a kind in common.
type Moth = hawk | tiger | ermine | carpet | pug
type Times = Int where 0 <= it <= 4

type SingleStep = observe(Moth, Times) | merge(List<Moth>)
type SessionStep = session(List<Moth>) | merge(List<List<Moth>>) | summary(List<List<Moth>>)

type Step =
  | singly(SingleStep)
  | by_session(SessionStep)
  | combine(Moth, Moth)
  | combine_all(Map<Moth, Moth>)

fn SingleStep.apply(self, edit survey: Survey<Moth>) {
  match self {
    :observe(moth, times) => survey.observe(moth, times)
    :merge(moths) => {
      var other = Survey<Moth>.new()
      for moth in moths { other.observe(moth) }
      survey.merge(other)
    }
  }
}

fn SingleStep.samples(self) -> List<List<Moth>> {
  match self {
    :observe(moth, times) => List.filled(times, [moth])
    :merge(moths) => moths.map(moth => [moth])
  }
}

fn SessionStep.apply(self, edit survey: Survey<Moth>) {
  match self {
    :session(moths) => survey.observe_session(moths)
    :merge(sessions) => survey.merge(sessions_of(sessions))
    :summary(sessions) => survey.observe_summary(sessions.size, summary_of(@samples()))
  }
}

fn SessionStep.samples(self) -> List<List<Moth>> {
  match self {
    :session(moths) => without_repeats([moths])
    :merge(sessions) | :summary(sessions) => without_repeats(sessions)
  }
}

fn Step.apply(self, edit survey: Survey<Moth>) {
  match self {
    :singly(step) => step.apply(edit survey)
    :by_session(step) => step.apply(edit survey)
    :combine(drop, keep) => survey.combine(drop, keep)
    :combine_all(pairs) => survey.combine_all(pairs)
  }
}

// A kind counts once in a session, however often it's listed.
fn without_repeats(sessions: [List<Moth>]) -> List<List<Moth>> {
  sessions.map(session => order_of_discovery([session]))
}

// Counts add up, so a session that had both kinds now has the kept one twice.
fn renamed(samples: [List<Moth>], drop: Moth, keep: Moth) -> List<List<Moth>> {
  samples.map(sample => sample.map(moth => if moth == drop { keep } else { moth }))
}

fn recount(samples: [List<Moth>], moth: Moth) -> Int {
  samples.sum(sample => sample.count(other => other == moth))
}

fn order_of_discovery(samples: [List<Moth>]) -> List<Moth> {
  var found = List<Moth>()
  for sample in samples {
    for moth in sample { found.push_unique(moth) }
  }

  found
}

// The moths that no session had come first, with counts of 0.
fn summary_of(sessions: [List<Moth>]) -> Map<Moth, Int> {
  absent = Moth.all.filter(moth => recount(sessions, moth) == 0)
  Map.of(absent + order_of_discovery(sessions), moth => (moth, recount(sessions, moth)))
}

fn expect_agreement(survey: Survey<Moth>, samples: [List<Moth>]) {
  counts = Moth.all.map(moth => recount(samples, moth))
  expect survey.samples == samples.size
  expect Moth.all.map(moth => survey.count(moth)) == counts
  expect survey.kinds() == counts.count(count => count > 0)
  expect survey.observations() == counts.sum()
  expect survey.counts().keys() == order_of_discovery(samples)

  var rows = List<Row>()
  for times in 1..=samples.size {
    kinds = counts.count(count => count == times)
    expect survey.kinds_seen(times) == kinds
    if kinds > 0 { rows.push(Row { times, kinds }) }
  }

  expect survey.tally() == rows
}

test "a survey of single observations agrees with a recount of its samples" (
  steps: List<SingleStep>,
) {
  var survey = Survey<Moth>.new(), samples = List<List<Moth>>()
  for step in steps {
    step.apply(edit survey)
    samples.extend(step.samples())
    expect_agreement(survey, samples)
  }
}

test "a survey of sessions agrees with a recount of its samples" (steps: List<SessionStep>) {
  var survey = Survey<Moth>.new(), samples = List<List<Moth>>()
  for step in steps {
    step.apply(edit survey)
    samples.extend(step.samples())
    expect_agreement(survey, samples)
  }
}

// Combines two kinds in the survey and in its samples, and returns those.
fn combine_both(
  edit survey: Survey<Moth>,
  samples: [List<Moth>],
  drop: Moth,
  keep: Moth,
) -> List<List<Moth>> {
  var after = renamed(samples, drop, keep)
  if recount(after, keep) > samples.size {
    expect survey.combine(drop, keep) fails CountAboveSessions {}
    after = copy samples
  } else {
    survey.combine(drop, keep)
  }

  expect_agreement(survey, after)
  after
}

test "combining kinds agrees with renaming one in the samples" (
  sessions: List<List<Moth>>,
  pairs: List<(Moth, Moth)>,
) {
  var survey = sessions_of(sessions), samples = without_repeats(sessions)
  for (drop, keep) in pairs { samples = combine_both(edit survey, samples, drop, keep) }
}

// Combines many pairs in the survey and in its samples, and returns those.
fn combine_all_in_both(
  edit survey: Survey<Moth>,
  samples: [List<Moth>],
  pairs: Map<Moth, Moth>,
) -> List<List<Moth>> {
  needed = pairs.filter((drop, keep) => drop != keep)
  var after = copy samples
  for drop, keep in needed { after = renamed(after, drop, keep) }

  if needed.values().any(keep => needed.has(keep)) {
    expect survey.combine_all(pairs) fails KeptAndDropped {}
    after = copy samples
  } else if Moth.all.any(moth => recount(after, moth) > samples.size) {
    expect survey.combine_all(pairs) fails CountAboveSessions {}
    after = copy samples
  } else {
    survey.combine_all(pairs)
  }

  expect_agreement(survey, after)
  after
}

// Returns false at the first pair that's refused.
fn combine_one_at_a_time(edit survey: Survey<Moth>, pairs: [MapEntry<Moth, Moth>]) -> Bool {
  for pair in pairs {
    survey.combine(pair.key, pair.value) catch _ { return false }
  }

  true
}

// A drawn table usually keeps a kind that it drops, so this leaves those pairs out.
test "many pairs give what one at a time would, in either order" (
  steps: List<Step>,
  drawn: Map<Moth, Moth>,
) {
  var at_once = Survey<Moth>.new()
  for step in steps { _ = outcome(edit at_once, step) }
  var in_turn = copy at_once

  pairs = drawn.filter((_, keep) => (drawn.get(keep) else keep) == keep)
  if combine_one_at_a_time(edit in_turn, each(pairs.entry_list(), pairs.entry_list().reversed())) {
    at_once.combine_all(pairs)
    expect_same_answers(at_once, in_turn)
  } else {
    expect at_once.combine_all(pairs) fails CountAboveSessions {}
  }
}

test "every table of pairs agrees with renaming kinds in the samples" {
  sessions: List<List<Moth>> = [[:pug, :hawk], [:tiger], [:hawk, :ermine], [:hawk], [:tiger]]
  var pairs = Map<Moth, Moth>(), survey = sessions_of(sessions)
  for drop in Moth.all { pairs[drop] = each(Moth.all) }
  _ = combine_all_in_both(edit survey, sessions, pairs)
}

test "a survey takes just the samples that are of its first sample's sort" (steps: List<Step>) {
  var survey = Survey<Moth>.new(), samples = List<List<Moth>>(), sorts = List<Sort>()
  for step in steps {
    (sort, added) = match step {
      :singly(single) => (Sort.single_observations, single.samples())
      :by_session(session) => (Sort.sessions, session.samples())
      :combine(drop, keep) => {
        samples = combine_both(edit survey, samples, drop, keep)
        expect survey.sort == sorts.first()
        continue
      }
      :combine_all(pairs) => {
        samples = combine_all_in_both(edit survey, samples, pairs)
        expect survey.sort == sorts.first()
        continue
      }
    }

    all_sorts = sorts + List.filled(added.size, sort)
    if all_sorts.has(:single_observations) and all_sorts.has(:sessions) {
      expect step.apply(edit survey) fails :mixed_sorts
    } else {
      step.apply(edit survey)
      samples.extend(added)
      sorts = all_sorts
    }

    expect survey.sort == sorts.first()
    expect_agreement(survey, samples)
  }
}

test "merging a survey with itself doubles every count" (sessions: List<List<Moth>>) {
  var survey = sessions_of(sessions)
  survey.merge(survey)
  expect_agreement(survey, without_repeats(sessions + sessions))
}

test "a merge has the estimates of one survey of all the samples" (
  first: List<List<Moth>>,
  second: List<List<Moth>>,
) {
  var merged = sessions_of(second)
  merged.merge(sessions_of(first))
  whole = sessions_of(first + second)
  expect merged.chance_of_new() == whole.chance_of_new()
  expect merged.chance_per_observation() == whole.chance_per_observation()
  expect merged.richness() == whole.richness()
  expect merged.expected_gain(10) == whole.expected_gain(10)
}

// Returns why the step was refused, if it was.
fn outcome(edit survey: Survey<Moth>, step: Step) -> Text? {
  step.apply(edit survey) catch problem { return "{problem}" }
  none
}

// Some programs rebuild a survey by recording its counts again.
fn rebuild_by_hand(sort: Sort?, counts: Map<Moth, Int>, samples: Int) -> Survey<Moth> {
  var survey = Survey<Moth>.new()
  if sort == :sessions {
    survey.observe_summary(samples, counts)
  } else {
    for kind, count in counts { survey.observe(kind, count) }
  }

  survey
}

fn expect_same_answers(a: Survey<Moth>, b: Survey<Moth>) {
  rule = StopRule { min_samples: 3, threshold: 0.3 }
  expect a.sort == b.sort and a.samples == b.samples and a.observations() == b.observations()
  expect a.counts().entry_list() == b.counts().entry_list() and a.tally() == b.tally()
  expect a.chance_of_new() == b.chance_of_new() and a.advice(rule) == b.advice(rule)
  expect a.chance_per_observation() == b.chance_per_observation()
  expect a.richness() == b.richness() and a.expected_gain(10) == b.expected_gain(10)
  for level in Level.all {
    expect a.chance_of_new_range(level) == b.chance_of_new_range(level)
    expect a.chance_per_observation_range(level) == b.chance_per_observation_range(level)
    expect a.unseen_range(level) == b.unseen_range(level)
    expect a.richness_range(level) == b.richness_range(level)
    expect a.expected_gain_range(10, level) == b.expected_gain_range(10, level)
    expect a.cautious_advice(rule, level) == b.cautious_advice(rule, level)
  }
}

test "a rebuilt survey answers as the original does, then and later" (
  today: List<Step>,
  tomorrow: List<Step>,
) {
  var original = Survey<Moth>.new()
  for step in today { _ = outcome(edit original, step) }

  (sort, counts, samples) = (original.sort, original.counts(), original.samples)
  var rebuilt = Survey<Moth>.rebuild(sort, counts, samples, original.observations())
  var by_hand = rebuild_by_hand(sort, counts, samples)
  expect_same_answers(rebuilt, original)
  expect_same_answers(by_hand, original)
  for step in tomorrow {
    refusal = outcome(edit original, step)
    expect outcome(edit rebuilt, step) == refusal and outcome(edit by_hand, step) == refusal
    expect_same_answers(rebuilt, original)
    expect_same_answers(by_hand, original)
  }
}

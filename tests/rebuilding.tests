import unseen { DamagedSurvey, Sort, StopRule, Survey }
import ./steps { Moth, Step, survey_after }
import ./surveys { expect_same_answers }

// Some programs rebuild a survey by recording its counts again.
fn rebuild_by_hand(sort: Sort?, counts: Map<Moth, Int>, samples: Int) -> Survey<Moth> {
  var survey = Survey<Moth>.new()
  if sort == :sessions {
    survey.observe_summary(samples, counts)
  } else {
    for kind, count in counts { survey.observe(kind, count) }
  }

  survey
}

test "a rebuilt survey answers as the original does, then and later" (
  today: List<Step>,
  tomorrow: List<Step>,
) {
  var original = survey_after(today)
  (sort, counts, samples) = (original.sort, original.counts(), original.samples)
  var rebuilt = Survey<Moth>.rebuild(sort, counts, samples, original.observations())
  var by_hand = rebuild_by_hand(sort, counts, samples)
  expect_same_answers(rebuilt, original)
  expect_same_answers(by_hand, original)
  for step in tomorrow {
    refusal = step.attempt(edit original)
    expect step.attempt(edit rebuilt) == refusal and step.attempt(edit by_hand) == refusal
    expect_same_answers(rebuilt, original)
    expect_same_answers(by_hand, original)
  }
}

// What a user stores.
data Stored { sort: Sort?, counts: Map<Text, Int>, samples: Int, observations: Int }

// It's none if the rebuild is refused.
fn Stored.rebuilt(self) -> Survey<Text>? {
  Survey<Text>.rebuild(@sort, @counts, @samples, @observations) catch DamagedSurvey(_) {
    return none
  }
}

fn stored(sort: Sort?, counts: [(Text, Int)], samples: Int, observations: Int) -> Stored {
  Stored { sort, counts: Map.of_pairs(counts), samples, observations }
}

test "single observations whose counts were cut short are refused" {
  expect stored(:single_observations, [("wren", 90)], 100, each(100, 90)).rebuilt() is none
}

fn ten_rare_kinds() -> List<(Text, Int)> { List.filled_by(10, at => ("rare {at}", 1)) }

test "single observations are rebuilt from all of their counts" {
  counts = [(Text("wren"), 90)] + ten_rare_kinds()
  birds = Survey<Text>.rebuild(:single_observations, Map.of_pairs(counts), 100, 100)
  expect birds.kinds() == 11 and birds.counts().map((kind, count) => (kind, count)) == counts
  expect birds.chance_of_new() == 0.1 and birds.richness().to_fixed(2) == "55.55"
  expect birds.advice(StopRule { min_samples: 60, threshold: 0.05 }) == :keep_going
}

test "sessions are rebuilt from all of their counts, and only as sessions" {
  common: List<(Text, Int)> = [("x", 100), ("y", 100), ("z", 100)]
  counts = common + ten_rare_kinds()
  survey = Survey<Text>.rebuild(:sessions, Map.of_pairs(counts), 100, 310)
  expect survey.chance_of_new() == 0.1 and survey.richness().to_fixed(2) == "57.55"
  expect stored(:sessions, counts[..12], 100, 310).rebuilt() is none
  expect stored(:single_observations, counts, 100, 310).rebuilt() is none
}

test "a survey that's rebuilt with no samples takes either sort" {
  var singly = Survey<Text>.rebuild(none, Map(), 0, 0)
  var by_session = copy singly
  singly.observe("wren")
  by_session.observe_session(["wren"])
  expect singly.sort == :single_observations and by_session.sort == :sessions
}

test "rebuilt sessions that found nothing still settle the sort" {
  var birds = Survey<Text>.rebuild(:sessions, Map(), 5, 0)
  expect birds.observe("wren") fails :mixed_sorts
}

test "a kind that's rebuilt with a count of 0 isn't seen" {
  birds = Survey<Text>.rebuild(:sessions, Map.of_pairs([("owl", 0), ("jay", 2)]), 2, 2)
  expect birds.counts().keys() == ["jay"]
}

test "the largest survey can be rebuilt" {
  most = Int.max_value()
  birds = Survey<Text>.rebuild(:single_observations, Map.of_pairs([("wren", most)]), most, most)
  expect birds.count("wren") == most and birds.samples == most and birds.observations() == most
}

test "numbers that no survey has are refused" {
  half = 1 << 62
  expect stored(none, [("owl", 1)], 1, 1).rebuilt() is none
  expect stored(:sessions, [], 0, 0).rebuilt() is none
  expect stored(:sessions, [("owl", 3)], 2, 3).rebuilt() is none
  expect stored(:sessions, [("owl", 2), ("jay", -1)], 2, 1).rebuilt() is none
  expect stored(:sessions, [("owl", half), ("jay", half)], half, Int.max_value()).rebuilt() is none
  expect "{DamagedSurvey {}}" == "no survey has this sort, these counts and these totals"
}

test "adding up the counts notices lost single observations, but not lost counts of sessions" {
  counts: List<(Text, Int)> = [("wren", 90)]
  expect stored(:single_observations, counts, 100, 90).rebuilt() is none
  expect stored(:sessions, counts, 100, 90).rebuilt() is not none
}

test "two counts that were swapped go unnoticed" {
  counts: List<(Text, Int)> = [("wren", 1), ("robin", 1), ("jay", 8)]
  birds = Survey<Text>.rebuild(:single_observations, Map.of_pairs(counts), 10, 10)
  expect birds.counts().map((kind, count) => (kind, count)) == counts
  expect birds.chance_of_new() == 0.2 and birds.richness().is_near(3.9, 1e-14)
}

test "a wrong number of sessions that no count is above goes unnoticed, and can advise stopping" {
  rule = StopRule { min_samples: 20, threshold: 0.05 }
  counts = Map<Text, Int>.of_pairs([("segv", 20), ("hang", 1), ("leak", 1)])
  right = Survey<Text>.rebuild(:sessions, counts, 20, 22)
  expect right.chance_of_new() == 0.1 and right.richness().is_near(3.95, 1e-14)
  expect right.advice(rule) == :keep_going

  wrong = Survey<Text>.rebuild(:sessions, counts, 200, 22)
  expect wrong.chance_of_new() == 0.01 and wrong.richness().is_near(3.995, 1e-14)
  expect wrong.advice(rule) == :stop
}

// A rebuild may be refused, but it may never make a survey that differs from what it was given.
fn expect_refused_or_exact(numbers: Stored) {
  survey = numbers.rebuilt() else return
  expect survey.sort == numbers.sort and survey.samples == numbers.samples
  expect survey.observations() == numbers.observations
  expect survey.counts().entry_list() == numbers.counts.entry_list().filter(row => row.value != 0)
}

test "an accepted rebuild has exactly the numbers that it was given" (numbers: Stored) {
  expect_refused_or_exact(numbers)
}

// Drawn numbers seldom come close to agreeing, so this tries every small set of them.
test "an accepted rebuild of small numbers has exactly those" {
  sorts: List<Sort?> = [none, :single_observations, :sessions]
  sort = each(sorts)
  counts: List<(Text, Int)> = [("owl", each(-1..=3)), ("jay", each(-1..=3))]
  for samples in -1..=6 {
    for observations in -2..=6 {
      expect_refused_or_exact(stored(sort, counts, samples, observations))
    }
  }
}

type Bird = wren | robin | jay | owl | kite

test "a rebuild is refused whichever kind was lost" (sessions: List<List<Bird>>) {
  var survey = Survey<Text>.new()
  is_single = each(true, false)
  for session in sessions {
    names = session.map(bird => "{bird}")
    if is_single {
      for name in names { survey.observe(name) }
    } else {
      survey.observe_session(names)
    }
  }

  whole = Stored {
    sort: survey.sort,
    counts: survey.counts(),
    samples: survey.samples,
    observations: survey.observations(),
  }

  expect whole.rebuilt() == survey
  for lost in whole.counts.keys() {
    expect Stored { ..whole, counts: whole.counts.filter((kind, _) => kind != lost) }.rebuilt()
      is none
  }
}

// Runs millions of observations through a real build, asking for advice and ranges after each
// sample, and checks the tally against what it must be.
import unseen { CountAboveSessions, Range, Row, StopRule, Survey }

const kinds = 1_000_000
const never_stop = StopRule { min_samples: 1000, threshold: 0.0 }

fn check_range(range: Range?, estimate: F64?) {
  ends = range else return
  if not (estimate is some(value) and ends.low <= value <= ends.high and ends.high.is_finite()) {
    panic("{ends} isn't a finite range around its estimate")
  }
}

fn check_ranges(survey: Survey<Text>) {
  check_range(survey.chance_of_new_range(:percent_80), survey.chance_of_new())
  check_range(survey.chance_per_observation_range(:percent_80), survey.chance_per_observation())
  check_range(survey.unseen_range(:percent_80), survey.unseen())
  check_range(survey.richness_range(:percent_80), survey.richness())
  check_range(survey.expected_gain_range(kinds, :percent_80), survey.expected_gain(kinds))

  rule = StopRule { min_samples: 1000, threshold: 0.2 }
  if survey.cautious_advice(rule, :percent_80) is :stop and survey.advice(rule) is not :stop {
    panic("cautious advice stopped first")
  }
}

// Kind k is in k % 4 + 1 samples, which each have just that kind.
fn uneven_survey(by_session: Bool) -> Survey<Text> {
  var survey = Survey<Text>.new()
  for round in 0..4 {
    for kind in 0..kinds {
      if kind % 4 < round { continue }
      name = "kind {kind}"
      if by_session { survey.observe_session([name]) } else { survey.observe(name) }
      if survey.advice(never_stop) is :stop { panic("a threshold of 0 advised stopping") }
      check_ranges(survey)
    }
  }

  survey
}

// A quarter of the kinds should have each count from `rarest` to `rarest` + 3.
fn check_tally(survey: Survey<Text>, rarest: Int) {
  expected = List.filled_by(4, at => Row { times: at + rarest, kinds: kinds / 4 })
  if survey.tally() != expected or survey.richness() != F64(kinds) {
    panic("wrong tally or richness: {survey.tally()}, {survey.richness()}")
  }
}

// Drops the first kind and keeps the last, which has to move up past all the others.
fn check_combining(edit survey: Survey<Text>) {
  first = "kind 0"
  last = "kind {kinds - 1}"
  sum = survey.count(first) + survey.count(last)
  between = survey.counts().entry_list()[1..kinds - 1]
  survey.combine(drop: first, keep: last)

  after = survey.counts().entry_list()
  if after[0].key != last or after[0].value != sum or after[1..] != between {
    panic("wrong counts after combining, with the tally {survey.tally()}")
  }
}

// A combine that's refused or changes nothing takes constant time. If any of these went through the
// kinds, they would take hours.
fn check_idle_combining() {
  var survey = Survey<Text>.new()
  survey.observe_session(List.filled_by(kinds, kind => "kind {kind}"))

  started = Clock.monotonic()
  for kind in 1..kinds {
    name = "kind {kind}"
    survey.combine(drop: name, keep: name)
    survey.combine(drop: "never seen", keep: name)
    survey.combine(drop: name, keep: "kind 0") catch CountAboveSessions(_) {}
    if survey.kinds() != kinds { panic("combining {name} should have changed nothing") }
    if Clock.monotonic() - started > 10s { panic("idle combines had only reached {name} in 10s") }
  }
}

// Folds each of many signatures into the bug whose number is its remainder by 100.
fn check_folding(signatures: Int) {
  var survey = Survey<Text>.new(), pairs = Map<Text, Text>()
  for number in 0..signatures {
    survey.observe("signature {number}")
    pairs["signature {number}"] = "bug {number % 100}"
  }

  started = Clock.monotonic()
  survey.combine_all(pairs)
  took = Clock.monotonic() - started
  if took > 10s { panic("folding {signatures} signatures took {took}") }

  bugs = List.filled_by(100, number => "bug {number}")
  if survey.counts().keys() != bugs or survey.kinds_seen(signatures / 100) != 100 {
    panic("wrong counts after folding, with the tally {survey.tally()}")
  }
}

fn check_rebuilding(survey: Survey<Text>) {
  again = Survey<Text>.rebuild(survey.sort, survey.counts(), survey.samples, survey.observations())
  if again != survey or again.counts().keys() != survey.counts().keys() {
    panic("wrong rebuild, with the tally {again.tally()}")
  }
}

fn check_single_observations() {
  var survey = uneven_survey(by_session: false), each_once = Survey<Text>.new()
  for kind in 0..kinds { each_once.observe("kind {kind}") }
  survey.merge(each_once)
  check_tally(survey, 2)
  check_combining(edit survey)
  check_rebuilding(survey)
}

fn check_sessions() {
  var survey = uneven_survey(by_session: true), each_once = Survey<Text>.new()
  for first in 0..kinds by 1000 {
    each_once.observe_session(List.filled_by(2000, at => "kind {first + at / 2}"))
  }

  survey.merge(each_once)
  check_tally(survey, 2)
  survey.observe_summary(1 << 62, each_once.counts())
  check_tally(survey, 3)
  check_combining(edit survey)
  check_rebuilding(survey)
}

fn main() {
  check_single_observations()
  check_sessions()
  check_idle_combining()
  check_folding(100_000)
  check_folding(kinds)
}

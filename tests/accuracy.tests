// Samples populations whose makeup is known, and compares the estimates with the truth. Unlike the
// worked examples, this would catch a formula that was remembered wrongly.
import random
import unseen { Range, StopRule, Survey }

const seeds = 40

// The chance of each of `kinds` kinds, in proportion to 1 / rank^skew.
fn population(kinds: Size, skew: F64) -> List<F64> {
  weights = List.filled_by(kinds, kind => F64(kind + 1).pow(-skew))
  total = weights.sum()
  weights.map(weight => weight / total)
}

// In a session, each kind turns up with its own chance, whatever the others do.
type Method = singly | by_session

fn sample(edit survey: Survey<Int>, chances: [F64], method: Method, edit rng: random.Rng) {
  match method {
    :singly => survey.observe(rng.weighted(chances) else panic("the chances add up to 1"))
    :by_session => {
      var found = List<Int>()
      for kind, chance in chances {
        if rng.chance(chance) { found.push(kind) }
      }

      survey.observe_session(found)
    }
  }
}

fn surveys(chances: [F64], method: Method, samples: Size) -> List<Survey<Int>> {
  var all = List<Survey<Int>>()
  for seed in 0..seeds {
    var rng = random.new(seed), survey = Survey<Int>.new()
    for _ in 0..samples { sample(edit survey, chances, method, edit rng) }
    all.push(survey)
  }

  all
}

// The number of new kinds that `more` samples really find, on average.
fn true_gain(survey: Survey<Int>, chances: [F64], more: Int) -> F64 {
  var gain = 0.0
  for kind, chance in chances {
    if survey.count(kind) == 0 { gain += 1.0 - (1.0 - chance).powi(more) }
  }

  gain
}

fn mean(all: [Survey<Int>], measure: fn(Survey<Int>) -> F64) -> F64 {
  all.map(survey => measure(survey)).sum() / F64(all.size)
}

fn is_within_a_tenth(estimate: F64, truth: F64) -> Bool { (estimate - truth).abs() <= truth / 10.0 }

test "the chance of novelty and the gain from twice the effort are near the truth" {
  chances = population(200, each(0.0, 1.0))
  all = surveys(chances, each(Method.all), 300)
  expect is_within_a_tenth(
    mean(all, survey => survey.chance_of_new()),
    mean(all, survey => true_gain(survey, chances, 1)),
  )

  expect is_within_a_tenth(
    mean(all, survey => survey.expected_gain(300) else panic("it has 300 samples")),
    mean(all, survey => true_gain(survey, chances, 300)),
  )
}

test "richness is near the truth when kinds are equally common" {
  all = surveys(population(200, 0.0), each(Method.all), 300)
  expect mean(all, survey => F64(survey.kinds())) < 160.0
  expect is_within_a_tenth(mean(all, survey => survey.richness()), 200.0)
}

test "richness is a lower estimate when many kinds are rare" {
  all = surveys(population(200, 1.5), each(Method.all), 300)
  expect mean(all, survey => F64(survey.kinds())) < mean(all, survey => survey.richness()) < 200.0
}

test "someone who stops when advised leaves a chance of novelty near their threshold" {
  chances = population(100, 1.0)
  method = each(Method.all)
  rule = StopRule { min_samples: 60, threshold: 0.05 }
  var stopped = List<Survey<Int>>()
  for seed in 0..seeds {
    var rng = random.new(seed), survey = Survey<Int>.new()
    while survey.advice(rule) is not :stop { sample(edit survey, chances, method, edit rng) }
    stopped.push(survey)
  }

  // Stopping at the first dip favors estimates that happen to be low, so the truth is a bit higher.
  expect 0.04 < mean(stopped, survey => true_gain(survey, chances, 1)) < 0.07
}

test "someone who stops on cautious advice seldom leaves a chance above their threshold" {
  set_time_limit(120s)
  chances = population(100, 1.0)
  method = each(Method.all)
  rule = StopRule { min_samples: 60, threshold: 0.05 }

  // About half and about 2% are expected. The usual seeds are too few to measure so small a share.
  tries = 200
  var plain_misses = 0, cautious_misses = 0
  for seed in 0..tries {
    var rng = random.new(seed), survey = Survey<Int>.new()
    while survey.advice(rule) is not :stop { sample(edit survey, chances, method, edit rng) }
    if true_gain(survey, chances, 1) > rule.threshold { plain_misses += 1 }

    while survey.cautious_advice(rule, :percent_95) is not :stop {
      sample(edit survey, chances, method, edit rng)
    }

    if true_gain(survey, chances, 1) > rule.threshold { cautious_misses += 1 }
  }

  expect plain_misses > tries / 3 and cautious_misses <= tries / 20
}

fn holds(range: Range?, truth: F64) -> Bool {
  range is some(ends) and ends.low <= truth <= ends.high
}

test "95% ranges mostly hold the truth when kinds are equally common" {
  chances = population(150, 0.0)
  all = surveys(chances, each(Method.all), 300)

  // About 38 of the 40 are expected, and this leaves room for chance.
  most = 34
  expect most <= all.count(survey => holds(survey.richness_range(:percent_95), 150.0))
  expect most <= all.count(survey => {
    holds(survey.chance_of_new_range(:percent_95), true_gain(survey, chances, 1))
  })

  expect most <= all.count(survey => {
    holds(survey.expected_gain_range(300, :percent_95), true_gain(survey, chances, 300))
  })
}

test "the gain's range holds the average for a small effort, and often not what's then found" {
  chances = population(150, 0.0)
  var rng = random.new(seeds), held_average = 0, held_found = 0
  for before in surveys(chances, :singly, 300) {
    var after = copy before
    for _ in 0..10 { sample(edit after, chances, :singly, edit rng) }

    range = before.expected_gain_range(10, :percent_95)
    if holds(range, true_gain(before, chances, 10)) { held_average += 1 }
    if holds(range, F64(after.kinds() - before.kinds())) { held_found += 1 }
  }

  // About 38 and 21 of the 40 are expected.
  expect held_average >= 34 and held_found <= 28
}

test "the true richness is above its range when many kinds are very rare" {
  all = surveys(population(2000, 1.5), :singly, 300)
  expect all.all(survey => survey.richness_range(:percent_95) is some(ends) and ends.high < 2000.0)
}

// Compares the estimates and ranges for drawn surveys with the formulas in README.md. Their n, f1
// and f2 come from what was drawn, and not from the survey.
import unseen { Level, Range, Sort, Survey }
import ./surveys { observed_singly }

// How many kinds are seen once, twice and three times, and how many samples are of one common kind.
data Makeup { f1: Few, f2: Few, f3: Few, common: Common }
type Few = Int where 0 <= it <= 40
type Common = Int where 4 <= it <= 1 << 62

// With twenty kinds, a few sessions see some once, some twice and some more often.
type Kind = Int where 0 <= it < 20
type Effort = Int where it >= 0

fn unseen_by_formula(n: F64, f1: F64, f2: F64) -> F64 {
  if n == 0.0 { return 0.0 }
  if f2 == 0.0 { return (n - 1.0) / n * f1 * (f1 - 1.0) / 2.0 }
  (n - 1.0) / n * f1 * f1 / (2.0 * f2)
}

// This is 1 - (1 - chance)^tries. It halves the tries, which keeps a tiny chance without the
// logarithms that the package uses.
fn at_least_once(chance: F64, tries: Int) -> F64 {
  if tries == 0 { return 0.0 }
  half = at_least_once(chance, tries / 2)
  both = half * (2.0 - half)
  if tries % 2 == 0 { both } else { both + chance * (1.0 - both) }
}

fn gain_by_formula(sort: Sort, n: F64, f0: F64, f1: F64, m: Int) -> F64 {
  gain = if f0 == 0.0 { 0.0 } else { f0 * at_least_once(f1 / (n * f0 + f1), m) }
  if sort == :single_observations and gain > F64(m) { F64(m) } else { gain }
}

// An answer of 0 has to be exact.
fn expect_close(actual: F64, expected: F64) { expect actual.is_near(expected, expected * 1e-13) }

table z_of(level: Level) -> F64 {
  :percent_80 => 1.281552
  :percent_90 => 1.644854
  :percent_95 => 1.959964
  :percent_99 => 2.575829
}

// From L to H.
fn once_by_formula(f1: F64, f2: F64, z: F64) -> Range {
  margin = z * (f1 + 2.0 * f2 + z * z / 4.0).sqrt()
  Range { low: max(f1 + z * z / 2.0 - margin, 0.0), high: f1 + z * z / 2.0 + margin }
}

fn chances_by_formula(once: Range, trials: Int) -> Range {
  if trials == 0 { return Range { low: 0.0, high: 1.0 } }
  Range { low: min(once.low / F64(trials), 1.0), high: min(once.high / F64(trials), 1.0) }
}

fn variance_by_formula(n: F64, s: F64, f1: F64, f2: F64) -> F64 {
  a = (n - 1.0) / n
  if f2 > 0.0 {
    r = f1 / f2
    return f2 * (a * r * r / 2.0 + a * a * r * r * r + a * a * r * r * r * r / 4.0)
  }

  f0 = unseen_by_formula(n, f1, f2)
  f0 + a * a * f1 * (2.0 * f1 - 1.0).pow(2.0) / 4.0 - a * a * f1.pow(4.0) / (4.0 * (s + f0))
}

// The low end has more room, since the subtraction in this file's L loses a few digits.
fn expect_range(actual: Range?, expected: Range) {
  range = actual else panic("there should be a range")
  expect range.low.is_near(expected.low, expected.low * 1e-11)
  expect_close(range.high, expected.high)
}

fn expect_range_formulas(
  survey: Survey<Int>,
  sort: Sort,
  counts: [Int],
  samples: Int,
  efforts: [Int],
  level: Level,
) {
  f1 = F64(counts.count(count => count == 1))
  f2 = F64(counts.count(count => count == 2))
  once = once_by_formula(f1, f2, z_of(level))
  expect_range(survey.chance_of_new_range(level), chances_by_formula(once, samples))
  expect_range(survey.chance_per_observation_range(level), chances_by_formula(once, counts.sum()))

  n = F64(samples)
  f0 = unseen_by_formula(n, f1, f2)
  if f0 == 0.0 {
    expect survey.unseen_range(level) is none and survey.richness_range(level) is none
    expect efforts.all(m => survey.expected_gain_range(m, level) is none)
    return
  }

  s = F64(counts.count(count => count > 0))
  c = (z_of(level) * (1.0 + variance_by_formula(n, s, f1, f2) / (f0 * f0)).ln().sqrt()).exp()
  expect_range(survey.unseen_range(level), Range { low: f0 / c, high: f0 * c })
  expect_range(survey.richness_range(level), Range { low: s + f0 / c, high: s + f0 * c })
  for m in efforts {
    low = gain_by_formula(sort, n, f0 / c, once.low, m)
    high = gain_by_formula(sort, n, f0 * c, once.high, m)
    expect_range(survey.expected_gain_range(m, level), Range { low, high })
  }
}

fn expect_formulas(survey: Survey<Int>, sort: Sort, counts: [Int], samples: Int, effort: Effort) {
  n = F64(samples)
  f1 = F64(counts.count(count => count == 1))
  f2 = F64(counts.count(count => count == 2))
  f0 = unseen_by_formula(n, f1, f2)
  expect_close(survey.unseen(), f0)
  expect_close(survey.richness(), F64(counts.count(count => count > 0)) + f0)

  // A drawn effort is seldom near the survey's own size, where the curve bends.
  efforts = [0, 1, samples / 2, samples, effort, Int.max_value()]
  for m in efforts {
    expect (survey.expected_gain(m) is none) == (samples < 2)
    if survey.expected_gain(m) is some(gain) {
      expect_close(gain, gain_by_formula(sort, n, f0, f1, m))
    }
  }

  for level in Level.all {
    expect_range_formulas(survey, sort, counts, samples, efforts, level)
  }
}

fn expect_formulas_singly(counts: [Int], effort: Effort) {
  expect_formulas(observed_singly(counts), :single_observations, counts, counts.sum(), effort)
}

test "single observations follow the formulas" (makeup: Makeup, effort: Effort) {
  rare = List.filled(makeup.f1, 1) + List.filled(makeup.f2, 2) + List.filled(makeup.f3, 3)
  expect_formulas_singly(rare, effort)
  expect_formulas_singly(rare + [Int(makeup.common)], effort)
}

test "the smallest surveys follow the formulas" {
  expect_formulas_singly([each(0..4), each(0..4), each(0..4)], 2)
}

fn expect_formulas_for_samples(
  survey: Survey<Int>,
  sort: Sort,
  samples: [List<Kind>],
  effort: Effort,
) {
  counts = List.filled_by(20, kind => samples.count(sample => sample.has(kind)))
  expect_formulas(survey, sort, counts, samples.size, effort)
}

test "sessions follow the formulas, before and after a merge" (
  first: List<List<Kind>>,
  second: List<List<Kind>>,
  effort: Effort,
) {
  var survey = Survey<Int>.new(), other = Survey<Int>.new()
  for session in first { survey.observe_session(session) }
  expect_formulas_for_samples(survey, :sessions, first, effort)

  for session in second { other.observe_session(session) }
  survey.merge(other)
  expect_formulas_for_samples(survey, :sessions, first + second, effort)
}

test "merged single observations follow the formulas" (
  first: List<Kind>,
  second: List<Kind>,
  effort: Effort,
) {
  var survey = Survey<Int>.new(), other = Survey<Int>.new()
  for kind in first { survey.observe(kind) }
  for kind in second { other.observe(kind) }
  survey.merge(other)
  expect_formulas_for_samples(
    survey,
    :single_observations,
    (first + second).map(kind => [kind]),
    effort,
  )
}

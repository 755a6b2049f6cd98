// The ranges around the estimates, as functions of plain numbers. `once` and `twice` are the
// numbers of kinds that have been seen exactly once and exactly twice.

must not panic

import ./estimates

// The confidence level of a range. They're listed lowest first, and a higher one gives a wider
// range.
pub type Level = percent_80 | percent_90 | percent_95 | percent_99

// Both ends are included.
pub data Range { low: F64, high: F64 }

// A number of kinds, which a Map's size limits.
type Kinds = Int where 0 <= it < 1 << 32

// A float holds these exactly, as it couldn't z itself.
table z_in_millionths(level: Level) -> F64 {
  :percent_80 => 1_281_552.0
  :percent_90 => 1_644_854.0
  :percent_95 => 1_959_964.0
  :percent_99 => 2_575_829.0
}

fn z_of(level: Level) -> F64 { z_in_millionths(level) / 1e6 }

// The range for the chance that the next of these `trials` finds something new.
pub fn chance(once: Kinds, twice: Kinds, trials: Int, level: Level) -> Range {
  require trials >= 0

  claim 0.0 <= result.low <= estimates.good_turing(once, trials) <= result.high <= 1.0

  if trials == 0 { return Range { low: 0.0, high: 1.0 } }
  prove 0.0 <= once_low(once, twice, level) / F64(trials) <= F64(once) / F64(trials)
  prove if once >= trials { once_high(once, twice, level) / F64(trials) >= 1.0 }
  Range {
    low: min(once_low(once, twice, level) / F64(trials), 1.0),
    high: min(once_high(once, twice, level) / F64(trials), 1.0),
  }
}

pub proof fn chance_rises_with_level(
  once: Kinds,
  twice: Kinds,
  trials: Int,
  lower: Level,
  higher: Level,
) {
  require trials >= 0, Int(lower) < Int(higher)

  claim chance(once, twice, trials, lower).high <= chance(once, twice, trials, higher).high

  if trials > 0 {
    dividing_keeps_order(once_high(once, twice, lower), once_high(once, twice, higher), F64(trials))
  }
}

proof fn dividing_keeps_order(less: F64, more: F64, divisor: F64) {
  require 0.0 <= less <= more, 1.0 <= divisor <= 1e19

  claim min(less / divisor, 1.0) <= min(more / divisor, 1.0)
}

// README.md's H, the high end for how many kinds a survey like this sees once on average.
fn once_high(once: Kinds, twice: Kinds, level: Level) -> F64 {
  claim F64(once) + 0.5 <= result <= 1e10

  z = z_of(level)
  F64(once) + z * z / 2.0 + z * (F64(once + 2 * twice) + z * z / 4.0).sqrt()
}

// README.md's L, the low end. Its two terms can cancel and leave just their rounding errors, so
// this goes by L H = once² - 2 z² twice. Floats hold those factors exactly in millionths, and
// `mul_add` subtracts from their products before it rounds.
fn once_low(once: Kinds, twice: Kinds, level: Level) -> F64 {
  claim 0.0 <= result <= F64(once)

  if once == 0 { return 0.0 }

  f1 = F64(once) * 1e6
  f2 = F64(twice)
  z = z_in_millionths(level)
  weight = 2.0 * z * z
  rounded = weight * f2
  rounding_error = weight.mul_add(f2, -rounded)
  product = f1.mul_add(f1, -rounded) - rounding_error
  max(product, 0.0) / 1e12 / once_high(once, twice, level)
}

// Chao's log-normal interval for the unseen kinds, when `seen` kinds have been seen.
pub fn unseen(once: Kinds, twice: Kinds, seen: Kinds, samples: Int, level: Level) -> Range? {
  spec f0 = estimates.chao(once, twice, samples)

  require once <= seen, samples >= 0

  claim (result is none) == (f0 == 0.0)
  claim if result is some(range) { 0.0 <= range.low <= f0 <= range.high }

  estimate = estimates.chao(once, twice, samples)
  if estimate == 0.0 { return none }

  // exp and log1p promise nothing that a proof can use, so the claim rests on this limit. It should
  // never change the factor, which is what its tested claim checks.
  factor = spread_factor(once, twice, seen, samples, level).max_ignoring_nan(1.0)
  within_factor(estimate, factor)
}

fn within_factor(estimate: F64, factor: F64) -> Range {
  proved require 1e-20 <= estimate <= 1e39, factor >= 1.0

  claim 0.0 <= result.low <= estimate <= result.high

  Range { low: estimate / factor, high: estimate * factor }
}

// README.md's C, with its names for the parts.
fn spread_factor(once: Kinds, twice: Kinds, seen: Kinds, samples: Int, level: Level) -> F64 {
  require 1 <= once <= seen, once + twice >= 2, samples >= 2

  tested claim 1.0 < result < 1e9

  f0 = estimates.chao(once, twice, samples)
  f1 = F64(once)
  a = F64(samples - 1) / F64(samples)
  variance = if twice > 0 {
    r = f1 / F64(twice)
    F64(twice) * (a * r.powi(2) / 2.0 + a * a * r.powi(3) + a * a * r.powi(4) / 4.0)
  } else {
    f0 + a * a / 4.0 * (f1 * (2.0 * f1 - 1.0).powi(2) - f1.powi(4) / (F64(seen) + f0))
  }

  (z_of(level) * (variance / (f0 * f0)).log1p().sqrt()).exp()
}

// The range for how many kinds there are in all.
pub fn richness(once: Kinds, twice: Kinds, seen: Kinds, samples: Int, level: Level) -> Range? {
  spec f0 = estimates.chao(once, twice, samples)

  require once <= seen, samples >= 0

  claim (result is none) == (f0 == 0.0)
  claim if result is some(range) { F64(seen) <= range.low <= F64(seen) + f0 <= range.high }

  remaining = try unseen(once, twice, seen, samples, level)
  proof adding_keeps_order(seen, remaining.low, f0, remaining.high)
  Range { low: F64(seen) + remaining.low, high: F64(seen) + remaining.high }
}

proof fn adding_keeps_order(seen: Kinds, low: F64, middle: F64, high: F64) {
  require 0.0 <= low <= middle <= high

  claim F64(seen) <= F64(seen) + low <= F64(seen) + middle <= F64(seen) + high
}

// The range for how many new kinds `more` samples find on average.
pub fn gain(
  once: Kinds,
  twice: Kinds,
  seen: Kinds,
  samples: Int,
  more: Int,
  level: Level,
) -> Range? {
  spec f0 = estimates.chao(once, twice, samples)

  require once <= seen, samples >= 0, more >= 0

  claim (result is none) == (f0 == 0.0)
  claim if result is some(range) {
    0.0 <= range.low <= estimates.gain(f0, F64(once), samples, more) <= range.high
  }

  remaining = try unseen(once, twice, seen, samples, level)
  low = estimates.gain(remaining.low, once_low(once, twice, level), samples, more)
  high = estimates.gain(remaining.high, once_high(once, twice, level), samples, more)

  // The gain rises with both of its inputs, but a proof can't see that, so the claim rests on these
  // limits. They should never change an end, which ranges.tests checks.
  estimate = estimates.gain(estimates.chao(once, twice, samples), F64(once), samples, more)
  Range { low: min(low, estimate), high: high.max_ignoring_nan(estimate) }
}

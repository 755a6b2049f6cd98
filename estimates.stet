// The estimators, as functions of plain numbers. `once` and `twice` are the numbers of kinds that
// have been seen exactly once and exactly twice.

must not panic

// The Good-Turing estimate of the chance that the next of these `trials` finds something new. It's
// 1 before there's been a trial, and when sessions have averaged one such kind or more each.
pub fn good_turing(once: Int, trials: Int) -> F64 {
  require once >= 0

  claim 0.0 <= result <= 1.0

  if once >= trials { 1.0 } else { F64(once) / F64(trials) }
}

// Whether this is what README.md's formula for the unseen kinds gives, apart from rounding.
pub spec fn is_chao(estimate: F64, once: Int, twice: Int, samples: Int) -> Bool {
  if samples == 0 { return estimate == 0.0 }

  f1 = F64(once)
  base = if twice == 0 { f1 * F64(once - 1) / 2.0 } else { f1 * f1 / (2.0 * F64(twice)) }
  f0 = F64(samples - 1) / F64(samples) * base
  (estimate - f0).abs() <= f0 * 1e-14
}

// Chao's lower estimate of how many kinds haven't been seen. It's known as Chao1 for single
// observations and Chao2 for sessions, and the formula is the same.
pub fn chao(once: Int, twice: Int, samples: Int) -> F64 {
  require once >= 0, twice >= 0, samples >= 0

  claim 0.0 <= result <= 1e39
  claim is_chao(result, once, twice, samples)
  claim if samples >= 2 and once >= 1 and once + twice >= 2 {
    result >= 1e-20
  } else {
    result == 0.0
  }

  if once == 0 or samples < 2 { return 0.0 }

  // The usual form divides by `twice`, so the bias-corrected form stands in when that's 0.
  ratio = if twice > 0 { F64(once) / F64(twice) } else { F64(once - 1) }
  correction = F64(samples - 1) / F64(samples)
  prove 0.0 <= ratio <= 1e19
  prove 1.0 <= F64(once) <= 1e19
  prove if twice > 0 { 1.0 <= F64(twice) <= 1e19 }
  prove if once + twice >= 2 { ratio >= 1e-19 } else { ratio == 0.0 }
  prove 0.4 <= correction <= 2.0
  prove 0.4 <= correction * F64(once) <= 1.9e19
  correction * F64(once) * ratio / 2.0
}

// How many of the `unseen` kinds `more` samples are expected to find (Chao and others, 2014). It
// supposes that each sample has the same chance, once / (samples * unseen + once), of finding each.
// For the end of a range, `once` isn't a whole number.
pub fn gain(unseen: F64, once: F64, samples: Int, more: Int) -> F64 {
  proved require unseen >= 0.0, 0.0 <= once <= 1e19, samples >= 1, more >= 0

  claim if unseen.is_finite() { 0.0 <= result <= unseen }

  if unseen == 0.0 or more == 0 { return 0.0 }

  // log1p and expm1 promise nothing that a proof can use, so the claim rests on these limits. They
  // should never change the share, which is what its tested claim checks.
  unseen * min(share_found(unseen, once, samples, more).max_ignoring_nan(0.0), 1.0)
}

// This is 1 - (1 - chance)^more. Written that way, a tiny chance would round to none.
fn share_found(unseen: F64, once: F64, samples: Int, more: Int) -> F64 {
  proved require unseen > 0.0, 0.0 <= once <= 1e19, samples >= 1, more >= 1

  tested claim 0.0 <= result <= 1.0

  rate = (once / (F64(samples) * unseen)).log1p()
  -(-rate * F64(more)).expm1()
}

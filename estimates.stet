// The estimators, as functions of plain numbers. `once` and `twice` are the numbers of kinds that
// have been seen exactly once and exactly twice.

must only panic explicitly

// The Good-Turing estimate of the chance that the next of these `trials` finds something new. It's
// 1 before there's been a trial, and when sessions have averaged one such kind or more each.
pub fn good_turing(once: Int, trials: Int) -> F64 {
  require once >= 0

  claim 0.0 <= result <= 1.0

  if once >= trials { 1.0 } else { F64(once) / F64(trials) }
}

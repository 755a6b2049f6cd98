// Runs millions of observations through a real build, asking for advice after each sample, and
// checks the tally against what it must be.
import unseen { Row, StopRule, Survey }

const kinds = 1_000_000

fn main() -> u8 {
  rule = StopRule { min_samples: 1000, threshold: 0.0 }

  // Kind k is seen k % 4 + 1 times singly, and once in a session.
  var singly = Survey<Text>.new(), by_session = Survey<Text>.new()
  for round in 0..4 {
    for kind in 0..kinds {
      if kind % 4 >= round { singly.observe("kind {kind}") }
      if singly.advice(rule) is :stop { return 1 }
    }
  }

  for first in 0..kinds by 1000 {
    by_session.observe_session(List.filled_by(2000, at => "kind {first + at / 2}"))
  }

  singly.merge(by_session)
  expected = List.filled_by(4, at => Row { times: at + 2, kinds: kinds / 4 })
  if singly.tally() != expected or singly.richness() != F64(kinds) {
    Log.line("wrong tally or richness: {singly.tally()}, {singly.richness()}")
    return 1
  }

  0
}

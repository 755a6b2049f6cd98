#!/bin/sh
# Adds the package to a new program, as README.md says to, and releases that program. Its release
# proves that the package can't panic for its own type of kind, without the proofs saved here. It
# does so only for the calls that the program makes, so this one makes them all.
set -eu

package=$PWD
work=$(mktemp -d)
trap 'rm -rf "$work"' EXIT

stet new "$work/app" tool empty
cd "$work/app"
stet add "$package" field/unseen

cat > src/main.stet <<'END'
import field/unseen { Level, StopRule, Survey }

fn main() {
  var crash_hashes = Survey<u64>.new()
  crash_hashes.observe_session([1, 2])
  Console.print("{crash_hashes.richness()}")

  crash_hashes.observe_summary(crash_hashes.samples, crash_hashes.counts())
  crash_hashes.merge(crash_hashes)
  Console.print("{crash_hashes.count(1)} {crash_hashes.tally().size}")

  crash_hashes.combine(drop: 1, keep: 3)
  Console.print("{crash_hashes.counts().keys()}")

  crash_hashes.combine_all(Map.of_pairs([(3, 4), (2, 5)]))
  (samples, observations) = (crash_hashes.samples, crash_hashes.observations())
  rebuilt = Survey<u64>.rebuild(crash_hashes.sort, crash_hashes.counts(), samples, observations)
  Console.print("{rebuilt.counts().keys()}")

  var singly = Survey<u64>.new()
  singly.observe(1)
  Console.print("{singly.chance_per_observation()} {singly.expected_gain(1) is none}")
  Console.print("{singly.advice(StopRule { min_samples: 1, threshold: 0.5 })}")

  level = Level.percent_95
  Console.print("{singly.chance_of_new_range(level) == singly.chance_per_observation_range(level)}")
  Console.print("{singly.unseen_range(level) is none} {singly.richness_range(level) is none}")
  Console.print("{singly.expected_gain_range(1, level) is none}")
  Console.print("{singly.cautious_advice(StopRule { min_samples: 2, threshold: 0.5 }, level)}")
}
END

stet release
test "$(out/main)" = "2
4 1
[3, 2]
[4, 5]
1 true
keep_going
true
true true
true
too_early"

// Two testers fuzz the same program, pool their results each night, and ask whether to go on. The
// program is simulated, so at the end we can see how many crashes it really had.
import random
import unseen { StopRule, Survey }

const bugs = 150
const runs_per_day = 100

// Returns the crashes that one run hit. A few bugs are common, and most are rare.
fn fuzz(edit rng: random.Rng) -> List<Text> {
  var crashes = List<Text>()
  for bug in 1..=bugs {
    if rng.chance(0.25 / F64(bug)) { crashes.push("crash in step_{bug}") }
  }

  crashes
}

fn day_of_fuzzing(edit rng: random.Rng) -> Survey<Text> {
  var crashes = Survey<Text>.new()
  for _ in 0..runs_per_day { crashes.observe_session(fuzz(edit rng)) }
  crashes
}

fn print_progress(crashes: Survey<Text>) {
  Console.print(
    "{crashes.samples} runs: {crashes.kinds()} kinds of crash, {crashes.kinds_seen(1)} seen once"
  )
  Console.print("  estimated kinds in all: {crashes.richness().to_fixed(0)}")
  Console.print(
    "  chance that the next run finds a new one: {(crashes.chance_of_new() * 100.0).to_fixed(1)}%"
  )
  if crashes.expected_gain(2 * runs_per_day) is some(gain) {
    Console.print("  expected from another day: {gain.to_fixed(1)} new")
  }
}

fn main() {
  rule = StopRule { min_samples: 300, threshold: 0.02 }
  var ada = random.new(1), ben = random.new(2), pooled = Survey<Text>.new()
  while pooled.advice(rule) is not :stop {
    pooled.merge(day_of_fuzzing(edit ada))
    pooled.merge(day_of_fuzzing(edit ben))
    print_progress(pooled)
  }

  Console.print("Time to stop. They found {pooled.kinds()} of the {bugs} bugs.")
}

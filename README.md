# unseen

This Stet package tells you when to stop looking. Feed it the kinds that you observe, such as crash types or species. From how many were seen once, twice and more, it estimates the chance that the next sample is new, how many kinds there are in all, and what more effort would find. It can also say how sure each estimate is.

Its counting and its rule for stopping are proved, while the accuracy of its estimates is only tested. [What's proved](#whats-proved) says more.

## Getting started
Make a program, unless you have one, and add this package to it:

```sh
stet new birds tool empty
cd birds
stet add PATH/TO/THIS/FOLDER field/unseen
```

Put this in src/main.stet. It records 16 sightings, and asks whether to stop.

```stet
import field/unseen { StopRule, Survey }

fn main() {
  var birds = Survey<Text>.new()
  birds.observe("wren", 8)
  for bird in ["robin", "jay", "robin", "owl", "jay", "kite", "rook", "swift"] {
    birds.observe(bird)
  }

  Console.print("{birds.kinds()} seen, of an estimated {birds.richness()}")
  Console.print("the next is new with a chance of {birds.chance_of_new()}")
  if birds.expected_gain(16) is some(gain) {
    Console.print("16 more should find {gain.to_fixed(1)} new kinds")
  }

  match birds.advice(StopRule { min_samples: 60, threshold: 0.05 }) {
    :too_early => Console.print("too early to say")  // This one, since 16 is fewer than 60.
    :keep_going => Console.print("keep going")
    :stop => Console.print("time to stop")
  }
}
```

Then `stet run` prints:

```text
7 seen, of an estimated 10.75
the next is new with a chance of 0.25
16 more should find 2.4 new kinds
too early to say
```

[demo/main.stet](demo/main.stet) is a longer program, in which two testers record fuzzing sessions and merge their results. Run it from this folder with `stet run demo/main.stet`.

## Calls
A kind is any type that can be a Map's key and owns its data, such as a Text, an Int, a variant or a record. A **sample** is one unit of effort: a single observation, or a whole session. A survey holds just one of those two **sorts**, since nothing says how many single observations a session is worth. Its first sample settles which, even if that's an empty session or comes from a merge.

| Call | What it does |
|-|-|
| `observe(kind, times = 1)` | Records single observations, each a sample. |
| `observe_session(kinds)` | Records one session as one sample. A kind counts once in it, however often it's listed. Record empty sessions too. |
| `observe_summary(sessions, counts)` | Records many sessions at once, just as merging them would. `counts` is a Map of how many of them each kind was seen in. A kind with a count of 0 isn't seen. |
| `merge(other)` | Adds the samples of another survey. |
| `combine(drop, keep)` | Makes two kinds one, under the name `keep`. See [Combining two kinds](#combining-two-kinds). |
| `combine_all(pairs)` | Does that for a Map from each kind to drop to the kind to keep. See [Combining many pairs](#combining-many-pairs). |
| `Survey.rebuild(sort, counts, samples, observations)` | Makes a survey again from its stored numbers. See [Carrying on later](#carrying-on-later). |
| `sort` | `:single_observations` or `:sessions`, or none before the first sample. |
| `samples`, `observations()`, `kinds()` | The totals so far. |
| `count(kind)`, `counts()` | The count for one kind, or for all of them in the order of discovery. |
| `kinds_seen(times)`, `tally()` | How many kinds have one count, or a row for each count, rarest first. |
| `chance_of_new()` | The chance that the next sample has a new kind. |
| `chance_per_observation()` | The chance that the next observation is of a new kind. It only differs if there are sessions. |
| `richness()`, `unseen()` | A lower estimate of the kinds in all, and of those not yet seen. |
| `expected_gain(more_samples)` | The new kinds expected from that many more samples. It's none until there are two samples. |
| `advice(rule)` | `:too_early` before `min_samples`, then `:stop` while `chance_of_new()` is below `threshold`, and otherwise `:keep_going`. |
| `chance_of_new_range(level)`, `chance_per_observation_range(level)` | A `Range` around each chance, with a `low` end and a `high` end. |
| `richness_range(level)`, `unseen_range(level)`, `expected_gain_range(more_samples, level)` | A `Range` around each of those. It's none while `unseen()` is 0, since a range of no width would claim certainty. |
| `cautious_advice(rule, level)` | The same as `advice`, except that `:stop` becomes `:not_sure_yet` unless the high end of `chance_of_new_range` is below `threshold` too. |

In the order of discovery, the kinds already seen keep their places. New ones follow, in the order that the session, the summary or the other survey first had them.

`observe`, `observe_session`, `observe_summary` and `merge` can fail with a `Problem`, and then change nothing. If a call has several problems, it gives the first of these:

| Problem | When |
|-|-|
| `:negative_count` | `times`, `sessions` or a summary's count is negative. |
| `:count_above_sessions` | A summary has a count above its own number of sessions. |
| `:mixed_sorts` | The call would add samples of the other sort. One that adds no samples is never a mix. |
| `:too_many` | The samples or the observations wouldn't fit in an Int. |

Recording a kind, every estimate, every range and both forms of advice take constant time on average, so you can ask after each sample. The time for a summary, a merge or a rebuild depends on the kinds that it brings, and not on the samples. Memory grows with the number of kinds, and not with the observations.

## Ranges and cautious advice
These take a `Level`, which is `:percent_80`, `:percent_90`, `:percent_95` or `:percent_99`.

```stet
import field/unseen { StopRule, Survey }

fn main() {
  var birds = Survey<Text>.new()
  birds.observe("wren", 94)
  for bird in ["robin", "robin", "owl", "kite", "rook", "swift"] { birds.observe(bird) }

  chance = birds.chance_of_new_range(:percent_95)
  Console.print("{chance.low.to_fixed(3)} to {chance.high.to_fixed(3)}")  // 0.007 to 0.111
  if birds.richness_range(:percent_95) is some(kinds) {
    Console.print("{kinds.low.to_fixed(0)} to {kinds.high.to_fixed(0)} kinds")  // 7 to 70
  }

  // The chance is estimated as 0.04, so `advice` would say to stop.
  match birds.cautious_advice(StopRule { min_samples: 60, threshold: 0.1 }, :percent_95) {
    :too_early => Console.print("too early to say")
    :keep_going => Console.print("keep going")
    :not_sure_yet => Console.print("not sure yet")  // This one, since 0.111 isn't below 0.1.
    :stop => Console.print("time to stop")
  }
}
```

Neither form of advice is final, since a new kind can turn a `:stop` back. The ranges have three limits:
- The richness range surrounds a lower estimate, so with many very rare kinds the truth lies above it.
- All ranges are too narrow if kinds tend to turn up together in sessions.
- The gain's range is for the average gain. What you really find will often lie outside it, especially for a small effort.

## Combining two kinds
Two names for one species look like two rare kinds, which inflates the estimates. Give `combine` the kind to drop and the kind to keep:

```stet
import field/unseen { Survey }

fn main() {
  var birds = Survey<Text>.new()
  birds.observe("wren", 8)
  for bird in ["robin", "jay", "robin", "peewit", "jay", "kite", "rook", "lapwing"] {
    birds.observe(bird)
  }

  Console.print("{birds.kinds()} seen, of an estimated {birds.richness()}")  // 7 and 10.75
  birds.combine(drop: "peewit", keep: "lapwing")
  Console.print("{birds.kinds()} seen, of an estimated {birds.richness()}")  // 6 and 6.625
  Console.print(birds.counts().keys().join(", "))  // wren, robin, jay, lapwing, kite, rook
}
```

- The kept kind gets the sum of the two counts, and the earlier of their places in the order of discovery. If it hadn't been seen, that just renames the dropped kind.
- Nothing changes if the dropped kind hasn't been seen, or if the two are the same.
- The samples, the observations and the sort stay as they were.
- The richness can rise as well as fall, since combining may leave fewer kinds that were seen twice.
- The dropped name is forgotten. If it arrives again, by any call, it's a new kind.
- It takes time in proportion to the number of kinds, and holds a second copy of the counts while it runs. So for many pairs, use `combine_all`. A `combine` that's refused, or changes nothing, takes constant time.

A survey doesn't know which sessions two kinds shared, so **a session that had both is counted twice.** That makes the kind look better known than it is, which can advise stopping too soon. If the sum would be above the number of sessions, the call fails with `CountAboveSessions` and changes nothing, since such a survey couldn't be rebuilt. It never fails for single observations. If you know how many sessions had either kind, put that count in a summary for a new survey instead.

## Combining many pairs
Give `combine_all` a Map from each kind to drop to the kind to keep. Its time is in proportion to the kinds plus the pairs.

```stet
import field/unseen { Survey }

fn main() {
  var crashes = Survey<Text>.new()
  for signature in ["timeout", "segv", "stall", "leak", "hang"] { crashes.observe(signature) }

  crashes.combine_all(Map.of_pairs([("timeout", "hang"), ("stall", "hang"), ("leak", "oom")]))
  Console.print(crashes.counts().keys().join(", "))  // hang, segv, oom
  Console.print("{crashes.count("hang")}")  // 3
}
```

It gives what combining those pairs one at a time would, order of discovery included. So here too, **a session that had several of the kinds is counted for each.** A pair that names one kind twice is ignored. A refusal is the first of these, and changes nothing, even for the pairs that were fine:

| Failure | When |
|-|-|
| `KeptAndDropped` | A kind is kept by one pair and dropped by another, whether or not those kinds have been seen. Point each dropped kind straight at its final name. |
| `CountAboveSessions` | A combined count would be above the number of sessions. |

## Carrying on later
Store a survey's `sort`, its `counts()` in their order, its `samples` and its `observations()`. `Survey.rebuild` makes the survey again from those:

```stet
import field/unseen { Survey }

fn main() {
  var birds = Survey<Text>.new()
  birds.observe("wren", 8)
  for bird in ["robin", "jay"] { birds.observe(bird) }

  again = Survey<Text>.rebuild(birds.sort, birds.counts(), birds.samples, birds.observations())
  Console.print("{again.chance_of_new()}")  // 0.2, as it was.

  cut_short = Map<Text, Int>.of_pairs([("wren", 8)])
  _ = Survey<Text>.rebuild(birds.sort, cut_short, birds.samples, birds.observations()) catch e {
    Console.print("{e}")  // no survey has this sort, these counts and these totals
  }
}
```

A kind with a count of 0 isn't seen. The call fails with `DamagedSurvey` unless all of these hold:
- No number is negative, and no count is above the samples.
- The counts add up to exactly the observations.
- For single observations, the samples equal the observations.
- There's no sort exactly when there are no samples.

**Damaged numbers that still agree go unnoticed,** such as two counts that were swapped, or a wrong number of sessions that no count is above. If you didn't store the observations, you can add up the counts, but then lost counts of sessions go unnoticed too.

Two other mistakes go unnoticed:
- Don't pass the `counts()` of a survey of sessions to `observe`. That makes each sighting a sample, and the chance comes out too low.
- Don't count samples twice, by a merge or a summary. Neither looks for samples that the survey already has, so kinds seen once would seem to have been seen twice, which can advise stopping too soon.

## The estimates
With n samples, f1 kinds seen once and f2 seen twice:

| Estimate | Formula |
|-|-|
| Chance of a new kind (Good-Turing) | f1 / n, at most 1, and 1 with no samples. Per observation, n is the number of observations. |
| Unseen kinds, f0 (Chao1, or Chao2 for sessions) | (n − 1)/n × f1² / (2 f2), or (n − 1)/n × f1 (f1 − 1) / 2 if f2 is 0 |
| Gain from m more samples (Chao and others, 2014) | f0 × (1 − (1 − f1 / (n f0 + f1))^m), or 0 if f0 is 0 |

- They suppose that samples are independent, of about equal effort, and from a population that isn't changing. So keep a survey's sessions similar. A fuzzer that learns as it goes may find more than they predict. Samples that break those assumptions, such as a log that's sorted by kind, can make even the cautious advice stop too soon.
- Richness tends to be low, since very rare kinds leave no trace. It isn't a guaranteed bound, and by chance it can be too high.
- The gain levels off at `unseen()`, so it runs low once the extra samples are more than about as many as you already have. After 300 samples, that's beyond about 300 more, or 600 in all.
- `unseen()` is above 0 exactly when there are at least two samples, a kind seen once, and another seen once or twice. So with one kind seen once and none twice, it and the gain are 0 although the chance of a new kind isn't.
- The chance is 0 whenever no kind has been seen just once, which easily happens early. So make `min_samples` at least 3 / `threshold`. Enough sessions that find nothing at all advise stopping too, so check that your sampling works.
- Stopping at the first `:stop` favors a chance that happens to be low. The true chance is then often above the threshold, and sometimes twice it, so leave a margin or use `cautious_advice`. In simulated surveys with a threshold of 0.05, the true chance was still above it after about half of the plain stops, and about 2% of the cautious ones at 95%. But if you ask after every sample, a level of 95% doesn't limit such stops to 5%.

For the ranges, S kinds have been seen, and A is (n − 1)/n. At the four levels, z is 1.281552, 1.644854, 1.959964 and 2.575829. L and H are f1 + z²/2 minus and plus z √(f1 + 2 f2 + z²/4), with L at least 0.

| Range | Formula |
|-|-|
| Chance of a new kind | L / n to H / n, each at most 1, and 0 to 1 if n is 0. Per observation, n is the number of observations. |
| Unseen kinds (Chao's log-normal interval) | f0 / C to f0 × C, where C is exp(z √ln(1 + V / f0²)). V is f2 (A r²/2 + A² r³ + A² r⁴/4), where r is f1 / f2. If f2 is 0, V is f0 + A² f1 (2 f1 − 1)²/4 − A² f1⁴ / (4 (S + f0)). |
| Richness | S plus each of those ends. |
| Gain | The gain with L for f1 and f0 / C for f0, to the gain with H and f0 × C. |

The richness range starts above the kinds seen, so it just misses if you've already found them all.

One observation finds one kind at most. So in a survey of single observations, a gain or an end of its range that would be above m is m instead. A session can find many kinds, so surveys of sessions have no such limit.

## What's proved
- **Nothing is lost or invented.** An observation, a session, a summary or a merge adds exactly what it was given to the counts and the totals. Combining moves each dropped kind's count to the kept kind, and changes no other count and neither the samples nor the observations. Kinds are listed in the order described above.
- **The tally is always right.** It says what a recount would, rarest first, and adds up to exactly the kinds and observations recorded, including after merging or combining.
- **A refused call changes nothing.** Each call is refused exactly when this page says, and with the first failure that applies. A survey keeps the sort of its first sample, and never holds both.
- **You're told to stop only when your rule is met.** `advice` says stop exactly when you have the minimum sample and the chance is below the threshold, and never before the first sample. Cautious advice differs only in waiting until the chance's high end is below the threshold too, and when it says stop, so does every lower level.
- **The estimates make sense.** Both chances and `unseen()` follow the formulas above, and a chance is from 0 to 1. The richness is the kinds seen plus `unseen()`. It's finite, and never below the kinds seen. The gain is from 0 to `unseen()`, and is 0 for no more samples.
- **Every range holds its own estimate.** It never goes below the kinds seen for richness, outside 0 to 1 for a chance, or below 0 for the rest. For single observations, neither the gain from m more nor its range is above m. A gain or a range is none exactly when this page says.
- **A rebuilt survey can stand in for its original.** A rebuild from a survey's own numbers is never refused, and gives the same answers and refusals, then and after any further calls. Any rebuild that's accepted has exactly the numbers that it was given. Storing them is up to you.
- **No call panics, and no count or total overflows,** so long as the call passes the run-time checks below and memory lasts.

The proofs have three limits:
- They're for surveys of Text, Int, u64, u8, one record and one variant. Other types of kind use the same code, but your own release doesn't prove this list again for your type. It proves only what it needs to rule out panics.
- They can't see into logarithms and exponentials. So the bounds on the gain, and on the ranges for the unseen kinds, the richness and the gain, hold because the code limits those answers on every call: one that strayed would be moved back to its bound.
- They're about floats. `unseen()` is within 1 part in 10^14 of its formula. The limit of m on the gain is proved for `F64(m)`, which could round up above 2^53, so there it's only tested that the gain stays below m.

## What's only tested
- **The estimates come near the truth.** In simulated populations they do, their ranges mostly hold the truth, and a cautious stop seldom comes too soon.
- **The gain follows its formula,** and grows with effort. The proofs alone would allow a gain that's always 0, so tests compare it with the formula on drawn surveys of up to 2^62 samples. They also show that it never strays, so the only limit that changes it is m, for single observations.
- **The ranges follow their formulas,** and never stray either. The proofs alone would allow ranges that are far too narrow or too wide, and so a cautious stop that comes too soon. Tests also show that a tiny end keeps its precision, and that the high ends are finite for up to 2^32 − 1 kinds, 2^63 − 1 samples and as many more.
- **Many pairs give just what one at a time would.** Each way is proved to follow its own rule, and tests compare the two.
- **The calls are as quick as this page says.** test/large.stet asks for ranges and advice after every sample, with a million kinds. It also combines and rebuilds surveys of that size, one of them with over 2^62 sessions. Another test records a summary of 2^63 − 1 sessions.
- **A program that adds the package can be released.** test/release.sh tries one, whose kinds are u64.

To check all of this yourself, run `stet prove --thorough` and then `stet test --thorough --scripts` in this folder.

## What's checked at run time
A call panics unless its threshold is from 0 to 1, its `min_samples` is from 0 to 2^56, and its `more_samples` isn't negative. Test a threshold from outside with `Threshold.of(x)`.

A survey holds at most 2^32 − 1 kinds, as a Map does. A kind of a recursive type, such as a tree, can run out of stack if it's nested very deeply, so a program that says `must not panic` can't use such a type.

# unseen

A Stet package that tells you when to stop looking. Feed it the kinds that you observe, such as crash types or species. From how many were seen once, twice and more, it estimates the chance that the next sample is new, how many kinds there are in all, and what more effort would find. It can also say how sure each estimate is.

Add it to your project with `stet add PATH/TO/THIS/FOLDER field/unseen`, and then:

```stet
import field/unseen { StopRule, Survey }

fn main() {
  var birds = Survey<Text>.new()
  birds.observe("wren", 8)
  for bird in ["robin", "jay", "robin", "owl", "jay", "kite", "rook", "swift"] {
    birds.observe(bird)
  }

  Console.print("{birds.kinds()} seen, of an estimated {birds.richness()}")  // 7 and 10.75
  Console.print("the next is new with a chance of {birds.chance_of_new()}")  // 0.25
  if birds.expected_gain(16) is some(gain) {
    Console.print("16 more should find {gain.to_fixed(1)} new kinds")  // 2.4
  }

  match birds.advice(StopRule { min_samples: 60, threshold: 0.05 }) {
    :too_early => Console.print("too early to say")  // This one, since 16 is fewer than 60.
    :keep_going => Console.print("keep going")
    :stop => Console.print("time to stop")
  }
}
```

[demo/main.stet](demo/main.stet) is a longer program, in which two testers record fuzzing sessions and merge their results.

## Calls
A kind is any type that can be a Map's key and owns its data, such as a Text, an Int, a variant or a record. A **sample** is one unit of effort: a single observation, or a whole session. A survey holds just one of those two **sorts**, since nothing says how many single observations a session is worth. Its first sample settles which, even if that's an empty session or comes from a merge.

| Call | What it does |
|-|-|
| `observe(kind, times = 1)` | Records single observations, each a sample. |
| `observe_session(kinds)` | Records one session as one sample. A kind counts once in it, however often it's listed. Record empty sessions too. |
| `observe_summary(sessions, counts)` | Records many sessions at once, just as merging them would. `counts` is a Map of how many of them each kind was seen in. A kind with a count of 0 isn't seen. |
| `merge(other)` | Adds the samples of another survey. |
| `combine(drop, keep)` | Makes two kinds one, under the name `keep`. See [Combining two kinds](#combining-two-kinds). |
| `combine_all(pairs)` | Does that for a Map from each kind to drop to the kind to keep. See [Combining many pairs](#combining-many-pairs). |
| `Survey.rebuild(sort, counts, samples, observations)` | Makes a survey again from its stored numbers. See [Carrying on later](#carrying-on-later). |
| `sort` | `:single_observations` or `:sessions`, or none before the first sample. |
| `samples`, `observations()`, `kinds()` | The totals so far. |
| `count(kind)`, `counts()` | The count for one kind, or for all of them in the order of discovery. |
| `kinds_seen(times)`, `tally()` | How many kinds have one count, or a row for each count, rarest first. |
| `chance_of_new()` | The chance that the next sample has a new kind. |
| `chance_per_observation()` | The chance that the next observation is of a new kind. It only differs if there are sessions. |
| `richness()`, `unseen()` | A lower estimate of the kinds in all, and of those not yet seen. |
| `expected_gain(more_samples)` | The new kinds expected from that many more samples. It's none until there are two samples. |
| `advice(rule)` | `:too_early` before `min_samples`, then `:stop` while `chance_of_new()` is below `threshold`, and otherwise `:keep_going`. |
| `chance_of_new_range(level)`, `chance_per_observation_range(level)` | A `Range` around each chance, with a `low` end and a `high` end. |
| `richness_range(level)`, `unseen_range(level)`, `expected_gain_range(more_samples, level)` | A `Range` around each of those. It's none while `unseen()` is 0, since a range of no width would claim certainty. |
| `cautious_advice(rule, level)` | The same as `advice`, except that `:stop` becomes `:not_sure_yet` unless the high end of `chance_of_new_range` is below `threshold` too. |

The first four can fail with a `Problem`, and then change nothing. If a call has several, it gives the first of these:

| Problem | When |
|-|-|
| `:negative_count` | `times`, `sessions` or a summary's count is negative. |
| `:count_above_sessions` | A summary has a count above its own number of sessions. |
| `:mixed_sorts` | The call would add samples of the other sort. One that adds no samples is never a mix. |
| `:too_many` | The samples or the observations wouldn't fit in an Int. |

Recording a kind, every estimate, every range and both forms of advice take constant time on average, so you can ask after each sample. The time for a summary, a merge or a rebuild depends on the kinds that it brings, and not on the samples. Memory grows with the number of kinds, and not with the observations.

## Ranges and cautious advice
These take a `Level`, which is `:percent_80`, `:percent_90`, `:percent_95` or `:percent_99`.

```stet
import field/unseen { StopRule, Survey }

fn main() {
  var birds = Survey<Text>.new()
  birds.observe("wren", 94)
  for bird in ["robin", "robin", "owl", "kite", "rook", "swift"] { birds.observe(bird) }

  chance = birds.chance_of_new_range(:percent_95)
  Console.print("{chance.low.to_fixed(3)} to {chance.high.to_fixed(3)}")  // 0.007 to 0.111
  if birds.richness_range(:percent_95) is some(kinds) {
    Console.print("{kinds.low.to_fixed(0)} to {kinds.high.to_fixed(0)} kinds")  // 7 to 70
  }

  // The chance is estimated as 0.04, so `advice` would say to stop.
  match birds.cautious_advice(StopRule { min_samples: 60, threshold: 0.1 }, :percent_95) {
    :too_early => Console.print("too early to say")
    :keep_going => Console.print("keep going")
    :not_sure_yet => Console.print("not sure yet")  // This one, since 0.111 isn't below 0.1.
    :stop => Console.print("time to stop")
  }
}
```

Neither form of advice is final, since a new kind can turn a `:stop` back. The ranges have three limits:
- The richness range surrounds a lower estimate, so with many very rare kinds the truth lies above it.
- All ranges are too narrow if kinds tend to turn up together in sessions.
- The gain's range is for the average gain. What you really find will often lie outside it, especially for a small effort.

## Combining two kinds
Two names for one species look like two rare kinds, which inflates the estimates. Give `combine` the kind to drop and the kind to keep:

```stet
import field/unseen { Survey }

fn main() {
  var birds = Survey<Text>.new()
  birds.observe("wren", 8)
  for bird in ["robin", "jay", "robin", "peewit", "jay", "kite", "rook", "lapwing"] {
    birds.observe(bird)
  }

  Console.print("{birds.kinds()} seen, of an estimated {birds.richness()}")  // 7 and 10.75
  birds.combine(drop: "peewit", keep: "lapwing")
  Console.print("{birds.kinds()} seen, of an estimated {birds.richness()}")  // 6 and 6.625
  Console.print(birds.counts().keys().join(", "))  // wren, robin, jay, lapwing, kite, rook
}
```

- The kept kind gets the sum of the two counts, and the earlier of their places in the order of discovery. If it hadn't been seen, that just renames the dropped kind.
- Nothing changes if the dropped kind hasn't been seen, or if the two are the same.
- The samples, the observations and the sort stay as they were.
- The dropped name is forgotten. If it arrives again, by any call, it's a new kind.
- It takes time in proportion to the number of kinds, and holds a second copy of the counts while it runs. So for many pairs, use `combine_all`.

A survey doesn't know which sessions two kinds shared, so **a session that had both is counted twice.** That makes the kind look better known than it is, which can advise stopping too soon. If the sum would be above the number of sessions, the call fails with `CountAboveSessions` and changes nothing, since such a survey couldn't be rebuilt. It never fails for single observations. If you know how many sessions had either kind, put that count in a summary for a new survey instead.

## Combining many pairs
Give `combine_all` a Map from each kind to drop to the kind to keep. Its time is in proportion to the kinds plus the pairs.

```stet
import field/unseen { Survey }

fn main() {
  var crashes = Survey<Text>.new()
  for signature in ["timeout", "segv", "stall", "leak", "hang"] { crashes.observe(signature) }

  crashes.combine_all(Map.of_pairs([("timeout", "hang"), ("stall", "hang"), ("leak", "oom")]))
  Console.print(crashes.counts().keys().join(", "))  // hang, segv, oom
  Console.print("{crashes.count("hang")}")  // 3
}
```

It gives what combining those pairs one at a time would, order of discovery included. So here too, **a session that had several of the kinds is counted for each.** A pair that names one kind twice is ignored. A refusal is the first of these, and changes nothing, even for the pairs that were fine:

| Failure | When |
|-|-|
| `KeptAndDropped` | A kind is kept by one pair and dropped by another, whether or not those kinds have been seen. Point each dropped kind straight at its final name. |
| `CountAboveSessions` | A combined count would be above the number of sessions. |

## Carrying on later
Store a survey's `sort`, its `counts()` in their order, its `samples` and its `observations()`. `Survey.rebuild` makes the survey again from those:

```stet
import field/unseen { Survey }

fn main() {
  var birds = Survey<Text>.new()
  birds.observe("wren", 8)
  for bird in ["robin", "jay"] { birds.observe(bird) }

  again = Survey<Text>.rebuild(birds.sort, birds.counts(), birds.samples, birds.observations())
  Console.print("{again.chance_of_new()}")  // 0.2, as it was.

  cut_short = Map<Text, Int>.of_pairs([("wren", 8)])
  _ = Survey<Text>.rebuild(birds.sort, cut_short, birds.samples, birds.observations()) catch e {
    Console.print("{e}")  // no survey has this sort, these counts and these totals
  }
}
```

A kind with a count of 0 isn't seen. The call fails with `DamagedSurvey` unless all of these hold:
- No number is negative, and no count is above the samples.
- The counts add up to exactly the observations.
- For single observations, the samples equal the observations.
- There's no sort exactly when there are no samples.

**Damaged numbers that still agree go unnoticed,** such as two counts that were swapped, or a wrong number of sessions that no count is above. If you didn't store the observations, you can add up the counts, but then lost counts of sessions go unnoticed too.

Two other mistakes go unnoticed:
- Don't pass the `counts()` of a survey of sessions to `observe`. That makes each sighting a sample, and the chance comes out too low.
- Don't count samples twice, by a merge or a summary. Neither looks for samples that the survey already has, so kinds seen once would seem to have been seen twice, which can advise stopping too soon.

## The estimates
With n samples, f1 kinds seen once and f2 seen twice:

| Estimate | Formula |
|-|-|
| Chance of a new kind (Good-Turing) | f1 / n, at most 1, and 1 with no samples. Per observation, n is the number of observations. |
| Unseen kinds, f0 (Chao1, or Chao2 for sessions) | (n − 1)/n × f1² / (2 f2), or (n − 1)/n × f1 (f1 − 1) / 2 if f2 is 0 |
| Gain from m more samples (Chao and others, 2014) | f0 × (1 − (1 − f1 / (n f0 + f1))^m), or 0 if f0 is 0 |

- They suppose that samples are independent, of about equal effort, and from a population that isn't changing. So keep a survey's sessions similar. A fuzzer that learns as it goes may find more than they predict.
- Richness tends to be low, since very rare kinds leave no trace. It isn't a guaranteed bound, and by chance it can be too high.
- The gain levels off at `unseen()`, so it runs low beyond about twice your effort so far. With one kind seen once and none twice, both are 0 although the chance of a new kind isn't.
- The chance is 0 whenever no kind has been seen just once, which easily happens early. So make `min_samples` at least 3 / `threshold`.
- Stopping at the first `:stop` favors a chance that happens to be low. The true chance is then often above the threshold, and sometimes twice it, so leave a margin or use `cautious_advice`. In simulated surveys with a threshold of 0.05, the true chance was still above it after about half of the plain stops, and about 2% of the cautious ones at 95%.

For the ranges, S kinds have been seen, and A is (n − 1)/n. At the four levels, z is 1.281552, 1.644854, 1.959964 and 2.575829. L and H are f1 + z²/2 minus and plus z √(f1 + 2 f2 + z²/4), with L at least 0.

| Range | Formula |
|-|-|
| Chance of a new kind | L / n to H / n, each at most 1, and 0 to 1 if n is 0. Per observation, n is the number of observations. |
| Unseen kinds (Chao's log-normal interval) | f0 / C to f0 × C, where C is exp(z √ln(1 + V / f0²)). V is f2 (A r²/2 + A² r³ + A² r⁴/4), where r is f1 / f2. If f2 is 0, V is f0 + A² f1 (2 f1 − 1)²/4 − A² f1⁴ / (4 (S + f0)). |
| Richness | S plus each of those ends. |
| Gain | The gain with L for f1 and f0 / C for f0, to the gain with H and f0 × C. |

One observation finds one kind at most. So in a survey of single observations, a gain or an end of its range that would be above m is m instead. A session can find many kinds, so surveys of sessions have no such limit.

## What's proved
These are proved for surveys of Text, Int, u64, u8, one record and one variant. Other types of kind use the same code, but your own release doesn't prove this list again for your type. It proves only what it needs to rule out panics.
- An observation, a session, a summary or a merge adds exactly what it was given to each kind's count and to the totals, with a kind counted once in a session. It's refused exactly when a `Problem` above applies, and then gives the first of them and changes nothing.
- Combining two different kinds gives the kept one the sum of their counts, and the dropped one 0. It changes no other count, and not the samples, the observations or the sort.
- Combining two different kinds is refused exactly when the survey is of sessions and their counts add up to more than the number of sessions. A refusal changes nothing, and nor does dropping a kind that hasn't been seen or giving the same kind twice.
- Combining many pairs gives each kind the sum of the counts that end up under its name. It changes no count but those of the kinds named, and not the samples, the observations or the sort. It's refused exactly when one of its two failures above applies, and then gives the first of them and changes nothing.
- No survey holds both sorts. It has no sort until its first sample, and then keeps that sample's sort.
- A rebuild is refused exactly when its numbers break one of the four rules above. One that's accepted has exactly the sort, the counts and the totals that it was given, with the kinds in their order.
- A rebuild from a survey's own numbers is never refused, and the result gives every answer that the original does, then and after any further calls. That includes ranges, cautious advice, refusals, and being merged into another survey. Storing the numbers is up to you.
- Kinds are listed in the order of discovery. When samples are added, those already seen keep their places, and new ones follow, in the order that the session, the summary or the other survey first had them. Combining, for one pair or many, puts a kept kind in the earliest place of the kinds that it now stands for, and the others keep their order.
- The tally always says what a recount would, and adds up to exactly the kinds and observations recorded, including after merging or combining. Its rows are rarest first, with no count repeated.
- `unseen()` follows the formula above, to within 1 part in 10^14 for rounding. It's above 0 exactly when there are at least two samples, a kind seen once, and another seen once or twice.
- Richness is the kinds seen plus `unseen()`. It's finite, and never below the number of kinds seen.
- There's a gain exactly when there are at least two samples. It's from 0 to `unseen()`, never NaN, and 0 for no more samples.
- Both chances follow the formula above, and are from 0 to 1.
- `advice` says to stop exactly when the minimum sample has been reached and the chance is below the threshold. It never does before the first sample.
- Every range holds its own estimate, rounding included. It never goes below the kinds seen for richness, outside 0 to 1 for a chance, or below 0 for the rest.
- The unseen kinds, the richness and the gain have a range exactly when `unseen()` is above 0. The gain's is 0 to 0 for no more samples.
- In a survey of single observations, neither the gain from m more nor either end of its range is above `F64(m)`.
- Cautious advice says too early or keep going exactly when `advice` does. It says stop exactly when `advice` does and the chance's high end is below the threshold, and then it says stop at every lower level too.
- No call panics, if it passes the run-time checks below and memory lasts. No count or total can overflow.

The proof can't see into logarithms and exponentials. So the bounds on the gain, and on the ranges for the unseen kinds, the richness and the gain, hold because the code limits those answers on every call: one that strayed would be moved back to its bound.

**Only tested:**
- That the gain follows the formula above and grows with effort, and that those limits never change it. The proof alone would allow a gain that's always 0, so tests compare it with the formula on drawn surveys of up to 2^62 samples.
- That the ranges follow the formulas above, that a tiny end keeps its precision, and that those limits never change an end. The proof alone would allow ranges that are far too narrow or too wide, and so a cautious stop that comes too soon.
- That the gain from single observations stays below m where `F64(m)` could round up, above 2^53.
- That the high ends of the unseen kinds, the richness and the gain are finite. Tests try the formulas for up to 2^32 − 1 kinds, 2^63 − 1 samples and as many more.
- That the estimates come near the truth for simulated populations, that their ranges mostly hold it, and that a cautious stop seldom comes too soon.
- That ranges and cautious advice are quick enough to ask for after every sample. test/large.stet does, with a million kinds.
- That a summary's time doesn't depend on its sessions. A test records 2^63 − 1 of them.
- That combining is quick, and its time doesn't depend on the samples. test/large.stet combines two of a million kinds, in a survey of over 2^62 sessions.
- That many pairs give just what one at a time would. Each way is proved to follow its own rule above, and tests compare the two.
- That combining many pairs and rebuilding are quick. test/large.stet folds a million signatures into 100 bugs, and rebuilds surveys of about a million kinds.
- That a program which adds the package can be released. test/release.sh tries one, whose kinds are u64.

**Checked at run time,** with a panic: that a threshold is from 0 to 1, that `min_samples` is from 0 to 2^56, and that `more_samples` isn't negative. Test a threshold from outside with `Threshold.of(x)`. A survey holds at most 2^32 − 1 kinds, as a Map does. A kind of a recursive type, such as a tree, can run out of stack if it's nested very deeply, so a program that says `must not panic` can't use such a type.

# Reviews

## 2027-01-07, at 0daa6e8
**No bug found.**

### What I tried
All of it was from programs that add the package, as a user's would.
- 60,000 random calls, against a separate model of README.md's rules and formulas in 90-digit arithmetic. They mixed observations, sessions, summaries, merges (into itself too), combines and rebuilds, with empty and odd names, negative counts, and totals and efforts up to 2^63 − 1. Every refusal, count, order, tally and piece of advice agreed. Every estimate and range was within 2 parts in 10^15, at all four levels.
- A release for each of 16 types of kind, including a tuple, an optional, a list, an array, a ranged Int and a tree. All were released and gave the same answers. All but the tree's said `must not panic`.
- Times for 1 and 4 million kinds, with keys that differ only in their high bits or in the middle of a long text, for 30 million Ints, and for 2 million different counts. All grew about in proportion. I didn't try 2^32 − 1 kinds, which needs too much memory.
- README.md's three programs, which print what they say, and its figures for stopping too soon. In three simulated populations, 50% to 52% of the plain stops came too soon, and 2% to 3% of the cautious ones at 95%.

### For the owner to decide
README.md, NOTES.md or the ticket allows each of these, but each could hurt a user. The worst is first.

1. **Combining two kinds that shared a session can advise stopping too soon.** Record 494 sessions of "segv", and six sessions that each have a different rare bug under two names. Combine each pair. With a minimum of 300 and a threshold of 0.01, the chance is 0, the richness 7 and the advice stop. With one name for each bug from the start, they're 0.012, 21.97 and keep going. The call gives no sign of this, and two signatures of one bug may often share a session.
2. **Whether such a combine is refused depends on unrelated sessions.** Record six sessions of both "hang" and "timeout". With four empty sessions besides, combining them fails with `CountAboveSessions`, although the ticket names no refusal. With six empty ones it succeeds, and "hang" has a count of 12 of 12 sessions, although it was in 6. This and the first are NOTES.md's open question.
3. **Samples that are merged twice can make even the cautious advice stop.** Take the survey in 1 with one name for each bug, and merge a copy of it in, as a repeated import would. The chance falls from 0.012 to 0, and both forms of advice go from keep going to stop at 95%.
4. **Loading sessions by `observe` can advise stopping too soon.** Record 100 sessions of "x", "y" and "z", ten of which also have a kind of their own. Pass its `counts()` to a new survey's `observe`. The chance falls from 0.1 to 0.032, and with a minimum of 60 and a threshold of 0.05, keep going becomes stop.
5. **In some populations, the 95% range for richness mostly misses.** After 300 sessions, it held the truth in 467 of 500 surveys of 150 equally common kinds. When kinds came in groups of ten, that fell to 213. With 2,000 kinds, most of them very rare (the chance of the kth in proportion to 1 / k^1.5), it was 0.
6. **The gain can contradict the other answers.** After "a" three times and "b" once, the chance of a new kind is 0.25, but the gain from 100 more samples is 0, with no range. After ten single observations that all differ, the 95% range for the gain from one more is 0.52 to 1.82, although one observation can find at most one kind.
7. **Many combines are slow.** The ticket says that they're seldom, and each takes time in proportion to the kinds. But folding 20,000 crash signatures into 100 bugs took 9 seconds, and 100,000 took 5 minutes.

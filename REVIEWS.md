# Reviews

## 2027-01-07, at 0daa6e8
**No bug found.**

### What I tried
All of it was from programs that add the package, as a user's would.
- 60,000 random calls, against a separate model of README.md's rules and formulas in 90-digit arithmetic. They mixed observations, sessions, summaries, merges (into itself too), combines and rebuilds, with empty and odd names, negative counts, and totals and efforts up to 2^63 − 1. Every refusal, count, order, tally and piece of advice agreed. Every estimate and range was within 2 parts in 10^15, at all four levels.
- A release for each of 16 types of kind, including a tuple, an optional, a list, an array, a ranged Int and a tree. All were released and gave the same answers. All but the tree's said `must not panic`.
- Times for 1 and 4 million kinds, with keys that differ only in their high bits or in the middle of a long text, for 30 million Ints, and for 2 million different counts. All grew about in proportion. I didn't try 2^32 − 1 kinds, which needs too much memory.
- README.md's three programs, which print what they say, and its figures for stopping too soon. In three simulated populations, 50% to 52% of the plain stops came too soon, and 2% to 3% of the cautious ones at 95%.

### For the owner to decide
README.md, NOTES.md or the ticket allows each of these, but each could hurt a user. The worst is first.

1. **Combining two kinds that shared a session can advise stopping too soon.** Record 494 sessions of "segv", and six sessions that each have a different rare bug under two names. Combine each pair. With a minimum of 300 and a threshold of 0.01, the chance is 0, the richness 7 and the advice stop. With one name for each bug from the start, they're 0.012, 21.97 and keep going. The call gives no sign of this, and two signatures of one bug may often share a session.
2. **Whether such a combine is refused depends on unrelated sessions.** Record six sessions of both "hang" and "timeout". With four empty sessions besides, combining them fails with `CountAboveSessions`, although the ticket names no refusal. With six empty ones it succeeds, and "hang" has a count of 12 of 12 sessions, although it was in 6. This and the first are NOTES.md's open question.
3. **Samples that are merged twice can make even the cautious advice stop.** Take the survey in 1 with one name for each bug, and merge a copy of it in, as a repeated import would. The chance falls from 0.012 to 0, and both forms of advice go from keep going to stop at 95%.
4. **Loading sessions by `observe` can advise stopping too soon.** Record 100 sessions of "x", "y" and "z", ten of which also have a kind of their own. Pass its `counts()` to a new survey's `observe`. The chance falls from 0.1 to 0.032, and with a minimum of 60 and a threshold of 0.05, keep going becomes stop.
5. **In some populations, the 95% range for richness mostly misses.** After 300 sessions, it held the truth in 467 of 500 surveys of 150 equally common kinds. When kinds came in groups of ten, that fell to 213. With 2,000 kinds, most of them very rare (the chance of the kth in proportion to 1 / k^1.5), it was 0.
6. **The gain can contradict the other answers.** After "a" three times and "b" once, the chance of a new kind is 0.25, but the gain from 100 more samples is 0, with no range. After ten single observations that all differ, the 95% range for the gain from one more is 0.52 to 1.82, although one observation can find at most one kind.
7. **Many combines are slow.** The ticket says that they're seldom, and each takes time in proportion to the kinds. But folding 20,000 crash signatures into 100 bugs took 9 seconds, and 100,000 took 5 minutes.

## 2027-01-07, a second review, at 0306b38
**No bug found.**

### What I tried
I looked where the review above didn't, from scratch programs that add the package.
- Giving a survey its own keys and counts as arguments, merging surveys within one list, swapping two names by `combine`, and changing a survey after copying it. Also 50 tasks that observed, combined and merged in one shared survey. Every count was right. The compiler refused all eight ways that I tried to change a survey's fields or counts from outside.
- The plain advice against exact fractions, in 1.6 million cases at or near the threshold, of which 7,147 were ties. Each was tried at the minimum sample and one short of it. All agreed.
- The ranges against each other, in 11,220 surveys of up to 2^63 − 1 sessions. A higher level's range always held a lower one's. The gain's ends never fell with more effort, or passed those for the unseen kinds.
- Saving 2,000 surveys as JSON and rebuilding them as README.md says, with odd names and counts above 2^53. All gave their original answers, and the same digits natively, in JavaScript and in Wasm. A `Sort` can't be written as JSON, so I stored its name.
- Times for 100 million observations of one kind, 2 million small merges and summaries, 4 million refused merges, a session that lists 40 million sightings, and `counts()` and `tally()` after every sample. None took over 3 seconds.
- The demo as of three earlier commits, which prints what it did, and the folder tests/ from before combining, which passes unedited. A program that says `must not panic` and reads its rule from its arguments was released.

### For the owner to decide
These follow README.md's formulas, but each could hurt a user. The worst is first. All the advice is for a minimum of 60 and a threshold of 0.05.

1. **A rebuild doesn't notice counts that were cut short.** Observe "wren" 90 times and ten other kinds once each. Give README.md's `rebuild` just the first count, with the stored 100 samples. It succeeds with 90 samples, the chance falls from 0.1 to 0, and both forms of advice go from keep going to stop at 95%. The same happens for sessions, but for single observations the stored numbers plainly disagree. Rare kinds tend to be listed last, so they're the ones lost.
2. **Samples that break README.md's assumptions can make even the cautious advice stop,** with no sign from any call.
   - A sorted log: feed in 100 of one kind and then 100 that all differ, asking after each. The plain advice stops at 60, and the cautious at 77 at 95%, having seen 1 of 101 kinds. In 2,000 shuffles of that log, neither ever stopped.
   - A population that changes: after 10,000 of one kind and then 400 new kinds in a row, the chance is 0.038, and it's stop even at 99%.
   - Unequal sessions: after 60 long ones that each find a common kind and a new one, the chance is 1. Add 2,000 short ones that find nothing, and it's 0.029, and stop even at 99%.
3. **The gain's range is for the average, and not for what you'll really find.** README.md's two limits on ranges don't mention this. After 300 observations of 150 equally common kinds, the 95% range for 10 more held the true average in 1,915 of 2,000 surveys, but the number then found in only 1,063. For 30 more it held that number in 1,398, and for 300 more in 1,886.
4. **Combining can raise the richness,** although the ticket and README.md only show it falling. Observe 20 kinds once each, two kinds twice each, and one 76 times. Combine one of those two into the common kind. The richness goes from 122 to 220, and its high end at 95% from 439 to 1,153.
5. **A survey that has seen nothing can advise stopping,** as it would if a broken harness reported no crashes. After 60 empty sessions the plain advice is stop, and after 77 so is the cautious at 95%, with a richness of 0 and a chance per observation of 1.
6. **A level of 95% doesn't limit early stops to 5%, if you ask after every sample.** When each of 5,000 observations was new with a chance of 0.051, the cautious advice said stop at some point in 288 of 2,000 surveys. It matters only near the threshold: at 0.06 it was 58, and at 0.1 it was 1.
7. **The range for richness never allows that you've found everything.** After 1,000 observations of 150 equally common kinds, the 95% range lay wholly above 150 in 1,210 of the 1,434 surveys that had one. The miss is small: the median of those low ends was 150.02, and the highest 151.7.

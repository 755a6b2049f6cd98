# Notes

## Open questions about the spec
- **Does a kind that turns up twice in one session count twice?** It counts once. Sightings within a session tend to come in clumps (a flock, or one crash that repeats), and counting each would make a rare kind look well known and advise stopping too soon. A user who wants each one counted feeds them in singly.
- **What is "the chance of novelty" when there are sessions?** Stopping goes by the chance that the next *session* finds something new, since that's the effort the user is deciding on. The chance for one *observation* can be tiny while every session still finds a new kind. Both are reported, and they're equal when kinds are fed in singly.
- **What does "a minimum sample" count?** Samples, where a sample is one single observation or one whole session. The user chooses the minimum, and there's no default.
- **May one survey mix single observations and sessions?** It may, and a single observation is the same as a session of one kind. That can advise stopping too soon: after 1,000 single sightings of one kind and 30 sessions that each found a new kind, the chance is given as 3%, where the sessions alone give 100%. The alternative is to refuse the mix, in merges too.
- **Should the gain be 0 while the chance of novelty isn't?** It is, when one kind has been seen once and none twice, as the published formula has it. Counts of 1 and 3 give a chance of 25%, and a gain of 0 from any effort. The alternative is to reckon as if one kind had been seen twice whenever none has, which would add about half a kind to richness for each kind seen once.
- **Should a survey be savable?** It isn't, so only surveys in one process can be merged, unless the user keeps every session and replays it. Feeding `counts()` back to `observe` restores single observations, but turns each sighting in a session into a sample, which can advise stopping too soon. The alternative is to give a survey a saved form.
- **Does "any type" include floats, Sets and Maps?** No, a kind has to be able to be a Map's key. The user converts those first, to a float's `bits()` or a sorted list.

## Rules that must always hold
1. Every observation I feed in is counted exactly once, under its own kind, and a call that's refused changes nothing.
2. The tally of kinds seen once, twice and so on always matches the counts, and adds up to exactly the kinds and observations received.
3. Merging two surveys gives what one survey of all their samples would have.
4. The estimated richness is never below the number of kinds I've already seen.
5. I'm told to stop only when I have my minimum sample and the chance of novelty is below my threshold, and then I am told.
6. Estimates make sense: a chance is from 0 to 1, and the gain from more effort is never negative or more than the kinds thought to remain.

## Other rules
- Kinds are listed in the order they were discovered, which within a session is the order they're first listed. A merge adds the other survey's new kinds after those, in that survey's order.
- Observing a kind 0 times is allowed, and doesn't make it seen. `kinds_seen(0)` is 0, and not an estimate of the unseen kinds.
- A merge can't tell that two surveys share samples, and counts those twice.
- The advice isn't final. A new kind after `:stop` can turn it back to `:keep_going`.
- A threshold of 0 never advises stopping.

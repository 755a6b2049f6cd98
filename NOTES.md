# Notes

## Open questions about the spec
None.

## Rules that must always hold
1. Every observation I feed in is counted exactly once, under its own kind or the one that I've combined it into, and a call that's refused changes nothing.
2. The tally of kinds seen once, twice and so on always matches the counts, and adds up to exactly the kinds and observations received.
3. Merging two surveys gives what one survey of all their samples would have, and a summary of sessions adds just what merging those sessions would.
4. The estimated richness is never below the number of kinds I've already seen.
5. I'm told to stop only when I have my minimum sample and the chance of novelty is below my threshold, and then the plain advice does tell me.
6. Estimates make sense: a chance is from 0 to 1, and the gain from more effort is never negative or more than the kinds thought to remain.
7. A rebuild from a survey's own sort, counts, samples and observations is never refused, and gives every answer that the original does, ranges and cautious advice included, then and after any further calls. An accepted rebuild has exactly the counts and totals that I gave.
8. No survey ever holds both single observations and sessions.
9. Every range holds its own estimate, rounding included. It never goes below the kinds I've seen for richness, outside 0 to 1 for a chance, or below 0 for the rest.
10. Cautious advice never says stop unless the plain advice does, and the cautious advice at every lower level does too.
11. Combining never loses or invents an observation, for one pair or many.
12. Combining changes no count but those of the kinds that I name, for one pair or many.
13. More single observations are never said to find more kinds than their number, by the gain or by either end of its range.

## Other rules
- A kind counts once in a session, however often it turns up. Sightings within a session come in clumps, and counting each would make a rare kind look well known.
- Stopping goes by the chance that the next sample finds something new, so for sessions by the next session, and not the next observation.
- The minimum counts samples, where a sample is one single observation or one whole session. It has no default.
- The published formulas stay, even where the gain is 0 and the chance isn't, since users compare these figures with published ones. Rule 13 is the one exception.
- The gain's bounds may rest on the limit in the code.
- A kind has to be able to be a Map's key. The user converts a float, a Set or a Map first, to its `bits()` or a sorted list.
- Neither a merge nor a summary looks for shared samples, so those are counted twice.
- A survey's first sample settles its sort, and an empty session is a sample. A call that's refused, or that adds no samples, settles nothing. An empty survey takes the sort of one that's merged into it.
- Any call that would add samples of the other sort is refused as a mix. A call that adds no samples is never a mix.
- A summary is refused whole if its number of sessions or a count is negative, or, with a problem of its own, if a count is above its number of sessions. Its time depends on its kinds, and not on its sessions.
- Where a call has several problems, the first of these is given: a negative number, a count above the sessions, a mix, a total that wouldn't fit.
- Kinds are listed in the order they were discovered, which within a session is the order they're first listed. A merge or a summary adds its new kinds after those, in its own order.
- Combining gives the kept kind the sum of the two counts, and the earlier of their places. If the kept kind hasn't been seen, that's a rename. If the dropped kind hasn't been seen, or the two are the same, nothing changes and it isn't refused.
- A survey can't know which sessions two kinds shared, so a combined count is the sum, and a session that had both counts twice. A sum above the number of sessions is refused, since that survey couldn't be rebuilt (rule 7). Both hold for one pair or many.
- Combining many pairs in one call gives what combining them one at a time would, order of discovery included. A pair that names one kind twice is ignored, so it neither keeps nor drops that kind.
- Many pairs are refused if a kind is kept by one and dropped by another, whether or not those kinds have been seen. That has a problem of its own, which comes before a count above the sessions. A refusal changes nothing, even for the pairs that were fine.
- Combining isn't sampling, so it leaves the samples, the observations and the sort alone. Its time is in proportion to the kinds plus the pairs, whatever the samples.
- A dropped name isn't remembered. If it arrives again, by any call, it's a new kind.
- Recording a survey's own counts in a new one, by `observe` for single observations or a summary for sessions, rebuilds it too, but doesn't check them against its totals.
- A combine or a rebuild that's refused fails with a type of its own, so a user's `match` on `Problem` needs no edit.
- Observing a kind 0 times, or giving it a count of 0 in a summary, is allowed, and doesn't make it seen. `kinds_seen(0)` is 0, and not an estimate of the unseen kinds.
- Neither advice is final. A new kind after `:stop` can turn it back.
- A threshold of 0 never advises stopping.
- A range is at one of four levels, 80%, 90%, 95% or 99%, and no other can be given. The level has no default.
- The chances always have a range. The unseen kinds, the richness and the gain have one exactly when the unseen kinds are estimated as above 0, since a range of no width would claim certainty.
- Every end of a range is finite, up to the largest survey and effort. A tiny end keeps its precision, including a low end whose two terms nearly cancel.
- The gain's range uses L and H as they are, even where they're above the number of samples. A negative effort panics, even where there's no range.
- Cautious advice differs from the plain advice only where that says stop. It's then not sure yet, unless the high end of the next sample's chance is below the threshold. An end that equals the threshold isn't below it.

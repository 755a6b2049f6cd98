# Notes

## Open questions about the spec
None.

## Rules that must always hold
1. Every observation I feed in is counted exactly once, under its own kind or the one that I've combined it into. So combining, of one pair or many, loses none, invents none, and changes no count but those of the kinds that I name.
2. A call that's refused changes nothing.
3. The tally of kinds seen once, twice and so on always matches the counts, and adds up to exactly the kinds and observations received.
4. Merging two surveys gives what one survey of all their samples would have, and a summary of sessions adds just what merging those sessions would.
5. No survey ever holds both single observations and sessions.
6. A rebuild from a survey's own sort, counts, samples and observations is never refused, and gives every answer that the original does, then and after any further calls. An accepted rebuild has exactly the counts and totals that I gave.
7. Every range holds its own estimate, rounding included, and neither is ever impossible. A richness is never below the kinds I've seen, a chance is from 0 to 1, and nothing is negative. More single observations are never said to find more kinds than their number.
8. The expected gain is never more than the kinds thought to remain.
9. The plain advice tells me to stop exactly when I have my minimum sample and the chance of novelty is below my threshold. Cautious advice never says stop unless the plain advice does, and the cautious advice at every lower level does too.

## Other rules
- The estimates are the published ones, even where the gain is 0 and the chance isn't, since users compare them with published figures. Rule 7's limit for single observations is the one exception.
- A float, a Set or a Map can't be a kind. The user converts it first, to its `bits()` or a sorted list.
- Observing a kind 0 times is allowed, and doesn't make it seen. `kinds_seen(0)` is 0, and not an estimate of the unseen kinds.
- Recording a survey's own counts in a new one, by `observe` for single observations or a summary for sessions, rebuilds it too, but doesn't check them against its totals.
- Neither the minimum sample nor a range's level has a default.
- The gain's range uses L and H as they are, even where they're above the number of samples.
- A negative effort panics even where there's no gain or range to give.

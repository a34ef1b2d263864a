# Notes

## Open questions about the spec
- **Does an event at the very time of an outcome precede it?** We say no. Records that only have dates would then lose every same-day event, so `counts_same_time` lets a caller say yes.
- **What is a repeat?** We take it to be an event of the same kind in the same trail. The caller chooses whether repeats have to be next to each other, and whether the first or the last is kept.
- **Which events does an outcome use up?** We say all that were eligible for it, even a collapsed repeat or one that earned nothing. Otherwise a duplicate letter would earn credit for the next gift, and the rules in a comparison would see different trails.
- **May a value be negative?** We say yes. It's an outcome like any other, with a trail of its own, and isn't matched to the gift that it refunds.
- **Should a refund, or an outcome worth 0, use up events?** We say yes. So after a letter, a refund of 50 and a gift of 100, the letter earns -50 and the gift is unattributed. The alternative is that only a positive value uses events up.
- **Should spare units even out over many outcomes?** We say no, so that an outcome's credits don't depend on other outcomes' values. But 1,000 gifts of 1 that each follow a letter and a call then give the letter all 1,000 under `:even`. The alternative is to carry each kind's remainder on to the next outcome.

## Rules that must always hold
1. An outcome's credits and its unattributed part add up exactly to its value.
2. No event earns credit for an earlier outcome, another subject's outcome or one beyond its lookback.
3. An event that was used up earns nothing further.
4. No eligible event is left out of a trail, unless it was used up or collapsed as a repeat.
5. Each credit is less than one unit away from the event's exact share by weight. Recency's weights are calculated in floating point, so there this holds while |value| × n² is at most 10^15, for a trail of n events. Beyond that, a credit may be off by up to |value| × n / 10^15 more.
6. A kind's total is what its events earned, so no rule's totals lose or invent any value.
7. A trail is oldest first, and has no event twice.
8. Each credit is between 0 and its outcome's value.
9. Each column of a comparison is that rule's totals.

## Other rules that a user would notice
- A split has a credit for every event in its trail, even one that earns 0.
- Totals and comparisons list every kind in the policy's lookbacks, in that order, even one with no events.
- A negative value is divided as the positive one would be, with the signs turned.
- Repeats are collapsed after lookbacks are applied, so an expired event neither hides its repeat nor breaks a run.
- A bad lookback, half-life, position or weight of a kind is refused even if no trail would use it.

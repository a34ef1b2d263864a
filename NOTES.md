# Notes

## Open questions about the spec
None.

## Rules that must always hold
1. An outcome's credits and its unattributed part add up exactly to its value.
2. No event earns credit for an earlier outcome, another subject's outcome or one beyond its lookback.
3. An event that was used up earns nothing further, whether or not an outcome names it, and even if the outcome that used it is refunded.
4. No eligible event is left out of a trail, unless it was used up or collapsed as a repeat, or the outcome names another event. A named event is never collapsed.
5. Each credit is less than one unit away from the event's exact share by weight. Recency's weights are calculated in floating point, so there this holds while |value| × n² is at most 10^15, for a trail of n events. Beyond that, a credit may be off by up to |value| × n / 10^15 more.
6. A kind's total is what its events earned, so no rule's totals lose or invent any value.
7. A trail is oldest first, and has no event twice.
8. Each credit is between 0 and its outcome's value.
9. Each column of a comparison is that rule's totals, or for a period, the nets of that rule's statement.
10. A refund's parts are each 0 or more, and add up exactly to its amount.
11. No event ever gives back more than it earned from that outcome.
12. What's left of an outcome after a refund is divided in proportion to what each event held of it just before.
13. A statement counts each outcome and each refund at its own time, so a late refund doesn't change a period that's closed.
14. Statements for two adjoining periods add up, figure by figure, to the statement for both together.
15. An outcome that names an event gives no credit to any other event.
16. Where events aren't used up, an outcome that names no event has the same trail and credits, whatever the other outcomes name.
17. An outcome that names an event uses up no other event. If the named event can't earn from it, it uses up nothing.

## Other rules that a user would notice
- A split has a credit for every event in its trail, even one that earns 0 or gives 0 back.
- Totals, statements and comparisons list every kind in the policy's lookbacks, in that order, even one with no events.
- A negative value is divided as the positive one would be, with the signs turned. A statement counts it as earned, and not as taken back.
- Repeats are collapsed after lookbacks are applied, so an expired event neither hides its repeat nor breaks a run.
- A bad lookback, half-life, position or weight of a kind is refused even if no trail would use it.
- If several outcomes name an index that isn't in the list of events, the refusal gives the first that's listed. A bad policy is refused before that.
- A rule that `credit` refuses is refused for refunds and statements too, even if the outcome at fault has no refund or is outside the period.
- If several refunds are at fault, the refusal names the first in the order that they apply.
- A comparison of no rules still refuses bad refunds, and a period that ends before it starts.

# Notes

## Open questions about the spec
None.

## Rules that must always hold
1. An outcome's credits and its unattributed part add up exactly to its value, and each credit is between 0 and that value.
2. No event earns credit for an earlier outcome, another subject's outcome or one beyond its lookback.
3. An event that was used up earns nothing further, even if the outcome that used it is refunded.
4. A trail is oldest first, and has no event twice. If its outcome names no event, it has every eligible one that wasn't used up or collapsed as a repeat.
5. An outcome that names an event credits no other and uses up no other. If that event is eligible and wasn't used up, it's in the trail, even if it's a repeat. Otherwise the outcome credits nothing and uses up nothing.
6. Each credit is less than one unit away from the event's exact share by weight. Recency's weights are calculated in floating point, so there this holds while |value| × n² is at most 10^15, for a trail of n events. Beyond that, a credit may be off by up to |value| × n / 10^15 more.
7. A kind's total is what its events earned, so no rule's totals lose or invent any value. Each column of a comparison is that rule's totals, or for a period, the nets of that rule's statement.
8. A refund's parts are each 0 or more, and add up exactly to its amount. What's left of the outcome is divided in proportion to what each event held just before, so no event ever gives back more than it earned from that outcome.
9. A statement counts each outcome and each refund at its own time. So a late refund doesn't change a period that's closed, and statements for two adjoining periods add up, figure by figure, to the statement for both together.

## Other rules that a user would notice
- A split has a credit for every event in its trail, even one that earns 0.
- A statement counts a negative value as earned, and not as taken back.
- Repeats are collapsed after lookbacks are applied, so an expired event neither hides its repeat nor breaks a run.
- A bad lookback, half-life, position or weight of a kind is refused even if no trail would use it.
- Under `:by_kind`, a kind with no events needs no weight, and a weight for a kind that isn't in the policy earns nothing.
- A rule that `credit` refuses is refused for refunds and statements too, even if the outcome at fault has no refund.
- A comparison of no rules still refuses bad refunds, and a period that ends before it starts.
- `link` refuses a bad policy before a bad reply code. If several outcomes are at fault, the refusal names the first that's listed, and if several refunds are, the first in the order that they apply.

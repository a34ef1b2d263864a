# attribution
A donation follows two letters and a phone call. Which of them earned it? This Stet package links each outcome to the eligible events that preceded it, which are its *trail*, and divides its value among them in whole units.

Add it to your project with `stet add DIR local/attribution`, where DIR is this folder.

```stet
import local/attribution { Event, Outcome, Policy }

fn day(number: Int) -> Moment { Moment.epoch() + 24h * number }

fn main() {
  events: List<Event> = [
    Event { subject: "Ann", kind: "letter", time: day(1) },
    Event { subject: "Ann", kind: "letter", time: day(8) },
    Event { subject: "Ann", kind: "call", time: day(15) },
  ]

  gift = Outcome { subject: "Ann", time: day(16), value: 7_000 }
  policy = Policy { lookbacks: Map.of_pairs([("letter", 24h * 30), ("call", 24h * 7)]) }
  history = attribution.link(events, [gift], policy)

  for credit in history.credit(:recency(24h * 7))[0].credits {
    Console.print("{history.events[credit.event].kind} {credit.amount}")  // 1000, 2000 and 4000
  }

  Console.print("{history.totals(:even).by_kind["letter"]}")  // 4667
  Console.print("{history.compare([:first, :last]).by_kind["call"].amounts}")  // [0, 7000]
}
```

demo/main.stet is a longer program to start from. If gifts say which letter they answer, see [Reply codes](#reply-codes), and if they can be refunded, see [Refunds](#refunds).

| Call | What it returns |
|-|-|
| `link(events, outcomes, policy)` | A `History`, whose `trails` has each outcome's events, oldest first. |
| `history.credit(rule)` | A `Split` for each outcome: its `credits`, and its `unattributed` part. |
| `history.totals(rule)` | The credits added up `by_kind`, and the `unattributed` total. |
| `history.compare(rules)` | A row for each kind, and one for what's unattributed. A row has the `amounts` under each rule, and the `spread()` from the lowest to the highest. |
| `history.take_back(rule, refunds)` | A `Split` for each refund, in your list's order: what it takes back from each event in its outcome's trail, and its `unattributed` part. |
| `history.statement(rule, refunds, period)` | A row for each kind, and one for what's unattributed. A row has what was `earned` in the period, what was `taken_back`, and the `net`. |
| `history.compare_period(rules, refunds, period)` | The same rows as `compare`, with the nets of each rule's statement. |

Results name events and outcomes by their indexes in your lists. Those needn't be sorted, and their order only settles ties in time. Subjects and kinds are compared exactly as they're spelled.

## Which events count
| Policy field | Meaning |
|-|-|
| `lookbacks` | How long each kind of event can earn credit. One that's exactly that old still can. |
| `counts_same_time` | Whether an event at the very time of an outcome precedes it. It's false by default. If any of your times are only dates, see below. |
| `repeats` | `:keep_all` by default. `:first_of_kind` and `:last_of_kind` keep one event of each kind in a trail. `:first_of_run` and `:last_of_run` only collapse neighbors of the same kind. |
| `uses_up_events` | Whether an event can only earn from one outcome. It's false by default. Outcomes take turns by time, and then in your list's order. One with no [reply code](#reply-codes) uses up every event that's eligible for it, even one that was collapsed or earned nothing. Its trail comes from those that weren't used up before, and repeats are collapsed among those alone. |

**If your outcomes have only dates,** and same-day events should count, set `counts_same_time` and **round the events' times down to dates too.** Otherwise a call at 10:00 is later than a gift that's dated that day, and earns nothing from it. `event.time.round_down(24h)` does that for dates in UTC. Your list's order then decides who's first or last within a day, so sort the events by time before you round them.

## How they share the value
| Rule | Weights |
|-|-|
| `:first`, `:last` | The oldest event, or the newest, gets everything. |
| `:even` | All are the same. |
| `:position(Positions { first: 40, middle: 20, last: 40 })` | The events between the ends share `middle` evenly. A trail of two has no middle, and a lone event is both first and last. |
| `:recency(24h * 7)` | A weight halves each time that this much time passes. |
| `:by_kind(Map.of_pairs([("letter", 1), ("call", 3)]))` | Each event has its kind's weight. |
| `:custom(score(_, scores))` | Your function gives each weight. Its `Step` has the event, the outcome, their indexes, and the event's position in the trail. |

For example, this gives each event a score of your own:

```stet
fn score(step: attribution.Step, scores: List<Int>) -> Int { scores[step.event_index] }
```

If a trail is empty, or all its weights are 0, the whole value is unattributed. Otherwise each share is rounded toward 0, and the spare units go to the largest remainders, the earlier event winning a tie. They don't carry over to other outcomes. That favors early events when values are tiny, so use small units: cents, or 1,000,000 for each outcome if you're only counting them.

Recency's weights are calculated in floating point. In a trail of n events, each credit is still less than one unit from its exact share while |value| × n² is at most 10^15, such as 10^13 among 10 events. Beyond that it may be off by up to |value| × n / 10^15 more. Remainders that close to a tie may be settled either way, but the credits always add up exactly.

## Reply codes
If a gift's reply code says which event it answers, set the outcome's `answers` to that event's index in your list. With the events and the policy above:

```stet
fn print_reply(events: [Event], policy: Policy) {
  // This gift came with the code of the letter of day 8, which is at index 1.
  gift = Outcome { subject: "Ann", time: day(16), value: 7_000, answers: 1 }
  history = attribution.link(events, [gift], policy)
  Console.print("{history.trails[0]}")  // [1]
  Console.print("{history.totals(:even).by_kind["letter"]}")  // 7000
}
```

That event is then alone in the trail, even if it would have been collapsed as a repeat. Each rule treats it as any lone event, so it gets the whole value unless its weight is 0. Totals, comparisons, refunds and statements follow from that trail.

Outcomes with and without a code can be mixed. Unless events are used up, a code changes no other outcome's trail. If they are, **the outcome uses up the event that it names and no other,** even if that event's weight is 0 or the outcome is later refunded. The rest are left for later outcomes.

**A code can't make an event eligible.** If the event is another subject's, doesn't precede the outcome, is beyond its lookback or was used up, the trail is empty, the whole value is unattributed, and the outcome uses up nothing. So if events are used up, a second gift with the same code is unattributed, and so is one whose event was used up by an earlier gift with no code. To find such gifts, look for an empty trail where `answers` is set.

## Refunds
If a cheque bounces or a gift is returned, **give a `Refund`, and not a negative outcome.** An outcome worth 0 or less is an ordinary one, which finds a trail of its own and can use events up. So the letter that earned the gift would keep its credit, and a later call would be charged. A refund is taken from the events that earned the gift. With the history above:

```stet
fn print_refund(history: attribution.History) {
  // This returns 700 of the gift at index 0.
  refunds = [attribution.Refund { outcome: 0, time: day(40), amount: 700 }]
  for part in history.take_back(:recency(24h * 7), refunds)[0].credits {
    Console.print("{history.events[part.event].kind} {part.amount}")  // 100, 200 and 400
  }

  month = attribution.Period { start: day(31), end: day(59) }
  calls = history.statement(:recency(24h * 7), refunds, month).by_kind["call"]
  Console.print("{calls.earned} {calls.taken_back} {calls.net}")  // 0 400 -400

  comparison = history.compare_period([:first, :last], refunds, month)
  Console.print("{comparison.by_kind["call"].amounts}")  // [0, -700]
}
```

An outcome may have several refunds. They apply in order of time, and their order in your list only settles ties. What's left after each is divided in proportion to what each event held just before, and is rounded as credits are. The refund takes back the difference. If the outcome was unattributed, so is its refund.

A refund may come at the very time of its outcome, or any time later, whatever the lookbacks. It uses up no event and frees none. `credit`, `totals` and `compare` take no account of refunds.

A `Period` includes its `start` and excludes its `end`. Leave either out to keep it open, so `Period {}` is all time. An outcome counts at its own time, and so does a refund, so a late refund doesn't change a month that's closed. Link the whole history and **pass all of its refunds, whatever the period,** since earlier ones affect what each event still holds.

## What's refused
- `link` fails with a `PolicyError` if an event's kind has no lookback, or a lookback is negative.
- `link` fails with an `AnswerError` if an outcome `answers` an index that isn't in the list of events. Its `outcome` is the index of one at fault.
- A rule fails with a `RuleError` if a weight is negative, an event's kind has no weight, a half-life isn't positive, or the weight of an end times the size of a trail's middle doesn't fit in an Int.
- Refunds fail with a `RefundError` if one names no outcome, has an amount of 0 or less, is earlier than its outcome, or brings that outcome's refunds above its value. Its `refund` is the index of one at fault, and its `reason` is `:no_outcome`, `:amount_not_positive`, `:before_outcome` or `:above_value`.
- A period fails with a `PeriodError` if it ends before it starts. Bad refunds and bad rules are refused whatever the period.
- `totals` and `compare` fail with `TooLarge` if a total doesn't fit in an Int. So does `statement` if one of its own figures doesn't, and `compare_period` if that's so of any rule's statement.

## Size
Linking a million events to 200,000 outcomes takes about a second, or two if the first of some repeats is kept, and under 200 MB. After a sort, time and memory go by the number of events in all trails, once repeats are collapsed. So a single subject with n events and m outcomes inside one lookback costs n × m, unless events are used up, its repeats collapse to short trails or its outcomes have reply codes.

With 100,000 refunds of that history, `take_back` or a statement takes under half a second, even if they're all of one gift. Each call credits the whole history, however short the period, and each refund costs as much as its outcome's trail.

Plan on this much memory, beyond your own lists. The figures are the highest that were measured for trails of up to a million events, rounded up. Lists grow in steps, so totals take 17 bytes an event for trails of 1,000, and 32 for trails of 1,025.

| Bytes | For each event in each trail | For each outcome |
|-|-|-|
| The `History` | 20 | 50 |
| More, for `credit`, `totals` or `compare` | 35 | 50 |
| Or more, for `take_back`, `statement` or `compare_period` | 55 | 100 |

For those last three calls, also add 100 bytes for each refund, and 50 for each event in its outcome's trail. Allow another 120 for each event in your list, as working space.

## What's proved
These hold for every call that returns. proved.stet states the main ones in a caller's terms.

**Trails**
- No event earns credit for an earlier outcome, another subject's outcome or one beyond its lookback.
- If events are used up, no two outcomes credit the same one, and none credits an event that an earlier outcome used up, even as a collapsed repeat.
- If an outcome has no reply code, its trail has every eligible event, except those that were used up or collapsed as repeats.
- A trail is oldest first, with ties in your order, and no event takes two shares of one outcome.

**Reply codes**
- An outcome that names an event gives no credit to any other.
- If the named event is eligible and wasn't used up, it's alone in the trail, and gets the whole value unless its weight is 0.
- If it's ineligible or was used up, the trail is empty and the whole value is unattributed.
- An outcome that names an event uses up no other, and uses up nothing if that event can't earn from it.
- An event that's eligible for an outcome that names it is in some outcome's trail, unless it's also eligible for one with no code.
- An outcome that names no event has the same trail and credits, whatever the other outcomes name. But if events are used up, they may depend on what its subject's earlier outcomes name.

**Credits**
- An outcome's credits and its unattributed part add up exactly to its value, and each credit is between 0 and that value.
- `:first` pays the whole value to the oldest event, and `:last` to the newest.
- Under `:even`, `:position`, `:by_kind` and `:custom`, each credit is less than one unit from its exact share by the weights in the table above.
- Under `:recency`, each credit is less than one unit from its share by the weights that the package calculates. Whether those weights are right is only tested.
- A value is only unattributed if its trail is empty or all its weights are 0. Under `:recency`, only an empty trail leaves it unattributed.

**Totals and comparisons**
- `totals` lists every kind in the policy, in order, with what its events earned. With the unattributed total, they add up to the value of all outcomes.
- `compare` has a column for each rule, which is what `totals` reports for it. A row's `spread()` is its highest amount less its lowest.

**Refunds**
- A refund has a part for each event in its outcome's trail, in order. With the unattributed part, they're each 0 or more, and add up exactly to its amount.
- Over all of an outcome's refunds, no event gives back more than it earned from that outcome.
- A refund is shared in proportion to what each event still holds after the earlier refunds. Each part is less than one unit from its exact share.
- A refund is wholly unattributed if its outcome was, and otherwise none of it is.

**Statements**
- A statement lists every kind in the policy, in order. Each row has what it earned from the outcomes in the period, what the refunds in the period took back from it, and the difference.
- Statements for two adjoining periods add up, figure by figure, to the statement for both together.
- `compare_period` has a column for each rule, with the nets of its statement.

**Refusals and panics**
- `link`, `credit`, `totals`, `compare`, `take_back`, `statement` and `compare_period` refuse everything under [What's refused](#whats-refused), and nothing else.
- `link` never panics, unless memory runs out, and no index or lookup in the package can fail.

The proofs take Stet's standard library as correct.

## What isn't
These are only tested:
- Who gets a spare unit, of a value or of what a refund leaves, and that a negative value is divided as the positive one would be. Generated values and weights are compared with an exact model.
- Recency's weights, and the limits on their error that are given above. They're compared with a 128-bit model at those limits, at the largest values, and for half-lives from a microsecond to the longest.
- That adding later refunds to the list leaves a closed period's statement exactly as it was.
- Which error a refusal gives, which outcome or refund it names, and its words.
- How long a call takes. Each policy is tried on a subject with 100,000 events and outcomes, if its trails are short, with reply codes and without. Refunds are tried at the size that's given above.

The figures for memory were measured by hand, and no test checks them.

Two things are checked at run time, and would panic: that a recency weight fits in an Int, and that a running total fits in 128 bits. If your custom function panics, so does the call that uses it.

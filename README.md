# attribution
A donation follows two letters and a phone call. Which of them earned it? This Stet package answers that for any *events*, such as letters, and any *outcomes*, such as gifts. It finds the events that led up to each outcome, which are its *trail*, and divides the outcome's value among them in whole units, by a rule that you choose.

## Crediting a gift
Add the package to your project with `stet add DIR local/attribution`, where DIR is this folder. Then save this program as src/main.stet, and start it with `stet run`.

```stet
import local/attribution { Event, Outcome, Policy }

fn day(number: Int) -> Moment { Moment.epoch() + 24h * number }

fn main() {
  events: List<Event> = [
    Event { subject: "Ann", kind: "letter", time: day(1) },
    Event { subject: "Ann", kind: "letter", time: day(8) },
    Event { subject: "Ann", kind: "call", time: day(15) },
  ]

  gift = Outcome { subject: "Ann", time: day(16), value: 7_000 }

  // A letter can earn credit for 30 days, and a call for 7. Those are their lookbacks.
  policy = Policy { lookbacks: Map.of_pairs([("letter", 24h * 30), ("call", 24h * 7)]) }
  history = attribution.link(events, [gift], policy)

  // Under this rule, an event's weight halves every week.
  for credit in history.credit(:recency(24h * 7))[0].credits {
    Console.print("{history.events[credit.event].kind} {credit.amount}")
  }

  Console.print("letters, shared evenly: {history.totals(:even).by_kind["letter"]}")
  calls = history.compare([:first, :last]).by_kind["call"]
  Console.print("calls, if the first or the last event gets all: {calls.amounts}")
}
```

It prints:

```text
letter 1000
letter 2000
call 4000
letters, shared evenly: 4667
calls, if the first or the last event gets all: [0, 7000]
```

demo/main.stet is a longer program to start from. If gifts say which letter they answer, see [Reply codes](#reply-codes), and if they can be returned, see [Refunds](#refunds).

## What's proved
These promises hold for every call that returns, taking Stet's standard library as correct. proved.stet states the main ones under the same headings.

- **Trails.** No event earns credit for an earlier outcome, another subject's outcome or one beyond its lookback, and an event that was used up earns nothing further. A trail is oldest first, and has no event twice. If its outcome has no reply code, it has every eligible event that wasn't used up or collapsed as a repeat.
- **Reply codes.** An outcome that names an event credits no other and uses up no other. If that event is eligible and wasn't used up, it gets the whole value unless its weight is 0. An event that's eligible for an outcome that names it is in some trail, unless it's also eligible for one with no code. A code can't change the credits of an outcome that has none, unless events are used up and it's on an earlier outcome of the same subject.
- **Credits.** An outcome's credits and its unattributed part add up exactly to its value. Each credit is between 0 and that value, and is less than one unit from its exact share by weight. A value is only unattributed if no event in its trail has any weight.
- **Totals and comparisons.** Each kind's total is what its events earned, so no value is lost or invented. Each column of a comparison is that rule's totals, or for a period, its nets.
- **Refunds.** A refund's parts are each 0 or more, and add up exactly to its amount. Each is less than one unit from its exact share by what the events still hold, and no event ever gives back more than it earned from that outcome. A refund is unattributed just if its outcome was.
- **Statements.** A statement counts each outcome and each refund at its own time. Statements for two adjoining periods add up to the statement for both.
- **Refusals.** The calls refuse everything under [What's refused](#whats-refused), and nothing else. No index or lookup can fail, and `link` never panics unless memory runs out.

## What's only tested
- The `:recency` rule's weights, and the limits on their error, are compared with a 128-bit model. The proofs take those weights as the package calculates them.
- Who gets a spare unit is compared with an exact model. So is the rule that a negative value is divided as the positive one would be.
- Tests check that adding later refunds leaves a closed period's statement as it was.
- Tests check which error a refusal gives, what it names and how it's worded.
- Tests check that large histories stay fast. The figures for memory were measured by hand, and no test checks them.

Two things are checked at run time, and would panic: that a recency weight fits in an Int, and that a running total fits in 128 bits. If a rule of your own panics, so does the call that uses it.

## Details
### The calls
| Call | What it returns |
|-|-|
| `link(events, outcomes, policy)` | A `History`, whose `trails` has each outcome's events. |
| `history.credit(rule)` | A `Split` for each outcome, with its `credits` and its `unattributed` part. |
| `history.totals(rule)` | The credits added up `by_kind`, and the `unattributed` total. |
| `history.compare(rules)` | Rows with the `amounts` under each rule, and the `spread()` from the lowest to the highest. |
| `history.take_back(rule, refunds)` | A `Split` for each refund, in your list's order, with a part for each event in its outcome's trail. |
| `history.statement(rule, refunds, period)` | Rows with what was `earned` in the period, what was `taken_back`, and the `net`. |
| `history.compare_period(rules, refunds, period)` | The same rows as `compare`, with the nets of each rule's statement. |

Totals and rows list every kind in the policy's lookbacks, in that order, and have one more entry for what's `unattributed`. Results name events and outcomes by their indexes in your lists. Those needn't be sorted, and their order only settles ties in time. Subjects and kinds are compared exactly as they're spelled.

### Which events count
An event is *eligible* for an outcome if it has the same subject, precedes the outcome and is within its lookback.

| Policy field | Meaning |
|-|-|
| `lookbacks` | How long each kind of event can earn credit. One that's exactly that old still can. |
| `counts_same_time` | Whether an event at the very time of an outcome precedes it. It's false by default. |
| `repeats` | Which repeats stay in a trail. It's `:keep_all` by default. `:first_of_kind` and `:last_of_kind` keep one event of each kind. `:first_of_run` and `:last_of_run` only collapse neighbors of the same kind. |
| `uses_up_events` | Whether an event can only earn from one outcome. It's false by default. |

If events are used up, outcomes take turns by time. One with no reply code uses up every event that's eligible for it, even one that was collapsed or earned nothing. Repeats are collapsed only among the events that weren't used up before.

**If your outcomes have only dates,** and same-day events should count, set `counts_same_time` and **round the events' times down to dates too.** Otherwise a call at 10:00 is later than a gift that's dated that day, and earns nothing from it. `event.time.round_down(24h)` does that for dates in UTC. Your list's order then decides who's first or last within a day, so sort the events by time before you round them.

### How they share the value
| Rule | Weights |
|-|-|
| `:first`, `:last` | The oldest event, or the newest, gets everything. |
| `:even` | All are the same. |
| `:position(Positions { first: 40, middle: 20, last: 40 })` | The events between the ends share `middle` evenly. A trail of two has no middle, and a lone event is both first and last. |
| `:recency(24h * 7)` | A weight halves each time that this much time passes. However old a trail is, its events share the whole value. |
| `:by_kind(Map.of_pairs([("letter", 1), ("call", 3)]))` | Each event has its kind's weight. |
| `:custom(score(_, scores))` | Your function gives each weight. Its `Step` has the event, the outcome, their indexes, and the event's position in the trail. |

For example, this gives each event a score of your own:

```stet
fn score(step: attribution.Step, scores: List<Int>) -> Int { scores[step.event_index] }
```

Each share is rounded toward 0, and the spare units go to the largest remainders, with the earlier event winning a tie. They don't carry over to other outcomes. That favors early events when values are tiny, so **use small units,** such as cents, or 1,000,000 for each outcome if you're only counting them.

Recency's weights are calculated in floating point. In a trail of n events, each credit is still less than one unit from its exact share while |value| × n² is at most 10^15, such as 10^13 among 10 events. Beyond that it may be off by up to |value| × n / 10^15 more. Remainders that close to a tie may be settled either way.

### Reply codes
If a gift's reply code says which event it answers, set the outcome's `answers` to that event's index in your list. This uses the events and the policy of the first example:

```stet
fn print_reply(events: [Event], policy: Policy) {
  // This gift came with the code of the letter of day 8, which is at index 1.
  gift = Outcome { subject: "Ann", time: day(16), value: 7_000, answers: 1 }
  history = attribution.link(events, [gift], policy)
  Console.print("{history.trails[0]}")  // [1]
  Console.print("{history.totals(:even).by_kind["letter"]}")  // 7000
}
```

That event is then alone in the trail, even if it would have been collapsed as a repeat, and each rule treats it as any lone event. If events are used up, the outcome uses it up even if its weight is 0, and leaves the rest for later outcomes.

**A code can't make an event eligible.** If the event isn't eligible or was used up, the trail is empty, the whole value is unattributed, and the outcome uses up nothing. So if events are used up, a second gift with the same code is unattributed, and so is one whose event was used up by an earlier gift with no code. To find such gifts, look for an empty trail where `answers` is set.

### Refunds
If a cheque bounces or a gift is returned, **give a `Refund`, and not a negative outcome.** An outcome worth 0 or less is an ordinary one, which finds a trail of its own and can use events up. So the letter that earned the gift would keep its credit, and a later call would be charged. A refund is taken from the events that earned the gift. This uses the history of the first example:

```stet
fn print_refund(history: attribution.History) {
  // This returns 700 of the gift at index 0.
  refunds = [attribution.Refund { outcome: 0, time: day(40), amount: 700 }]
  for part in history.take_back(:recency(24h * 7), refunds)[0].credits {
    Console.print("{history.events[part.event].kind} {part.amount}")  // 100, 200 and 400
  }

  month = attribution.Period { start: day(31), end: day(59) }
  calls = history.statement(:recency(24h * 7), refunds, month).by_kind["call"]
  Console.print("{calls.earned} {calls.taken_back} {calls.net}")  // 0 400 -400

  comparison = history.compare_period([:first, :last], refunds, month)
  Console.print("{comparison.by_kind["call"].amounts}")  // [0, -700]
}
```

An outcome may have several refunds, which apply in order of time, and then in your list's order. What's left after each is divided in proportion to what each event held just before, and is rounded as credits are. The refund takes back the difference.

A refund may come at the very time of its outcome, or any time later, whatever the lookbacks. It uses up no event and frees none. `credit`, `totals` and `compare` take no account of refunds.

A `Period` includes its `start` and excludes its `end`. Leave either out to keep it open, so `Period {}` is all time. Link the whole history and **pass all of its refunds, whatever the period,** since earlier ones affect what each event still holds.

### What's refused
- `link` fails with a `PolicyError` if an event's kind has no lookback, or a lookback is negative.
- `link` fails with an `AnswerError` if an outcome `answers` an index that isn't in the list of events. Its `outcome` is the index of one at fault.
- A rule fails with a `RuleError` if a weight is negative, an event's kind has no weight, a half-life isn't positive, or the weight of an end times the size of a trail's middle doesn't fit in an Int.
- Refunds fail with a `RefundError` if one names no outcome, has an amount of 0 or less, is earlier than its outcome, or brings that outcome's refunds above its value. Its `refund` is the index of one at fault, and its `reason` is `:no_outcome`, `:amount_not_positive`, `:before_outcome` or `:above_value`.
- A period fails with a `PeriodError` if it ends before it starts. Bad refunds and bad rules are refused whatever the period.
- `totals` and `compare` fail with `TooLarge` if a total doesn't fit in an Int. So does `statement` if one of its own figures doesn't, and `compare_period` if that's so of any rule's statement.

### Time and memory
Linking a million events to 200,000 outcomes takes about a second, or two if the first of some repeats is kept, and under 200 MB. After a sort, time and memory go by the number of events in all trails, once repeats are collapsed. So a single subject with n events and m outcomes inside one lookback costs n × m, unless events are used up, its repeats collapse to short trails or its outcomes have reply codes.

With 100,000 refunds of that history, `take_back` or a statement takes under half a second, even if they're all of one gift. Each call credits the whole history, however short the period, and each refund costs as much as its outcome's trail.

Plan on this much memory, beyond your own lists. The figures are the highest that were measured for trails of up to a million events, rounded up. Lists grow in steps, so totals take 17 bytes an event for trails of 1,000, and 32 for trails of 1,025.

| Bytes | For each event in each trail | For each outcome |
|-|-|-|
| The `History` | 20 | 50 |
| More, for `credit`, `totals` or `compare` | 35 | 50 |
| Or more, for `take_back`, `statement` or `compare_period` | 55 | 100 |

For those last three calls, also add 100 bytes for each refund, and 50 for each event in its outcome's trail. Allow another 120 for each event in your list, as working space.

# attribution
A donation follows two letters and a phone call. Which of them earned it? This Stet package links each outcome to the eligible events that preceded it, which are its *trail*, and divides its value among them in whole units.

Add it to your project with `stet add DIR local/attribution`, where DIR is this folder.

```stet
import local/attribution { Event, Outcome, Policy }

fn day(number: Int) -> Moment { Moment.epoch() + 24h * number }

fn main() {
  events: List<Event> = [
    Event { subject: "Ann", kind: "letter", time: day(1) },
    Event { subject: "Ann", kind: "letter", time: day(8) },
    Event { subject: "Ann", kind: "call", time: day(15) },
  ]

  gift = Outcome { subject: "Ann", time: day(16), value: 7_000 }
  policy = Policy { lookbacks: Map.of_pairs([("letter", 24h * 30), ("call", 24h * 7)]) }
  history = attribution.link(events, [gift], policy)

  for credit in history.credit(:recency(24h * 7))[0].credits {
    Console.print("{history.events[credit.event].kind} {credit.amount}")  // 1000, 2000 and 4000
  }

  Console.print("{history.totals(:even).by_kind["letter"]}")  // 4667
  Console.print("{history.compare([:first, :last]).by_kind["call"].amounts}")  // [0, 7000]
}
```

demo/main.stet is a longer program to start from.

| Call | What it returns |
|-|-|
| `link(events, outcomes, policy)` | A `History`, whose `trails` has each outcome's events, oldest first. |
| `history.credit(rule)` | A `Split` for each outcome: its `credits`, and its `unattributed` part. |
| `history.totals(rule)` | The credits added up `by_kind`, and the `unattributed` total. |
| `history.compare(rules)` | A row for each kind, and one for what's unattributed. A row has the `amounts` under each rule, and the `spread()` from the lowest to the highest. |

Results name events and outcomes by their indexes in your lists. Those needn't be sorted, and their order only settles ties in time. Subjects and kinds are compared exactly as they're spelled.

## Which events count
| Policy field | Meaning |
|-|-|
| `lookbacks` | How long each kind of event can earn credit. One that's exactly that old still can. |
| `counts_same_time` | Whether an event at the very time of an outcome precedes it. It's false by default, so **set it if your times are only dates** and same-day events should count. |
| `repeats` | `:keep_all` by default. `:first_of_kind` and `:last_of_kind` keep one event of each kind in a trail. `:first_of_run` and `:last_of_run` only collapse neighbors of the same kind. |
| `uses_up_events` | Whether an event can only earn from the first outcome that it's eligible for. It's then used up even if it was collapsed or earned nothing. It's false by default. |

## How they share the value
| Rule | Weights |
|-|-|
| `:first`, `:last` | The oldest event, or the newest, gets everything. |
| `:even` | All are the same. |
| `:position(Positions { first: 40, middle: 20, last: 40 })` | The events between the ends share `middle` evenly. A trail of two has no middle, and a lone event is both first and last. |
| `:recency(24h * 7)` | A weight halves each time that this much time passes. |
| `:by_kind(Map.of_pairs([("letter", 1), ("call", 3)]))` | Each event has its kind's weight. |
| `:custom(score(_, scores))` | Your function gives each weight. Its `Step` has the event, the outcome, their indexes, and the event's position in the trail. |

For example, this gives each event a score of your own:

```stet
fn score(step: attribution.Step, scores: List<Int>) -> Int { scores[step.event_index] }
```

If a trail is empty, or all its weights are 0, the whole value is unattributed. Otherwise each share is rounded toward 0, and the spare units go to the largest remainders, the earlier event winning a tie. That favors early events when values are tiny, so use small units: cents, or 1,000,000 for each outcome if you're only counting them.

## What's refused
- `link` fails with a `PolicyError` if an event's kind has no lookback, or a lookback is negative.
- A rule fails with a `RuleError` if a weight is negative, an event's kind has no weight, a half-life isn't positive, or the weight of an end times the size of a trail's middle doesn't fit in an Int.
- `totals` and `compare` fail with `TooLarge` if a total doesn't fit in an Int.

## Size
Linking a million events to 200,000 outcomes takes about a second, and under 200 MB. After a sort, the time goes by the number of events in all trails before repeats are collapsed. So a single subject with n events and m outcomes inside one lookback costs n × m, unless events are used up.

## What's proved
These hold for every call that returns:
- An outcome's credits and its unattributed part add up exactly to its value.
- No event earns credit for an earlier outcome, another subject's outcome or one beyond its lookback.
- If events are used up, no two outcomes credit the same one.
- A trail has every eligible event that wasn't used up, or if repeats are collapsed, at least one of each kind.
- Each credit is less than one unit from its exact share, given the weights. Working out each rule's weights is only tested, and those for recency are calculated in floating point.
- Each total that `totals` reports is what that kind's events earned. With the unattributed total, they add up to the value of all outcomes.
- `link` refuses just what's listed above. So does `credit`, though for `:position` and `:custom` that's only tested.

The rest is only tested, by examples and against a slow model: that a trail is in order and has no event twice, which repeats are kept, who gets a spare unit, when a total is too large, and comparisons. Indexes and arithmetic that aren't proved safe are checked at run time.

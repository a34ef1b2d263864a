// Checks that the time a call takes goes by the size of its input and of the trails. Each test has
// a shape that a simpler method would be slow on. It takes seconds, and would run far past Stet's
// time limit if the time went by events times outcomes. test/large.stet runs README.md's sizes.
import attribution { Event, Outcome, Policy, Refund, Repeats, Rule, link }
import ./charity { day, days, gift, letter, monthly, reply, score_by_event, usual }

const count = 100_000

fn second(number: Int) -> Moment { day(0) + 1s * number }

// One just after each event.
fn gifts() -> List<Outcome> {
  List.filled_by(count, n => Outcome { ..gift(0), time: second(n + 1) })
}

test "a busy subject's repeats aren't gone over again for every outcome" {
  events = List.filled_by(count, n => Event { ..letter(0), time: second(n) })
  trails = link(events, gifts(), Policy { ..usual, repeats: :last_of_kind }).trails
  for n, trail in trails { expect trail == [n] }
}

// Letters pile up for half of the time, and then one expires before each gift. Ads expire quickly,
// so they break the letters' runs and then let them join. Each ad is a kind of its own.
fn busy_events() -> List<Event> {
  List.filled_by(count, n => Event {
    subject: "Ann",
    kind: if n % 10 == 0 { "ad {n}" } else { "letter" },
    time: second(n),
  })
}

fn busy_lookbacks(events: [Event]) -> Map<Text, Duration> {
  Map.of(events, event => (event.kind, if event.kind == "letter" { 1s * count / 2 } else { 15s }))
}

test "short trails are found quickly under every policy" {
  (repeats, uses_up_events) = (each(Repeats.all), each(false, true))

  // These trails would really be long.
  if repeats is :keep_all and not uses_up_events { return }

  events = busy_events()
  policy = Policy { lookbacks: busy_lookbacks(events), repeats, uses_up_events }
  for n, trail in link(events, gifts(), policy).trails {
    if uses_up_events { expect trail == [n] } else { expect 1 <= trail.size <= 5 }
  }
}

// The last gift names nothing, so its trail may be long. The others' would be too, but for a code.
test "an outcome that names an event doesn't go over the others that are eligible" {
  events = busy_events()
  lookbacks = Map.of(events, event => (event.kind, 24h * 30))
  policy = Policy { lookbacks, repeats: each(Repeats.all), uses_up_events: each(false, true) }

  var outcomes = gifts()
  for n in 0..count - 1 { outcomes[n].answers = n }
  for n, trail in link(events, outcomes, policy).trails[..count - 1] { expect trail == [n] }
}

test "the letters that codes leave unused aren't gone over again for every gift" {
  policy = Policy { ..monthly, repeats: each(Repeats.all), uses_up_events: true }
  replies = List.filled_by(count, n => reply(2, to: n, value: 1))
  totals = link(List.filled(count, letter(1)), replies, policy).totals(:even)
  expect totals.by_kind.values() == [count, 0] and totals.unattributed == 0
}

test "short trails are credited quickly, however many kinds and weights there are" {
  events = busy_events()
  rules: List<Rule> = [
    :recency(1h),
    :by_kind(Map.of(events, event => (event.kind, 1))),
    :custom(score_by_event(_, List.filled(count, 1))),
  ]

  policy = Policy { lookbacks: busy_lookbacks(events), uses_up_events: true }
  comparison = link(events, gifts(), policy).compare(rules)
  expect comparison.by_kind["letter"].amounts == List.filled(rules.size, 90 * count)
}

test "a gift's earlier refunds aren't gone over again for each one" {
  history = link([letter(1), letter(2), letter(3)], [gift(4, 3 * count)], usual)
  refunds = List.filled_by(count, n => Refund { outcome: 0, time: day(9) - 1s * n, amount: 3 })
  expect history.statement(:even, refunds, days(5)).by_kind["letter"].net == -3 * count
}

test "refunds of many gifts are stated quickly, however many kinds there are" {
  events = busy_events()
  policy = Policy { lookbacks: busy_lookbacks(events), uses_up_events: true }
  refunds = List.filled_by(count, n => Refund { outcome: n, time: day(9), amount: 40 })
  comparison = link(events, gifts(), policy).compare_period([:even], refunds, days())
  expect comparison.by_kind["letter"].amounts == [54 * count]
}

// Runs the sizes that README.md gives through a built program, prints how long each call takes, and
// checks that the answers add up. tests/growth.tests tries smaller histories under every policy,
// against the tests' time limit. The shapes that both have are here to be timed at full speed.
import attribution { Event, History, Outcome, Period, Policy, Positions, Refund, Repeats, Rule }
import random

const year = 365 * 24 * 3600
const usual = Policy { lookbacks: Map.of_pairs([("letter", 24h * 180), ("call", 24h * 30)]) }

fn second(number: Int) -> Moment { Moment.epoch() + 1s * number }

// Returns the number of events in all of the trails.
fn run(
  title: Str,
  take events: List<Event>,
  take outcomes: List<Outcome>,
  take policy: Policy,
) -> Int {
  value = outcomes.sum(outcome => outcome.value)
  rules: List<Rule> = [:even, :recency(24h), :position(Positions { first: 2, middle: 1, last: 2 })]

  start = Clock.monotonic()
  history = attribution.link(events, outcomes, policy)
  linked = Clock.monotonic()
  comparison = history.compare(rules)
  Console.print("{title}: linked in {linked - start}, compared in {Clock.monotonic() - linked}")

  for column, unattributed in comparison.unattributed.amounts {
    credited = comparison.by_kind.values().sum(row => row.amounts[column])
    if credited + unattributed != value { panic("a rule's totals don't add up") }
  }

  history.trails.sum(trail => trail.size)
}

fn many_events(edit rng: random.Rng) -> List<Event> {
  List.filled_by(1_000_000, _ => Event {
    subject: "donor {rng.below(100_000)}",
    kind: if rng.below(4) == 0 { "call" } else { "letter" },
    time: second(rng.below(year)),
  })
}

fn many_outcomes(edit rng: random.Rng) -> List<Outcome> {
  List.filled_by(200_000, _ => Outcome {
    subject: "donor {rng.below(100_000)}",
    time: second(rng.below(year)),
    value: rng.below(50_000),
  })
}

fn many_subjects() {
  var rng = random.new(1)
  (events, outcomes) = (many_events(edit rng), many_outcomes(edit rng))
  if run("many subjects", events, outcomes, usual) == 0 { panic("nothing was linked") }
}

fn one_busy_subject() {
  count = 200_000
  events = List.filled_by(count, n => Event { subject: "Ann", kind: "letter", time: second(n) })
  outcomes = List.filled_by(count, n => Outcome { subject: "Ann", time: second(n + 1), value: n })
  policy = Policy { lookbacks: Map.of_pairs([("letter", 24h * 30)]), uses_up_events: true }
  if run("one busy subject", events, outcomes, policy) != count { panic("each letter earns once") }
}

// Every letter is within its lookback for every gift.
fn many_reply_codes() {
  var rng = random.new(3)
  events = List.filled_by(1_000_000, n => Event { subject: "Ann", kind: "letter", time: second(n) })
  outcomes = List.filled_by(200_000, n => Outcome {
    subject: "Ann",
    time: second(events.size + n),
    value: n,
    answers: rng.below(events.size),
  })

  if run("many reply codes", events, outcomes, usual) != 200_000 {
    panic("each gift has one letter")
  }

  named = Set.of(outcomes.filter_map(outcome => outcome.answers))
  policy = Policy { ..usual, uses_up_events: true }
  if run("many reply codes, used up", events, outcomes, policy) != named.size {
    panic("each letter that's named earns once")
  }
}

fn a_whole_mailing_answered(repeats: Repeats) {
  count = 100_000
  events = List.filled(count, Event { subject: "Ann", kind: "letter", time: second(0) + 24h })
  gift = Outcome { subject: "Ann", time: second(0) + 48h, value: 1 }
  outcomes = List.filled_by(count, n => Outcome { ..gift, answers: n })

  start = Clock.monotonic()
  history = attribution.link(events, outcomes, Policy { ..usual, repeats, uses_up_events: true })
  elapsed = Clock.monotonic() - start
  Console.print("a whole mailing answered, {repeats}: linked in {elapsed}")

  if elapsed >= 1s { panic("linking has to take under a second") }
  if history.totals(:even).by_kind["letter"] != count { panic("each letter earns its own gift") }
}

fn one_long_trail() {
  count = 200_000
  events = List.filled_by(count, n => Event { subject: "Ann", kind: "ad {n}", time: second(n) })
  gift = Outcome { subject: "Ann", time: second(count), value: 999_999_999 }
  policy = Policy {
    lookbacks: Map.of(events, event => (event.kind, 24h * 30)),
    repeats: :last_of_kind,
  }

  if run("one long trail", events, [gift], policy) != count { panic("no kind is a repeat") }
}

fn run_refunds(title: Str, history: History, refunds: [Refund]) {
  start = Clock.monotonic()
  taken = history.take_back(:recency(24h * 30), refunds)
  statement = history.statement(:even, refunds, Period {})
  comparison = history.compare_period([:first, :last], refunds, Period { start: second(year / 2) })
  Console.print("{title}: taken back, stated and compared in {Clock.monotonic() - start}")

  for index, split in taken {
    parts = split.credits.sum(credit => credit.amount) + split.unattributed
    if parts != refunds[index].amount { panic("a refund's parts don't add up") }
  }

  net = history.outcomes.sum(outcome => outcome.value) - refunds.sum(refund => refund.amount)
  if statement.by_kind.values().sum(row => row.net) + statement.unattributed.net != net {
    panic("a statement's nets don't add up")
  }

  rows = comparison.by_kind.values() + [comparison.unattributed]
  if rows.sum(row => row.amounts[0]) != rows.sum(row => row.amounts[1]) {
    panic("the rules disagree on a period's whole net")
  }
}

fn small_refund(history: History, outcome: Int, edit rng: random.Rng) -> Refund {
  time = history.outcomes[outcome].time + 1s * rng.below(year)
  Refund { outcome, time, amount: 1 + rng.below(10) }
}

fn many_refunds() {
  var rng = random.new(2)
  events = many_events(edit rng)
  outcomes = many_outcomes(edit rng).map(gift => Outcome { ..gift, value: gift.value + 1_000_000 })
  history = attribution.link(events, outcomes, usual)

  run_refunds("refunds of many gifts", history, List.filled_by(100_000, _ => {
    outcome = rng.below(200_000)
    small_refund(history, outcome, edit rng)
  }))

  largest = history.trails.find_max_by(trail => trail.size) else panic("there are outcomes")
  refunds = List.filled_by(100_000, _ => small_refund(history, largest, edit rng))
  run_refunds("refunds of one gift", history, refunds)
}

fn main() {
  many_subjects()
  one_busy_subject()
  many_reply_codes()
  for repeats in Repeats.all { a_whole_mailing_answered(repeats) }
  one_long_trail()
  many_refunds()
}

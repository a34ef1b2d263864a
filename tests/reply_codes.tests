import attribution {
  AnswerError, Credit, Event, Outcome, Policy, Positions, Repeats, Rule, Split, Step, link,
}
import ./charity { call, day, days, gift, letter, monthly, refund, reply, totals, usual, using_up }

fn mailing() -> List<Event> { [letter(1), letter(8), call(15)] }

test "the named event is alone in the trail, and gets the whole value under each rule" {
  history = link(mailing(), [reply(16, to: 1, value: 7_000)], monthly)
  expect history.trails == [[1]]

  rules: List<Rule> = [
    :first,
    :last,
    :even,
    :position(Positions { first: 40, middle: 20, last: 40 }),
    :recency(24h * 7),
  ]

  for rule in rules { expect totals(history, rule) == (7_000, 0, 0) }

  comparison = history.compare(rules)
  expect (comparison.by_kind.values() + [comparison.unattributed]).map(row => row.spread())
    == [0, 0, 0]
}

test "a gift that names nothing is still divided by the rule" {
  history = link(mailing(), [reply(16, to: 1, value: 7_000), gift(17, 700)], monthly)
  expect history.credit(:recency(24h * 7))[1].credits.map(credit => credit.amount)
    == [100, 200, 400]
  expect totals(history, :recency(24h * 7)) == (7_300, 400, 0)
}

test "a named event isn't collapsed as a repeat" {
  (events, policy) =
    ([call(15), letter(8), letter(1)], Policy { ..monthly, repeats: :last_of_kind })
  history = link(events, [reply(16, to: 2, value: 500), gift(17, 300)], policy)
  expect history.trails == [[2], [1, 0]]
  expect totals(history) == (650, 150, 0)
}

test "gifts with a code and without can be mixed while the first of a kind expires" {
  outcomes = [
    gift(5, 100),
    reply(9, to: 2, value: 200),
    gift(9, 400),
    reply(10, to: 1, value: 800),
    gift(10, 1_600),
  ]

  history = link([call(1), call(2), call(3)], outcomes, Policy { ..usual, repeats: :first_of_kind })
  expect history.trails == [[0], [2], [1], [], [2]]
  expect totals(history) == (0, 2_300, 800)
}

test "any one of a run can be named under every policy" {
  policy = Policy { ..monthly, repeats: each(Repeats.all), uses_up_events: each(false, true) }
  to = each(0..3)
  expect link([letter(1), letter(2), letter(3)], [reply(4, to)], policy).trails == [[to]]
}

test "a named event that weighs 0 leaves the value unattributed" {
  outcomes = [reply(3, to: 0, value: 100), reply(4, to: 1, value: 200)]
  history = link([letter(1), call(2)], outcomes, monthly)
  expect totals(history) == (100, 200, 0)
  expect totals(history, :by_kind(Map.of_pairs([("letter", 0), ("call", 1)]))) == (0, 200, 100)
}

fn if_alone(step: Step) -> Int {
  if step.position == 0 and step.trail_size == 1 { 1 } else { 0 }
}

test "a custom rule sees a named event as a lone one" {
  expect totals(link(mailing(), [reply(16, to: 2)], monthly), :custom(if_alone)) == (0, 100, 0)
}

test "a refund is taken from the named event alone" {
  history = link(mailing(), [reply(16, to: 1, value: 7_000)], monthly)
  refunds = [refund(40, 700)]
  expect history.take_back(:even, refunds)
    == [Split { credits: [Credit { event: 1, amount: 700 }], unattributed: 0 }]

  statement = history.statement(:even, refunds, days(31, 59))
  rows = statement.by_kind.values() + [statement.unattributed]
  expect rows.map(row => (row.earned, row.taken_back, row.net))
    == [(0, 700, -700), (0, 0, 0), (0, 0, 0)]
}

test "if the named event is another subject's, later or expired, nothing earns" {
  events = [letter(9), each(letter(9, "Abe"), letter(9, "Bob"), letter(11), call(2))]
  history = link(events, [reply(10, to: 1)], Policy { ..usual, uses_up_events: each(false, true) })
  expect history.trails == [[]]
  expect totals(history) == (0, 0, 100)
}

test "a named event counts until the last moment of its lookback" {
  policy = Policy { ..usual, uses_up_events: each(false, true) }
  just_late = Outcome { ..reply(7, to: 0), time: day(7) + 1us }
  expect link([call(0)], [reply(7, to: 0)], policy).trails == [[0]]
  expect link([call(0)], [just_late], policy).trails == [[]]
}

test "a named event at the outcome's own time only counts if the policy says so" {
  policy = Policy { ..usual, uses_up_events: each(false, true) }
  (events, outcomes) = ([letter(1), call(5)], [reply(5, to: 1)])
  expect link(events, outcomes, policy).trails == [[]]
  expect link(events, outcomes, Policy { ..policy, counts_same_time: true }).trails == [[1]]
}

test "an index that isn't in the list of events is refused" {
  to = each(3, -1, Int.max_value(), Int.min_value())
  expect link(mailing(), [gift(16), reply(16, to)], monthly) fails AnswerError { outcome: 1 }
  expect link([], [reply(16, 0)], monthly) fails AnswerError { outcome: 0 }
}

test "the refusal gives the first outcome that's listed with a bad index" {
  outcomes = [reply(20, 2), reply(19, 0), reply(18, 3), reply(17, 4)]
  expect link(mailing(), outcomes, monthly) fails AnswerError { outcome: 2 }
}

test "a bad policy is refused before a bad index" {
  expect link([call(1)], [reply(2, 1)], Policy { lookbacks: Map() }) fails :no_lookback("call")
}

// The rest are about what a gift with a code uses up.

test "a gift that names an event leaves the others for the next gift, with a code or without" {
  answers_two_appeals = [reply(3, to: 0, value: 100), reply(4, to: 1, value: 200)]
  expect totals(link([letter(1), call(2)], answers_two_appeals, using_up(monthly))) == (100, 200, 0)

  outcomes = [reply(3, to: 0, value: 1_000), gift(5, 600)]
  history = link([letter(1), call(2), call(4)], outcomes, using_up(monthly))
  expect history.trails == [[0], [1, 2]]
  expect history.credit(:even)[1].credits.map(credit => credit.amount) == [300, 300]
  expect totals(history) == (1_000, 600, 0)
}

test "naming an event that isn't eligible uses up nothing" {
  // The first code comes too late.
  late = [reply(32, to: 0, value: 1_000), each(reply(33, to: 1, value: 500), gift(33, 500))]
  expect totals(link([letter(1), call(30)], late, using_up(monthly))) == (0, 500, 1_000)

  // One code comes at its event's very time, and one from another donor.
  bobs = Outcome { ..reply(2, to: 0, value: 50), subject: "Bob" }
  mistaken = [reply(1, to: 0, value: 70), bobs, gift(3, 100)]
  expect totals(link([letter(1)], mistaken, using_up(monthly))) == (100, 0, 120)

  // One code is for another donor's event, and one for an event that's still to come.
  events = [letter(1), call(3), letter(1, "Bob")]
  outcomes = [reply(1, to: 2), reply(2, to: 1), gift(4), gift(4, subject: "Bob")]
  expect link(events, outcomes, using_up(monthly)).trails == [[], [], [0, 1], [2]]
}

test "an event earns once, whether a code or a gift without one uses it up" {
  outcomes = [
    reply(3, to: 0, value: 100),
    reply(4, to: 0, value: 200),
    gift(5, 400),
    reply(6, to: 1, value: 800),
  ]

  history = link([letter(1), call(2)], outcomes, using_up(monthly))
  expect history.trails == [[0], [], [1], []]
  expect totals(history) == (100, 400, 1_000)
}

test "an earlier gift takes its turn before a code, even if it's listed later" {
  events = [letter(1), call(2), call(4)]
  (earliest, trails) = each<(Outcome, List<List<Size>>)>(
    (gift(3), [[], [0, 1], [2]]),
    (reply(3, to: 0), [[], [0], [1, 2]]),
    (reply(3, to: 1), [[0], [1], [2]]),
  )

  outcomes = [reply(5, to: 0), earliest, gift(6)]
  expect link(events, outcomes, using_up(monthly)).trails == trails
  expect link(events, outcomes, monthly).trails[0] == [0]
}

test "each donor's codes use up that donor's own events, however the gifts are listed" {
  events = [letter(1, "Abe"), call(2, "Abe"), letter(1, "Bob"), call(2, "Bob"), letter(3, "Cy")]
  outcomes = [
    gift(6, 800, "Bob"),
    Outcome { ..gift(5, 400, "Cy"), answers: 4 },
    Outcome { ..gift(4, 200, "Bob"), answers: 3 },
    Outcome { ..gift(3, 100, "Abe"), answers: 0 },
  ]

  history = link(events, outcomes, using_up(usual))
  expect history.trails == [[2], [4], [3], [0]]
  expect totals(history) == (1_300, 200, 0)
}

test "gifts at one time take turns as they're listed, with a code or without" {
  (events, coded, plain) = ([letter(1), call(2)], reply(3, to: 0, value: 100), gift(3, 200))
  expect totals(link(events, [coded, plain], using_up(monthly))) == (100, 200, 0)
  expect totals(link(events, [plain, coded], using_up(monthly))) == (100, 100, 100)
}

test "two runs join when a code uses up the event between them" {
  outcomes = [reply(4, to: 1, value: 100), gift(5, 300), reply(6, to: 2, value: 500)]
  policy = Policy { ..using_up(monthly), repeats: :first_of_run }
  history = link([letter(1), call(2), letter(3)], outcomes, policy)
  expect history.trails == [[1], [0], []]
  expect totals(history) == (300, 100, 500)
}

test "a named event is used up even if it weighs 0 or its gift is refunded" {
  history =
    link([letter(1), call(2)], [reply(3, to: 0, value: 100), gift(5, 200)], using_up(monthly))
  expect history.trails == [[0], [1]]
  expect totals(history, :by_kind(Map.of_pairs([("letter", 0), ("call", 1)]))) == (0, 200, 100)

  statement = history.statement(:even, [refund(4, 100)], days())
  expect statement.by_kind.values().map(row => row.net) == [0, 200]
}

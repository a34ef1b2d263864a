import attribution {
  Credit, History, Period, PeriodError, Policy, Positions, Refund, RefundError, Rule, Step,
  TooLarge, link,
}
import ./charity { call, day, days, gift, letter, monthly, refund, using_up, usual }

const most = Int.max_value()
const zeros = (0, 0, 0)

// What was earned, what was taken back and the net, for letters, calls and what's unattributed.
fn rows(
  history: History,
  refunds: [Refund],
  period: Period,
  rule: Rule = :even,
) -> List<(Int, Int, Int)> {
  statement = history.statement(rule, refunds, period)
  expect statement.by_kind.keys() == ["letter", "call"]
  (statement.by_kind.values() + [statement.unattributed]).map(
    row => (row.earned, row.taken_back, row.net)
  )
}

test "a refund is charged to the letter that earned the gift, and not to a later call" {
  history = link([letter(1), call(8)], [gift(5, 10_000), gift(11, 3_000)], using_up(monthly))
  expect rows(history, [refund(10, 10_000)], days())
    == [(10_000, 10_000, 0), (3_000, 0, 3_000), zeros]
}

test "every net is 0 once a gift has been refunded in full" {
  history = link([letter(1), call(2), letter(3)], [gift(4, 100)], monthly)
  expect rows(history, [refund(9, 49), refund(6, 50), refund(6, 1)], days())
    == [(67, 67, 0), (33, 33, 0), zeros]
}

test "refunds before the period count toward what each event holds" {
  history = link([letter(1), call(2)], [gift(4, 2)], monthly)
  refunds = [refund(9, 1), refund(6, 1)]
  expect rows(history, refunds, days(5, 7)) == [zeros, (0, 1, -1), zeros]
  expect rows(history, refunds, days(7)) == [(0, 1, -1), zeros, zeros]
}

test "an unattributed gift and its refund are in the unattributed row" {
  history = link([letter(4)], [gift(3, 500)], monthly)
  expect rows(history, [refund(5, 200)], days()) == [zeros, zeros, (500, 200, 300)]
}

test "a late refund is charged by position to the events that were kept of each run" {
  events = [letter(1), letter(2), letter(5), call(3), call(4)]
  history = link(events, [gift(6, 1_001)], Policy { ..usual, repeats: :last_of_run })
  rule = Rule.position(Positions { first: 40, middle: 20, last: 40 })
  expect history.credit(rule)[0].credits == [
    Credit { event: 1, amount: 401 },
    Credit { event: 4, amount: 200 },
    Credit { event: 2, amount: 400 },
  ]

  refunds = [refund(40, 500)]
  expect history.take_back(rule, refunds)[0].credits.map(part => part.amount) == [200, 100, 200]
  expect rows(history, refunds, days(31), rule) == [(0, 400, -400), (0, 100, -100), zeros]
}

fn two_gifts() -> History {
  link([letter(1), call(2), call(12)], [gift(10, 1_000), gift(20, 600)], using_up(monthly))
}

test "a period includes its start and excludes its end, for gifts and refunds alike" {
  refunds = [refund(20, 400)]
  expect rows(two_gifts(), refunds, days(end: 20)) == [(500, 0, 500), (500, 0, 500), zeros]
  expect rows(two_gifts(), refunds, days(20, 30)) == [(0, 200, -200), (600, 200, 400), zeros]
}

test "an empty period has only zeros, and one that ends before it starts is refused" {
  refunds = [refund(20, 400)]
  expect rows(two_gifts(), refunds, days(20, 20)) == [zeros, zeros, zeros]

  backward = each(days(30, 20), Period { start: day(20), end: day(20) - 1us })
  expect rows(two_gifts(), refunds, backward) fails PeriodError {}
}

fn negative(_step: Step) -> Int { -1 }

test "bad refunds and bad rules are refused whatever the period" {
  history = link([letter(1)], [gift(5, 100)], monthly)
  period = each(days(end: 2), days(2, 2), days(30, 20))
  refunds = [refund(6, 60), refund(7, each(41, most))]
  expect rows(history, refunds, period) fails RefundError { refund: 1, reason: :above_value }
  expect history.statement(:recency(0s), [], period) fails :half_life_not_positive(_)
  expect history.statement(:custom(negative), [], period) fails :negative_weight(-1)
}

test "a statement is only too large if one of its own figures is" {
  history = link([letter(1)], [gift(2, most), gift(3, most)], monthly)
  refunds = [refund(4, 1), refund(5, most - 1)]
  expect rows(history, refunds, days(end: 3)) == [(most, 0, most), zeros, zeros]
  expect rows(history, refunds, days(3)) == [(most, most, 0), zeros, zeros]
  expect rows(history, refunds, days()) fails TooLarge {}
}

test "what's taken back and the net have to fit too, in any row" {
  events = List.filled(each(0, 1), letter(1))
  history = link(events, [gift(2, most), gift(2, most), gift(6, -2)], monthly)
  refunds = [refund(5, 1, outcome: 1), refund(7, most - 1), refund(8, 1)]
  expect rows(history, refunds, days(5, 8)) fails TooLarge {}
  expect rows(history, refunds, days(6, 8)).has((-2, most - 1, Int.min_value()))
  expect rows(history, refunds, days(6)) fails TooLarge {}

  // Here the net would fit, and so would what's earned.
  late = link(events, [gift(2, most), gift(6, 5)], monthly)
  expect rows(late, [refund(7, most), refund(7, 1, outcome: 1)], days(6)) fails TooLarge {}
}

test "a negative outcome counts as earned, and a figure may be too large along the way" {
  history = link([letter(1)], [gift(2, most), gift(3, 1), gift(4, -1)], monthly)
  expect rows(history, [], days()) == [(most, 0, most), zeros, zeros]
  expect rows(history, [], days(4)) == [(-1, 0, -1), zeros, zeros]
}

test "a comparison for a period has each rule's nets" {
  comparison = two_gifts().compare_period([:first, :last], [refund(20, 400)], days(20, 30))
  expect comparison.by_kind.keys() == ["letter", "call"]
  expect comparison.by_kind.values().map(row => row.amounts) == [[-400, 0], [600, 200]]
  expect comparison.by_kind.values().map(row => row.spread()) == [400, 400]
  expect comparison.unattributed.amounts == [0, 0]
}

test "a comparison refuses bad refunds and a backward period, even if it has no rules" {
  rules = List.filled(each(0, 1), Rule.even)
  history = two_gifts()
  expect history.compare_period(rules, [], days(20, 20)).unattributed.amounts.size == rules.size
  expect history.compare_period(rules, [], days(30, 20)) fails PeriodError {}
  expect history.compare_period(rules, [refund(9, 1)], days(end: 2)) fails RefundError { .. }
}

test "a comparison is refused if any rule's statement is" {
  history = link([letter(1)], [gift(2, most), gift(3, most)], monthly)
  expect history.compare_period([:even, :custom(negative)], [], days(9)) fails :negative_weight(-1)
  expect history.compare_period([:even], [refund(4, most)], days()) fails TooLarge {}
}

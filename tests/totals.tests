import attribution { Row, TooLarge, link }
import ./charity { call, gift, letter, usual }

test "totals add up each kind's credits over all subjects" {
  events = [call(9), letter(1), letter(5), call(2, "Bob")]
  outcomes = [gift(10, 90), gift(3, 7, "Bob"), gift(3, 5, "Cy"), gift(99, -2)]
  totals = link(events, outcomes, usual).totals(:even)
  expect totals.by_kind.keys() == ["letter", "call"]
  expect totals.by_kind.values() == [60, 37] and totals.unattributed == 3
}

test "a kind that earned nothing is still listed" {
  totals = link([], [], usual).totals(:even)
  expect totals.by_kind.values() == [0, 0] and totals.unattributed == 0
}

test "a total that doesn't fit is refused, but it may be too large along the way" {
  events = List.filled(each(0, 1), letter(1))
  gifts = [gift(2, Int.max_value()), gift(3, 1), gift(4, -1)]
  expect link(events, gifts[..2], usual).totals(:even) fails TooLarge {}

  totals = link(events, gifts, usual).totals(:even)
  expect totals.by_kind["letter"] + totals.unattributed == Int.max_value()
}

test "a comparison has a row for each kind, and a column for each rule" {
  history = link([letter(1), letter(5), call(9)], [gift(10, 90), gift(2, 8), gift(0, 5)], usual)
  comparison = history.compare([:first, :even, :last])
  expect comparison.by_kind.keys() == ["letter", "call"]
  expect comparison.by_kind["letter"].amounts == [98, 68, 8]
  expect comparison.by_kind["call"].amounts == [0, 30, 90]
  expect comparison.unattributed.amounts == [5, 5, 5]
  expect comparison.by_kind["letter"].spread() == 90 and comparison.unattributed.spread() == 0
}

test "a comparison may have no rules, but not a bad one" {
  history = link([letter(1)], [gift(2)], usual)
  row = history.compare([]).by_kind["letter"]
  expect row.amounts == [] and row.spread() == 0
  expect history.compare([:even, :recency(0s)]) fails :half_life_not_positive(_)
}

test "the widest spread is exact" {
  expect Row { amounts: [Int.max_value(), Int.min_value()] }.spread() == u64.max_value()
}

import attribution { Credit, History, Refund, RefundError, Rule, Split, Step, link }
import ./charity { call, day, gift, letter, monthly, refund, using_up }

// What each refund takes from each event in its outcome's trail.
fn amounts(history: History, rule: Rule, refunds: [Refund]) -> List<List<Int>> {
  history.take_back(rule, refunds).map(split => split.credits.map(credit => credit.amount))
}

test "a refund is taken from the event that earned the gift, and uses up and frees nothing" {
  history = link([letter(1), call(8)], [gift(5, 10_000), gift(11, 3_000)], using_up(monthly))
  expect history.take_back(:even, [refund(10, 10_000)])
    == [Split { credits: [Credit { event: 0, amount: 10_000 }], unattributed: 0 }]
  expect history.trails[1] == [1]
}

test "a refund follows the rule's credits, however late it is" {
  history = link([letter(1), letter(8), call(15)], [gift(16, 7_000)], monthly)
  expect amounts(history, :recency(24h * 7), [refund(400, 700)]) == [[100, 200, 400]]
  expect amounts(history, :first, [refund(400, 700)]) == [[700, 0, 0]]
}

test "refunds apply in order of time and then as listed, and are reported as listed" {
  history = link([letter(1), call(2), letter(3)], [gift(4, 100)], monthly)
  expect amounts(history, :even, [refund(9, 49), refund(6, 50), refund(6, 1)])
    == [[17, 16, 16], [17, 16, 17], [0, 1, 0]]
}

test "what's left is divided by what each event held, and not by the rule's weights" {
  history = link([letter(1), letter(2), call(3)], [gift(4, 11), gift(4, 10)], monthly)
  rule = Rule.by_kind(Map.of_pairs([("letter", 3), ("call", 1)]))
  expect history.credit(rule).map(split => split.credits.map(credit => credit.amount))
    == [[5, 5, 1], [4, 4, 2]]
  expect amounts(history, rule, [refund(4, 1), refund(5, 10)]) == [[0, 1, 0], [5, 4, 1]]
}

test "the refund of a gift with no trail is unattributed" {
  history = link([letter(4)], [gift(3, 500)], monthly)
  expect history.take_back(:even, [refund(5, 200)]) == [Split { credits: [], unattributed: 200 }]
}

fn score_by_outcome(step: Step, scores: List<Int>) -> Int { scores[step.outcome_index] }

test "the refund of a gift whose trail has no weight is unattributed, and lists that trail" {
  history = link([letter(1)], [gift(3, 500)], monthly)
  credits: List<Credit> = [Credit { event: 0, amount: 0 }]
  expect history.take_back(:custom(score_by_outcome(_, [0])), [refund(5, 200), refund(6, 300)])
    == [Split { credits, unattributed: 200 }, Split { credits, unattributed: 300 }]
}

test "a bad rule is refused, even if only a gift with no refund shows its fault" {
  history = link([letter(1)], [gift(3), gift(4)], monthly)
  expect history.take_back(:recency(0s), []) fails :half_life_not_positive(_)
  expect history.take_back(:custom(score_by_outcome(_, [1, -1])), [
    refund(5, 1),
  ]) fails :negative_weight(-1)
}

test "a refund needs an outcome, a positive amount and a time that isn't earlier" {
  history = link([letter(1)], [gift(5, 100)], monthly)
  expect history.take_back(:even, [
    refund(6, 1, outcome: each(1, -1, Int.max_value())),
  ]) fails RefundError { refund: 0, reason: :no_outcome }
  expect history.take_back(:even, [refund(6, each(0, -1, Int.min_value()))]) fails RefundError {
    refund: 0,
    reason: :amount_not_positive,
  }

  expect history.take_back(:even, [
    Refund { ..refund(5, 1), time: each(day(4), day(5) - 1us) },
  ]) fails RefundError { refund: 0, reason: :before_outcome }
}

test "the refund that goes above the gift's value is named, wherever it's listed" {
  history = link([letter(1)], [gift(5, 100)], monthly)
  expect amounts(history, :even, [refund(6, 60), refund(7, 40)]) == [[60], [40]]

  excessive = refund(7, each(41, Int.max_value()))
  expect history.take_back(:even, [refund(6, 60), excessive]) fails RefundError {
    refund: 1,
    reason: :above_value,
  }

  expect history.take_back(:even, [excessive, refund(6, 60)]) fails RefundError {
    refund: 0,
    reason: :above_value,
  }
}

test "an outcome worth 0 or less can't be refunded" {
  history = link([letter(1)], [gift(5, each(0, -100, Int.min_value()))], monthly)
  expect history.take_back(:even, [refund(6, each(1, 100, Int.max_value()))]) fails RefundError {
    refund: 0,
    reason: :above_value,
  }
}

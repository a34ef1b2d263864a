import attribution { Policy, Positions, Refund, Rule, link }
import ./charity { call, days, gift, letter, refund, reply, usual }

// What a caller would print if the attempt fails.
fn refusal<T, E: Shown>(attempt: fn() -> T fails E) -> Text {
  _ = attempt() catch problem { return "{problem}" }
  "accepted"
}

// Totals two of the largest gifts over four events.
fn total_largest(policy: Policy, rule: Rule) {
  events = [letter(1), letter(2), letter(3), call(4)]
  _ = link(events, List.filled(2, gift(5, Int.max_value())), policy).totals(rule)
}

test "a refused policy names the kind that's at fault" {
  letters_only = Policy { lookbacks: Map.of_pairs([("letter", 1h)]) }
  expect refusal(() => total_largest(letters_only, :even)) == "the kind call has no lookback"

  backward = Policy { lookbacks: Map.of_pairs([("letter", 1h), ("call", -1h)]) }
  expect refusal(() => total_largest(backward, :even)) == "the lookback of call is negative"
}

test "a refused reply code names the outcome that's at fault" {
  expect refusal(() => link([letter(1)], [gift(2), reply(2, to: 7)], usual))
    == "outcome 1 answers an event that isn't in the list"
}

test "a refused rule names the setting that's at fault" {
  (rule, message) = each<(Rule, Text)>(
    (:by_kind(Map.of_pairs([("letter", 1)])), "the kind call has no weight"),
    (:recency(-2s), "the half-life -2s isn't positive"),
    (:position(Positions { first: 1, middle: -2, last: 3 }), "the weight -2 is negative"),
    (
      :position(Positions { first: (1 << 62) - 1, middle: 0, last: 1 << 62 }),
      "the weight 4611686018427387904 is too large for so long a trail",
    ),
  )

  expect refusal(() => total_largest(usual, rule)) == message
}

test "a refused total says that it's too large" {
  expect refusal(() => total_largest(usual, :last))
    == "the amounts add up to more than 64 bits can hold"
}

test "a refused list names the refund that's at fault, and says why" {
  (second, message) = each<(Refund, Text)>(
    (refund(7, 1, outcome: 1), "refund 1 names no outcome"),
    (refund(7, 0), "the amount of refund 1 isn't positive"),
    (refund(4, 1), "refund 1 is earlier than its outcome"),
    (refund(7, 41), "refund 1 brings its outcome's refunds above its value"),
  )

  history = link([], [gift(5, 100)], usual)
  expect refusal(() => history.take_back(:even, [refund(6, 60), second])) == message
}

test "a refused period says that it's backward" {
  expect refusal(() => link([], [], usual).statement(:even, [], days(2, 1)))
    == "the period ends before it starts"
}

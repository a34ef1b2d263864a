import attribution { Policy, Positions, Refund, Rule, link }
import ./charity { call, days, gift, letter, refund, reply, usual }

// What a caller would print if two of the largest gifts can't be totaled over four events.
fn refusal(policy: Policy, rule: Rule) -> Text {
  events = [letter(1), letter(2), letter(3), call(4)]
  gifts = List.filled(2, gift(5, Int.max_value()))
  _ = (link(events, gifts, policy).totals(rule)) catch problem { return "{problem}" }
  "accepted"
}

test "a refused policy names the kind that's at fault" {
  expect refusal(Policy { lookbacks: Map.of_pairs([("letter", 1h)]) }, :even)
    == "the kind call has no lookback"
  expect refusal(Policy { lookbacks: Map.of_pairs([("letter", 1h), ("call", -1h)]) }, :even)
    == "the lookback of call is negative"
}

fn answer_refusal(to: Int) -> Text {
  _ = link([letter(1)], [gift(2), reply(2, to)], usual) catch problem { return "{problem}" }
  "accepted"
}

test "a refused reply code names the outcome that's at fault" {
  expect answer_refusal(7) == "outcome 1 answers an event that isn't in the list"
}

test "a refused rule names the setting that's at fault" {
  expect refusal(usual, :by_kind(Map.of_pairs([("letter", 1)]))) == "the kind call has no weight"
  expect refusal(usual, :recency(-2s)) == "the half-life -2s isn't positive"
  expect refusal(usual, :position(Positions { first: 1, middle: -2, last: 3 }))
    == "the weight -2 is negative"
  expect refusal(usual, :position(Positions { first: (1 << 62) - 1, middle: 0, last: 1 << 62 }))
    == "the weight 4611686018427387904 is too large for so long a trail"
}

test "a refused total says that it's too large" {
  expect refusal(usual, :last) == "the amounts add up to more than 64 bits can hold"
}

// What a caller would print if this follows a good refund of a gift of 100 on day 5.
fn refund_refusal(second: Refund) -> Text {
  history = link([], [gift(5)], usual)
  _ = history.take_back(:even, [refund(6, 60), second]) catch problem { return "{problem}" }
  "accepted"
}

test "a refused list names the refund that's at fault, and says why" {
  expect refund_refusal(refund(7, 1, outcome: 1)) == "refund 1 names no outcome"
  expect refund_refusal(refund(7, 0)) == "the amount of refund 1 isn't positive"
  expect refund_refusal(refund(4, 1)) == "refund 1 is earlier than its outcome"
  expect refund_refusal(refund(7, 41)) == "refund 1 brings its outcome's refunds above its value"
}

fn period_refusal(start: Int, end: Int) -> Text {
  _ = link([], [], usual).statement(:even, [], days(start, end)) catch problem {
    return "{problem}"
  }

  "accepted"
}

test "a refused period says that it's backward" {
  expect period_refusal(2, 1) == "the period ends before it starts"
}

import attribution { Credit, Event, Positions, Rule, Split, Step, link }
import big { Integer }
import ./charity { call, gift, letter, score_by_event, totals, usual }
import ./exact

const u_shape = Positions { first: 40, middle: 20, last: 40 }

// What each event in its trail earns from a gift on day 10.
fn amounts(events: [Event], value: Int, rule: Rule) -> List<Int> {
  link(events, [gift(10, value)], usual).credit(rule)[0].credits.map(credit => credit.amount)
}

fn letters(count: Size) -> List<Event> { List.filled(count, letter(1)) }

test "credits name their events, and an outcome with no trail is unattributed" {
  history = link([call(9), letter(1)], [gift(10, 70), gift(0, 5)], usual)
  expect history.credit(:last) == [
    Split {
      credits: [Credit { event: 1, amount: 0 }, Credit { event: 0, amount: 70 }],
      unattributed: 0,
    },
    Split { credits: [], unattributed: 5 },
  ]
}

test "two letters and a call share a gift by position" {
  events = [letter(1), letter(5), call(9)]
  expect amounts(events, 100, :first) == [100, 0, 0]
  expect amounts(events, 100, :last) == [0, 0, 100]
  expect amounts(events, 100, :even) == [34, 33, 33]
  expect amounts(events, 100, :position(u_shape)) == [40, 20, 40]
}

test "positions fit a trail of any size" {
  rule = Rule.position(Positions { first: 10, middle: 60, last: 30 })
  expect amounts(letters(0), 100, rule) == []
  expect amounts(letters(1), 100, rule) == [100]
  expect amounts(letters(2), 100, rule) == [25, 75]
  expect amounts(letters(6), 100, rule) == [10, 15, 15, 15, 15, 30]
}

test "a lone event is both first and last" {
  first = each(0, 1)
  expect amounts(letters(1), 9, :position(Positions { first, middle: 0, last: 1 - first })) == [9]
}

test "a trail with no weight leaves the value unattributed" {
  history = link(letters(each(1, 2)), [gift(10, 70)], usual)
  splits = history.credit(:position(Positions { first: 0, middle: 1, last: 0 }))
  expect splits[0].unattributed == 70 and splits[0].credits.all(credit => credit.amount == 0)
}

test "spare units go to the largest remainders, and then to the earlier events" {
  expect amounts(letters(3), 3, :position(u_shape)) == [1, 1, 1]
  expect amounts(letters(3), 2, :even) == [1, 1, 0]
  expect amounts(letters(3), -100, :even) == [-34, -33, -33]
  expect amounts(letters(3), 0, :even) == [0, 0, 0]
}

test "no spare unit carries over to the next outcome" {
  history = link([letter(1), call(2)], [gift(3, 1), gift(4, 1), gift(5, 1)], usual)
  expect history.trails == [[0, 1], [0, 1], [0, 1]]
  expect totals(history) == (3, 0, 0)
}

test "the largest values and weights are divided exactly" {
  huge = Rule.position(Positions { first: Int.max_value(), middle: 0, last: Int.max_value() })
  expect amounts(letters(2), Int.max_value(), huge) == [1 << 62, (1 << 62) - 1]
  expect amounts(letters(2), Int.min_value(), huge) == [-(1 << 62), -(1 << 62)]
  expect amounts(letters(1), Int.min_value(), huge) == [Int.min_value()]
  expect amounts(letters(4), 1, huge) fails :weight_too_large(_)
}

test "a negative weight is refused, even if no trail would use it" {
  expect amounts([], 1, :position(Positions { ..u_shape, middle: -1 })) fails :negative_weight(-1)
}

test "by recency, a weight halves with each half-life" {
  expect amounts([letter(1), letter(5), call(9)], 700, :recency(24h * 4)) == [100, 200, 400]
  expect amounts([letter(9), call(9)], 700, :recency(1h)) == [350, 350]
  expect amounts([], 700, :recency(1h)) == []

  // Half a half-life apart, the shares are 1 to the square root of 2.
  expect amounts([letter(8), call(9)], 1_000_000, :recency(48h)) == [414_214, 585_786]
}

test "events that are very many half-lives old still share the whole value" {
  expect amounts([letter(1), letter(2), letter(2)], 100, :recency(1us)) == [0, 50, 50]
}

test "a half-life has to be positive" {
  expect amounts([], 1, :recency(each(0s, -1h))) fails :half_life_not_positive(_)
}

fn kind_weights(for_letter: Int, for_call: Int) -> Rule {
  :by_kind(Map.of_pairs([("letter", for_letter), ("call", for_call)]))
}

test "by kind, every event has its kind's weight" {
  expect amounts([letter(1), letter(5), call(9)], 100, kind_weights(1, 3)) == [20, 20, 60]
  expect link([letter(1)], [gift(2)], usual).credit(kind_weights(0, 3))[0].unattributed == 100
}

test "a kind with no events needs no weight, and a weight for an unknown kind is ignored" {
  rule = Rule.by_kind(Map.of_pairs([("letter", 2), ("visit", 5)]))
  history = link([letter(1)], [gift(2, 100)], usual)
  expect totals(history, rule) == (100, 0, 0)
  expect history.totals(rule).by_kind.keys() == ["letter", "call"]
}

test "a kind whose weight is missing or negative is refused, even if it's in no trail" {
  expect amounts([call(11)], 1, :by_kind(Map.of_pairs([("letter", 1)]))) fails :no_weight("call")
  expect amounts([], 1, kind_weights(1, -2)) fails :negative_weight(-2)
}

test "a custom rule can give each event its own weight, which can't be negative" {
  events = [call(9), letter(1)]
  expect amounts(events, 100, :custom(score_by_event(_, [9, 1]))) == [10, 90]
  expect amounts(events, 100, :custom(score_by_event(_, [9, -1]))) fails :negative_weight(-1)
}

type AnyWeight = Int where it >= 0

test "any value is divided exactly by any weights" (value: Int, weights: List<AnyWeight>) {
  scores = weights.map(weight => Int(weight))
  expected = exact.divide(value, scores.map(weight => Integer.from_int(weight)))
  expect amounts(letters(scores.size), value, :custom(score_by_event(_, scores))) == expected
}

fn is_the_second_gifts_call(step: Step) -> Int {
  places = (step.event_index, step.outcome_index, step.position, step.trail_size)
  if step.event == call(9) and step.outcome == gift(11) and places == (0, 1, 2, 3) { 1 } else { 0 }
}

test "a custom rule sees the event, the outcome and their places" {
  history = link([call(9), letter(1), letter(2)], [gift(10), gift(11)], usual)
  splits = history.credit(:custom(is_the_second_gifts_call))
  expect splits[0].unattributed == 100
  expect splits[1].credits[2] == Credit { event: 0, amount: 100 }
}

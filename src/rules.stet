// The ways to weigh the events in a trail. An event's share is in proportion to its weight.
import ./records { Event, Outcome, is_oldest_first }

// The recency weight of a trail's newest event: 2^62, the largest power of two that fits in an Int.
const newest_weight = 1 << 62

pub type Rule =
  // The oldest event gets everything.
  | first
  // The newest event gets everything.
  | last
  | even
  | position(Positions)
  // An event's weight halves each time that this much time passes.
  | recency(Duration)
  // Each event has the weight of its kind.
  | by_kind(Map<Text, Int>)
  // Each event has the weight that the caller's function gives it.
  | custom(fn(Step) -> Int)

// Weights for a trail's two ends, and one that the events between them share evenly. A trail of two
// has no middle, and a lone event is both first and last.
pub data Positions { first: Int, middle: Int, last: Int }

// One event in one outcome's trail, as a custom rule sees it.
pub data Step {
  event: read Event,
  outcome: read Outcome,
  // Their indexes in the caller's lists, for looking up anything else that's known about them.
  event_index: Size,
  outcome_index: Size,
  // The oldest event in the trail is at position 0.
  position: Size,
  trail_size: Size,
}

pub type RuleError =
  // Some event has this kind, and the rule leaves it out.
  | no_weight(Text)
  | negative_weight(Int)
  // A weight in Positions, times the number of events in a trail's middle, doesn't fit in an Int.
  | weight_too_large(Int)
  | half_life_not_positive(Duration)

RuleError is Shown {
  fn text(self) -> LogLine {
    match self {
      :no_weight(kind) => "the kind {kind} has no weight"
      :negative_weight(weight) => "the weight {weight} is negative"
      :weight_too_large(weight) => "the weight {weight} is too large for so long a trail"
      :half_life_not_positive(half_life) => "the half-life {half_life} isn't positive"
    }
  }
}

pub spec fn is_valid(rule: Rule, events: [Event]) -> Bool {
  match rule {
    :first | :last | :even | :custom(_) => true
    :position(positions) => positions.first >= 0 and positions.middle >= 0 and positions.last >= 0
    :recency(half_life) => half_life > 0s
    :by_kind(weights) => (every event in events { weights.has(event.kind) })
      and every _, weight in weights { weight >= 0 }
  }
}

// What the rule means: `weights` has the weight of each event in the trail.
pub spec fn gives(rule: Rule, weights: [Int], trail: [Size], events: [Event]) -> Bool {
  require trail.size <= Size.max_items() and every index in trail { index < events.size }

  weights.size == trail.size and every position, weight in weights {
    (event, newest) = (events[trail[position]], events[trail[trail.size - 1]])
    weight >= 0 and match rule {
      :first => weight == if position == 0 { 1 } else { 0 }
      :last => weight == if position == trail.size - 1 { 1 } else { 0 }
      :even => weight == 1
      :position(positions) => weight == positions.weight_at(position, trail.size)
      // The code calls `decayed_weight` too, so only the tests say that it's right.
      :recency(half_life) => decayed_weight(newest.time - event.time, half_life) == weight
      :by_kind(by_kind) => by_kind.get(event.kind) == weight
      // `weigh` claims these itself. If a spec function called the caller's function, then that
      // caller's release would have to prove that it never panics.
      :custom(_) => true
    }
  }
}

spec fn Positions.weight_at(self, position: Int, size: Int) -> Int {
  if size == 1 { return max(@first, @last) }
  if 0 < position < size - 1 { return @middle }
  (if position == 0 { @first } else { @last }) * max(size - 2, 1)
}

// Refuses a bad rule even if no trail would show its fault.
pub fn check(rule: Rule, events: [Event]) fails RuleError {
  claim succeeds == is_valid(rule, events)

  match rule {
    :first | :last | :even | :custom(_) => {}
    :position(positions) => check_weights([positions.first, positions.middle, positions.last])
    :recency(half_life) => if half_life <= 0s { fail :half_life_not_positive(half_life) }
    :by_kind(weights) => {
      check_weights(weights.values())

      // Taking a missing weight as 0 would let a misspelled kind silently lose its credit.
      for event in events {
        if not weights.has(event.kind) { fail :no_weight(event.kind) }
      }
    }
  }
}

fn check_weights(weights: [Int]) fails RuleError {
  for weight in weights {
    if weight < 0 { fail :negative_weight(weight) }
  }
}

// Returns a weight for each event in an outcome's trail.
pub fn weigh(
  rule: Rule,
  trail: [Size],
  events: [Event],
  outcome: Outcome,
  outcome_index: Size,
) -> List<Int> fails RuleError {
  proved require is_valid(rule, events)
  proved require is_oldest_first(trail, events) and every index in trail { index < events.size }
  claim if succeeds { gives(rule, result, trail, events) }

  claim if succeeds and rule is :custom(weight_of) {
    every position, weight in result {
      weight == weight_of(Step {
        event: events[trail[position]],
        outcome,
        event_index: trail[position],
        outcome_index,
        position,
        trail_size: trail.size,
      })
    }
  }

  // A valid rule is only refused for a weight that's too large for an Int, or negative.
  claim succeeds == match rule {
    :first | :last | :even | :recency(_) | :by_kind(_) => true
    :position(positions) => every position in 0..trail.size {
      positions.weight_at(position, trail.size) <= Int.max_value()
    }
    :custom(weight_of) => every position, event_index in trail {
      0 <= weight_of(Step {
        event: events[event_index],
        outcome,
        event_index,
        outcome_index,
        position,
        trail_size: trail.size,
      })
    }
  }

  match rule {
    :first => List.filled_by(trail.size, at => if at == 0 { 1 } else { 0 })
    :last => List.filled_by(trail.size, at => if at == trail.size - 1 { 1 } else { 0 })
    :even => List.filled(trail.size, 1)
    :position(positions) => weigh_by_position(positions, trail.size)
    :recency(half_life) => weigh_by_recency(half_life, trail.map(index => events[index].time))
    :by_kind(weights) => trail.map(index => weights[events[index].kind])
    :custom(weight_of) => {
      weights = List.filled_by(trail.size, position => weight_of(Step {
        event: events[trail[position]],
        outcome,
        event_index: trail[position],
        outcome_index,
        position,
        trail_size: trail.size,
      }))

      check_weights(weights)
      weights
    }
  }
}

fn weigh_by_position(positions: Positions, size: Size) -> List<Int> fails RuleError {
  match size {
    0 => []
    1 => [max(positions.first, positions.last)]
    2 => [positions.first, positions.last]
    else => {
      // Multiplying the ends is exact, where dividing the middle would round.
      var weights = List.filled(size, positions.middle)
      weights[0] = scaled(positions.first, size - 2)
      weights[size - 1] = scaled(positions.last, size - 2)
      weights
    }
  }
}

fn scaled(weight: Int, factor: Int) -> Int fails RuleError {
  weight.checked_mul(factor) else fail :weight_too_large(weight)
}

// Ages are measured from the newest event. That gives the same proportions as measuring from the
// outcome, but an old trail's weights can't all round to 0.
fn weigh_by_recency(half_life: Duration, times: [Moment]) -> List<Int> {
  newest = times.max() else return []
  times.map(time => {
    decayed_weight(newest - time, half_life) else panic("a weight only shrinks with age")
  })
}

// Returns none if the weight doesn't fit in an Int. It mustn't panic, since `gives` calls it.
fn decayed_weight(age: Duration, half_life: Duration) -> Int? {
  claim if result is some(weight) { weight >= 0 }
  claim if age == 0s { result is some(weight) and weight > 0 }

  if age == 0s { return newest_weight }
  halvings = F64(age.micros()) / F64(half_life.micros())
  (F64(newest_weight) * (-halvings).exp2()).to_int(low: 0)
}

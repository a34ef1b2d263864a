// The caller's choices about which events count toward an outcome.
import ./records { Event, Outcome, are_same_kind, is_older }
import ./repeats { Repeats }

pub data Policy {
  // How long an event of each kind can earn credit. One that's exactly this old still can.
  lookbacks: Map<Text, Duration>,
  // Whether an event at the very time of an outcome precedes it. If outcomes have only dates, set
  // this and round the events' times down to dates too.
  counts_same_time: Bool = false,
  // Repeats are collapsed among the events that an outcome could otherwise credit.
  repeats: Repeats = :keep_all,
  // Whether an outcome uses up every event that's eligible for it, even a collapsed repeat or one
  // that earns nothing. One that names an event uses up no other. Outcomes take turns by time, and
  // then in the order that they're listed.
  uses_up_events: Bool = false,
}

// Each case holds the kind that's at fault.
pub type PolicyError = no_lookback(Text) | negative_lookback(Text)

PolicyError is Shown {
  fn text(self) -> LogLine {
    match self {
      :no_lookback(kind) => "the kind {kind} has no lookback"
      :negative_lookback(kind) => "the lookback of {kind} is negative"
    }
  }
}

// A kind with no lookback is refused, since a misspelled one would silently lose its credit.
pub fn Policy.check(self, events: [Event]) fails PolicyError {
  claim succeeds == @covers(events)

  for kind, lookback in @lookbacks {
    if lookback < 0s { fail :negative_lookback(kind) }
  }

  for event in events {
    if not @lookbacks.has(event.kind) { fail :no_lookback(event.kind) }
  }
}

// Every event has a lookback, and no lookback is negative.
pub spec fn Policy.covers(self, events: [Event]) -> Bool {
  (every event in events { @lookbacks.has(event.kind) })
    and every _, lookback in @lookbacks { lookback >= 0s }
}

// The event has the outcome's subject, precedes it, and is within the lookback of its own kind.
pub spec fn Policy.is_eligible(self, event: Event, outcome: Outcome) -> Bool {
  age = outcome.time.micros() - event.time.micros()
  event.subject == outcome.subject
    and (age > 0 or (age == 0 and @counts_same_time))
    and @lookbacks.get(event.kind) is some(lookback)
    and age <= lookback.micros()
}

// Outcome `a` takes its turn before outcome `b`.
pub spec fn has_earlier_turn(outcomes: [Outcome], a: Int, b: Int) -> Bool {
  outcomes.get(a) is some(first)
    and outcomes.get(b) is some(second)
    and (first.time < second.time or (first.time == second.time and a < b))
}

// Where events are used up, the outcome would use up this one, unless an earlier outcome has.
// That's so if the event is eligible for it, and it names either that event or none.
pub spec fn Policy.is_wanted(self, index: Int, events: [Event], outcome: Outcome) -> Bool {
  events.get(index) is some(event)
    and @is_eligible(event, outcome)
    and (outcome.answers is none or outcome.answers == index)
}

// The event is eligible for `outcomes[turn]`, and no outcome with an earlier turn has used it up.
pub spec fn Policy.is_available(
  self,
  index: Int,
  events: [Event],
  outcomes: [Outcome],
  turn: Int,
) -> Bool {
  is_used_up = @uses_up_events and any other, rival in outcomes {
    has_earlier_turn(outcomes, other, turn) and @is_wanted(index, events, rival)
  }

  events.get(index) is some(event)
    and outcomes.get(turn) is some(outcome)
    and @is_eligible(event, outcome)
    and not is_used_up
}

// It's the right trail for `outcomes[turn]`. An outcome that names an event has that one alone, if
// it's available, and otherwise none.
pub spec fn Policy.gives_trail(
  self,
  trail: [Size],
  events: [Event],
  outcomes: [Outcome],
  turn: Int,
) -> Bool {
  outcome = outcomes.get(turn) else return false
  named = outcome.answers else return @collapses_to(trail, events, outcomes, turn)
  if @is_available(named, events, outcomes, turn) {
    trail.size == 1 and trail[0] == named
  } else {
    trail.size == 0
  }
}

// The rule for an outcome that names no event: its trail has the events that are available to it
// and aren't repeats, and no others.
pub spec fn Policy.collapses_to(
  self,
  trail: [Size],
  events: [Event],
  outcomes: [Outcome],
  turn: Int,
) -> Bool {
  (every index in trail {
    index < events.size and @is_available(index, events, outcomes, turn)
  })
    and every index in 0..events.size {
      if @is_available(index, events, outcomes, turn) {
        (any kept in trail { kept == index }) != @is_repeat(index, events, outcomes, turn)
      }
    }
}

// Another available event of the same kind is preferred to this one.
pub spec fn Policy.is_repeat(
  self,
  index: Int,
  events: [Event],
  outcomes: [Outcome],
  turn: Int,
) -> Bool {
  any other in 0..events.size {
    @is_available(other, events, outcomes, turn)
      and are_same_kind(events, index, other)
      and match @repeats {
        :keep_all => false
        :first_of_run => @are_neighbors(other, index, events, outcomes, turn)
        :last_of_run => @are_neighbors(index, other, events, outcomes, turn)
        :first_of_kind => is_older(events, other, index)
        :last_of_kind => is_older(events, index, other)
      }
  }
}

// Event `a` is older than event `b`, and no available event lies between them.
pub spec fn Policy.are_neighbors(
  self,
  a: Int,
  b: Int,
  events: [Event],
  outcomes: [Outcome],
  turn: Int,
) -> Bool {
  is_older(events, a, b) and not any between in 0..events.size {
    @is_available(between, events, outcomes, turn)
      and is_older(events, a, between)
      and is_older(events, between, b)
  }
}

// This isn't a rule, but a weaker statement that follows from `collapses_to`: the trail has only
// available events, and has all of them, or if repeats are collapsed, at least one of each kind.
pub spec fn Policy.allows_trail(
  self,
  trail: [Size],
  events: [Event],
  outcomes: [Outcome],
  turn: Int,
) -> Bool {
  (every index in trail {
    index < events.size and @is_available(index, events, outcomes, turn)
  })
    and every index, event in events {
      if @is_available(index, events, outcomes, turn) {
        if @repeats is :keep_all {
          any kept in trail { kept == index }
        } else {
          has_kind(trail, event.kind, events)
        }
      }
    }
}

spec fn has_kind(trail: [Size], kind: Str, events: [Event]) -> Bool {
  any index in trail { events.get(index) is some(event) and event.kind == kind }
}

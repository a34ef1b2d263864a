// What the caller knows about the past. Subjects and kinds are compared exactly as they're spelled.

// Something that may have led to an outcome, such as a letter (the kind) to a donor (the subject).
pub data Event { subject: Text, kind: Text, time: Moment }

// A result to give credit for, such as a donation. Its value is in whole units, such as cents.
pub data Outcome {
  subject: Text,
  time: Moment,
  value: Int,
  // The index of the event that it answers, if a reply code says so. No other event earns from it.
  answers: Int? = none,
}

// The outcome at this index answers an event that isn't in the list.
pub data AnswerError { outcome: Size }

AnswerError is Shown {
  fn text(self) -> LogLine { "outcome {@outcome} answers an event that isn't in the list" }
}

pub fn check_answers(outcomes: [Outcome], events: [Event]) fails AnswerError {
  claim succeeds == answers_are_listed(outcomes, events)

  for at, outcome in outcomes {
    if outcome.answers is some(named) and events.get(named) is none {
      fail AnswerError { outcome: at }
    }
  }
}

pub spec fn answers_are_listed(outcomes: [Outcome], events: [Event]) -> Bool {
  every outcome in outcomes {
    if outcome.answers is some(named) { 0 <= named < events.size }
  }
}

pub spec fn are_same_kind(events: [Event], a: Int, b: Int) -> Bool {
  events.get(a) is some(first) and events.get(b) is some(second) and first.kind == second.kind
}

// Event `a` happened before event `b`, or at the same time and is listed first.
pub spec fn is_older(events: [Event], a: Int, b: Int) -> Bool {
  events.get(a) is some(first)
    and events.get(b) is some(second)
    and (first.time < second.time or (first.time == second.time and a < b))
}

// No event is older than itself, so such a trail has no event twice.
pub spec fn is_oldest_first(trail: [Size], events: [Event]) -> Bool {
  every j in 0..trail.size {
    every i in 0..j { is_older(events, trail[i], trail[j]) }
  }
}

// What the caller knows about the past. Subjects and kinds are compared exactly as they're spelled.

// Something that may have led to an outcome, such as a letter (the kind) to a donor (the subject).
pub data Event { subject: Text, kind: Text, time: Moment }

// A result to give credit for, such as a donation. Its value is in whole units, such as cents.
pub data Outcome { subject: Text, time: Moment, value: Int }

pub spec fn are_same_kind(events: [Event], a: Int, b: Int) -> Bool {
  events.get(a) is some(first) and events.get(b) is some(second) and first.kind == second.kind
}

// Event `a` happened before event `b`, or at the same time and is listed first.
pub spec fn is_older(events: [Event], a: Int, b: Int) -> Bool {
  events.get(a) is some(first)
    and events.get(b) is some(second)
    and (first.time < second.time or (first.time == second.time and a < b))
}

// No event is older than itself, so such a trail has no event twice.
pub spec fn is_oldest_first(trail: [Size], events: [Event]) -> Bool {
  every j in 0..trail.size {
    every i in 0..j { is_older(events, trail[i], trail[j]) }
  }
}

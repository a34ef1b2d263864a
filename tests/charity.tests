// Short ways to write a donor's history.
import attribution { Event, History, Outcome, Period, Policy, Refund, Rule, Step }

// The ends of a Moment's range.
pub const first_moment = Moment.checked_from_micros(-(1 << 59)) else panic("it's in range")
pub const last_moment = Moment.checked_from_micros(1 << 59) else panic("it's in range")

pub fn day(number: Int) -> Moment { Moment.epoch() + 24h * number }

pub fn letter(on: Int, subject: Str = "Ann") -> Event {
  Event { subject, kind: "letter", time: day(on) }
}

pub fn call(on: Int, subject: Str = "Ann") -> Event {
  Event { subject, kind: "call", time: day(on) }
}

pub fn gift(on: Int, value: Int = 100, subject: Str = "Ann") -> Outcome {
  Outcome { subject, time: day(on), value }
}

// A gift that came with the reply code of the event at index `to`.
pub fn reply(on: Int, to: Int, value: Int = 100) -> Outcome {
  Outcome { ..gift(on, value), answers: to }
}

pub fn refund(on: Int, amount: Int, outcome: Int = 0) -> Refund {
  Refund { outcome, time: day(on), amount }
}

pub fn days(start: Int? = none, end: Int? = none) -> Period {
  Period { start: start.map(on => day(on)), end: end.map(on => day(on)) }
}

// A letter counts for 30 days, and a call for 7.
pub const usual = Policy { lookbacks: Map.of_pairs([("letter", 24h * 30), ("call", 24h * 7)]) }

// Both count for 30 days.
pub const monthly = Policy { lookbacks: Map.of_pairs([("letter", 24h * 30), ("call", 24h * 30)]) }

pub fn using_up(policy: Policy) -> Policy { Policy { ..policy, uses_up_events: true } }

// A custom rule that gives each event its own weight.
pub fn score_by_event(step: Step, scores: List<Int>) -> Int { scores[step.event_index] }

// The totals of letters, calls and what's unattributed.
pub fn totals(history: History, rule: Rule = :even) -> (Int, Int, Int) {
  all = history.totals(rule)
  (all.by_kind["letter"], all.by_kind["call"], all.unattributed)
}

// The terms that the proofs of both sweeps use. Each sweep's own are in reusing.stet or
// using_up.stet, and stand_ins.stet has the lemmas about repeats that both rest on.
part of sweep

spec fn Window.is_from(self, events: [Event], policy: Policy) -> Bool {
  events.get(@index) is some(event)
    and event.subject == @subject
    and event.time == @time
    and policy.lookbacks.get(event.kind) == @lookback
}

spec fn Window.precedes(self, other: Window) -> Bool {
  if @subject != other.subject { return @subject < other.subject }
  @time < other.time or (@time == other.time and @index < other.index)
}

spec fn are_in_order(windows: [Window]) -> Bool {
  every j in 0..windows.size {
    every i in 0..j { windows[i].precedes(windows[j]) }
  }
}

spec fn are_windows(windows: [Window], events: [Event], policy: Policy) -> Bool {
  are_in_order(windows)
    and (every window in windows { window.is_from(events, policy) })
    and every index in 0..events.size {
      any window in windows { window.index == index }
    }
}

spec fn is_met_before(outcomes: [Outcome], a: Int, b: Int) -> Bool {
  outcomes.get(a) is some(first)
    and outcomes.get(b) is some(second)
    and (first.subject < second.subject
      or (first.subject == second.subject and has_earlier_turn(outcomes, a, b)))
}

spec fn are_turns(turns: [Size], outcomes: [Outcome]) -> Bool {
  (every turn in turns { turn < outcomes.size }) and every j in 0..turns.size {
    every i in 0..j { is_met_before(outcomes, turns[i], turns[j]) }
  }
}

// The outcome that the sweep met just before `turns[at]`.
spec fn previous_outcome(turns: [Size], at: Int, outcomes: [Outcome]) -> Outcome? {
  outcomes.get(try turns.get(at - 1))
}

// This window opens before the outcome that the sweep met just before `turns[at]`.
spec fn Window.was_met(self, turns: [Size], at: Int, outcomes: [Outcome], policy: Policy) -> Bool {
  previous_outcome(turns, at, outcomes) is some(previous)
    and @opens_before(previous, policy.counts_same_time)
}

// What the policy says of one outcome. In its methods, `index` is always an event's.
spec data Turn { events: [Event], outcomes: [Outcome], policy: Policy, outcome_index: Int }

spec fn Turn.has(self, index: Int) -> Bool {
  @policy.is_available(index, @events, @outcomes, @outcome_index)
}

spec fn Turn.is_repeat(self, index: Int) -> Bool {
  @policy.is_repeat(index, @events, @outcomes, @outcome_index)
}

spec fn Turn.keeps(self, index: Int) -> Bool { @has(index) and not @is_repeat(index) }

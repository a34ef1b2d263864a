// Why the windows that are open at an outcome's turn are just the events that are available to it.
part of sweep

spec fn Window.is_from(self, events: [Event], policy: Policy) -> Bool {
  events.get(@index) is some(event)
    and event.subject == @subject
    and event.time == @time
    and policy.lookbacks.get(event.kind) == @lookback
}

// If this window has expired, `heirs` has the oldest event like it that's eligible for the outcome.
spec fn Window.has_heir_in(
  self,
  heirs: [Window],
  events: [Event],
  outcome: Outcome,
  policy: Policy,
) -> Bool {
  @reaches(outcome) or every index, event in events {
    if event.subject == @subject
        and are_same_kind(events, @index, index)
        and policy.is_eligible(event, outcome) {
      any heir in heirs {
        are_same_kind(events, heir.index, index) and not is_older(events, index, heir.index)
      }
    }
  }
}

spec fn Window.precedes(self, other: Window) -> Bool {
  if @subject != other.subject { return @subject < other.subject }
  @time < other.time or (@time == other.time and @index < other.index)
}

spec fn are_in_order(windows: [Window]) -> Bool {
  every j in 0..windows.size {
    every i in 0..j { windows[i].precedes(windows[j]) }
  }
}

spec fn all_precede(earlier: [Window], later: [Window]) -> Bool {
  every window in earlier {
    every other in later { window.precedes(other) }
  }
}

spec fn are_windows(windows: [Window], events: [Event], policy: Policy) -> Bool {
  are_in_order(windows)
    and (every window in windows { window.is_from(events, policy) })
    and every index in 0..events.size {
      any window in windows { window.index == index }
    }
}

spec fn is_met_before(outcomes: [Outcome], a: Int, b: Int) -> Bool {
  outcomes.get(a) is some(first)
    and outcomes.get(b) is some(second)
    and (first.subject < second.subject
      or (first.subject == second.subject and has_earlier_turn(outcomes, a, b)))
}

spec fn are_turns(turns: [Size], outcomes: [Outcome]) -> Bool {
  (every turn in turns { turn < outcomes.size }) and every j in 0..turns.size {
    every i in 0..j { is_met_before(outcomes, turns[i], turns[j]) }
  }
}

// The sweep had already opened this window before it came to `turns[at]`.
spec fn Window.was_met(self, turns: [Size], at: Int, outcomes: [Outcome], policy: Policy) -> Bool {
  turns.get(at - 1) is some(turn)
    and outcomes.get(turn) is some(previous)
    and @opens_before(previous, policy.counts_same_time)
}

spec fn Turn.is_kept_open(self, open: [Window]) -> Bool {
  every index in 0..@events.size {
    if @keeps(index) {
      any window in open { window.index == index }
    }
  }
}

// `carried` was left open by the previous outcome.
proof fn a_met_event_is_carried_or_an_heir(
  before: Turn,
  now: Turn,
  carried: [Window],
  heirs: [Window],
  index: Int,
) {
  require identical(now, Turn { ..before, index: now.index }) and not now.policy.uses_up_events
  require has_earlier_turn(now.outcomes, before.index, now.index)
  require before.has(index) and now.keeps(index) and before.is_kept_open(carried)
  require every window in carried { window.is_from(now.events, now.policy) }
  require now.has_heirs(carried, heirs)
  claim (any window in carried { window.index == index })
    or any heir in heirs { heir.index == index }

  an_event_has_a_stand_in(before, index)
  prove every window in carried {
    if before.hides(window.index, index) {
      any heir in heirs { heir.index == index }
    }
  } by {
    only_an_heir_stops_being_a_repeat(before, now, window.index, index)
  }
}

spec fn Turn.has_heirs(self, carried: [Window], heirs: [Window]) -> Bool {
  @outcomes.get(@index) is some(outcome)
    and (every heir in heirs {
      heir.is_from(@events, @policy) and heir.is_eligible(outcome, @policy)
    })
    and if @policy.repeats.keeps_first() {
      every window in carried { window.has_heir_in(heirs, @events, outcome, @policy) }
    }
}

proof fn open_windows_cover_the_turn(
  now: Turn,
  open: [Window],
  carried: [Window],
  heirs: [Window],
  windows: [Window],
  turns: [Size],
  at: Int,
) {
  spec events = now.events
  spec outcomes = now.outcomes
  spec policy = now.policy

  require are_windows(windows, events, policy) and are_turns(turns, outcomes)
  require turns.get(at) == now.index and are_in_order(open) and not policy.uses_up_events
  require every window in open {
    window.is_from(events, policy) and window.is_eligible(outcomes[now.index], policy)
  }

  require every window in windows {
    if window.is_eligible(outcomes[now.index], policy)
        and not window.was_met(turns, at, outcomes, policy) {
      open.has(window)
    }
  }

  require every window in carried {
    window.is_from(events, policy) and if window.reaches(outcomes[now.index]) { open.has(window) }
  }

  require now.has_heirs(carried, heirs) and every heir in heirs { open.has(heir) }
  require if at > 0 { Turn { ..now, index: turns[at - 1] }.is_kept_open(carried) }

  claim now.is_covered_by(open.map(window => window.index))

  // An event that the trail should keep was just opened, was carried over, or is an heir.
  prove every window in windows {
    if now.keeps(window.index) {
      any listed in open { listed.index == window.index }
    }
  } by {
    if window.was_met(turns, at, outcomes, policy) {
      before = Turn { ..now, index: turns[at - 1] }
      a_met_event_is_carried_or_an_heir(before, now, carried, heirs, window.index)
    }
  }
}

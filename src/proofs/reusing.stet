// Why the windows that are open at an outcome's turn give its trail, where events are reused. They
// may lack some repeats, but they have every event that the trail should keep.
part of sweep

spec fn all_precede(earlier: [Window], later: [Window]) -> Bool {
  every window in earlier {
    every other in later { window.precedes(other) }
  }
}

// If this window has expired, `heirs` has the oldest event like it that's eligible for the outcome.
spec fn Window.has_heir_in(
  self,
  heirs: [Window],
  events: [Event],
  outcome: Outcome,
  policy: Policy,
) -> Bool {
  @reaches(outcome) or every index, event in events {
    if event.subject == @subject
        and are_same_kind(events, @index, index)
        and policy.is_eligible(event, outcome) {
      any heir in heirs {
        are_same_kind(events, heir.index, index) and not is_older(events, index, heir.index)
      }
    }
  }
}

// Every event that the outcome's trail should keep has an open window.
spec fn Turn.is_kept_open(self, open: [Window]) -> Bool {
  every index in 0..@events.size {
    if @keeps(index) {
      any window in open { window.index == index }
    }
  }
}

spec fn Turn.has_heirs(self, carried: [Window], heirs: [Window]) -> Bool {
  @outcomes.get(@outcome_index) is some(outcome)
    and (every heir in heirs {
      heir.is_from(@events, @policy) and heir.is_eligible(outcome, @policy)
    })
    and if @policy.repeats.keeps_first() {
      every window in carried { window.has_heir_in(heirs, @events, outcome, @policy) }
    }
}

// `carried` was left open by the previous outcome.
proof fn a_met_event_is_carried_or_an_heir(
  before: Turn,
  now: Turn,
  carried: [Window],
  heirs: [Window],
  index: Int,
) {
  require identical(now, Turn { ..before, outcome_index: now.outcome_index })
    and not now.policy.uses_up_events
  require has_earlier_turn(now.outcomes, before.outcome_index, now.outcome_index)
  require before.has(index) and now.keeps(index) and before.is_kept_open(carried)
  require every window in carried { window.is_from(now.events, now.policy) }
  require now.has_heirs(carried, heirs)
  claim (any window in carried { window.index == index })
    or any heir in heirs { heir.index == index }

  an_event_has_a_stand_in(before, index)
  prove every window in carried {
    if before.hides(window.index, index) {
      any heir in heirs { heir.index == index }
    }
  } by {
    only_an_heir_stops_being_a_repeat(before, now, window.index, index)
  }
}

proof fn open_windows_cover_the_turn(
  now: Turn,
  open: [Window],
  carried: [Window],
  heirs: [Window],
  windows: [Window],
  turns: [Size],
  at: Int,
) {
  spec events = now.events
  spec outcomes = now.outcomes
  spec policy = now.policy

  require are_windows(windows, events, policy) and are_turns(turns, outcomes)
  require turns.get(at) == now.outcome_index and are_in_order(open) and not policy.uses_up_events
  require every window in open {
    window.is_from(events, policy) and window.is_eligible(outcomes[now.outcome_index], policy)
  }

  require every window in windows {
    if window.is_eligible(outcomes[now.outcome_index], policy)
        and not window.was_met(turns, at, outcomes, policy) {
      open.has(window)
    }
  }

  require every window in carried {
    window.is_from(events, policy)
      and if window.reaches(outcomes[now.outcome_index]) { open.has(window) }
  }

  require now.has_heirs(carried, heirs) and every heir in heirs { open.has(heir) }
  require if at > 0 {
    Turn { ..now, outcome_index: turns[at - 1] }.is_kept_open(carried)
  }

  claim now.is_covered_by(open.map(window => window.index))

  // An event that the trail should keep was just opened, was carried over, or is an heir.
  prove every window in windows {
    if now.keeps(window.index) {
      any listed in open { listed.index == window.index }
    }
  } by {
    if window.was_met(turns, at, outcomes, policy) {
      before = Turn { ..now, outcome_index: turns[at - 1] }
      a_met_event_is_carried_or_an_heir(before, now, carried, heirs, window.index)
    }
  }
}

// A repeat stays one for later outcomes, unless its stand-in has expired and it's the heir.
proof fn only_an_heir_stops_being_a_repeat(before: Turn, now: Turn, kept: Int, index: Int) {
  require identical(now, Turn { ..before, outcome_index: now.outcome_index })
    and not now.policy.uses_up_events
  require has_earlier_turn(now.outcomes, before.outcome_index, now.outcome_index)
  require before.hides(kept, index) and now.keeps(index)
  claim now.policy.repeats.keeps_first() and not now.has(kept)
  claim every other in 0..now.events.size {
    if now.has(other) and are_same_kind(now.events, other, index) {
      not is_older(now.events, other, index)
    }
  }

  prove every other in 0..now.events.size { not now.hides(other, index) } by {
    if now.hides(other, index) { a_hidden_event_is_a_repeat(now, other, index) }
  }
}

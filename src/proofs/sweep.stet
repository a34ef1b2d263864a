// Why the windows that are open at an outcome's turn are just the events that are available to it.
part of sweep

spec fn Window.is_from(self, events: [Event], policy: Policy) -> Bool {
  events.get(@index) is some(event)
    and event.subject == @subject
    and event.time == @time
    and policy.lookbacks.get(event.kind) == @lookback
}

spec fn Window.precedes(self, other: Window) -> Bool {
  if @subject != other.subject { return @subject < other.subject }
  @time < other.time or (@time == other.time and @index < other.index)
}

spec fn are_in_order(windows: [Window]) -> Bool {
  every j in 0..windows.size {
    every i in 0..j { windows[i].precedes(windows[j]) }
  }
}

spec fn all_precede(earlier: [Window], later: [Window]) -> Bool {
  every window in earlier {
    every other in later { window.precedes(other) }
  }
}

spec fn are_windows(windows: [Window], events: [Event], policy: Policy) -> Bool {
  are_in_order(windows)
    and (every window in windows { window.is_from(events, policy) })
    and every index in 0..events.size {
      any window in windows { window.index == index }
    }
}

spec fn is_met_before(outcomes: [Outcome], a: Int, b: Int) -> Bool {
  outcomes.get(a) is some(first)
    and outcomes.get(b) is some(second)
    and (first.subject < second.subject
      or (first.subject == second.subject and has_earlier_turn(outcomes, a, b)))
}

spec fn are_turns(turns: [Size], outcomes: [Outcome]) -> Bool {
  (every turn in turns { turn < outcomes.size })
    and (every index in 0..outcomes.size {
      any turn in turns { turn == index }
    })
    and every j in 0..turns.size {
      every i in 0..j { is_met_before(outcomes, turns[i], turns[j]) }
    }
}

// The sweep had already opened this window before it came to `turns[at]`.
spec fn Window.was_met(self, turns: [Size], at: Int, outcomes: [Outcome], policy: Policy) -> Bool {
  turns.get(at - 1) is some(turn)
    and outcomes.get(turn) is some(previous)
    and @opens_before(previous, policy.counts_same_time)
}

spec fn Window.is_open(self, turns: [Size], at: Int, outcomes: [Outcome], policy: Policy) -> Bool {
  turns.get(at) is some(turn)
    and outcomes.get(turn) is some(outcome)
    and @opens_before(outcome, policy.counts_same_time)
    and @reaches(outcome)
    and not (policy.uses_up_events and @was_met(turns, at, outcomes, policy))
}

// If an eligible event was met before this turn, the previous outcome lies between the event and
// this one. The event was then eligible for that outcome too, so it can't have escaped being used.
proof fn open_windows_make_a_trail(
  trail: [Size],
  open: [Window],
  windows: [Window],
  turns: [Size],
  at: Int,
  events: [Event],
  outcomes: [Outcome],
  policy: Policy,
) {
  require are_windows(windows, events, policy)
    and are_turns(turns, outcomes)
    and 0 <= at < turns.size
  require every window in open {
    window.is_from(events, policy) and window.is_open(turns, at, outcomes, policy)
  }

  require every window in windows {
    if window.is_open(turns, at, outcomes, policy) { open.has(window) }
  }

  require every index in trail { open.map(window => window.index).has(index) }
  require repeats.keeps_every_kind(trail, open.map(window => window.index), events)
  require if policy.repeats is :keep_all { trail == open.map(window => window.index) }
  claim policy.allows_trail(trail, events, outcomes, turns[at])
  claim lists_available(open.map(window => window.index), events, outcomes, turns[at], policy)
}

spec fn lists_available(
  found: [Size],
  events: [Event],
  outcomes: [Outcome],
  turn: Int,
  policy: Policy,
) -> Bool {
  (every index in found {
    index < events.size and policy.is_available(events[index], outcomes, turn)
  })
    and every index, event in events {
      if policy.is_available(event, outcomes, turn) {
        any listed in found { listed == index }
      }
    }
}

// `collapse` goes by places in a list, and the policy by times. They agree if the list has all the
// available events in order.
proof fn repeats_are_the_policys(
  trail: [Size],
  found: [Size],
  events: [Event],
  outcomes: [Outcome],
  turn: Int,
  policy: Policy,
) {
  require lists_available(found, events, outcomes, turn, policy) and is_oldest_first(found, events)
  require repeats.drops_just_repeats(trail, found, events, policy.repeats)
  claim policy.collapses_to(trail, events, outcomes, turn)
}

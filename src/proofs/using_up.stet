// Why the events that an outcome finds unused are just those that are available to it.
part of sweep

// This sweep meets every outcome.
spec fn are_all_turns(turns: [Size], outcomes: [Outcome]) -> Bool {
  are_turns(turns, outcomes) and every index in 0..outcomes.size {
    any turn in turns { turn == index }
  }
}

// The marked events are those that the outcomes before `turns[at]` wanted.
spec fn are_used(
  is_used: [Bool],
  events: [Event],
  outcomes: [Outcome],
  policy: Policy,
  turns: [Size],
  at: Int,
) -> Bool {
  is_used.size == events.size and every index, is_marked in is_used {
    is_marked == any done in 0..at {
      turns.get(done) is some(turn)
        and outcomes.get(turn) is some(outcome)
        and policy.is_wanted(index, events, outcome)
    }
  }
}

// The sweep is past these windows, and each was used up or can't reach another outcome.
spec fn are_spent(
  passed: [Window],
  is_used: [Bool],
  turns: [Size],
  at: Int,
  outcomes: [Outcome],
  policy: Policy,
) -> Bool {
  every window in passed {
    window.was_met(turns, at, outcomes, policy)
      and (is_used.get(window.index) == true
        or (previous_outcome(turns, at, outcomes) is some(previous)
          and not window.reaches(previous)))
  }
}

spec fn are_marked(is_used: [Bool], was_used: [Bool], wanted: [Size]) -> Bool {
  is_used.size == was_used.size and every index, is_marked in is_used {
    is_marked == (was_used[index] or any listed in wanted { listed == index })
  }
}

spec fn Turn.wants(self, index: Int) -> Bool {
  @outcomes.get(@outcome_index) is some(outcome) and @policy.is_wanted(index, @events, outcome)
}

// The list is in order, and has only events that the outcome wants, among them all that are unused.
spec fn Turn.wants_just(self, wanted: [Size], was_used: [Bool]) -> Bool {
  is_oldest_first(wanted, @events)
    and (every index in wanted { @wants(index) })
    and every index, is_marked in was_used {
      if @wants(index) and not is_marked {
        any listed in wanted { listed == index }
      }
    }
}

proof fn events_in_reach_are_wanted(
  now: Turn,
  in_reach: [Size],
  windows: [Window],
  start: Int,
  next: Int,
  was_used: [Bool],
  turns: [Size],
  at: Int,
) {
  require are_windows(windows, now.events, now.policy) and are_turns(turns, now.outcomes)
  require turns.get(at) == now.outcome_index and now.outcomes[now.outcome_index].answers is none
  require 0 <= start <= next <= windows.size
  require are_spent(windows[..start], was_used, turns, at, now.outcomes, now.policy)
  require every place, window in windows {
    (place < next)
      == window.opens_before(now.outcomes[now.outcome_index], now.policy.counts_same_time)
  }

  require in_reach
    == windows[start..next]
      .filter(window => window.reaches(now.outcomes[now.outcome_index]))
      .map(window => window.index)

  claim now.wants_just(in_reach, was_used)
}

proof fn passed_windows_stay_spent(
  now: Turn,
  windows: [Window],
  start: Int,
  next: Int,
  was_used: [Bool],
  is_used: [Bool],
  turns: [Size],
  at: Int,
) {
  require are_windows(windows, now.events, now.policy) and are_turns(turns, now.outcomes)
  require turns.get(at) == now.outcome_index and 0 <= start <= next <= windows.size
  require are_spent(windows[..start], was_used, turns, at, now.outcomes, now.policy)
  require is_used.size == was_used.size == now.events.size
  require every index, is_marked in is_used { is_marked == (was_used[index] or now.wants(index)) }
  require every place in start..next {
    now.outcomes[now.outcome_index].answers is none
      and windows[place].opens_before(now.outcomes[now.outcome_index], now.policy.counts_same_time)
  }

  claim are_spent(windows[..next], is_used, turns, at + 1, now.outcomes, now.policy)
}

proof fn unused_events_give_the_trail(
  now: Turn,
  wanted: [Size],
  found: [Size],
  trail: [Size],
  was_used: [Bool],
  turns: [Size],
  at: Int,
) {
  require now.policy.uses_up_events and are_all_turns(turns, now.outcomes)
  require turns.get(at) == now.outcome_index
    and are_used(was_used, now.events, now.outcomes, now.policy, turns, at)
  require now.wants_just(wanted, was_used) and found == wanted.filter(index => not was_used[index])
  require every index in trail { found.has(index) }
  require if is_oldest_first(found, now.events) {
    is_oldest_first(trail, now.events)
      and repeats.drops_just_repeats(trail, found, now.events, now.policy.repeats)
  }

  claim now.policy.gives_trail(trail, now.events, now.outcomes, now.outcome_index)
  claim is_oldest_first(trail, now.events)

  prove is_oldest_first(found, now.events)

  // Only its own subject's outcomes want an event, and the sweep meets those in order of turn.
  prove every index in 0..now.events.size {
    if now.wants(index) { now.has(index) == not was_used[index] }
  }

  if now.outcomes[now.outcome_index].answers is none {
    a_cover_collapses_to_the_trail(now, found, trail)
  } else {
    prove found.size <= 1
    prove trail.size <= 1
  }
}

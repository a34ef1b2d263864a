// Finds the trails where an event is used up by the first outcome that wants it.
part of sweep

// Only an outcome that names no event moves the sweep on. Each window that it passes is then used
// up or has expired, so no later outcome has to look back at it.
fn find_trails_using_up(events: [Event], outcomes: [Outcome], policy: Policy) -> List<List<Size>> {
  proved require policy.covers(events) and answers_are_listed(outcomes, events)
  proved require policy.uses_up_events
  claim result.size == outcomes.size
  claim every turn, trail in result { policy.gives_trail(trail, events, outcomes, turn) }
  claim every trail in result { is_oldest_first(trail, events) }

  windows = sorted_windows(events, policy)
  turns = sorted_turns(outcomes, _ => true)
  var trails = List.filled(outcomes.size, List<Size>()), is_used = List.filled(events.size, false)
  var next: Size = 0
  for at, turn in turns {
    invariant every done in 0..at {
      policy.gives_trail(trails[turns[done]], events, outcomes, turns[done])
    }

    // The marks say what's used up, and a window that was passed is either marked or expired.
    invariant are_used(is_used, events, outcomes, policy, turns, at)
    invariant next <= windows.size
      and are_spent(windows[..next], is_used, turns, at, outcomes, policy)

    (outcome, start) = (outcomes[turn], next)
    spec (now, was_used) = (Turn { events, outcomes, policy, outcome_index: turn }, is_used)
    var found = if outcome.answers is some(named) {
      named_trail(named, outcome, events, policy)
    } else {
      pass_opened(edit next, windows, outcome, policy.counts_same_time)
      in_reach = events_in_reach(windows[start..next], outcome)
      proof events_in_reach_are_wanted(now, in_reach, windows, start, next, was_used, turns, at)
      in_reach
    }

    spec wanted = found
    use_up(edit found, edit is_used)
    trail = repeats.collapse(found, events, policy.repeats)
    proof passed_windows_stay_spent(now, windows, start, next, was_used, is_used, turns, at)
    proof unused_events_give_the_trail(now, wanted, found, trail, was_used, turns, at)
    trails[turn] = trail
  }

  trails
}

// The indexes of the events whose windows reach the outcome, in the same order.
fn events_in_reach(windows: [Window], outcome: Outcome) -> List<Size> {
  claim result == windows.filter(window => window.reaches(outcome)).map(window => window.index)

  var found = List<Size>()
  found.reserve(windows.size)
  for window in windows {
    if window.reaches(outcome) { found.push(window.index) }
  }

  found
}

// Drops the events that were used up already, and marks the rest.
fn use_up(edit found: List<Size>, edit is_used: List<Bool>) {
  proved require every index in found { index < is_used.size }
  claim found == (old found).filter(index => not (old is_used)[index])
  claim are_marked(is_used, old is_used, old found)

  found.retain(index => not is_used[index])
  for index in found { is_used[index] = true }
}

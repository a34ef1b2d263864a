// Finds every outcome's trail in one pass, in order of subject and then time.
part proofs/sweep

import ./policy { Policy, has_earlier_turn }
import ./records { Event, Outcome, is_oldest_first }
import ./repeats

// An event, with its index in the caller's list and its kind's lookback.
type Window { subject: Str, time: Moment, index: Size, lookback: Duration }

fn Window.opens_before(self, outcome: Outcome, counts_same_time: Bool) -> Bool {
  if @subject != outcome.subject { return @subject < outcome.subject }
  @time < outcome.time or (counts_same_time and @time == outcome.time)
}

fn Window.reaches(self, outcome: Outcome) -> Bool {
  @subject == outcome.subject and outcome.time - @time <= @lookback
}

fn sorted_windows(events: [Event], policy: Policy) -> List<Window> {
  claim are_windows(result, events, policy)

  var windows = List<Window>()
  for index, event in events {
    invariant windows.size == index
      and every at, window in windows { window.index == at and window.is_from(events, policy) }

    lookback = policy.lookbacks.get(event.kind) else panic("the policy was checked")
    windows.push(Window { subject: event.subject, time: event.time, index, lookback })
  }

  windows.sort_by(window => (window.subject, window.time, window.index))
  windows
}

// The outcomes' indexes, in the order that the sweep meets them.
fn sorted_turns(outcomes: [Outcome]) -> List<Size> {
  claim are_turns(result, outcomes)

  var turns = List.filled_by(outcomes.size, index => Size(index))
  turns.sort_by(index => (outcomes[index].subject[..], outcomes[index].time, index))
  turns
}

// Opens the windows from `next` on that precede the outcome, and drops those that don't reach it,
// since they can't reach a later one either.
fn advance(
  edit open: List<Window>,
  edit next: Size,
  windows: [Window],
  outcome: Outcome,
  counts_same_time: Bool,
) {
  from windows

  proved require are_in_order(windows) and next <= windows.size
  proved require every at in 0..next { windows[at].opens_before(outcome, counts_same_time) }
  proved require are_in_order(open) and all_precede(open, windows[next..])
  claim next <= windows.size
  claim are_in_order(open) and all_precede(open, windows[next..])
  claim every at, window in windows {
    (at < next) == window.opens_before(outcome, counts_same_time)
  }

  claim every window in open {
    window.reaches(outcome) and ((old open).has(window) or windows[old next..next].has(window))
  }

  claim every window in old open {
    if window.reaches(outcome) { open.has(window) }
  }

  claim every at in old next..next {
    if windows[at].reaches(outcome) { open.has(windows[at]) }
  }

  start = next
  while next < windows.size and windows[next].opens_before(outcome, counts_same_time) { next += 1 }

  open.extend(windows[start..next])
  open.retain(window => window.reaches(outcome))
}

// Returns a list of event indexes for each outcome, with the oldest event first.
pub fn find_trails(events: [Event], outcomes: [Outcome], policy: Policy) -> List<List<Size>> {
  claim result.size == outcomes.size
  claim every turn, trail in result { policy.allows_trail(trail, events, outcomes, turn) }
  claim every turn, trail in result { policy.collapses_to(trail, events, outcomes, turn) }
  claim every trail in result { is_oldest_first(trail, events) }

  windows = sorted_windows(events, policy)
  turns = sorted_turns(outcomes)

  var trails = List.filled(outcomes.size, List<Size>())
  var open = List<Window>(), next: Size = 0
  for at, turn in turns {
    invariant every done in 0..at {
      policy.allows_trail(trails[turns[done]], events, outcomes, turns[done])
        and policy.collapses_to(trails[turns[done]], events, outcomes, turns[done])
    }

    invariant every trail in trails { is_oldest_first(trail, events) }
    invariant next <= windows.size and are_in_order(open) and all_precede(open, windows[next..])
    invariant every place, window in windows {
      (place < next) == window.was_met(turns, at, outcomes, policy)
    }

    invariant if policy.uses_up_events { open.is_empty() }
    invariant every window in open {
      window.is_from(events, policy) and window.was_met(turns, at, outcomes, policy)
    }

    invariant every window in windows {
      if not policy.uses_up_events
          and window.was_met(turns, at, outcomes, policy)
          and window.reaches(outcomes[turns[at - 1]]) {
        open.has(window)
      }
    }

    advance(edit open, edit next, windows, outcomes[turn], policy.counts_same_time)
    trail = repeats.collapse(open.map(window => window.index), events, policy.repeats)
    proof open_windows_make_a_trail(trail, open, windows, turns, at, events, outcomes, policy)
    proof repeats_are_the_policys(
      trail,
      open.map(window => window.index),
      events,
      outcomes,
      turn,
      policy,
    )
    trails[turn] = trail
    if policy.uses_up_events { open.clear() }
  }

  trails
}

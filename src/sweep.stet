// Finds every outcome's trail in one pass, in order of subject and then time.
part proofs/stand_ins, proofs/sweep, proofs/using_up

import ./kind_index
import ./policy { Policy, has_earlier_turn }
import ./records { Event, Outcome, answers_are_listed, are_same_kind, is_older, is_oldest_first }
import ./repeats

// An event, with its index in the caller's list and its kind's lookback.
type Window { subject: Str, time: Moment, index: Size, lookback: Duration }

fn Window.of(index: Size, events: [Event], policy: Policy) -> Window {
  from events

  proved require index < events.size and policy.lookbacks.has(events[index].kind)
  claim result.index == index and result.is_from(events, policy)

  event = events[index]
  Window { subject: event.subject, time: event.time, index, lookback: policy.lookbacks[event.kind] }
}

fn Window.opens_before(self, outcome: Outcome, counts_same_time: Bool) -> Bool {
  if @subject != outcome.subject { return @subject < outcome.subject }
  @time < outcome.time or (counts_same_time and @time == outcome.time)
}

fn Window.reaches(self, outcome: Outcome) -> Bool {
  @subject == outcome.subject and outcome.time - @time <= @lookback
}

fn Window.is_eligible(self, outcome: Outcome, policy: Policy) -> Bool {
  @opens_before(outcome, policy.counts_same_time) and @reaches(outcome)
}

fn sorted_windows(events: [Event], policy: Policy) -> List<Window> {
  proved require policy.covers(events)
  claim are_windows(result, events, policy)

  var windows = List.filled_by(events.size, index => Window.of(index, events, policy))
  windows.sort_by(window => (window.subject, window.time, window.index))
  windows
}

// Unless events are used up, an outcome that names one neither depends on the others nor affects
// them. Sweeping it would go over all of its eligible events, for a trail of one.
fn needs_sweep(outcome: Outcome, policy: Policy) -> Bool {
  outcome.answers is none or policy.uses_up_events
}

// The event that the outcome names, if it's eligible. A reply code can't make an event eligible.
fn named_trail(outcome: Outcome, events: [Event], policy: Policy) -> List<Size> {
  proved require policy.covers(events)
  proved require if outcome.answers is some(named) { 0 <= named < events.size }
  claim if outcome.answers is some(named) and policy.is_eligible(events[named], outcome) {
    result.size == 1 and result[0] == named
  } else {
    result.size == 0
  }

  window = Window.of(outcome.answers else return [], events, policy)
  if window.is_eligible(outcome, policy) { [window.index] } else { [] }
}

// The indexes of the outcomes that the sweep meets, in that order.
fn sorted_turns(outcomes: [Outcome], policy: Policy) -> List<Size> {
  claim are_turns(result, outcomes, policy)

  var turns = List.filled_by(outcomes.size, index => Size(index))
  turns.retain(index => needs_sweep(outcomes[index], policy))
  turns.sort_by(index => (outcomes[index].subject[..], outcomes[index].time, index))
  turns
}

// Opens the windows from `next` on that precede the outcome, and drops those that don't reach it,
// since they can't reach a later one either.
fn advance(
  edit open: List<Window>,
  edit next: Size,
  windows: [Window],
  outcome: Outcome,
  counts_same_time: Bool,
) {
  from windows

  proved require are_in_order(windows) and next <= windows.size
  proved require every at in 0..next { windows[at].opens_before(outcome, counts_same_time) }
  proved require are_in_order(open) and all_precede(open, windows[next..])
  claim next <= windows.size
  claim are_in_order(open) and all_precede(open, windows[next..])
  claim every at, window in windows {
    (at < next) == window.opens_before(outcome, counts_same_time)
  }

  claim every window in open {
    window.reaches(outcome) and ((old open).has(window) or windows[old next..next].has(window))
  }

  claim every window in old open {
    if window.reaches(outcome) { open.has(window) }
  }

  claim every at in old next..next {
    if windows[at].reaches(outcome) { open.has(windows[at]) }
  }

  start = next
  while next < windows.size and windows[next].opens_before(outcome, counts_same_time) { next += 1 }

  open.extend(windows[start..next])
  open.retain(window => window.reaches(outcome))
}

// When the first of some repeats expires, the oldest of its kind that's left may take its place.
// That heir was dropped as a repeat, so it has to be found again. The last of some repeats needs no
// heir, since it outlives them.
fn find_heirs(
  open: [Window],
  by_kind: [Size],
  events: [Event],
  outcome: Outcome,
  policy: Policy,
) -> List<Window> {
  from events

  proved require kind_index.is_sorted(by_kind, events)
  proved require every window in open { window.is_from(events, policy) }
  claim every heir in result {
    heir.is_from(events, policy) and heir.is_eligible(outcome, policy)
  }

  claim every window in open { window.has_heir_in(result, events, outcome, policy) }

  var heirs = List<Window>()
  for window in open {
    if window.reaches(outcome) { continue }
    since = outcome.time - window.lookback
    index = kind_index.oldest_since(by_kind, events, events[window.index], since) else continue
    heir = Window.of(index, events, policy)
    if heir.is_eligible(outcome, policy) { heirs.push(heir) }
  }

  heirs
}

// An heir may be open already, or be the heir of several windows.
fn merge(edit open: List<Window>, heirs: [Window]) {
  from heirs

  proved require are_in_order(open)
  proved require every a in open + heirs {
    every b in open + heirs { a.index != b.index or a == b }
  }

  claim are_in_order(open)
  claim every window in open { (old open).has(window) or heirs.has(window) }
  claim every window in old open + heirs { open.has(window) }

  if heirs.is_empty() { return }
  open.extend(heirs)
  open.sort_by(window => (window.subject, window.time, window.index))
  open.dedup_by(window => window.index)
}

// Drops the events that were used up already, and marks the rest.
fn use_up(edit found: List<Size>, edit is_used: List<Bool>) {
  proved require every index in found { index < is_used.size }
  claim found == (old found).filter(index => not (old is_used)[index])
  claim are_marked(is_used, old is_used, old found)

  found.retain(index => not is_used[index])
  for index in found { is_used[index] = true }
}

// Returns a list of event indexes for each outcome, with the oldest event first.
pub fn find_trails(events: [Event], outcomes: [Outcome], policy: Policy) -> List<List<Size>> {
  proved require policy.covers(events) and answers_are_listed(outcomes, events)
  claim result.size == outcomes.size
  claim every turn, trail in result { policy.gives_trail(trail, events, outcomes, turn) }
  claim every trail in result { is_oldest_first(trail, events) }

  if policy.uses_up_events {
    use_up_events(events, outcomes, policy)
  } else {
    share_events(events, outcomes, policy)
  }
}

// Only an outcome that names no event moves the sweep on. Each window that it passes is then used
// up or has expired, so none stays open for the next one.
fn use_up_events(events: [Event], outcomes: [Outcome], policy: Policy) -> List<List<Size>> {
  proved require policy.covers(events) and answers_are_listed(outcomes, events)
  proved require policy.uses_up_events
  claim result.size == outcomes.size
  claim every turn, trail in result { policy.gives_trail(trail, events, outcomes, turn) }
  claim every trail in result { is_oldest_first(trail, events) }

  windows = sorted_windows(events, policy)
  turns = sorted_turns(outcomes, policy)
  var trails = List.filled(outcomes.size, List<Size>()), is_used = List.filled(events.size, false)
  var open = List<Window>(), next: Size = 0
  for at, turn in turns {
    invariant every done in 0..at {
      policy.gives_trail(trails[turns[done]], events, outcomes, turns[done])
    }

    // The marks say what's used up, and a window that was passed is either marked or expired.
    invariant are_used(is_used, events, outcomes, policy, turns, at)
    invariant next <= windows.size
      and are_spent(windows[..next], is_used, turns, at, outcomes, policy)

    outcome = outcomes[turn]
    spec (now, start, was_used) = (Turn { events, outcomes, policy, index: turn }, next, is_used)
    var found = if outcome.answers is none {
      open.clear()
      advance(edit open, edit next, windows, outcome, policy.counts_same_time)
      proof open_windows_are_wanted(now, open, windows, start, next, was_used, turns, at)
      open.map(window => window.index)
    } else {
      named_trail(outcome, events, policy)
    }

    spec wanted = found
    use_up(edit found, edit is_used)
    trail = repeats.collapse(found, events, policy.repeats)
    proof passed_windows_stay_spent(now, windows, start, next, was_used, is_used, turns, at)
    proof unused_events_give_the_trail(now, wanted, found, trail, was_used, turns, at)
    trails[turn] = trail
  }

  trails
}

// Windows stay open from one outcome to the next, until they expire or are collapsed as repeats.
fn share_events(events: [Event], outcomes: [Outcome], policy: Policy) -> List<List<Size>> {
  proved require policy.covers(events) and answers_are_listed(outcomes, events)
  proved require not policy.uses_up_events
  claim result.size == outcomes.size
  claim every turn, trail in result { policy.gives_trail(trail, events, outcomes, turn) }
  claim every trail in result { is_oldest_first(trail, events) }

  windows = sorted_windows(events, policy)
  turns = sorted_turns(outcomes, policy)
  has_heirs = policy.repeats.keeps_first()
  by_kind = if has_heirs { kind_index.sorted(events) } else { [] }

  // These trails are final for the outcomes that the sweep skips.
  var trails = outcomes.map(outcome => named_trail(outcome, events, policy))
  var open = List<Window>(), next: Size = 0
  for at, turn in turns {
    invariant every done in 0..at {
      policy.gives_trail(trails[turns[done]], events, outcomes, turns[done])
    }

    invariant trails.size == outcomes.size
    invariant every other in 0..outcomes.size {
      needs_sweep(outcomes[other], policy)
        or policy.gives_trail(trails[other], events, outcomes, other)
    }

    invariant every trail in trails { is_oldest_first(trail, events) }
    invariant next <= windows.size and are_in_order(open) and all_precede(open, windows[next..])
    invariant every place, window in windows {
      (place < next) == window.was_met(turns, at, outcomes, policy)
    }

    invariant every window in open {
      window.is_from(events, policy) and window.was_met(turns, at, outcomes, policy)
    }

    invariant if at > 0 {
      Turn { events, outcomes, policy, index: turns[at - 1] }.is_kept_open(open)
    }

    prove turn < outcomes.size
    outcome = outcomes[turn]
    spec carried = open
    spec now = Turn { events, outcomes, policy, index: turn }
    heirs = if has_heirs { find_heirs(open, by_kind, events, outcome, policy) } else { [] }
    advance(edit open, edit next, windows, outcome, policy.counts_same_time)
    merge(edit open, heirs)
    proof open_windows_cover_the_turn(now, open, carried, heirs, windows, turns, at)

    found = open.map(window => window.index)
    trail = repeats.collapse(found, events, policy.repeats)
    proof a_cover_collapses_to_the_trail(now, found, trail)

    // Only the trail stays open, so that the next outcome doesn't go over its repeats again.
    if trail.size < open.size { open = trail.map(index => Window.of(index, events, policy)) }

    prove now.is_kept_open(open)
    prove policy.gives_trail(trail, events, outcomes, turn) and is_oldest_first(trail, events)
    trails[turn] = trail
  }

  trails
}

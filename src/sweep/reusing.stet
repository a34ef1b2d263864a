// Finds the trails where an event can earn from any number of outcomes.
part of sweep

fn find_trails_reusing(events: [Event], outcomes: [Outcome], policy: Policy) -> List<List<Size>> {
  proved require policy.covers(events) and answers_are_listed(outcomes, events)
  proved require not policy.uses_up_events
  claim result.size == outcomes.size
  claim every turn, trail in result { policy.gives_trail(trail, events, outcomes, turn) }
  claim every trail in result { is_oldest_first(trail, events) }

  // An outcome that names an event neither depends on the others nor affects them. Sweeping it
  // would go over all of its eligible events, for a trail of one.
  var trails = find_trails_without_codes(events, outcomes, policy)
  for turn, outcome in outcomes {
    if outcome.answers is some(named) { trails[turn] = named_trail(named, outcome, events, policy) }
  }

  trails
}

// Sweeps the outcomes that name no event. Windows stay open from one to the next, until they expire
// or are collapsed as repeats.
fn find_trails_without_codes(
  events: [Event],
  outcomes: [Outcome],
  policy: Policy,
) -> List<List<Size>> {
  proved require policy.covers(events) and not policy.uses_up_events
  claim result.size == outcomes.size
  claim every turn, trail in result {
    if outcomes[turn].answers is none { policy.gives_trail(trail, events, outcomes, turn) }
  }

  claim every trail in result { is_oldest_first(trail, events) }

  windows = sorted_windows(events, policy)
  turns = sorted_turns(outcomes, outcome => outcome.answers is none)
  has_heirs = policy.repeats.keeps_first()
  by_kind = if has_heirs { kind_index.sorted(events) } else { [] }

  var trails = List.filled(outcomes.size, List<Size>())
  var open = List<Window>(), next: Size = 0
  for at, turn in turns {
    invariant every done in 0..at {
      policy.gives_trail(trails[turns[done]], events, outcomes, turns[done])
    }

    invariant trails.size == outcomes.size
    invariant every trail in trails { is_oldest_first(trail, events) }
    invariant next <= windows.size and are_in_order(open) and all_precede(open, windows[next..])
    invariant every place, window in windows {
      (place < next) == window.was_met(turns, at, outcomes, policy)
    }

    invariant every window in open {
      window.is_from(events, policy) and window.was_met(turns, at, outcomes, policy)
    }

    invariant if at > 0 {
      Turn { events, outcomes, policy, outcome_index: turns[at - 1] }.is_kept_open(open)
    }

    prove turn < outcomes.size
    outcome = outcomes[turn]
    spec carried = open
    spec now = Turn { events, outcomes, policy, outcome_index: turn }
    heirs = if has_heirs { find_heirs(open, by_kind, events, outcome, policy) } else { [] }
    advance(edit open, edit next, windows, outcome, policy.counts_same_time)
    merge(edit open, heirs)
    proof open_windows_cover_the_turn(now, open, carried, heirs, windows, turns, at)

    found = open.map(window => window.index)
    trail = repeats.collapse(found, events, policy.repeats)
    proof a_cover_collapses_to_the_trail(now, found, trail)

    // Only the trail stays open, so that the next outcome doesn't go over its repeats again.
    if trail.size < open.size { open = trail.map(index => Window.of(index, events, policy)) }

    prove now.is_kept_open(open)
    prove policy.gives_trail(trail, events, outcomes, turn) and is_oldest_first(trail, events)
    trails[turn] = trail
  }

  trails
}

// Opens the windows from `next` on that precede the outcome, and drops those that don't reach it,
// since they can't reach a later one either.
fn advance(
  edit open: List<Window>,
  edit next: Size,
  windows: [Window],
  outcome: Outcome,
  counts_same_time: Bool,
) {
  from windows

  proved require are_in_order(windows) and next <= windows.size
  proved require every at in 0..next { windows[at].opens_before(outcome, counts_same_time) }
  proved require are_in_order(open) and all_precede(open, windows[next..])
  claim next <= windows.size
  claim are_in_order(open) and all_precede(open, windows[next..])
  claim every at, window in windows {
    (at < next) == window.opens_before(outcome, counts_same_time)
  }

  claim every window in open {
    window.reaches(outcome) and ((old open).has(window) or windows[old next..next].has(window))
  }

  claim every window in old open {
    if window.reaches(outcome) { open.has(window) }
  }

  claim every at in old next..next {
    if windows[at].reaches(outcome) { open.has(windows[at]) }
  }

  start = next
  pass_opened(edit next, windows, outcome, counts_same_time)
  open.extend(windows[start..next])
  open.retain(window => window.reaches(outcome))
}

// When the first of some repeats expires, the oldest of its kind that's left may take its place.
// That heir was dropped as a repeat, so it has to be found again. The last of some repeats needs no
// heir, since it outlives them.
fn find_heirs(
  open: [Window],
  by_kind: [Size],
  events: [Event],
  outcome: Outcome,
  policy: Policy,
) -> List<Window> {
  from events

  proved require kind_index.is_sorted(by_kind, events)
  proved require every window in open { window.is_from(events, policy) }
  claim every heir in result {
    heir.is_from(events, policy) and heir.is_eligible(outcome, policy)
  }

  claim every window in open { window.has_heir_in(result, events, outcome, policy) }

  var heirs = List<Window>()
  for window in open {
    if window.reaches(outcome) { continue }
    since = outcome.time - window.lookback
    index = kind_index.oldest_since(by_kind, events, events[window.index], since) else continue
    heir = Window.of(index, events, policy)
    if heir.is_eligible(outcome, policy) { heirs.push(heir) }
  }

  heirs
}

// An heir may be open already, or be the heir of several windows.
fn merge(edit open: List<Window>, heirs: [Window]) {
  from heirs

  proved require are_in_order(open)
  proved require every a in open + heirs {
    every b in open + heirs { a.index != b.index or a == b }
  }

  claim are_in_order(open)
  claim every window in open { (old open).has(window) or heirs.has(window) }
  claim every window in old open + heirs { open.has(window) }

  if heirs.is_empty() { return }
  open.extend(heirs)
  open.sort_by(window => (window.subject, window.time, window.index))
  open.dedup_by(window => window.index)
}

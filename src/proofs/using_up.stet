// Why the events that an outcome finds unused are just those that are available to it.
part of sweep

// The marked events are those that the outcomes before `turns[at]` wanted.
spec fn are_used(
  is_used: [Bool],
  events: [Event],
  outcomes: [Outcome],
  policy: Policy,
  turns: [Size],
  at: Int,
) -> Bool {
  is_used.size == events.size and every index, is_marked in is_used {
    is_marked == any done in 0..at {
      turns.get(done) is some(turn)
        and outcomes.get(turn) is some(outcome)
        and policy.is_wanted(index, events, outcome)
    }
  }
}

// The sweep is past this window, and it was used up or can't reach another outcome.
spec fn Window.is_spent(
  self,
  is_used: [Bool],
  turns: [Size],
  at: Int,
  outcomes: [Outcome],
  policy: Policy,
) -> Bool {
  turns.get(at - 1) is some(turn)
    and outcomes.get(turn) is some(previous)
    and @opens_before(previous, policy.counts_same_time)
    and (is_used.get(@index) == true or not @reaches(previous))
}

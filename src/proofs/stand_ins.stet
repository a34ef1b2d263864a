// Why it's enough to collapse some of the events that are available to an outcome, as long as those
// include all that aren't repeats. Each repeat is hidden by one that isn't, which stands in for it.
part of sweep

// Event `a` is older than event `b`, and the policy collapses them into one.
spec fn Turn.joins(self, a: Int, b: Int) -> Bool {
  @has(a)
    and @has(b)
    and is_older(@events, a, b)
    and are_same_kind(@events, a, b)
    and every between in 0..@events.size {
      if @policy.repeats is :first_of_run | :last_of_run
          and @has(between)
          and is_older(@events, a, between)
          and is_older(@events, between, b) {
        are_same_kind(@events, a, between)
      }
    }
}

spec fn Turn.hides(self, winner: Int, loser: Int) -> Bool {
  match @policy.repeats {
    :keep_all => false
    :first_of_run | :first_of_kind => @joins(winner, loser)
    :last_of_run | :last_of_kind => @joins(loser, winner)
  }
}

spec fn Turn.has_stand_in(self, index: Int) -> Bool {
  any kept in 0..@events.size { @keeps(kept) and (kept == index or @hides(kept, index)) }
}

// A Moment is at most this many microseconds from the epoch, on either side.
const max_micros = 1 << 59

// How far an event is from the end of a trail that the policy prefers, by time and then by index.
// An induction's measure can't be negative, so time is counted from that end of a Moment's range.
spec fn Turn.distance(self, index: Int) -> (Int, Int) {
  event = @events.get(index) else return (0, 0)
  time = event.time.micros()
  if @policy.repeats.keeps_first() {
    (max_micros + time, index)
  } else {
    (max_micros - time, @events.size - index)
  }
}

// This induction moves away from the preferred end, so it measures what's left of the whole range.
proof fn a_hidden_event_is_a_repeat(turn: Turn, winner: Int, loser: Int) {
  require turn.hides(winner, loser)
  decreases (2 * max_micros - turn.distance(winner).0, turn.events.size - turn.distance(winner).1)
  claim turn.is_repeat(loser)

  prove every between in 0..turn.events.size {
    if turn.hides(winner, between) and turn.hides(between, loser) { turn.is_repeat(loser) }
  } by {
    a_hidden_event_is_a_repeat(turn, between, loser)
  }
}

proof fn an_event_has_a_stand_in(turn: Turn, index: Int) {
  require turn.has(index)
  decreases (turn.distance(index).0, turn.distance(index).1)
  claim turn.has_stand_in(index)

  prove every winner in 0..turn.events.size {
    if turn.hides(winner, index) { turn.has_stand_in(index) }
  } by {
    an_event_has_a_stand_in(turn, winner)
  }
}

// The list is in order, and has only available events, among them all that aren't repeats.
spec fn Turn.is_covered_by(self, found: [Size]) -> Bool {
  is_oldest_first(found, @events)
    and (every index in found { @has(index) })
    and every index in 0..@events.size {
      if @keeps(index) {
        any listed in found { listed == index }
      }
    }
}

// `collapse` goes by places in a list, and the policy by times. They agree on a cover.
proof fn places_agree_with_times(turn: Turn, found: [Size], at: Int) {
  require turn.is_covered_by(found) and 0 <= at < found.size
  claim repeats.is_repeat_at(at, found, turn.events, turn.policy.repeats)
    == turn.is_repeat(found[at])

  if turn.is_repeat(found[at]) {
    an_event_has_a_stand_in(turn, found[at])
    prove every place in 0..found.size {
      if turn.hides(found[place], found[at]) {
        repeats.is_repeat_at(at, found, turn.events, turn.policy.repeats)
      }
    } by {
      a_hidden_place_is_a_repeat(turn, found, place, at)
    }
  } else {
    prove every place in 0..found.size { not turn.hides(found[place], found[at]) } by {
      if turn.hides(found[place], found[at]) {
        a_hidden_event_is_a_repeat(turn, found[place], found[at])
      }
    }

    if at > 0 { neighbors_of_a_kind_are_joined(turn, found, at - 1) }
    if at + 1 < found.size { neighbors_of_a_kind_are_joined(turn, found, at) }
  }
}

proof fn a_hidden_place_is_a_repeat(turn: Turn, found: [Size], place: Int, at: Int) {
  require is_oldest_first(found, turn.events) and every index in found { turn.has(index) }
  require 0 <= place < found.size and 0 <= at < found.size and turn.hides(found[place], found[at])
  claim repeats.is_repeat_at(at, found, turn.events, turn.policy.repeats)

  // In a run, the neighbor on the winner's side is the winner, or lies between the two.
  if turn.policy.repeats is :first_of_run {
    prove are_same_kind(turn.events, found[at], found[at - 1])
  } else if turn.policy.repeats is :last_of_run {
    prove are_same_kind(turn.events, found[at], found[at + 1])
  }
}

// An event of another kind between them would have its stand-in between them too.
proof fn neighbors_of_a_kind_are_joined(turn: Turn, found: [Size], at: Int) {
  require turn.is_covered_by(found) and 0 <= at < found.size - 1
  claim if are_same_kind(turn.events, found[at], found[at + 1]) {
    turn.joins(found[at], found[at + 1])
  }

  (older, newer) = (found[at], found[at + 1])
  prove every index in 0..turn.events.size {
    if turn.keeps(index) {
      not (is_older(turn.events, older, index) and is_older(turn.events, index, newer))
    }
  }

  prove every between in 0..turn.events.size {
    if turn.has(between) { turn.has_stand_in(between) }
  } by {
    an_event_has_a_stand_in(turn, between)
  }
}

proof fn a_cover_collapses_to_the_trail(turn: Turn, found: [Size], trail: [Size]) {
  require turn.is_covered_by(found) and every index in trail { found.has(index) }
  require repeats.drops_just_repeats(trail, found, turn.events, turn.policy.repeats)
  claim turn.policy.collapses_to(trail, turn.events, turn.outcomes, turn.outcome_index)

  prove every at in 0..found.size {
    repeats.is_repeat_at(at, found, turn.events, turn.policy.repeats) == turn.is_repeat(found[at])
  } by {
    places_agree_with_times(turn, found, at)
  }
}

// Collapsing repeats loses no kind, since each repeat has a stand-in of its own kind.
pub proof fn a_collapsed_trail_is_allowed(
  policy: Policy,
  trail: [Size],
  events: [Event],
  outcomes: [Outcome],
  outcome_index: Int,
) {
  require policy.collapses_to(trail, events, outcomes, outcome_index)
  claim policy.allows_trail(trail, events, outcomes, outcome_index)

  turn = Turn { events, outcomes, policy, outcome_index }
  prove every index in 0..events.size {
    if turn.has(index) { turn.has_stand_in(index) }
  } by {
    an_event_has_a_stand_in(turn, index)
  }
}

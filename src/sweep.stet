// Finds every outcome's trail in one pass, in order of subject and then time. There's one sweep for
// events that can earn again, and one for events that are used up. This file has what both use.
part sweep/reusing, sweep/using_up
part proofs/reusing, proofs/stand_ins, proofs/sweep, proofs/using_up

import ./kind_index
import ./policy { Policy, has_earlier_turn }
import ./records { Event, Outcome, answers_are_listed, are_same_kind, is_older, is_oldest_first }
import ./repeats

// Returns a list of event indexes for each outcome, with the oldest event first.
pub fn find_trails(events: [Event], outcomes: [Outcome], policy: Policy) -> List<List<Size>> {
  proved require policy.covers(events) and answers_are_listed(outcomes, events)
  claim result.size == outcomes.size
  claim every turn, trail in result { policy.gives_trail(trail, events, outcomes, turn) }
  claim every trail in result { is_oldest_first(trail, events) }

  if policy.uses_up_events {
    find_trails_using_up(events, outcomes, policy)
  } else {
    find_trails_reusing(events, outcomes, policy)
  }
}

// An event, with its index in the caller's list and its kind's lookback.
type Window { subject: Str, time: Moment, index: Size, lookback: Duration }

fn Window.of(index: Size, events: [Event], policy: Policy) -> Window {
  from events

  proved require index < events.size and policy.lookbacks.has(events[index].kind)
  claim result.index == index and result.is_from(events, policy)

  event = events[index]
  Window { subject: event.subject, time: event.time, index, lookback: policy.lookbacks[event.kind] }
}

fn Window.opens_before(self, outcome: Outcome, counts_same_time: Bool) -> Bool {
  if @subject != outcome.subject { return @subject < outcome.subject }
  @time < outcome.time or (counts_same_time and @time == outcome.time)
}

fn Window.reaches(self, outcome: Outcome) -> Bool {
  @subject == outcome.subject and outcome.time - @time <= @lookback
}

fn Window.is_eligible(self, outcome: Outcome, policy: Policy) -> Bool {
  @opens_before(outcome, policy.counts_same_time) and @reaches(outcome)
}

fn sorted_windows(events: [Event], policy: Policy) -> List<Window> {
  proved require policy.covers(events)
  claim are_windows(result, events, policy)

  var windows = List.filled_by(events.size, index => Window.of(index, events, policy))
  windows.sort_by(window => (window.subject, window.time, window.index))
  windows
}

// The indexes of the outcomes that a sweep meets, in that order.
fn sorted_turns(outcomes: [Outcome], is_met: pure fn(Outcome) -> Bool) -> List<Size> {
  claim are_turns(result, outcomes)
  claim every index, outcome in outcomes {
    is_met(outcome) == any turn in result { turn == index }
  }

  var turns = List.filled_by(outcomes.size, index => Size(index))
  turns.retain(index => is_met(outcomes[index]))
  turns.sort_by(index => (outcomes[index].subject[..], outcomes[index].time, index))
  turns
}

// Moves `next` past the windows that open before the outcome.
fn pass_opened(edit next: Size, windows: [Window], outcome: Outcome, counts_same_time: Bool) {
  proved require are_in_order(windows) and next <= windows.size
  proved require every at in 0..next { windows[at].opens_before(outcome, counts_same_time) }
  claim old next <= next <= windows.size
  claim every at, window in windows {
    (at < next) == window.opens_before(outcome, counts_same_time)
  }

  while next < windows.size and windows[next].opens_before(outcome, counts_same_time) { next += 1 }
}

// The event that the outcome names, if it's eligible. A reply code can't make an event eligible.
fn named_trail(named: Int, outcome: Outcome, events: [Event], policy: Policy) -> List<Size> {
  proved require policy.covers(events) and 0 <= named < events.size
  claim if policy.is_eligible(events[named], outcome) {
    result.size == 1 and result[0] == named
  } else {
    result.size == 0
  }

  window = Window.of(named, events, policy)
  if window.is_eligible(outcome, policy) { [window.index] } else { [] }
}

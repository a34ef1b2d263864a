// Finds every outcome's trail in one pass over each subject's history.
import ./policy { Policy }
import ./records { Event, Outcome }
import ./repeats

// An event, with its index in the caller's list and its kind's lookback.
type Window { subject: Str, time: Moment, index: Size, lookback: Duration }

fn Window.opens_before(self, outcome: Outcome, counts_same_time: Bool) -> Bool {
  if @subject != outcome.subject { return @subject < outcome.subject }
  @time < outcome.time or (counts_same_time and @time == outcome.time)
}

fn Window.reaches(self, outcome: Outcome) -> Bool {
  @subject == outcome.subject and outcome.time - @time <= @lookback
}

fn sorted_windows(events: [Event], lookbacks: Map<Text, Duration>) -> List<Window> {
  var windows = List<Window>()
  for index, event in events {
    lookback = lookbacks.get(event.kind) else panic("the policy was checked")
    windows.push(Window { subject: event.subject, time: event.time, index, lookback })
  }

  windows.sort_by(window => (window.subject, window.time, window.index))
  windows
}

// Returns a list of event indexes for each outcome, with the oldest event first.
pub fn find_trails(events: [Event], outcomes: [Outcome], policy: Policy) -> List<List<Size>> {
  windows = sorted_windows(events, policy.lookbacks)
  var turns = List.filled_by(outcomes.size, index => Size(index))
  turns.sort_by(index => (outcomes[index].subject[..], outcomes[index].time, index))

  var trails = List.filled(outcomes.size, List<Size>())
  var open = List<Window>(), next: Size = 0
  for turn in turns {
    outcome = outcomes[turn]
    while next < windows.size and windows[next].opens_before(outcome, policy.counts_same_time) {
      open.push(windows[next])
      next += 1
    }

    // A window that doesn't reach this outcome can't reach a later one.
    open.retain(window => window.reaches(outcome))
    trails[turn] = repeats.collapse(open.map(window => window.index), events, policy.repeats)
    if policy.uses_up_events { open.clear() }
  }

  trails
}

// Compares the package with a slow version that's written from the spec's words.
import attribution { Event, Outcome, Policy, Repeats, link }
import ./charity { day }

// There are few of each, so that ties and repeats are common.
type Donor = ann | bob
type Kind = letter | call | visit
type Day = Int where 0 <= it <= 9

data Sample {
  events: List<(Donor, Kind, Day)>,
  outcomes: List<(Donor, Day, i32)>,
  lookbacks: [Day; 3],
  counts_same_time: Bool,
  repeats: Repeats,
  uses_up_events: Bool,
}

data Model { events: List<Event>, outcomes: List<Outcome>, policy: Policy }

fn Model.of(sample: Sample) -> Model {
  var lookbacks = Map<Text, Duration>()
  for at, kind in Kind.all { lookbacks[kind.name] = 24h * sample.lookbacks[at] }

  Model {
    events: sample.events.map(((donor, kind, on)) => Event {
      subject: donor.name,
      kind: kind.name,
      time: day(on),
    }),
    outcomes: sample.outcomes.map(((donor, on, value)) => Outcome {
      subject: donor.name,
      time: day(on),
      value,
    }),
    policy: Policy {
      lookbacks,
      counts_same_time: sample.counts_same_time,
      repeats: sample.repeats,
      uses_up_events: sample.uses_up_events,
    },
  }
}

fn Model.may_credit(self, event: Event, outcome: Outcome) -> Bool {
  if event.subject != outcome.subject or outcome.time < event.time { return false }
  if outcome.time == event.time { return @policy.counts_same_time }
  outcome.time <= event.time + @policy.lookbacks[event.kind]
}

fn Model.trails(self) -> List<List<Size>> {
  var trails = List.filled(@outcomes.size, List<Size>()), used = Set<Size>()
  for turn in by_time(@outcomes.map(outcome => outcome.time)) {
    found = by_time(@events.map(event => event.time))
      .filter(index => @may_credit(@events[index], @outcomes[turn]) and not used.has(index))
    if @policy.uses_up_events { used.extend(found) }
    kinds = found.map(index => @events[index].kind)
    for at, index in found {
      if not is_repeat(kinds, at, @policy.repeats) { trails[turn].push(index) }
    }
  }

  trails
}

fn is_repeat(kinds: [Text], at: Size, repeats: Repeats) -> Bool {
  match repeats {
    :keep_all => false
    :first_of_run => kinds.get(at - 1) == kinds[at]
    :last_of_run => kinds.get(at + 1) == kinds[at]
    :first_of_kind => kinds[..at].has(kinds[at])
    :last_of_kind => kinds[at + 1..].has(kinds[at])
  }
}

fn by_time(times: [Moment]) -> List<Size> {
  List.filled_by(times.size, index => Size(index)).sorted_by(index => times[index])
}

test "trails match the model" (sample: Sample) {
  model = Model.of(sample)
  expect link(model.events, model.outcomes, model.policy).trails == model.trails()
}

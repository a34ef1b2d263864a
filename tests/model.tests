// Compares the package with a slow version that's written from the spec's words.
import attribution { Event, Outcome, Policy, Positions, Repeats, Rule, Step, link }
import ./charity { day }

// There are few of each, so that ties and repeats are common.
type Donor = ann | bob
type Kind = letter | call | visit
type Day = Int where 0 <= it <= 9

data Sample {
  events: List<(Donor, Kind, Day)>,
  outcomes: List<(Donor, Day, i32)>,
  lookbacks: [Day; 3],
  counts_same_time: Bool,
  repeats: Repeats,
  uses_up_events: Bool,
}

data Model { events: List<Event>, outcomes: List<Outcome>, policy: Policy }

fn Model.of(sample: Sample) -> Model {
  var lookbacks = Map<Text, Duration>()
  for at, kind in Kind.all { lookbacks[kind.name] = 24h * sample.lookbacks[at] }

  Model {
    events: sample.events.map(((donor, kind, on)) => Event {
      subject: donor.name,
      kind: kind.name,
      time: day(on),
    }),
    outcomes: sample.outcomes.map(((donor, on, value)) => Outcome {
      subject: donor.name,
      time: day(on),
      value,
    }),
    policy: Policy {
      lookbacks,
      counts_same_time: sample.counts_same_time,
      repeats: sample.repeats,
      uses_up_events: sample.uses_up_events,
    },
  }
}

fn Model.may_credit(self, event: Event, outcome: Outcome) -> Bool {
  if event.subject != outcome.subject or outcome.time < event.time { return false }
  if outcome.time == event.time { return @policy.counts_same_time }
  outcome.time <= event.time + @policy.lookbacks[event.kind]
}

fn Model.trails(self) -> List<List<Size>> {
  var trails = List.filled(@outcomes.size, List<Size>()), used = Set<Size>()
  for turn in by_time(@outcomes.map(outcome => outcome.time)) {
    found = by_time(@events.map(event => event.time))
      .filter(index => @may_credit(@events[index], @outcomes[turn]) and not used.has(index))
    if @policy.uses_up_events { used.extend(found) }
    kinds = found.map(index => @events[index].kind)
    for at, index in found {
      if not is_repeat(kinds, at, @policy.repeats) { trails[turn].push(index) }
    }
  }

  trails
}

fn is_repeat(kinds: [Text], at: Size, repeats: Repeats) -> Bool {
  match repeats {
    :keep_all => false
    :first_of_run => kinds.get(at - 1) == kinds[at]
    :last_of_run => kinds.get(at + 1) == kinds[at]
    :first_of_kind => kinds[..at].has(kinds[at])
    :last_of_kind => kinds[at + 1..].has(kinds[at])
  }
}

fn by_time(times: [Moment]) -> List<Size> {
  List.filled_by(times.size, index => Size(index)).sorted_by(index => times[index])
}

test "trails match the model" (sample: Sample) {
  model = Model.of(sample)
  expect link(model.events, model.outcomes, model.policy).trails == model.trails()
}

type Weighting = first | last | even | position | recency | by_kind | rising

fn rising(step: Step) -> Int { step.position }

fn Weighting.rule(self) -> Rule {
  match self {
    :first => :first
    :last => :last
    :even => :even
    :position => :position(Positions { first: 5, middle: 2, last: 3 })
    :recency => :recency(48h)
    :by_kind => :by_kind(Map.of_pairs([("letter", 1), ("call", 4), ("visit", 0)]))
    :rising => :custom(rising)
  }
}

fn Weighting.weight(self, trail: [Event], at: Size, outcome: Outcome) -> F64 {
  is_last = at == trail.size - 1
  match self {
    :first => if at == 0 { 1.0 } else { 0.0 }
    :last => if is_last { 1.0 } else { 0.0 }
    :even => 1.0
    :position => if at == 0 { 0.5 } else if is_last { 0.3 } else { 0.2 / F64(trail.size - 2) }
    :recency => F64(0.5).pow((outcome.time - trail[at].time).float_seconds() / 48h.float_seconds())
    :by_kind => match trail[at].kind {
      "letter" => 1.0
      "call" => 4.0
      else => 0.0
    }
    :rising => F64(at)
  }
}

test "credits add up, and each is less than a unit from the model's share" (
  sample: Sample,
  weighting: Weighting,
) {
  model = Model.of(sample)
  splits = link(model.events, model.outcomes, model.policy).credit(weighting.rule())
  for turn, trail in model.trails() {
    (outcome, split) = (model.outcomes[turn], splits[turn])
    events = trail.map(index => model.events[index])
    weights = List.filled_by(events.size, at => weighting.weight(events, at, outcome))
    whole = weights.sum()

    expect split.credits.map(credit => credit.event) == trail
    expect split.credits.sum(credit => credit.amount) + split.unattributed == outcome.value
    expect split.unattributed == if whole == 0.0 { outcome.value } else { 0 }
    for at, credit in split.credits {
      share = if whole == 0.0 { 0.0 } else { F64(outcome.value) * weights[at] / whole }
      expect (F64(credit.amount) - share).abs() < 1.0
    }
  }
}

test "totals and comparisons agree with the credits" (sample: Sample) {
  model = Model.of(sample)
  history = link(model.events, model.outcomes, model.policy)
  rules = Weighting.all.map(weighting => weighting.rule())
  comparison = history.compare(rules)
  for column, rule in rules {
    (splits, totals) = (history.credit(rule), history.totals(rule))
    expect totals.unattributed == splits.sum(split => split.unattributed)
    expect comparison.unattributed.amounts[column] == totals.unattributed
    for kind in Kind.all {
      earned = splits
        .flat_map(split => split.credits)
        .filter(credit => model.events[credit.event].kind == kind.name)
        .sum(credit => credit.amount)
      expect totals.by_kind[kind.name] == earned
      expect comparison.by_kind[kind.name].amounts[column] == earned
    }
  }
}

// Compares the package with a slow version that's written from the spec's words.
import attribution { Event, Outcome, Policy, Positions, Repeats, Rule, Split, Step, link }
import big { Integer }
import ./charity { day, gift }
import ./exact

// There are few of each, so that ties and repeats are common.
pub type Donor = ann | bob
pub type Kind = letter | call | visit
pub type Day = Int where 0 <= it <= 9

pub data Sample {
  events: List<(Donor, Kind, Day)>,
  outcomes: List<(Donor, Day, i32)>,
  lookbacks: [Day; 3],
  counts_same_time: Bool,
  repeats: Repeats,
  uses_up_events: Bool,
}

pub data Model { events: List<Event>, outcomes: List<Outcome>, policy: Policy }

pub fn Model.of(sample: Sample) -> Model {
  var lookbacks = Map<Text, Duration>()
  for at, kind in Kind.all { lookbacks[kind.name] = 24h * sample.lookbacks[at] }

  Model {
    events: sample.events.map(((donor, kind, on)) => Event {
      subject: donor.name,
      kind: kind.name,
      time: day(on),
    }),
    outcomes: sample.outcomes.map(((donor, on, value)) => Outcome {
      subject: donor.name,
      time: day(on),
      value,
    }),
    policy: Policy {
      lookbacks,
      counts_same_time: sample.counts_same_time,
      repeats: sample.repeats,
      uses_up_events: sample.uses_up_events,
    },
  }
}

// Most of a Sample's trails are short. Here every event is in the trail of the one outcome.
pub fn Model.of_full_trail(events: [(Kind, Day)], value: Int) -> Model {
  Model {
    events: events.map(((kind, on)) => Event { subject: "Ann", kind: kind.name, time: day(on) }),
    outcomes: [gift(10, value)],
    policy: Policy { lookbacks: Map.of(Kind.all, kind => (kind.name, 24h * 10)) },
  }
}

// Most events can't earn from a given outcome, so one choice picks among those that are eligible.
pub type Answer = nothing | any_event(u8) | eligible_event(u8)

// The outcomes take these answers in rotation.
pub fn Model.with_answers(self, answers: [Answer; 5]) -> Model {
  outcomes = List.filled_by(@outcomes.size, at => {
    Outcome { ..@outcomes[at], answers: @named(answers[at % answers.size], @outcomes[at]) }
  })

  Model { ..self, outcomes }
}

fn Model.named(self, answer: Answer, outcome: Outcome) -> Int? {
  all = List.filled_by(@events.size, index => index)
  (choices, pick) = match answer {
    :nothing => return none
    :any_event(pick) => (all, pick)
    :eligible_event(pick) => (all.filter(index => @may_credit(@events[index], outcome)), pick)
  }

  if choices.is_empty() { none } else { choices[pick % choices.size] }
}

fn Model.may_credit(self, event: Event, outcome: Outcome) -> Bool {
  if event.subject != outcome.subject or outcome.time < event.time { return false }
  if outcome.time == event.time { return @policy.counts_same_time }
  outcome.time <= event.time + @policy.lookbacks[event.kind]
}

fn Model.trails(self) -> List<List<Size>> {
  var trails = List.filled(@outcomes.size, List<Size>()), used = Set<Size>()
  for turn in by_time(@outcomes.map(outcome => outcome.time)) {
    found = by_time(@events.map(event => event.time))
      .filter(index => @may_credit(@events[index], @outcomes[turn]) and not used.has(index))
    if @outcomes[turn].answers is some(named) {
      if found.has(Size(named)) { trails[turn] = [Size(named)] }
      if @policy.uses_up_events { used.extend(trails[turn]) }
      continue
    }

    if @policy.uses_up_events { used.extend(found) }
    kinds = found.map(index => @events[index].kind)
    for at, index in found {
      if not is_repeat(kinds, at, @policy.repeats) { trails[turn].push(index) }
    }
  }

  trails
}

fn is_repeat(kinds: [Text], at: Size, repeats: Repeats) -> Bool {
  match repeats {
    :keep_all => false
    :first_of_run => kinds.get(at - 1) == kinds[at]
    :last_of_run => kinds.get(at + 1) == kinds[at]
    :first_of_kind => kinds[..at].has(kinds[at])
    :last_of_kind => kinds[at + 1..].has(kinds[at])
  }
}

pub fn by_time(times: [Moment]) -> List<Size> {
  List.filled_by(times.size, index => Size(index)).sorted_by(index => times[index])
}

test "trails match the model" (sample: Sample) {
  model = Model.of(sample)
  expect link(model.events, model.outcomes, model.policy).trails == model.trails()
}

// Small weights make ties common, and large ones try the arithmetic.
pub type SmallWeight = Int where 0 <= it <= 5

// Positions can still scale this for any trail here.
pub type LargeWeight = Int where 0 <= it <= 1 << 48
pub type Weight = small(SmallWeight) | large(LargeWeight)
pub type Minutes = Int where 1 <= it <= 100_000

fn Weight.number(self) -> Int {
  match self {
    :small(number) => number
    :large(number) => number
  }
}

pub type Weighting =
  | first
  | last
  | even
  | position(Weight, Weight, Weight)
  | recency(Minutes)
  | by_kind([Weight; 3])
  | rising

fn rising(step: Step) -> Int { step.position }

pub fn Weighting.rule(self) -> Rule {
  match self {
    :first => :first
    :last => :last
    :even => :even
    :position(first, middle, last) =>
      :position(Positions { first: first.number(), middle: middle.number(), last: last.number() })
    :recency(minutes) => :recency(1m * minutes)
    :by_kind(weights) =>
      :by_kind(Map.of(Kind.all, kind => (kind.name, weights[Int(kind)].number())))
    :rising => :custom(rising)
  }
}

fn Weighting.weights(self, trail: [Event]) -> List<Integer> {
  match self {
    :first => weights_by(trail.size, at => if at == 0 { 1 } else { 0 })
    :last => Weighting.first.weights(trail).reversed()
    :even => weights_by(trail.size, _ => 1)
    :position(first, middle, last) => {
      position_weights(first.number(), middle.number(), last.number(), trail.size)
    }
    :recency(minutes) => exact.recency_weights(trail.map(event => event.time), 1m * minutes)
    :by_kind(weights) => weights_by(trail.size, at => {
      weights[Int(Kind.from_name(trail[at].kind) else panic("it came from a Kind"))].number()
    })
    :rising => weights_by(trail.size, at => at)
  }
}

fn weights_by(size: Size, weight_at: fn(Int) -> Int) -> List<Integer> {
  List.filled_by(size, at => Integer.from_int(weight_at(at)))
}

// Each of the three weights is cut into as many pieces as the middle has events.
fn position_weights(first: Int, middle: Int, last: Int, size: Size) -> List<Integer> {
  pieces = max(size - 2, 1)
  List.filled_by(size, at => {
    if 0 < at < size - 1 { return Integer.from_int(middle) }
    ends = (if at == 0 { first } else { 0 }) + (if at == size - 1 { last } else { 0 })
    Integer.from_int(ends).mul_int(pieces)
  })
}

test "credits match the model, down to who gets a spare unit" (
  sample: Sample,
  weighting: Weighting,
) {
  expect_credits(Model.of(sample), weighting)
}

test "trails and credits match the model if some outcomes name an event" (
  sample: Sample,
  answers: [Answer; 5],
  weighting: Weighting,
) {
  expect_credits(Model.of(sample).with_answers(answers), weighting)
}

fn expect_credits(model: Model, weighting: Weighting) {
  splits = link(model.events, model.outcomes, model.policy).credit(weighting.rule())
  for turn, trail in model.trails() {
    expect splits[turn].credits.map(credit => credit.event) == trail
    events = trail.map(index => model.events[index])
    expect_split(splits[turn], events, model.outcomes[turn].value, weighting)
  }
}

test "a reply code pays no other event, and only affects later gifts, by using one up" (
  sample: Sample,
  answers: [Answer; 5],
  weighting: Weighting,
) {
  model = Model.of(sample)
  coded = model.with_answers(answers).outcomes
  before = link(model.events, model.outcomes, model.policy).credit(weighting.rule())
  for at, split in link(model.events, coded, model.policy).credit(weighting.rule()) {
    if coded[at].answers is some(named) {
      expect split.credits.all(credit => credit.event == named)
    } else if not model.policy.uses_up_events or not follows_a_code(coded, at) {
      expect split == before[at]
    }
  }
}

fn follows_a_code(outcomes: [Outcome], at: Size) -> Bool {
  turns = by_time(outcomes.map(outcome => outcome.time))
  place = turns.find(at) else panic("every outcome has a turn")
  turns[..place].any(turn => {
    outcomes[turn].subject == outcomes[at].subject and outcomes[turn].answers is not none
  })
}

// This compares two answers of the package, so it doesn't share a mistake with the model.
test "a gift with a code costs the other gifts nothing but the event that it credits" (
  sample: Sample,
  answers: [Answer; 5],
) {
  model = Model.of(Sample { ..sample, uses_up_events: true }).with_answers(answers)
  trails = link(model.events, model.outcomes, model.policy).trails
  for at, outcome in model.outcomes {
    if outcome.answers is none { continue }

    // Take away the gift and what it credited, by giving them to a stranger.
    var events = copy model.events, outcomes = copy model.outcomes
    outcomes[at].subject = "stranger"
    for index in trails[at] { events[index].subject = "stranger" }
    expect link(events, outcomes, model.policy).trails == trails
  }
}

test "a full trail's credits match the model, for any value" (
  events: List<(Kind, Day)>,
  value: Int,
  weighting: Weighting,
) {
  model = Model.of_full_trail(events, value)
  split = link(model.events, model.outcomes, model.policy).credit(weighting.rule())[0]
  expect_split(split, model.events.sorted_by(event => event.time), value, weighting)
}

fn expect_split(split: Split, trail: [Event], value: Int, weighting: Weighting) {
  (amounts, weights) = (split.credits.map(credit => credit.amount), weighting.weights(trail))
  expect amounts.sum() + split.unattributed == value
  expect split.unattributed == if weights.all(weight => weight.is_zero()) { value } else { 0 }
  if weighting is :recency(minutes) {
    exact.expect_recency(amounts, value, trail.map(event => event.time), 1m * minutes)
  } else {
    expect amounts == exact.divide(value, weights)
  }
}

test "totals and comparisons agree with the credits" (sample: Sample, weightings: List<Weighting>) {
  model = Model.of(sample)
  history = link(model.events, model.outcomes, model.policy)
  rules = weightings.map(weighting => weighting.rule())
  comparison = history.compare(rules)
  for column, rule in rules {
    (splits, totals) = (history.credit(rule), history.totals(rule))
    expect totals.unattributed == splits.sum(split => split.unattributed)
    expect comparison.unattributed.amounts[column] == totals.unattributed
    for kind in Kind.all {
      earned = splits
        .flat_map(split => split.credits)
        .filter(credit => model.events[credit.event].kind == kind.name)
        .sum(credit => credit.amount)
      expect totals.by_kind[kind.name] == earned
      expect comparison.by_kind[kind.name].amounts[column] == earned
    }
  }
}

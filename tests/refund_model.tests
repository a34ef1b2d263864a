// Compares refunds and statements with a slow version that's written from the ticket's words. It
// starts from the package's credits, which model.tests checks.
import attribution {
  Credit, Event, History, Outcome, Period, Policy, Refund, RefundFault, Split, StatementRow, link,
}
import big { Integer }
import ./charity { day, days, gift, refund }
import ./exact
import ./model { Answer, Day, Kind, Model, Sample, Weighting, by_time }

// A few units leave ties to settle, and the others try the arithmetic and an emptied gift.
type Few = Int where 1 <= it <= 5
type Portion = units(Few) | fraction(Few) | rest
data Request { pick: u8, delay: Day, portion: Portion }

// Makes each request into a good refund, if any outcome has something left to refund.
fn good_refunds(requests: [Request], outcomes: [Outcome]) -> List<Refund> {
  var refunds = List<Refund>(), left = outcomes.map(outcome => outcome.value)
  for request in requests {
    open = List.filled_by(outcomes.size, at => at).filter(at => left[at] > 0)
    if open.is_empty() { break }
    outcome = open[request.pick % open.size]
    amount = match request.portion {
      :units(count) => min(count, left[outcome])
      :fraction(parts) => left[outcome].ceil_div(parts + 1)
      :rest => left[outcome]
    }

    left[outcome] -= amount
    refunds.push(Refund { outcome, time: outcomes[outcome].time + 24h * request.delay, amount })
  }

  refunds
}

// The refunds of the same outcome that apply before this one, in order.
fn earlier(refunds: [Refund], index: Size) -> List<Size> {
  order = by_time(refunds.map(refund => refund.time))
  turn = order.find(index) else panic("every refund has a turn")
  order[..turn].filter(other => refunds[other].outcome == refunds[index].outcome)
}

// Starts again from the credits for each refund.
fn taken_back(refunds: [Refund], index: Size, earned: Split, value: Int) -> Split {
  amount = refunds[index].amount
  if earned.unattributed != 0 { return Split { ..earned, unattributed: amount } }

  var held = earned.credits.map(credit => credit.amount), left = value
  for other in earlier(refunds, index) {
    left -= refunds[other].amount
    held = exact.divide(left, held.map(part => Integer.from_int(part)))
  }

  kept = exact.divide(left - amount, held.map(part => Integer.from_int(part)))
  Split {
    credits: List.filled_by(held.size, at => {
      Credit { event: earned.credits[at].event, amount: held[at] - kept[at] }
    }),
    unattributed: 0,
  }
}

fn expect_refunds(history: History, weighting: Weighting, requests: [Request]) {
  refunds = good_refunds(requests, history.outcomes)
  earned = history.credit(weighting.rule())
  taken = history.take_back(weighting.rule(), refunds)
  expect taken == List.filled_by(refunds.size, index => {
    outcome = refunds[index].outcome
    taken_back(refunds, index, earned[outcome], history.outcomes[outcome].value)
  })

  // These would harm the caller, whatever the model says.
  var held = copy earned
  for index, split in taken {
    expect split.credits.sum(credit => credit.amount) + split.unattributed == refunds[index].amount
    for at, credit in split.credits {
      edit left = held[refunds[index].outcome].credits[at]
      expect 0 <= credit.amount <= left.amount
      left.amount -= credit.amount
    }
  }
}

test "refunds match the model" (sample: Sample, weighting: Weighting, requests: List<Request>) {
  model = Model.of(sample)
  expect_refunds(link(model.events, model.outcomes, model.policy), weighting, requests)
}

test "refunds match the model if some outcomes name an event" (
  sample: Sample,
  answers: [Answer; 5],
  weighting: Weighting,
  requests: List<Request>,
) {
  model = Model.of(sample).with_answers(answers)
  expect_refunds(link(model.events, model.outcomes, model.policy), weighting, requests)
}

test "a full trail's refunds match the model, for any value" (
  events: List<(Kind, Day)>,
  value: Int,
  weighting: Weighting,
  requests: List<Request>,
) {
  model = Model.of_full_trail(events, value)
  expect_refunds(link(model.events, model.outcomes, model.policy), weighting, requests)
}

fn fault(refunds: [Refund], index: Size, outcomes: [Outcome]) -> RefundFault? {
  outcome = outcomes.get(refunds[index].outcome) else return :no_outcome
  if refunds[index].amount <= 0 { return :amount_not_positive }
  if refunds[index].time < outcome.time { return :before_outcome }

  total = earlier(refunds, index).sum(other => refunds[other].amount) + refunds[index].amount
  if total > outcome.value { :above_value } else { none }
}

// Most of these are allowed, so that a fault often comes after some good refunds.
type Index = Int where -1 <= it <= 3
type Amount = Int where -1 <= it <= 6

test "a list is refused just if a refund is at fault, and the first to apply is named" (
  listed: List<(Day, Amount, Index)>,
) {
  history = link([], [gift(0, 12), gift(1, 7), gift(2, 5)], Policy { lookbacks: Map() })

  // A long list is nearly always refused, so each way that it begins is tried too.
  for size in 0..=listed.size {
    refunds = listed[..size].map(((on, amount, outcome)) => refund(on, amount, outcome))
    culprit = by_time(refunds.map(refund => refund.time))
      .first_where(index => fault(refunds, index, history.outcomes) is not none)
    _ = history.take_back(:even, refunds) catch attribution.RefundError(problem) {
      expect culprit == problem.refund
      expect fault(refunds, problem.refund, history.outcomes) == problem.reason
      continue
    }

    expect culprit is none
  }
}

// Refunds come as late as day 18.
type Boundary = Int where 0 <= it <= 19

// What the kind has of the split, or with no kind, what's unattributed.
fn part(split: Split, kind: Kind?, events: [Event]) -> Int {
  name = kind?.name else return split.unattributed
  split.credits.filter(credit => events[credit.event].kind == name).sum(credit => credit.amount)
}

fn row(
  history: History,
  weighting: Weighting,
  refunds: [Refund],
  period: Period,
  kind: Kind?,
) -> StatementRow {
  (start, end) = (period.start else day(-1), period.end else day(99))
  splits = history.credit(weighting.rule())
  var earned = 0, taken = 0
  for at, outcome in history.outcomes {
    if start <= outcome.time < end { earned += part(splits[at], kind, history.events) }
    for index, refund in refunds {
      if refund.outcome == at and start <= refund.time < end {
        taken += part(taken_back(refunds, index, splits[at], outcome.value), kind, history.events)
      }
    }
  }

  StatementRow { earned, taken_back: taken, net: earned - taken }
}

test "statements match the model, and those of adjoining periods add up" (
  sample: Sample,
  weighting: Weighting,
  requests: List<Request>,
  boundaries: [Boundary; 3],
  is_open: [Bool; 2],
) {
  model = Model.of(sample)
  history = link(model.events, model.outcomes, model.policy)
  refunds = good_refunds(requests, history.outcomes)
  cuts = boundaries.sorted()
  start: Int? = if is_open[0] { none } else { cuts[0] }
  end: Int? = if is_open[1] { none } else { cuts[2] }

  rows = [days(start, cuts[1]), days(cuts[1], end), days(start, end)].map(period => {
    statement = history.statement(weighting.rule(), refunds, period)
    expect statement.by_kind.keys() == model.policy.lookbacks.keys()
    expect statement.unattributed == row(history, weighting, refunds, period, none)
    for kind in Kind.all {
      expect statement.by_kind[kind.name] == row(history, weighting, refunds, period, kind)
    }

    // Refunds that come after a period has closed don't change it.
    known = refunds.filter(refund => refund.time < (period.end else day(99)))
    expect history.statement(weighting.rule(), known, period) == statement

    statement.by_kind.values() + [statement.unattributed]
  })

  for at, both in rows[2] {
    expect both.earned == rows[0][at].earned + rows[1][at].earned
    expect both.taken_back == rows[0][at].taken_back + rows[1][at].taken_back
    expect both.net == rows[0][at].net + rows[1][at].net
  }
}

test "a comparison for a period matches the model's nets" (
  sample: Sample,
  weightings: [Weighting; 3],
  requests: List<Request>,
  start: Boundary,
  length: Boundary,
) {
  model = Model.of(sample)
  history = link(model.events, model.outcomes, model.policy)
  (refunds, period) = (good_refunds(requests, history.outcomes), days(start, start + length))
  rules = weightings.map(weighting => weighting.rule())
  comparison = history.compare_period(rules, refunds, period)
  expect comparison.unattributed.amounts
    == weightings.map(weighting => row(history, weighting, refunds, period, none).net)
  for kind in Kind.all {
    expect comparison.by_kind[kind.name].amounts
      == weightings.map(weighting => row(history, weighting, refunds, period, kind).net)
  }
}

test "with no refunds and both ends open, the nets are the totals" (
  sample: Sample,
  weightings: [Weighting; 3],
) {
  model = Model.of(sample)
  history = link(model.events, model.outcomes, model.policy)
  rules = weightings.map(weighting => weighting.rule())
  expect history.compare_period(rules, [], days()) == history.compare(rules)
}

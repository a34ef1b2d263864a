// The package's promises, stated of the credits that a caller gets. Their claims use none of its
// own definitions, so that a mistake in one of those can't hide here too.
//
// The sections follow README.md's list of what's proved. The rest of that list, such as totals,
// comparisons and refusals, is claimed on the calls in attribution.stet.
import ./attribution {
  History, Outcome, Period, Positions, Refund, Rule, Split, StatementRow, Step,
}
import ./src/records
import ./src/refunds as refunding
import ./src/rules
import ./src/statements

// ---- Trails ----

spec fn may_earn(history: History, index: Size, at: Size) -> Bool {
  history.events.get(index) is some(event)
    and history.outcomes.get(at) is some(outcome)
    and event.subject == outcome.subject
    and (event.time < outcome.time
      or (event.time == outcome.time and history.policy.counts_same_time))
    and history.policy.lookbacks.get(event.kind) is some(lookback)
    and outcome.time - event.time <= lookback
}

spec fn comes_before(history: History, other: Size, at: Size) -> Bool {
  history.outcomes.get(other) is some(rival)
    and history.outcomes.get(at) is some(outcome)
    and (rival.time < outcome.time or (rival.time == outcome.time and other < at))
}

// An outcome that names an event uses up no other.
spec fn is_used_up(history: History, index: Size, at: Size) -> Bool {
  history.policy.uses_up_events and any other, rival in history.outcomes {
    comes_before(history, other, at)
      and may_earn(history, index, other)
      and (rival.answers is none or rival.answers == index)
  }
}

// No event earns credit for another subject's outcome, an earlier one or one beyond its lookback.
pub proof fn only_eligible_events_earn(history: History, rule: Rule, at: Size) {
  require at < history.outcomes.size

  claim if history.credit(rule) returns splits {
    every credit in splits[at].credits {
      (event, outcome) = (history.events[credit.event], history.outcomes[at])
      event.subject == outcome.subject
        and event.time <= outcome.time
        and (event.time < outcome.time or history.policy.counts_same_time)
        and outcome.time - event.time <= history.policy.lookbacks[event.kind]
    }
  }
}

// If events are used up, no two outcomes credit the same one.
pub proof fn a_used_event_earns_nothing_further(history: History, rule: Rule, a: Size, b: Size) {
  require history.policy.uses_up_events and a < b < history.outcomes.size

  claim if history.credit(rule) returns splits {
    every credit in splits[a].credits {
      every other in splits[b].credits { credit.event != other.event }
    }
  }
}

// No later outcome credits an event that was used up, even if it was collapsed and earned nothing.
pub proof fn no_credit_is_for_a_used_event(history: History, rule: Rule, at: Size) {
  require at < history.outcomes.size

  claim if history.credit(rule) returns splits {
    every credit in splits[at].credits { not is_used_up(history, credit.event, at) }
  }
}

// An eligible event has a credit, unless the outcome names another, another outcome came first and
// used it up, or another event of its kind stands in for it.
pub proof fn no_eligible_event_is_left_out(history: History, rule: Rule, at: Size, index: Size) {
  require may_earn(history, index, at)
  require if history.outcomes[at].answers is some(named) { named == index }

  claim if history.credit(rule) returns splits and not is_used_up(history, index, at) {
    any credit in splits[at].credits {
      credit.event == index
        or (history.policy.repeats is not :keep_all
          and history.events[credit.event].kind == history.events[index].kind)
    }
  }
}

// Credits are listed from the oldest event to the newest, and ties are in the caller's order.
pub proof fn credits_are_oldest_first(history: History, rule: Rule, at: Size, a: Size, b: Size) {
  require at < history.outcomes.size

  claim if history.credit(rule) returns splits and a < b < splits[at].credits.size {
    (older, newer) = (splits[at].credits[a].event, splits[at].credits[b].event)
    history.events[older].time < history.events[newer].time
      or (history.events[older].time == history.events[newer].time and older < newer)
  }
}

pub proof fn no_event_takes_two_shares(history: History, rule: Rule, at: Size, a: Size, b: Size) {
  require at < history.outcomes.size

  claim if history.credit(rule) returns splits and a < b < splits[at].credits.size {
    splits[at].credits[a].event != splits[at].credits[b].event
  }
}

// ---- Reply codes ----

// An outcome that names an event gives no credit to any other.
pub proof fn only_the_named_event_earns(history: History, rule: Rule, at: Size) {
  require at < history.outcomes.size

  claim if history.outcomes[at].answers is some(named) and history.credit(rule) returns splits {
    every credit in splits[at].credits { credit.event == named }
  }
}

// Whatever the policy does with repeats, a named event that can earn gets all, unless it weighs 0.
pub proof fn the_named_event_gets_the_whole_value(
  history: History,
  rule: Rule,
  at: Size,
  named: Size,
) {
  require may_earn(history, named, at) and not is_used_up(history, named, at)
  require history.outcomes[at].answers == named

  spec (event, outcome) = (history.events[named], history.outcomes[at])

  claim if history.credit(rule) returns splits {
    weighs_nothing = match rule {
      :first | :last | :even | :recency(_) => false
      :position(weights) => weights.first == 0 and weights.last == 0
      :by_kind(weights) => weights.get(event.kind) == 0
      :custom(weight_of) => 0 == weight_of(Step {
        event,
        outcome,
        event_index: named,
        outcome_index: at,
        position: 0,
        trail_size: 1,
      })
    }

    splits[at].credits.size == 1
      and splits[at].credits[0].event == named
      and splits[at].credits[0].amount == if weighs_nothing { 0 } else { outcome.value }
  }
}

// The event is in some outcome's trail, or an outcome with no code could have credited it.
spec fn is_accounted_for(history: History, index: Size) -> Bool {
  any at, outcome in history.outcomes {
    (history.trails.get(at) is some(trail) and trail.has(index))
      or (outcome.answers is none and may_earn(history, index, at))
  }
}

// A Moment is at most this many microseconds before the epoch. Adding it to a time gives a measure
// that's never negative, for an induction that goes back through earlier outcomes.
const max_micros = 1 << 59

// An appeal that a donor answered in time is never lost to a code for another, however late or
// wrong.
pub proof fn an_answered_event_is_not_lost(history: History, at: Size, named: Size) {
  require may_earn(history, named, at) and history.outcomes[at].answers == named
  decreases (max_micros + history.outcomes[at].time.micros(), at)
  claim is_accounted_for(history, named)

  prove every other, rival in history.outcomes {
    if comes_before(history, other, at)
        and may_earn(history, named, other)
        and rival.answers == named {
      is_accounted_for(history, named)
    }
  } by {
    an_answered_event_is_not_lost(history, other, named)
  }
}

spec fn differ_only_in_answers(a: History, b: History) -> Bool {
  a.events == b.events
    and identical(a.policy, b.policy)
    and a.outcomes.size == b.outcomes.size
    and every at, outcome in a.outcomes {
      outcome == Outcome { ..b.outcomes[at], answers: outcome.answers }
    }
}

// The subject's outcomes before the one at `at` name the same events in both histories.
spec fn earlier_answers_agree(a: History, b: History, at: Size) -> Bool {
  every other, rival in a.outcomes {
    if comes_before(a, other, at) and rival.subject == a.outcomes[at].subject {
      b.outcomes.get(other) is some(twin) and rival.answers == twin.answers
    }
  }
}

// An outcome that names no event has the same trail, whatever the others name. The exception is its
// subject's earlier outcomes, and only where events are used up.
pub proof fn only_earlier_answers_can_change_a_trail(a: History, b: History, at: Size) {
  require differ_only_in_answers(a, b) and at < a.outcomes.size
  require if a.policy.uses_up_events { earlier_answers_agree(a, b, at) }
  require a.outcomes[at].answers is none and b.outcomes[at].answers is none
  claim a.trails[at] == b.trails[at]

  prove every index in 0..a.events.size {
    a.policy.is_available(index, a.events, a.outcomes, at)
      == b.policy.is_available(index, b.events, b.outcomes, at)
  }

  prove every index in 0..a.events.size {
    a.policy.is_repeat(index, a.events, a.outcomes, at)
      == b.policy.is_repeat(index, b.events, b.outcomes, at)
  }

  same_members_sorted(a.trails[at], b.trails[at], (x, y) => records.is_older(a.events, x, y))
}

pub proof fn only_earlier_answers_can_change_a_credit(
  a: History,
  b: History,
  rule: Rule,
  at: Size,
) {
  require differ_only_in_answers(a, b) and at < a.outcomes.size
  require if a.policy.uses_up_events { earlier_answers_agree(a, b, at) }
  require a.outcomes[at].answers is none and b.outcomes[at].answers is none
  claim if a.credit(rule) returns ours and b.credit(rule) returns theirs { ours[at] == theirs[at] }

  only_earlier_answers_can_change_a_trail(a, b, at)
}

// ---- Credits ----

pub proof fn credits_add_up_to_the_value(history: History, rule: Rule) {
  claim if history.credit(rule) returns splits {
    splits.size == history.outcomes.size and every at, outcome in history.outcomes {
      splits[at].credits.sum(credit => credit.amount) + splits[at].unattributed == outcome.value
    }
  }
}

// No event is charged for a gift or paid for a negative outcome, and none gets more than there is.
pub proof fn a_credit_is_between_zero_and_the_value(history: History, rule: Rule, at: Size) {
  require at < history.outcomes.size

  claim if history.credit(rule) returns splits {
    value = history.outcomes[at].value
    every credit in splits[at].credits { min(value, 0) <= credit.amount <= max(value, 0) }
  }
}

pub proof fn first_pays_the_oldest_event(history: History, at: Size) {
  require at < history.outcomes.size

  claim if history.credit(:first) returns splits {
    every position, credit in splits[at].credits {
      credit.amount == if position == 0 { history.outcomes[at].value } else { 0 }
    }
  }
}

pub proof fn last_pays_the_newest_event(history: History, at: Size) {
  require at < history.outcomes.size

  claim if history.credit(:last) returns splits {
    every position, credit in splits[at].credits {
      is_newest = position == history.trails[at].size - 1
      credit.amount == if is_newest { history.outcomes[at].value } else { 0 }
    }
  }
}

// The amount is less than one unit from `value * weight / whole`.
spec fn is_share(amount: Int, value: Int, weight: Int, whole: Int) -> Bool {
  -whole < amount * whole - value * weight < whole
}

pub proof fn even_pays_all_alike(history: History, at: Size) {
  require at < history.outcomes.size

  claim if history.credit(:even) returns splits {
    every credit in splits[at].credits {
      is_share(credit.amount, history.outcomes[at].value, 1, history.trails[at].size)
    }
  }
}

// However long the middle is, the ends get their own shares, and it divides the rest evenly.
pub proof fn position_pays_the_ends_and_the_middle(history: History, weights: Positions, at: Size) {
  spec whole = weights.first + weights.middle + weights.last

  require at < history.outcomes.size and history.trails[at].size > 2 and whole > 0

  claim if history.credit(:position(weights)) returns splits {
    (credits, value) = (splits[at].credits, history.outcomes[at].value)
    is_share(credits[0].amount, value, weights.first, whole)
      and is_share(credits[credits.size - 1].amount, value, weights.last, whole)
      and every position in 1..credits.size - 1 {
        is_share(credits[position].amount, value, weights.middle, whole * (credits.size - 2))
      }
  }

  // The code multiplies the ends by the size of the middle, which multiplies the whole by it too.
  size = history.trails[at].size
  if history.credit(:position(weights)) returns splits
      and rules.weigh(
        :position(weights),
        history.trails[at],
        history.events,
        history.outcomes[at],
        at,
      ) returns listed {
    scaled_weights_add_up(listed, weights, size - 2)
    (credits, value) = (splits[at].credits, history.outcomes[at].value)
    prove is_share(credits[0].amount, value, listed[0], listed.sum())
    prove is_share(credits[size - 1].amount, value, listed[size - 1], listed.sum())
    a_common_factor_cancels(credits[0].amount, value, weights.first, whole, size - 2)
    a_common_factor_cancels(credits[size - 1].amount, value, weights.last, whole, size - 2)
    prove every position in 1..size - 1 {
      is_share(credits[position].amount, value, weights.middle, listed.sum())
    }
  }
}

proof fn scaled_weights_add_up(listed: [Int], weights: Positions, middle_size: Int) {
  require middle_size > 0 and listed.size == middle_size + 2
  require listed[0] == weights.first * middle_size
  require listed[middle_size + 1] == weights.last * middle_size
  require every position in 1..=middle_size { listed[position] == weights.middle }
  claim listed.sum() == (weights.first + weights.middle + weights.last) * middle_size

  sum_bounds(listed[1..middle_size + 1], weight => weight, weights.middle, weights.middle)
}

proof fn a_common_factor_cancels(amount: Int, value: Int, weight: Int, whole: Int, factor: Int) {
  require factor > 0 and is_share(amount, value, weight * factor, whole * factor)
  claim is_share(amount, value, weight, whole)
}

// However old a trail is, its events share the whole value.
pub proof fn recency_leaves_nothing_unattributed(history: History, half_life: Duration, at: Size) {
  require at < history.outcomes.size and history.trails[at].size > 0

  claim if history.credit(:recency(half_life)) returns splits { splits[at].unattributed == 0 }
}

// ---- Refunds ----

// A refund lists the events in its outcome's trail, and its parts add up exactly to its amount.
pub proof fn a_refund_adds_up(history: History, rule: Rule, refunds: [Refund], index: Size) {
  require index < refunds.size

  claim if history.take_back(rule, refunds) returns taken {
    (parts, trail) = (taken[index], history.trails[refunds[index].outcome])
    parts.credits.sum(credit => credit.amount) + parts.unattributed == refunds[index].amount
      and parts.unattributed >= 0
      and parts.credits.size == trail.size
      and every position, credit in parts.credits {
        credit.event == trail[position] and credit.amount >= 0
      }
  }
}

// Over all of an outcome's refunds, an event gives back no more than it earned from that outcome.
pub proof fn no_event_gives_back_more_than_it_earned(
  history: History,
  rule: Rule,
  refunds: [Refund],
  index: Size,
  position: Size,
) {
  require index < refunds.size

  claim if history.credit(rule) returns splits
      and history.take_back(rule, refunds) returns taken
      and position < taken[index].credits.size {
    at = refunds[index].outcome
    splits[at].credits[position].amount >= range_list(0, refunds.size).sum(other => {
      if refunds[other].outcome == at and taken[other].credits.get(position) is some(credit) {
        credit.amount
      } else {
        0
      }
    })
  }

  if history.credit(rule) returns splits
      and history.take_back(rule, refunds) returns taken
      and position < taken[index].credits.size {
    at = refunds[index].outcome
    prove refunding.is_taken_from(index, taken, refunds, splits)
    sum_same(
      range_list(0, refunds.size),
      other => refunding.part_of(other, refunds, taken, at, position),
      other => {
        if refunds[other].outcome == at and taken[other].credits.get(position) is some(credit) {
          credit.amount
        } else {
          0
        }
      },
    )
  }
}

// A refund is wholly unattributed if its outcome was, and otherwise none of it is.
pub proof fn a_refund_is_unattributed_as_its_outcome_was(
  history: History,
  rule: Rule,
  refunds: [Refund],
  index: Size,
) {
  require index < refunds.size

  claim if history.credit(rule) returns splits and history.take_back(rule, refunds) returns taken {
    was_unattributed = splits[refunds[index].outcome].unattributed != 0
    taken[index].unattributed == if was_unattributed { refunds[index].amount } else { 0 }
  }
}

// ---- Statements ----

spec fn add_up_to(first: StatementRow, second: StatementRow, both: StatementRow) -> Bool {
  first.earned + second.earned == both.earned
    and first.taken_back + second.taken_back == both.taken_back
    and first.net + second.net == both.net
}

pub proof fn adjoining_statements_add_up(
  history: History,
  rule: Rule,
  refunds: [Refund],
  start: Moment?,
  cut: Moment,
  end: Moment?,
) {
  claim if history.statement(rule, refunds, Period { start, end: cut }) returns first
      and history.statement(rule, refunds, Period { start: cut, end }) returns second
      and history.statement(rule, refunds, Period { start, end }) returns both {
    add_up_to(first.unattributed, second.unattributed, both.unattributed)
      and every kind, row in both.by_kind {
        add_up_to(first.by_kind[kind], second.by_kind[kind], row)
      }
  }

  if history.statement(rule, refunds, Period { start, end: cut }) returns _
      and history.statement(rule, refunds, Period { start: cut, end }) returns _
      and history.credit(rule) returns splits
      and history.take_back(rule, refunds) returns taken {
    statements.each_counts_once(
      start,
      cut,
      end,
      splits,
      history.outcomes.map(outcome => outcome.time),
      history.events,
    )
    statements.each_counts_once(
      start,
      cut,
      end,
      taken,
      refunds.map(refund => refund.time),
      history.events,
    )
  }
}

// ---- A caller's own rule ----

// A caller's release proves claims again, with that caller's own rules. This has them proved for
// one that may panic, as README.md's example does if a score is missing.
pub fn credit_by_scores(history: History, scores: List<Int>) -> List<Split> {
  history.credit(:custom(score(_, scores)))
}

fn score(step: Step, scores: List<Int>) -> Int { scores[step.event_index] }

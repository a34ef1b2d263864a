// Links each outcome to the eligible events that preceded it, and divides its value among them.
//
// Results and refunds name events and outcomes by their indexes in the lists that were passed to
// `link`.

pub module

// A claim says nothing about a call that panics, so every index and sum has to be proved safe.
must only panic explicitly

import ./src/comparison
import ./src/policy as policies
import ./src/records
import ./src/refunds as refunding
import ./src/repeats
import ./src/rules
import ./src/splits
import ./src/statements
import ./src/sweep
import ./src/totals

pub type Event = records.Event
pub type Outcome = records.Outcome
pub type AnswerError = records.AnswerError
pub type Policy = policies.Policy
pub type PolicyError = policies.PolicyError
pub type Repeats = repeats.Repeats
pub type Rule = rules.Rule
pub type Positions = rules.Positions
pub type Step = rules.Step
pub type RuleError = rules.RuleError
pub type Credit = splits.Credit
pub type Split = splits.Split
pub type Totals = totals.Totals
pub type TooLarge = totals.TooLarge
pub type Comparison = comparison.Comparison
pub type Row = comparison.Row
pub type Refund = refunding.Refund
pub type RefundError = refunding.RefundError
pub type RefundFault = refunding.RefundFault
pub type Period = statements.Period
pub type PeriodError = statements.PeriodError
pub type Statement = statements.Statement
pub type StatementRow = statements.StatementRow

// Events and outcomes that have been linked.
pub type History {
  pub readonly events: List<Event>,
  pub readonly outcomes: List<Outcome>,
  pub readonly policy: Policy,
  // For each outcome, the indexes of the events that share its value, from oldest to newest.
  pub readonly trails: List<List<Size>>,
}
  claim @trails.size == @outcomes.size
  // A trail has only eligible events that aren't used up. Of those, it has just the one that its
  // outcome names, or if that names none, all but the repeats that the policy collapses.
  claim every turn, trail in @trails { @policy.gives_trail(trail, @events, @outcomes, turn) }
  claim every trail in @trails { records.is_oldest_first(trail, @events) }
  // This adds nothing to the rule above, but it takes an induction to derive. It's here for proofs
  // that no kind is left out, such as proved.stet's `no_eligible_event_is_left_out` or a caller's.
  claim every turn, trail in @trails {
    if @outcomes[turn].answers is none { @policy.allows_trail(trail, @events, @outcomes, turn) }
  }

// Finds each outcome's trail. The lists can be in any order, which only matters among equal times.
pub fn link(take events: List<Event>, take outcomes: List<Outcome>, take policy: Policy) -> History
    fails PolicyError | AnswerError {
  claim never panics
  claim succeeds
    == ((old policy).covers(old events) and records.answers_are_listed(old outcomes, old events))
  claim if succeeds {
    result.events == old events and result.outcomes == old outcomes
  }

  claim if succeeds { identical(result.policy, old policy) }

  policy.check(events)
  records.check_answers(outcomes, events)
  trails = sweep.find_trails(events, outcomes, policy)
  prove every turn, trail in trails {
    if outcomes[turn].answers is none { policy.allows_trail(trail, events, outcomes, turn) }
  } by {
    sweep.a_collapsed_trail_is_allowed(policy, trail, events, outcomes, turn)
  }

  History { events, outcomes, policy, trails }
}

// Divides each outcome's value among its trail. The splits are in the same order as the outcomes.
pub fn History.credit(self, rule: Rule) -> List<Split> fails RuleError {
  // An outcome's credits and its unattributed part add up to its value, and only its trail earns.
  claim if succeeds { @is_divided_by(result) }

  // Each credit is less than one unit from its exact share under the rule.
  claim if succeeds {
    every at, outcome in @outcomes {
      rules.weigh(rule, @trails[at], @events, outcome, at) returns weights
        and rules.gives(rule, weights, @trails[at], @events)
        and result[at].is_fair(outcome.value, weights)
    }
  }

  // No other outcome has any bearing on a split, except through the trail.
  claim if succeeds {
    every at, outcome in @outcomes {
      rules.weigh(rule, @trails[at], @events, outcome, at) returns weights
        and result[at] == splits.divide(outcome.value, @trails[at], weights)
    }
  }

  // A gift's credits can be taken back.
  claim if succeeds {
    every at, outcome in @outcomes { outcome.value < 0 or result[at].is_refundable() }
  }

  // A valid rule is accepted, unless it gives some event a weight that can't be used.
  claim succeeds
    == (rules.is_valid(rule, @events) and every at, outcome in @outcomes {
      rules.weigh(rule, @trails[at], @events, outcome, at) returns _
    })

  // Only these two rules can be valid and still give such a weight.
  claim if rule is not (:position(_) | :custom(_)) { succeeds == rules.is_valid(rule, @events) }

  rules.check(rule, @events)
  var divided = List<Split>()
  for at, outcome in @outcomes {
    weights = rules.weigh(rule, @trails[at], @events, outcome, at)
    divided.push(splits.divide(outcome.value, @trails[at], weights))
  }

  divided
}

// Adds up the rule's credits for each kind of event.
pub fn History.totals(self, rule: Rule) -> Totals fails RuleError | TooLarge {
  // The totals account for all of the outcomes' value.
  claim if succeeds { result.total() == @outcomes.sum(outcome => outcome.value) }

  // Each of the policy's kinds has a total, which is what its events earned.
  claim if succeeds and @credit(rule) returns divided { result.sums_up(divided, @events) }
  claim if succeeds { result.by_kind.keys() == @policy.lookbacks.keys() }

  // It only refuses what `credit` does, and a total that doesn't fit.
  claim if succeeds { @credit(rule) returns _ }
  claim if @credit(rule) returns divided {
    succeeds == totals.all_fit(divided, @events, @policy.lookbacks.keys())
  }

  totals.add_up(@credit(rule), @events, @policy.lookbacks.keys())
}

// Shows what each kind would earn from the same trails under each of the rules.
pub fn History.compare(self, candidates: [Rule]) -> Comparison fails RuleError | TooLarge {
  claim if succeeds { result.has_shape(@policy.lookbacks.keys(), candidates.size) }

  // Each column is what `totals` reports for that rule, and nothing is refused that it accepts.
  claim if succeeds {
    every at, rule in candidates {
      @totals(rule) returns column and result.has_column(at, column)
    }
  }

  claim if every rule in candidates { @totals(rule) returns _ } { succeeds }

  comparison.side_by_side(candidates.map(rule => @totals(rule)), @policy.lookbacks.keys())
}

// What each refund takes back from the events in its outcome's trail. The splits are in the same
// order as the refunds, which apply in order of time.
pub fn History.take_back(self, rule: Rule, refunds: [Refund]) -> List<Split>
    fails RefundError | RuleError {
  // Each refund is shared among its outcome's trail, by what each event held just before it.
  claim if succeeds {
    @credit(rule) returns earned and refunding.are_taken_from(result, refunds, earned)
  }

  // It only refuses bad refunds, and what `credit` does.
  claim succeeds == (refunding.are_valid(refunds, @outcomes) and @credit(rule) returns _)

  refunding.check(refunds, @outcomes)
  refunding.take_back(refunds, @credit(rule))
}

// What each kind earned from the period's outcomes, and gave back for the period's refunds.
pub fn History.statement(self, rule: Rule, refunds: [Refund], period: Period) -> Statement
    fails RefundError | RuleError | PeriodError | TooLarge {
  claim if succeeds { result.by_kind.keys() == @policy.lookbacks.keys() }

  // It adds up the credits of the outcomes in the period, and what the refunds in it take back.
  claim if succeeds and @credit(rule) returns divided and @take_back(rule, refunds) returns taken {
    result.sums_up(
      period.counted(divided, @outcomes.map(outcome => outcome.time)),
      period.counted(taken, refunds.map(refund => refund.time)),
      @events,
    )
  }

  // It only refuses what `take_back` does, a backward period, and a figure that doesn't fit.
  claim if succeeds { @take_back(rule, refunds) returns _ }
  claim if @credit(rule) returns divided and @take_back(rule, refunds) returns taken {
    succeeds
      == (period.is_valid()
        and statements.figures_fit(
          period.counted(divided, @outcomes.map(outcome => outcome.time)),
          period.counted(taken, refunds.map(refund => refund.time)),
          @events,
          @policy.lookbacks.keys(),
        ))
  }

  // The whole history is credited and refunded, so that no period hides a bad rule or refund.
  refunding.check(refunds, @outcomes)
  divided = @credit(rule)
  period.check()

  kinds = @policy.lookbacks.keys()
  earned = period.add_up(divided, @outcomes.map(outcome => outcome.time), @events, kinds)
  taken = refunding.take_back(refunds, divided)
  taken_back = period.add_up(taken, refunds.map(refund => refund.time), @events, kinds)
  statements.draw_up(earned, taken_back, kinds)
}

// Shows each kind's net for the period under each of the rules.
pub fn History.compare_period(
  self,
  candidates: [Rule],
  refunds: [Refund],
  period: Period,
) -> Comparison fails RefundError | RuleError | PeriodError | TooLarge {
  claim if succeeds { result.has_shape(@policy.lookbacks.keys(), candidates.size) }

  // Each column has the nets of that rule's statement.
  claim if succeeds {
    every at, rule in candidates {
      @statement(rule, refunds, period) returns statement
        and result.has_column(at, statements.nets(statement))
    }
  }

  claim succeeds
    == (refunding.are_valid(refunds, @outcomes)
      and period.is_valid()
      and every rule in candidates { @statement(rule, refunds, period) returns _ })

  // Each statement checks these too, but there may be no rules.
  refunding.check(refunds, @outcomes)
  period.check()

  columns = candidates.map(rule => statements.nets(@statement(rule, refunds, period)))
  comparison.side_by_side(columns, @policy.lookbacks.keys())
}

pub spec fn History.is_divided_by(self, divided: [Split]) -> Bool {
  divided.size == @outcomes.size and every at, split in divided {
    split.total() == @outcomes[at].value and split.follows(@trails[at])
  }
}

// Takes refunds back from the events that earned their outcomes.
import ./records { Outcome }
import ./splits { Credit, Split }

// Returns some or all of an outcome's value. `outcome` is its index in the caller's list.
pub data Refund { outcome: Int, time: Moment, amount: Int }

// `refund` is the index of the refund that's at fault.
pub data RefundError { refund: Size, reason: RefundFault }

pub type RefundFault =
  | no_outcome
  | amount_not_positive
  | before_outcome
  // With the outcome's earlier refunds, it comes to more than the outcome's value.
  | above_value

RefundError is Shown {
  fn text(self) -> LogLine {
    match @reason {
      :no_outcome => "refund {@refund} names no outcome"
      :amount_not_positive => "the amount of refund {@refund} isn't positive"
      :before_outcome => "refund {@refund} is earlier than its outcome"
      :above_value => "refund {@refund} brings its outcome's refunds above its value"
    }
  }
}

// The refunds' indexes, in the order that they apply.
fn sorted_turns(refunds: [Refund]) -> List<Size> {
  var turns = List.filled_by(refunds.size, index => Size(index))
  turns.sort_by(index => (refunds[index].time, index))
  turns
}

pub fn check(refunds: [Refund], outcomes: [Outcome]) fails RefundError {
  // Counting down from each value can't overflow, as adding up the amounts could.
  var left = outcomes.map(outcome => outcome.value)
  for index in sorted_turns(refunds) {
    refund = refunds[index]
    if fault(refund, outcomes, left) is some(reason) { fail RefundError { refund: index, reason } }
    left[refund.outcome] -= refund.amount
  }
}

// `left` has what the earlier refunds have left of each outcome.
fn fault(refund: Refund, outcomes: [Outcome], left: [Int]) -> RefundFault? {
  outcome = outcomes.get(refund.outcome) else return :no_outcome
  if refund.amount <= 0 { return :amount_not_positive }
  if refund.time < outcome.time { return :before_outcome }
  if refund.amount > left[refund.outcome] { return :above_value }
  none
}

// Returns what each refund takes back. `held` starts as the outcomes' credits.
pub fn take_back(refunds: [Refund], take held: List<Split>) -> List<Split> {
  var taken = List.filled(refunds.size, Split { credits: [], unattributed: 0 })
  for index in sorted_turns(refunds) {
    refund = refunds[index]
    taken[index] = deduct(edit held[refund.outcome], refund.amount)
  }

  taken
}

// Divides what's left in proportion to what each event held, and returns the difference.
fn deduct(edit held: Split, amount: Int) -> Split {
  weights = held.credits.map(credit => credit.amount)
  left = weights.sum() + held.unattributed - amount
  kept = splits.divide(left, held.credits.map(credit => credit.event), weights)
  taken = Split {
    credits: List.filled_by(weights.size, at => Credit {
      event: held.credits[at].event,
      amount: weights[at] - kept.credits[at].amount,
    }),
    unattributed: held.unattributed - kept.unattributed,
  }

  held = kept
  taken
}

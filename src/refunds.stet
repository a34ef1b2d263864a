// Takes refunds back from the events that earned their outcomes.
part proofs/refunds

import ./records { Outcome }
import ./splits { Credit, Split }

// Returns some or all of an outcome's value. `outcome` is its index in the caller's list.
pub data Refund { outcome: Int, time: Moment, amount: Int }

// `refund` is the index of the refund that's at fault.
pub data RefundError { refund: Size, reason: RefundFault }

pub type RefundFault =
  | no_outcome
  | amount_not_positive
  | before_outcome
  // With the outcome's earlier refunds, it comes to more than the outcome's value.
  | above_value

RefundError is Shown {
  fn text(self) -> LogLine {
    match @reason {
      :no_outcome => "refund {@refund} names no outcome"
      :amount_not_positive => "the amount of refund {@refund} isn't positive"
      :before_outcome => "refund {@refund} is earlier than its outcome"
      :above_value => "refund {@refund} brings its outcome's refunds above its value"
    }
  }
}

// Each refund has an outcome, isn't earlier than it, and is for a positive amount. Together, an
// outcome's refunds are within its value.
pub spec fn are_valid(refunds: [Refund], outcomes: [Outcome]) -> Bool {
  every refund in refunds {
    outcomes.get(refund.outcome) is some(outcome)
      and refund.amount > 0
      and refund.time >= outcome.time
      and refunded(refunds, refund.outcome) <= outcome.value
  }
}

spec fn refunded(refunds: [Refund], outcome: Int) -> Int {
  refunds.sum(refund => if refund.outcome == outcome { refund.amount } else { 0 })
}

// Refund `a` is earlier than refund `b`, or at the same time and is listed first.
spec fn applies_before(refunds: [Refund], a: Int, b: Int) -> Bool {
  refunds.get(a) is some(first)
    and refunds.get(b) is some(second)
    and (first.time < second.time or (first.time == second.time and a < b))
}

// The refunds' indexes, in the order that they apply.
fn sorted_turns(refunds: [Refund]) -> List<Size> {
  claim are_turns(result, refunds)

  var turns = List.filled_by(refunds.size, index => Size(index))
  turns.sort_by(index => (refunds[index].time, index))
  turns
}

pub fn check(refunds: [Refund], outcomes: [Outcome]) fails RefundError {
  claim succeeds == are_valid(refunds, outcomes)

  // Counting down from each value can't overflow, as adding up the amounts could.
  var left = outcomes.map(outcome => outcome.value)
  turns = sorted_turns(refunds)
  proof running_totals(turns, refunds)
  for turn, index in turns {
    invariant left.size == outcomes.size and every at, outcome in outcomes {
      left[at] == outcome.value - refunded_by(turns[..turn], refunds, at)
    }

    invariant every done in turns[..turn] {
      outcomes.get(refunds[done].outcome) is some(outcome)
        and refunds[done].amount > 0
        and refunds[done].time >= outcome.time
        and left[refunds[done].outcome] >= 0
    }

    refund = refunds[index]
    if fault(refund, outcomes, left) is some(reason) { fail RefundError { refund: index, reason } }
    left[refund.outcome] -= refund.amount
  }
}

// `left` has what the earlier refunds have left of each outcome.
fn fault(refund: Refund, outcomes: [Outcome], left: [Int]) -> RefundFault? {
  proved require left.size == outcomes.size

  outcome = outcomes.get(refund.outcome) else return :no_outcome
  if refund.amount <= 0 { return :amount_not_positive }
  if refund.time < outcome.time { return :before_outcome }
  if refund.amount > left[refund.outcome] { return :above_value }
  none
}

// Each refund is of a split that has enough for all of its refunds.
pub spec fn are_covered(refunds: [Refund], earned: [Split]) -> Bool {
  every refund in refunds {
    earned.get(refund.outcome) is some(split)
      and split.is_refundable()
      and refund.amount > 0
      and refunded(refunds, refund.outcome) <= split.total() <= Int.max_value()
  }
}

pub spec fn are_taken_from(taken: [Split], refunds: [Refund], earned: [Split]) -> Bool {
  taken.size == refunds.size
    and every index in 0..refunds.size { is_taken_from(index, taken, refunds, earned) }
}

// The refund's parts add up to its amount, and are in proportion to what was held just before it.
// Over all of its outcome's refunds, no part gives back more than it earned.
pub spec fn is_taken_from(index: Int, taken: [Split], refunds: [Refund], earned: [Split]) -> Bool {
  refunds.get(index) is some(refund)
    and taken.get(index) is some(parts)
    and earned.get(refund.outcome) is some(split)
    and parts.total() == refund.amount
    and parts.unattributed == (if split.unattributed == 0 { 0 } else { refund.amount })
    and have_same_events(parts, split)
    and every at in 0..=split.credits.size {
      held = split.part(at) - given_back_before(index, refunds, taken, at)
      whole = split.total() - refunded_before(index, refunds)
      is_share(parts.part(at), refund.amount, held, whole)
        and given_back(refunds, taken, refund.outcome, at) <= split.part(at)
    }
}

// The part is less than one unit from `amount * held / whole`, and between 0 and what's held.
spec fn is_share(part: Int, amount: Int, held: Int, whole: Int) -> Bool {
  0 <= part <= held and -whole < part * whole - amount * held < whole
}

// What the part at position `at` gives back over all of the outcome's refunds.
pub spec fn given_back(refunds: [Refund], taken: [Split], outcome: Int, at: Int) -> Int {
  range_list(0, refunds.size).sum(index => part_of(index, refunds, taken, outcome, at))
}

// What the refunds that apply before this one have returned of its outcome.
spec fn refunded_before(index: Int, refunds: [Refund]) -> Int {
  refund = refunds.get(index) else return 0
  range_list(0, refunds.size).sum(other => {
    if applies_before(refunds, other, index) {
      amount_of(other, refunds, refund.outcome)
    } else {
      0
    }
  })
}

// What the part at position `at` has given back for those earlier refunds.
spec fn given_back_before(index: Int, refunds: [Refund], taken: [Split], at: Int) -> Int {
  refund = refunds.get(index) else return 0
  range_list(0, refunds.size).sum(other => {
    if applies_before(refunds, other, index) {
      part_of(other, refunds, taken, refund.outcome, at)
    } else {
      0
    }
  })
}

// The refund's amount, or 0 if it's of another outcome.
spec fn amount_of(index: Int, refunds: [Refund], outcome: Int) -> Int {
  if refunds.get(index) is some(refund) and refund.outcome == outcome { refund.amount } else { 0 }
}

// What the refund takes from the part at position `at`, or 0 if it's of another outcome.
pub spec fn part_of(index: Int, refunds: [Refund], taken: [Split], outcome: Int, at: Int) -> Int {
  if refunds.get(index) is some(refund)
      and refund.outcome == outcome
      and taken.get(index) is some(split) {
    split.part(at)
  } else {
    0
  }
}

spec fn have_same_events(a: Split, b: Split) -> Bool {
  a.credits.size == b.credits.size
    and every at, credit in a.credits { credit.event == b.credits[at].event }
}

// Returns what each refund takes back. `held` starts as the outcomes' credits.
pub fn take_back(refunds: [Refund], take held: List<Split>) -> List<Split> {
  proved require are_covered(refunds, held)
  claim are_taken_from(result, refunds, old held)

  var taken = List.filled(refunds.size, Split { credits: [], unattributed: 0 })
  turns = sorted_turns(refunds)
  proof running_totals(turns, refunds)
  spec earned = held
  spec var states: List<List<Split>> = [held]
  for turn, index in turns {
    invariant taken.size == refunds.size and states.size == turn + 1
    invariant states[0] == earned and states[turn] == held
    invariant held.size == earned.size and every at, split in held {
      split.total() == earned[at].total() - refunded_by(turns[..turn], refunds, at)
        and split.total() <= earned[at].total()
        and (split.is_refundable() or not earned[at].is_refundable())
    }

    // `states` has what was held before each turn, so that the turns can be added up afterward.
    invariant every done in 0..turn {
      is_step(states[done], refunds[turns[done]], taken[turns[done]], states[done + 1])
    }

    refund = refunds[index]
    taken[index] = deduct(edit held[refund.outcome], refund.amount)
    spec states += [held]
  }

  proof steps_take_back(states, turns, refunds, taken)
  taken
}

// Divides what's left in proportion to what each event held, and returns the difference.
fn deduct(edit held: Split, amount: Int) -> Split {
  proved require held.is_refundable() and 0 < amount <= held.total() <= Int.max_value()
  claim is_deduction(old held, amount, result, held)

  weights = held.credits.map(credit => credit.amount)
  prove weights.sum() == held.credits.sum(credit => credit.amount)
  left = weights.sum() + held.unattributed - amount
  kept = splits.divide(left, held.credits.map(credit => credit.event), weights)
  taken = Split {
    credits: List.filled_by(weights.size, at => Credit {
      event: held.credits[at].event,
      amount: weights[at] - kept.credits[at].amount,
    }),
    unattributed: held.unattributed - kept.unattributed,
  }

  held = kept
  taken
}

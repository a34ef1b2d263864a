// Why taking refunds back one at a time gives each its share of what the earlier ones left.
part of refunds

spec fn are_turns(turns: [Size], refunds: [Refund]) -> Bool {
  is_permutation(turns, range_list(0, refunds.size))
    and turns.size == refunds.size
    and (every index in turns { index < refunds.size })
    and (every index in 0..refunds.size {
      any turn in turns { turn == index }
    })
    and every j in 0..turns.size {
      every i in 0..j { applies_before(refunds, turns[i], turns[j]) }
    }
}

spec fn refunded_by(done: [Size], refunds: [Refund], outcome: Int) -> Int {
  done.sum(index => amount_of(index, refunds, outcome))
}

spec fn given_back_by(
  done: [Size],
  refunds: [Refund],
  taken: [Split],
  outcome: Int,
  at: Int,
) -> Int {
  done.sum(index => part_of(index, refunds, taken, outcome, at))
}

spec fn is_deduction(before: Split, amount: Int, taken: Split, after: Split) -> Bool {
  taken.total() == amount
    and taken.unattributed == (if before.unattributed == 0 { 0 } else { amount })
    and (before.unattributed == 0 or before.unattributed == before.total())
    and after.unattributed == before.unattributed - taken.unattributed
    and amount > 0
    and after.total() >= 0
    and after.total() == before.total() - amount
    and after.is_refundable()
    and have_same_events(taken, before)
    and have_same_events(after, before)
    and every at in 0..=before.credits.size {
      after.part(at) == before.part(at) - taken.part(at)
        and is_share(taken.part(at), amount, before.part(at), before.total())
    }
}

// The refund is deducted from its own outcome, and the others are left alone.
spec fn is_step(before: [Split], refund: Refund, taken: Split, after: [Split]) -> Bool {
  after.size == before.size
    and 0 <= refund.outcome < before.size
    and is_deduction(before[refund.outcome], refund.amount, taken, after[refund.outcome])
    and every at, split in after { at == refund.outcome or split == before[at] }
}

// `states` has what's held of every outcome at the start, and then after each turn.
spec fn are_steps(states: [List<Split>], turns: [Size], refunds: [Refund], taken: [Split]) -> Bool {
  are_turns(turns, refunds)
    and states.size == turns.size + 1
    and taken.size == refunds.size
    and every turn, index in turns {
      is_step(states[turn], refunds[index], taken[index], states[turn + 1])
    }
}

// An outcome's running total ends at all of its refunds, and is never above that on the way.
proof fn running_totals(turns: [Size], refunds: [Refund]) {
  require are_turns(turns, refunds)
  claim every outcome: Int {
    refunded_by(turns, refunds, outcome) == refunded(refunds, outcome)
  }

  claim if every refund in refunds { refund.amount > 0 } {
    every turn, index in turns {
      refunded_by(turns[..turn], refunds, refunds[index].outcome) + refunds[index].amount
        <= refunded(refunds, refunds[index].outcome)
    }
  }

  // The turns are the same refunds in another order.
  prove every outcome: Int {
    refunded_by(turns, refunds, outcome) == refunded(refunds, outcome)
  } by {
    permutation_sum(turns, range_list(0, refunds.size), index => amount_of(index, refunds, outcome))
  }
}

// The refunds that have had their turns are just those that apply before the next.
proof fn done_are_earlier(turns: [Size], refunds: [Refund], turn: Int, figure: fn(Int) -> Int) {
  require are_turns(turns, refunds) and 0 <= turn < turns.size
  claim turns[..turn].sum(index => figure(index)) == range_list(0, refunds.size).sum(index => {
    if applies_before(refunds, index, turns[turn]) { figure(index) } else { 0 }
  })

  // Take the second sum in order of turns. It has all of the earlier figures, and none of the rest.
  permutation_sum(turns, range_list(0, refunds.size), index => {
    if applies_before(refunds, index, turns[turn]) { figure(index) } else { 0 }
  })

  sum_same(
    turns[..turn],
    index => figure(index),
    index => {
      if applies_before(refunds, index, turns[turn]) { figure(index) } else { 0 }
    },
  )
  sum_bounds(turns[turn..], index => {
    if applies_before(refunds, index, turns[turn]) { figure(index) } else { 0 }
  }, 0, 0)
}

// What's held at any turn is what was earned, less what has been given back by then.
proof fn held_at(
  states: [List<Split>],
  turns: [Size],
  refunds: [Refund],
  taken: [Split],
  turn: Int,
  outcome: Int,
) {
  require are_steps(states, turns, refunds, taken)
  require 0 <= turn <= turns.size and 0 <= outcome < states[0].size
  claim states[turn].size == states[0].size
  claim have_same_events(states[turn][outcome], states[0][outcome])
  claim states[turn][outcome].total()
    == states[0][outcome].total() - refunded_by(turns[..turn], refunds, outcome)
  claim every at in 0..=states[0][outcome].credits.size {
    states[turn][outcome].part(at)
      == states[0][outcome].part(at) - given_back_by(turns[..turn], refunds, taken, outcome, at)
  }

  claim if states[turn][outcome].total() > 0 {
    (states[turn][outcome].unattributed == 0) == (states[0][outcome].unattributed == 0)
  }

  claim if any done in 0..turn { refunds[turns[done]].outcome == outcome } {
    states[turn][outcome].is_refundable()
  }

  if turn > 0 { held_at(states, turns, refunds, taken, turn - 1, outcome) }
}

proof fn steps_take_back(states: [List<Split>], turns: [Size], refunds: [Refund], taken: [Split]) {
  require are_steps(states, turns, refunds, taken)
  claim are_taken_from(taken, refunds, states[0])

  prove every turn, index in turns { is_taken_from(index, taken, refunds, states[0]) } by {
    step_takes_back(states, turns, refunds, taken, turn)
  }
}

proof fn step_takes_back(
  states: [List<Split>],
  turns: [Size],
  refunds: [Refund],
  taken: [Split],
  turn: Int,
) {
  require are_steps(states, turns, refunds, taken) and 0 <= turn < turns.size
  claim is_taken_from(turns[turn], taken, refunds, states[0])

  index = turns[turn]
  outcome = refunds[index].outcome
  held_at(states, turns, refunds, taken, turn, outcome)
  held_at(states, turns, refunds, taken, turns.size, outcome)
  done_are_earlier(turns, refunds, turn, other => amount_of(other, refunds, outcome))
  prove every at in 0..=states[0][outcome].credits.size {
    given_back_by(turns[..turn], refunds, taken, outcome, at)
        == given_back_before(index, refunds, taken, at)
      and given_back_by(turns, refunds, taken, outcome, at)
        == given_back(refunds, taken, outcome, at)
  } by {
    done_are_earlier(turns, refunds, turn, other => part_of(other, refunds, taken, outcome, at))
    permutation_sum(
      turns,
      range_list(0, refunds.size),
      other => part_of(other, refunds, taken, outcome, at),
    )
  }
}

// Divides a value into whole-unit credits.

type Units = Decimal(0)

// What an event earned from one outcome, or gave back for one refund. `event` is its index in the
// caller's list.
pub data Credit { event: Size, amount: Int }

// An outcome's value or a refund's amount, with a credit for each event in the outcome's trail, in
// the trail's order.
pub data Split { credits: List<Credit>, unattributed: Int }

pub spec fn Split.total(self) -> Int { @credits.sum(credit => credit.amount) + @unattributed }

// There's a credit for each event in the trail, and for no other.
pub spec fn Split.follows(self, trail: [Size]) -> Bool {
  @credits.size == trail.size and every at, credit in @credits { credit.event == trail[at] }
}

// The credit at a position in the trail, or at the position after its end, the unattributed part.
pub spec fn Split.part(self, at: Int) -> Int {
  if @credits.get(at) is some(credit) { credit.amount } else { @unattributed }
}

// Nothing is negative, and either the events have it all or they have none of it.
pub spec fn Split.is_refundable(self) -> Bool {
  @unattributed >= 0 and every credit in @credits {
    credit.amount >= 0 and (credit.amount == 0 or @unattributed == 0)
  }
}

// Each credit is less than one unit from its exact share. If no event has any weight, then none
// earns anything, and only then is the value unattributed.
pub spec fn Split.is_fair(self, value: Int, weights: [Int]) -> Bool {
  whole = weights.sum()
  if whole == 0 {
    return @unattributed == value and every credit in @credits { credit.amount == 0 }
  }

  @unattributed == 0 and @credits.size == weights.size and every at, credit in @credits {
    -whole < credit.amount * whole - value * weights[at] < whole
  }
}

// Uses the largest remainder method, in which the earlier event wins a tie.
pub fn divide(value: Int, trail: [Size], weights: [Int]) -> Split {
  proved require weights.size == trail.size and every weight in weights { weight >= 0 }
  claim result.total() == value
  claim result.follows(trail)
  claim result.is_fair(value, weights)
  claim if value >= 0 { result.is_refundable() }

  shares = Units.units(value).split_by_weights(weights) else return Split {
    credits: trail.map(event => Credit { event, amount: 0 }),
    unattributed: value,
  }

  var credits = List<Credit>()
  for at, share in shares {
    credits.push(Credit { event: trail[at], amount: share.units })
  }

  Split { credits, unattributed: 0 }
}

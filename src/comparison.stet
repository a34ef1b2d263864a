// Sets several rules' totals side by side.
import ./totals { Totals }

// `by_kind` has the same kinds, in the same order, as each rule's Totals.
pub data Comparison { by_kind: Map<Text, Row>, unattributed: Row }

// A total under each rule, in the order that the rules were given.
pub data Row { amounts: List<Int> }

// How much the choice of rule matters: the highest amount less the lowest. That can be too large
// for an Int if they have opposite signs.
pub fn Row.spread(self) -> u64 {
  if @amounts.min() is some(lowest) and @amounts.max() is some(highest) {
    u64(i128(highest) - lowest)
  } else {
    0
  }
}

// Each column has to have a total for each of the kinds.
pub fn side_by_side(columns: [Totals], kinds: [Text]) -> Comparison {
  var by_kind = Map<Text, Row>()
  for kind in kinds {
    by_kind[kind] = Row { amounts: columns.map(column => column.by_kind[kind]) }
  }

  Comparison { by_kind, unattributed: Row { amounts: columns.map(column => column.unattributed) } }
}

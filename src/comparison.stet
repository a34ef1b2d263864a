// Sets several rules' totals side by side.
import ./totals { Totals, are_distinct }

// `by_kind` has the same kinds, in the same order, as each rule's Totals.
pub data Comparison { by_kind: Map<Text, Row>, unattributed: Row }

// A total, or a period's net, under each rule, in the order that the rules were given.
pub data Row { amounts: List<Int> }

// How much the choice of rule matters: the highest amount less the lowest. That can be too large
// for an Int if they have opposite signs.
pub fn Row.spread(self) -> u64 {
  claim every high in @amounts {
    every low in @amounts { high - low <= result }
  }

  claim result == 0 or any high in @amounts {
    any low in @amounts { high - low == result }
  }

  if @amounts.min() is some(lowest) and @amounts.max() is some(highest) {
    u64(i128(highest) - lowest)
  } else {
    0
  }
}

// There's a row for each of the kinds, in their order, and every row has this many columns.
pub spec fn Comparison.has_shape(self, kinds: [Text], width: Int) -> Bool {
  @by_kind.keys() == kinds
    and @unattributed.amounts.size == width
    and every _, row in @by_kind { row.amounts.size == width }
}

pub spec fn Comparison.has_column(self, at: Int, column: Totals) -> Bool {
  @unattributed.amounts.get(at) == column.unattributed
    and every kind, row in @by_kind { row.amounts.get(at) == column.by_kind.get(kind) }
}

pub fn side_by_side(columns: [Totals], kinds: [Text]) -> Comparison {
  proved require are_distinct(kinds)
  proved require every column in columns { column.by_kind.keys() == kinds }
  claim result.has_shape(kinds, columns.size)
  claim every at, column in columns { result.has_column(at, column) }

  var by_kind = Map<Text, Row>()
  for at, kind in kinds {
    invariant by_kind.keys() == kinds[..at]

    by_kind[kind] = Row { amounts: columns.map(column => column.by_kind[kind]) }
  }

  Comparison { by_kind, unattributed: Row { amounts: columns.map(column => column.unattributed) } }
}

// What each kind of event earned and gave back in a period.
part proofs/statements

import ./records { Event }
import ./splits { Split }
import ./totals {
  TooLarge, Totals, all_fit, are_distinct, are_listed, credited_in, fits, unattributed_in,
}

// A period includes its start and excludes its end. One that's left out is open.
pub data Period { start: Moment? = none, end: Moment? = none }

// The period ends before it starts.
pub data PeriodError {}

PeriodError is Shown {
  fn text(self) -> LogLine { "the period ends before it starts" }
}

// `by_kind` has every kind in the policy's lookbacks, in that order, even if it has only zeros.
pub data Statement { by_kind: Map<Text, StatementRow>, unattributed: StatementRow }

// `net` is what was earned less what was taken back.
pub data StatementRow { earned: Int, taken_back: Int, net: Int }

pub spec fn Period.is_valid(self) -> Bool {
  if @start is some(start) and @end is some(end) { start <= end } else { true }
}

// The splits whose times are in the period.
pub spec fn Period.counted(self, splits: [Split], times: [Moment]) -> [Split] {
  last = splits.last() else return []
  is_counted = times.get(splits.size - 1) is some(time)
    and (if @start is some(start) { start <= time } else { true })
    and (if @end is some(end) { time < end } else { true })
  earlier = @counted(splits[..splits.size - 1], times)
  if is_counted { earlier + [last] } else { earlier }
}

// Every figure is exactly what that row has of the outcomes' splits and of the refunds'.
pub spec fn Statement.sums_up(self, earned: [Split], taken: [Split], events: [Event]) -> Bool {
  @unattributed.shows(unattributed_in(earned), unattributed_in(taken))
    and every kind, row in @by_kind {
      row.shows(credited_in(earned, kind, events), credited_in(taken, kind, events))
    }
}

spec fn StatementRow.shows(self, earned: Int, taken_back: Int) -> Bool {
  @earned == earned and @taken_back == taken_back and @net == earned - taken_back
}

// Each figure of the statement fits in an Int.
pub spec fn figures_fit(earned: [Split], taken: [Split], events: [Event], kinds: [Text]) -> Bool {
  all_fit(earned, events, kinds)
    and all_fit(taken, events, kinds)
    and fits(unattributed_in(earned) - unattributed_in(taken))
    and every kind in kinds {
      fits(credited_in(earned, kind, events) - credited_in(taken, kind, events))
    }
}

pub fn Period.check(self) fails PeriodError {
  claim succeeds == @is_valid()

  if @start is some(start) and @end is some(end) and end < start { fail PeriodError {} }
}

fn Period.has(self, time: Moment) -> Bool {
  if @start is some(start) and time < start { return false }
  if @end is some(end) and time >= end { return false }
  true
}

// Adds up the splits whose times are in the period.
pub fn Period.add_up(
  self,
  splits: [Split],
  times: [Moment],
  events: [Event],
  kinds: [Text],
) -> Totals fails TooLarge {
  proved require times.size == splits.size and are_distinct(kinds)
  proved require every split in splits { are_listed(split.credits, events, kinds) }
  claim if succeeds { result.sums_up(@counted(splits, times), events) }
  claim if succeeds { result.by_kind.keys() == kinds }
  claim succeeds == all_fit(@counted(splits, times), events, kinds)

  var counted = List<Split>()
  for at, split in splits {
    invariant counted == @counted(splits[..at], times)

    if @has(times[at]) { counted.push(split) }
  }

  totals.add_up(counted, events, kinds)
}

pub fn draw_up(earned: Totals, taken_back: Totals, kinds: [Text]) -> Statement fails TooLarge {
  proved require are_distinct(kinds)
  proved require earned.by_kind.keys() == kinds and taken_back.by_kind.keys() == kinds
  claim if succeeds { result.by_kind.keys() == kinds }
  claim if succeeds {
    result.unattributed.shows(earned.unattributed, taken_back.unattributed)
      and every kind, row in result.by_kind {
        row.shows(earned.by_kind[kind], taken_back.by_kind[kind])
      }
  }

  claim succeeds
    == (fits(earned.unattributed - taken_back.unattributed)
      and every kind in kinds { fits(earned.by_kind[kind] - taken_back.by_kind[kind]) })

  var by_kind = Map<Text, StatementRow>()
  for at, kind in kinds {
    invariant by_kind.keys() == kinds[..at]

    by_kind[kind] = StatementRow.of(earned.by_kind[kind], taken_back.by_kind[kind])
  }

  Statement { by_kind, unattributed: StatementRow.of(earned.unattributed, taken_back.unattributed) }
}

fn StatementRow.of(earned: Int, taken_back: Int) -> StatementRow fails TooLarge {
  StatementRow { earned, taken_back, net: earned.checked_sub(taken_back) else fail TooLarge {} }
}

pub fn nets(statement: Statement) -> Totals {
  claim result.by_kind.keys() == statement.by_kind.keys()
  claim result.unattributed == statement.unattributed.net
  claim every kind, row in statement.by_kind { result.by_kind.get(kind) == row.net }

  var by_kind = Map<Text, Int>()
  for kind, row in statement.by_kind { by_kind[kind] = row.net }
  Totals { by_kind, unattributed: statement.unattributed.net }
}

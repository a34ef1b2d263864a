// What each kind of event earned and gave back in a period.
import ./records { Event }
import ./splits { Split }
import ./totals { TooLarge, Totals }

// A period includes its start and excludes its end. One that's left out is open.
pub data Period { start: Moment? = none, end: Moment? = none }

// The period ends before it starts.
pub data PeriodError {}

PeriodError is Shown {
  fn text(self) -> LogLine { "the period ends before it starts" }
}

// `by_kind` has every kind in the policy's lookbacks, in that order, even if it has only zeros.
pub data Statement { by_kind: Map<Text, StatementRow>, unattributed: StatementRow }

// `net` is what was earned less what was taken back.
pub data StatementRow { earned: Int, taken_back: Int, net: Int }

pub fn Period.check(self) fails PeriodError {
  if @start is some(start) and @end is some(end) and end < start { fail PeriodError {} }
}

fn Period.has(self, time: Moment) -> Bool {
  if @start is some(start) and time < start { return false }
  if @end is some(end) and time >= end { return false }
  true
}

// Adds up the splits whose times are in the period.
pub fn Period.add_up(
  self,
  splits: [Split],
  times: [Moment],
  events: [Event],
  kinds: [Text],
) -> Totals fails TooLarge {
  var counted = List<Split>()
  for at, split in splits {
    if @has(times[at]) { counted.push(split) }
  }

  totals.add_up(counted, events, kinds)
}

pub fn draw_up(earned: Totals, taken_back: Totals, kinds: [Text]) -> Statement fails TooLarge {
  var by_kind = Map<Text, StatementRow>()
  for kind in kinds {
    by_kind[kind] = StatementRow.of(earned.by_kind[kind], taken_back.by_kind[kind])
  }

  Statement { by_kind, unattributed: StatementRow.of(earned.unattributed, taken_back.unattributed) }
}

fn StatementRow.of(earned: Int, taken_back: Int) -> StatementRow fails TooLarge {
  StatementRow { earned, taken_back, net: earned.checked_sub(taken_back) else fail TooLarge {} }
}

pub fn nets(statement: Statement) -> Totals {
  var by_kind = Map<Text, Int>()
  for kind, row in statement.by_kind { by_kind[kind] = row.net }
  Totals { by_kind, unattributed: statement.unattributed.net }
}

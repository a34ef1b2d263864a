// Why the statements for two adjoining periods add up to the statement for both.
part of statements

// If a period is cut in two, each of its splits counts in just one of the pieces.
pub proof fn each_counts_once(
  start: Moment?,
  cut: Moment,
  end: Moment?,
  splits: [Split],
  times: [Moment],
  events: [Event],
) {
  spec first = Period { start, end: cut }.counted(splits, times)
  spec second = Period { start: cut, end }.counted(splits, times)
  spec both = Period { start, end }.counted(splits, times)

  require Period { start, end: cut }.is_valid() and Period { start: cut, end }.is_valid()

  claim unattributed_in(first) + unattributed_in(second) == unattributed_in(both)
  claim every kind: Text {
    credited_in(first, kind, events) + credited_in(second, kind, events)
      == credited_in(both, kind, events)
  }

  if splits.size > 0 {
    each_counts_once(start, cut, end, splits[..splits.size - 1], times, events)
  }
}

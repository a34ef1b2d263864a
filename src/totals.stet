// Adds up credits by the kind of event that earned them.
import ./records { Event }
import ./splits { Credit, Split }

// `by_kind` has every kind in the policy's lookbacks, in that order, even if it earned nothing.
pub data Totals { by_kind: Map<Text, Int>, unattributed: Int }

// A figure to be reported doesn't fit in an Int.
pub data TooLarge {}

TooLarge is Shown {
  fn text(self) -> LogLine { "the amounts add up to more than 64 bits can hold" }
}

// Every total is exactly what that kind's events earned, or what was left unattributed.
pub spec fn Totals.sums_up(self, splits: [Split], events: [Event]) -> Bool {
  @unattributed == unattributed_in(splits)
    and every kind, total in @by_kind { total == credited_in(splits, kind, events) }
}

// The former name of `sums_up`. Nothing here uses it, but a caller's claims may.
pub spec fn Totals.sum_up(self, splits: [Split], events: [Event]) -> Bool {
  @sums_up(splits, events)
}

pub spec fn Totals.total(self) -> Int {
  @by_kind.entry_list().sum(entry => entry.value) + @unattributed
}

pub spec fn unattributed_in(splits: [Split]) -> Int { splits.sum(split => split.unattributed) }

pub spec fn credited_in(splits: [Split], kind: Str, events: [Event]) -> Int {
  splits.sum(split => earned(kind, split.credits, events))
}

spec fn earned(kind: Str, credits: [Credit], events: [Event]) -> Int {
  credits.sum(credit => if events.get(credit.event) is some(event) and event.kind == kind {
    credit.amount
  } else {
    0
  })
}

// Each kind's total fits in an Int, and so does the unattributed one.
pub spec fn all_fit(splits: [Split], events: [Event], kinds: [Text]) -> Bool {
  fits(unattributed_in(splits)) and every kind in kinds { fits(credited_in(splits, kind, events)) }
}

pub spec fn fits(total: Int) -> Bool { Int.min_value() <= total <= Int.max_value() }

pub spec fn are_distinct(kinds: [Text]) -> Bool {
  every j in 0..kinds.size {
    every i in 0..j { kinds[i] != kinds[j] }
  }
}

// Every credit is for an event whose kind is one of `kinds`.
pub spec fn are_listed(credits: [Credit], events: [Event], kinds: [Text]) -> Bool {
  every credit in credits {
    events.get(credit.event) is some(event) and any kind in kinds { kind == event.kind }
  }
}

pub fn add_up(splits: [Split], events: [Event], kinds: [Text]) -> Totals fails TooLarge {
  proved require are_distinct(kinds)
  proved require every split in splits { are_listed(split.credits, events, kinds) }
  claim if succeeds { result.sums_up(splits, events) }
  claim if succeeds { result.total() == splits.sum(split => split.total()) }
  claim if succeeds { result.by_kind.keys() == kinds }
  claim succeeds == all_fit(splits, events, kinds)

  // The sums are wide, so that only the final totals have to fit, whatever order they're added in.
  var sums = Map<Text, i128>(), unattributed: i128 = 0
  for at, kind in kinds {
    invariant sums.keys() == kinds[..at]

    sums[kind] = 0
  }

  for at, split in splits {
    invariant sums.keys() == kinds
    invariant unattributed == unattributed_in(splits[..at])
    invariant sums.entry_list().sum(entry => entry.value) + unattributed
      == splits[..at].sum(done => done.total())
    invariant every kind: Text {
      if sums.get(kind) is some(sum) { sum == credited_in(splits[..at], kind, events) }
    }

    unattributed += split.unattributed
    add_credits(edit sums, split.credits, events)
  }

  var by_kind = Map<Text, Int>()
  entries = sums.entry_list()
  prove entries.size == kinds.size and every at, kind in kinds {
    entries[at].key == kind and entries[at].value == credited_in(splits, kind, events)
  }

  for at, entry in entries {
    invariant by_kind.entry_list().sum(done => done.value) == entries[..at].sum(done => done.value)
    invariant by_kind.keys() == kinds[..at]
    invariant every done in entries[..at] { fits(done.value) }
    invariant every later in at..entries.size { not by_kind.has(entries[later].key) }

    by_kind[entry.key] = narrowed(entry.value)
  }

  Totals { by_kind, unattributed: narrowed(unattributed) }
}

fn add_credits(edit sums: Map<Text, i128>, credits: [Credit], events: [Event]) {
  proved require are_listed(credits, events, sums.keys())
  claim sums.keys() == (old sums).keys()
  claim sums.entry_list().sum(entry => entry.value)
    == (old sums).entry_list().sum(entry => entry.value) + credits.sum(credit => credit.amount)
  claim every kind: Text {
    if sums.get(kind) is some(sum) {
      (old sums).get(kind) is some(before) and sum == before + earned(kind, credits, events)
    }
  }

  for credit in credits { sums[events[credit.event].kind] += credit.amount }
}

fn narrowed(sum: i128) -> Int fails TooLarge { Int.of(sum) else fail TooLarge {} }

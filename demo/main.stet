// A charity asks which of its letters and calls deserve the credit for its donations.
import attribution { Comparison, Event, History, Outcome, Policy, Rule }
import time

const day = 24h

fn march(number: Int) -> Moment {
  (time.Date.of(2026, 3, number) else panic("March has that day")).start_of_day()
}

fn print_credits(history: History, rule: Rule) {
  for at, split in history.credit(rule) {
    gift = history.outcomes[at]
    Console.print("{gift.subject} gave {gift.value} cents on {time.date(gift.time)}")
    for credit in split.credits {
      event = history.events[credit.event]
      Console.print("  {credit.amount} to the {event.kind} of {time.date(event.time)}")
    }

    if split.unattributed != 0 { Console.print("  {split.unattributed} unattributed") }
  }
}

fn print_row(title: Str, cells: [Text]) {
  Console.print(title.pad_end(12) + cells.map(cell => cell.pad_start(9)).join(""))
}

fn print_comparison(comparison: Comparison, titles: [Text]) {
  print_row("", titles)
  for kind, row in comparison.by_kind { print_row(kind, row.amounts.map(amount => "{amount}")) }
  print_row("unattributed", comparison.unattributed.amounts.map(amount => "{amount}"))
}

fn main() {
  events: List<Event> = [
    Event { subject: "Ann", kind: "letter", time: march(1) },
    Event { subject: "Ann", kind: "letter", time: march(8) },
    Event { subject: "Ann", kind: "call", time: march(15) },
    Event { subject: "Ann", kind: "letter", time: march(20) },
    Event { subject: "Bob", kind: "call", time: march(2) },
  ]

  gifts: List<Outcome> = [
    Outcome { subject: "Ann", time: march(16), value: 10_000 },
    // Ann's first gift has used up all but her last letter.
    Outcome { subject: "Ann", time: march(22), value: 2_000 },
    // This is too long after Bob's call.
    Outcome { subject: "Bob", time: march(25), value: 500 },
  ]

  policy = Policy {
    lookbacks: Map.of_pairs([("letter", day * 30), ("call", day * 7)]),
    uses_up_events: true,
  }

  history = attribution.link(events, gifts, policy)
  print_credits(history, :recency(day * 7))

  Console.print("")
  our_weights = Rule.by_kind(Map.of_pairs([("letter", 1), ("call", 3)]))
  comparison = history.compare([:first, :last, :even, :recency(day * 7), our_weights])
  print_comparison(comparison, ["first", "last", "even", "recency", "ours"])
}

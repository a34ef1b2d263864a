import attribution { Event, Outcome, Policy, Repeats, link }
import ./charity { call, day, first_moment, gift, last_moment, letter, totals, usual, using_up }

test "a trail has the subject's earlier events, oldest first" {
  events = [call(9), letter(11), letter(5, "Bob"), letter(1)]
  outcomes = [gift(10, subject: "Cy"), gift(10), gift(10, subject: "Bob"), gift(0)]
  expect link(events, outcomes, usual).trails == [[], [3, 0], [2], []]
}

test "subjects are compared exactly as they're spelled" {
  outcomes = [gift(2, 100, "ann"), gift(2, 200, "Ann "), gift(2, 400, "Ann")]
  history = link([letter(1, "Ann")], outcomes, usual)
  expect history.trails == [[], [], [0]]
  expect totals(history) == (400, 0, 300)
}

test "each kind has its own lookback, which includes its last moment" {
  just_late = Outcome { ..gift(7), time: day(7) + 1us }
  outcomes = [gift(7), just_late, gift(30), gift(31)]
  expect link([letter(0), call(0)], outcomes, usual).trails == [[0, 1], [0], [0], []]
}

test "an event at the outcome's own time only counts if the policy says so" {
  events = [call(5), Event { ..call(5), time: day(5) + 1us }]
  expect link(events, [gift(5)], usual).trails == [[]]
  expect link(events, [gift(5)], Policy { ..usual, counts_same_time: true }).trails == [[0]]
}

test "with a lookback of 0, an event only earns at its own time, and if the policy says so" {
  (events, outcomes) = ([letter(1), call(4), call(5)], [gift(5, 100)])
  policy = Policy { lookbacks: Map.of_pairs([("letter", 24h * 30), ("call", 0s)]) }
  expect totals(link(events, outcomes, policy)) == (100, 0, 0)

  history = link(events, outcomes, Policy { ..policy, counts_same_time: true })
  expect history.trails == [[0, 2]]
  expect totals(history) == (50, 50, 0)
}

test "events at the same time stay in the caller's order" {
  expect link([letter(2), call(2), letter(2), call(1)], [gift(3)], usual).trails == [[3, 0, 1, 2]]
}

test "a gift that has only a date credits that day's events once they're rounded down too" {
  policy = Policy { ..usual, counts_same_time: true }
  events = [Event { ..call(5), time: day(5) + 10h }, Event { ..letter(5), time: day(5) + 9h }]
  expect link(events, [gift(5, 1_000)], policy).totals(:even).unattributed == 1_000

  // The letter came first, but now only the list's order counts.
  dated = events.map(event => Event { ..event, time: event.time.round_down(24h) })
  expect link(dated, [gift(5, 1_000)], policy).trails == [[0, 1]]
}

test "either list may be empty" {
  expect link([], [gift(1)], usual).trails == [[]]
  expect link([call(1)], [], usual).trails == []
}

test "a lookback is exact from the first possible moment to the last" {
  span = last_moment - first_moment
  lookbacks: Map<Text, Duration> = Map.of_pairs([("letter", span), ("call", span - 1us)])
  events = [Event { ..letter(0), time: first_moment }, Event { ..call(0), time: first_moment }]
  outcomes = [Outcome { ..gift(0), time: last_moment }]
  expect link(events, outcomes, Policy { lookbacks }).trails == [[0]]
}

test "a missing or negative lookback is refused" {
  expect link([Event { ..call(1), kind: "Call" }], [], usual) fails :no_lookback("Call")
  backward = Policy { lookbacks: Map.of_pairs([("call", -1us)]) }
  expect link([], [], backward) fails :negative_lookback("call")
}

test "outcomes share events, unless the earlier outcome uses them up" {
  events = [letter(1), letter(3), letter(5)]
  outcomes = [gift(7), gift(6), gift(4)]
  expect link(events, outcomes, usual).trails == [[0, 1, 2], [0, 1, 2], [0, 1]]
  expect link(events, outcomes, using_up(usual)).trails == [[], [2], [0, 1]]
}

test "of two outcomes at the same time, the one that's listed first uses the events up" {
  expect link([letter(1)], [gift(2, 5), gift(2, 900)], using_up(usual)).trails == [[0], []]
}

test "an outcome doesn't use up an event that isn't eligible for it" {
  outcomes = [gift(2), gift(3), gift(4, subject: "Bob")]
  expect link([letter(2), letter(1, "Bob")], outcomes, using_up(usual)).trails == [[], [0], [1]]
}

test "an outcome worth 0 or less uses events up, and leaves a real gift unattributed" {
  value = each(0, -50)
  history = link([letter(1)], [gift(4, value), gift(5, 1_000)], using_up(usual))
  expect history.trails == [[0], []]
  expect totals(history) == (value, 0, 1_000)
}

fn collapsed(events: [Event], repeats: Repeats) -> List<Size> {
  link(events, [gift(10)], Policy { ..usual, repeats }).trails[0]
}

test "repeats collapse to the first or last of a run or a kind" {
  events = [letter(3), letter(4), call(5), call(6), letter(7)]
  expect collapsed(events, :keep_all) == [0, 1, 2, 3, 4]
  expect collapsed(events, :first_of_run) == [0, 2, 4]
  expect collapsed(events, :last_of_run) == [1, 3, 4]
  expect collapsed(events, :first_of_kind) == [0, 2]
  expect collapsed(events, :last_of_kind) == [3, 4]
}

test "an event beyond its lookback neither breaks a run nor hides its repeat" {
  expect collapsed([letter(0), call(1), letter(2)], :first_of_run) == [0]
  expect collapsed([call(1), call(9)], each(Repeats.all)) == [1]
}

test "a collapsed repeat is used up too" {
  policy = Policy { ..using_up(usual), repeats: :first_of_kind }
  expect link([letter(1), letter(2)], [gift(3), gift(4)], policy).trails == [[0], []]
}

test "when the first of some repeats expires, the oldest that's left takes its place" {
  policy = Policy { ..usual, repeats: each(Repeats.first_of_run, Repeats.first_of_kind) }
  events = [call(1), call(2), call(3), letter(4), call(30), call(3, "Bob")]
  outcomes = [gift(5), gift(10), gift(11), gift(31)]
  expect link(events, outcomes, policy).trails == [[0, 3], [2, 3], [3], [3, 4]]
}

test "two runs join when the events between them expire" {
  events = [letter(1), letter(2), call(3), letter(4), letter(5)]
  outcomes = [gift(6), gift(11), gift(33), gift(35)]
  expect link(events, outcomes, Policy { ..usual, repeats: :first_of_run }).trails
    == [[0, 2, 3], [0], [3], [4]]
  expect link(events, outcomes, Policy { ..usual, repeats: :last_of_run }).trails
    == [[1, 2, 4], [4], [4], [4]]
}

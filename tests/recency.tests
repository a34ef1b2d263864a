// Recency's weights are calculated in floating point. These tests measure what that costs.
import attribution { Event, Outcome, Policy, link }
import random
import ./charity { day, first_moment, last_moment }
import ./exact

fn amounts(times: [Moment], value: Int, half_life: Duration) -> List<Int> {
  events = times.map(time => Event { subject: "Ann", kind: "letter", time })
  policy = Policy {
    lookbacks: Map.of_pairs([("letter", last_moment - first_moment)]),
    counts_same_time: true,
  }

  history = link(events, [Outcome { subject: "Ann", time: last_moment, value }], policy)
  history.credit(:recency(half_life))[0].credits.map(credit => credit.amount)
}

// Tries the largest values that have to be within a unit, and the largest of all.
fn expect_accuracy(times: [Moment], half_life: Duration) {
  limit = 1_000_000_000_000_000 / (times.size * times.size)
  for value in [limit, -limit, Int.max_value(), Int.min_value()] {
    exact.expect_recency(amounts(times, value, half_life), value, times, half_life)
  }
}

test "the model finds a share of 10^18 to the unit, where recency is a few units off" {
  (times, value, week) = ([day(1), day(2)], 1_000_000_000_000_000_000, 24h * 7)
  older = 475_264_951_182_597_626
  errors = exact.errors([older, value - older], value, exact.recency_weights(times, week))
  expect errors.all(error => error.abs() <= 0.5)
  exact.expect_recency(amounts(times, value, week), value, times, week)
}

type Scale = Int where 0 <= it <= 60
type TrailSize = Int where 2 <= it <= 12

test "recency is as accurate as promised, at any scale of time" (
  seed: u32,
  scale: Scale,
  size: TrailSize,
) {
  // Generated numbers tend to be round, and floating point is exact on those.
  var rng = random.new(seed)
  half_life = 1us * (1 + rng.below(1 << scale))
  span = half_life * each(1, 8, 80)
  times = List.filled_by(size, _ => first_moment + 1us * rng.below(span.micros() + 1))
  expect_accuracy(times.sorted(), half_life)
}

test "recency is as accurate as promised on a long trail" {
  expect_accuracy(List.filled_by(1_000, at => day(0) + 1h * at), each(7h, 24h * 7, 24h * 3_000))
}

test "recency is as accurate as promised when many weights are near 0" {
  half_lives = each(40, 50, 61, 62, 63)
  expect_accuracy(List.filled(100, day(0)) + [day(half_lives) + 1m], 24h)
}

test "recency is as accurate as promised from the first possible moment to the last" {
  times = [first_moment, first_moment + 1us, day(0), last_moment - 1us, last_moment]
  expect_accuracy(
    times,
    each(1us, 3us, (last_moment - first_moment) / 3, last_moment - first_moment),
  )
}

// Shares worked out in integers of any size, so that the tests don't round as the package does.
import big { Integer, Nat }

// A fraction has this many binary places, which is far more than a 64-bit value can show.
const places = 128
const one = Nat.from_u64(1).shl(places)

// The square root of a half, the square root of that, and so on.
const roots = repeated_roots()

fn repeated_roots() -> List<Nat> {
  var found = List<Nat>(), root = one.shr(1)
  for _ in 0..places {
    root = root.shl(places).sqrt()
    found.push(root)
  }

  found
}

// A half to the power of `age / half_life`, with a root for each binary digit of that fraction.
fn decay(age: Int, half_life: Int) -> Integer {
  var weight = one, rest = age % half_life
  for root in roots {
    if rest * 2 >= half_life { weight = weight.mul(root).shr(places) }
    rest = rest * 2 % half_life
  }

  weight.shr(min(age / half_life, places + 1)).to_integer()
}

pub fn recency_weights(times: [Moment], half_life: Duration) -> List<Integer> {
  newest = times.max() else return []
  times.map(time => decay((newest - time).micros(), half_life.micros()))
}

fn sum(weights: [Integer]) -> Integer {
  var whole = Integer.from_int(0)
  for weight in weights { whole = whole.add(weight) }
  whole
}

// Rounds each share toward 0, and gives the spare units to the largest remainders, the earlier
// event winning a tie. Nothing is earned if every weight is 0.
pub fn divide(value: Int, weights: [Integer]) -> List<Int> {
  whole = sum(weights)
  if whole.is_zero() { return weights.map(_ => 0) }

  parts = weights.map(weight => {
    weight.mul_int(value).div_rem_truncated(whole) else panic("the whole isn't 0")
  })

  shares = parts.map(part => part.quotient.to_int() else panic("a share is within the value"))
  spare = (value - shares.sum()).abs()
  List.filled_by(parts.size, at => {
    var ahead = 0
    for other, rival in parts {
      order = rival.remainder.abs().compare(parts[at].remainder.abs())
      if order > 0 or (order == 0 and other < at) { ahead += 1 }
    }

    if ahead < spare { shares[at] + value.sign() } else { shares[at] }
  })
}

// How many units each amount is above its exact share. Some weight has to be positive.
pub fn errors(amounts: [Int], value: Int, weights: [Integer]) -> List<F64> {
  whole = sum(weights)
  List.filled_by(weights.size, at => {
    error = whole.mul_int(amounts[at]).sub(weights[at].mul_int(value))
    error.divide_to_float(whole) else panic("some weight is positive")
  })
}

// Checks recency's credits as far as NOTES.md promises. The times are from oldest to newest.
pub fn expect_recency(amounts: [Int], value: Int, times: [Moment], half_life: Duration) {
  expect amounts.size == times.size
  if times.is_empty() { return }

  // This is how far floating point may move a share before it's rounded.
  drift = F64(value).abs() * F64(times.size) / 1e15
  is_within_limit = F64(value).abs() * F64(times.size * times.size) <= 1e15

  found = errors(amounts, value, recency_weights(times, half_life)).sorted()
  expect amounts.sum() == value
  for error in found {
    expect error.abs() < if is_within_limit { 1.0 } else { 1.0 + drift }
  }

  // A spare unit that went to a smaller remainder would put two errors more than a unit apart.
  expect found[found.size - 1] - found[0] <= 1.0 + 2.0 * drift

  // Events at the same time tie exactly, and then the earlier one wins.
  for at in 1..times.size {
    if times[at - 1] == times[at] { expect (amounts[at - 1] - amounts[at]) * value.sign() >= 0 }
  }
}

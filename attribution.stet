// Links each outcome to the eligible events that preceded it, and divides its value among them.
//
// Results name events and outcomes by their indexes in the lists that were passed to `link`.

pub module

import ./src/policy as policies
import ./src/records
import ./src/repeats
import ./src/sweep

pub type Event = records.Event
pub type Outcome = records.Outcome
pub type Policy = policies.Policy
pub type PolicyError = policies.PolicyError
pub type Repeats = repeats.Repeats

// Events and outcomes that have been linked.
pub type History {
  pub readonly events: List<Event>,
  pub readonly outcomes: List<Outcome>,
  pub readonly policy: Policy,
  // For each outcome, the indexes of the events that share its value, from oldest to newest.
  pub readonly trails: List<List<Size>>,
}

// Finds each outcome's trail. The lists can be in any order, which only matters among equal times.
pub fn link(take events: List<Event>, take outcomes: List<Outcome>, take policy: Policy) -> History
    fails PolicyError {
  claim succeeds == (old policy).covers(old events)

  policy.check(events)
  trails = sweep.find_trails(events, outcomes, policy)
  History { events, outcomes, policy, trails }
}

// The spec's promises, stated of the credits that a caller gets. They use none of the package's own
// definitions, so that a mistake in one of those can't hide here too.
import ./attribution { History, Rule }

pub proof fn credits_add_up_to_the_value(history: History, rule: Rule) {
  claim if history.credit(rule) returns splits {
    splits.size == history.outcomes.size and every at, outcome in history.outcomes {
      splits[at].credits.sum(credit => credit.amount) + splits[at].unattributed == outcome.value
    }
  }
}

// No event earns credit for another subject's outcome, an earlier one or one beyond its lookback.
pub proof fn only_eligible_events_earn(history: History, rule: Rule, at: Size) {
  require at < history.outcomes.size

  claim if history.credit(rule) returns splits {
    every credit in splits[at].credits {
      (event, outcome) = (history.events[credit.event], history.outcomes[at])
      event.subject == outcome.subject
        and event.time <= outcome.time
        and (event.time < outcome.time or history.policy.counts_same_time)
        and outcome.time - event.time <= history.policy.lookbacks[event.kind]
    }
  }
}

// If events are used up, no two outcomes credit the same one.
pub proof fn a_used_event_earns_nothing_further(history: History, rule: Rule, a: Size, b: Size) {
  require history.policy.uses_up_events and a < b < history.outcomes.size

  claim if history.credit(rule) returns splits {
    every credit in splits[a].credits {
      every other in splits[b].credits { credit.event != other.event }
    }
  }
}

// Credits are listed from the oldest event to the newest, and ties are in the caller's order.
pub proof fn credits_are_oldest_first(history: History, rule: Rule, at: Size, a: Size, b: Size) {
  require at < history.outcomes.size

  claim if history.credit(rule) returns splits and a < b < splits[at].credits.size {
    (older, newer) = (splits[at].credits[a].event, splits[at].credits[b].event)
    history.events[older].time < history.events[newer].time
      or (history.events[older].time == history.events[newer].time and older < newer)
  }
}

pub proof fn no_event_takes_two_shares(history: History, rule: Rule, at: Size, a: Size, b: Size) {
  require at < history.outcomes.size

  claim if history.credit(rule) returns splits and a < b < splits[at].credits.size {
    splits[at].credits[a].event != splits[at].credits[b].event
  }
}

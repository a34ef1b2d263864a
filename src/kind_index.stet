// Finds a subject's oldest event of some kind since a given time, by a binary search.
import ./records { Event, is_older }

// The events' indexes, in order of subject, then kind, and then time.
pub fn sorted(events: [Event]) -> List<Size> {
  claim is_sorted(result, events)

  var indexes = List.filled_by(events.size, index => Size(index))
  indexes.sort_by(index => {
    (events[index].subject[..], events[index].kind[..], events[index].time, index)
  })

  indexes
}

// Of the events that have the subject and kind of `like`, the oldest that isn't before `since`.
pub fn oldest_since(indexes: [Size], events: [Event], like: Event, since: Moment) -> Size? {
  proved require is_sorted(indexes, events)
  claim if result is some(found) {
    events.get(found) is some(event) and is_like(event, like) and event.time >= since
  }

  claim every index, event in events {
    if is_like(event, like) and event.time >= since {
      result is some(found) and not is_older(events, index, found)
    }
  }

  place = indexes.partition_point(index => comes_before(events[index], like, since))
  found = try indexes.get(place)
  if events[found].subject != like.subject or events[found].kind != like.kind { return none }
  found
}

fn comes_before(event: Event, like: Event, since: Moment) -> Bool {
  if event.subject != like.subject { return event.subject < like.subject }
  if event.kind != like.kind { return event.kind < like.kind }
  event.time < since
}

pub spec fn is_like(event: Event, like: Event) -> Bool {
  event.subject == like.subject and event.kind == like.kind
}

pub spec fn is_sorted(indexes: [Size], events: [Event]) -> Bool {
  (every index in indexes { index < events.size })
    and (every index in 0..events.size {
      any listed in indexes { listed == index }
    })
    and every j in 0..indexes.size {
      every i in 0..j { is_listed_before(events, indexes[i], indexes[j]) }
    }
}

spec fn is_listed_before(events: [Event], a: Int, b: Int) -> Bool {
  events.get(a) is some(first)
    and events.get(b) is some(second)
    and (first.subject < second.subject
      or (first.subject == second.subject and first.kind < second.kind)
      or (is_like(first, second) and is_older(events, a, b)))
}

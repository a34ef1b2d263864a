// Collapses the events in a trail that have the same kind.
import ./records { Event, are_same_kind, is_older, is_oldest_first }

// Which of a trail's repeats to keep. A run is events of one kind with no other kind between them.
pub type Repeats = keep_all | first_of_run | last_of_run | first_of_kind | last_of_kind

internal fn Repeats.keeps_first(self) -> Bool { self is :first_of_run | :first_of_kind }

pub fn collapse(trail: [Size], events: [Event], repeats: Repeats) -> List<Size> {
  proved require every index in trail { index < events.size }
  claim every index in result { trail.has(index) }
  claim if repeats is :keep_all { result == trail }
  claim if is_oldest_first(trail, events) {
    is_oldest_first(result, events) and drops_just_repeats(result, trail, events, repeats)
  }

  match repeats {
    :keep_all => trail
    :first_of_run => first_of_each_run(trail, events)
    :last_of_run => first_of_each_run(trail.reversed(), events).reversed()
    :first_of_kind => first_of_each_kind(trail, events)
    :last_of_kind => first_of_each_kind(trail.reversed(), events).reversed()
  }
}

fn first_of_each_run(trail: [Size], events: [Event]) -> List<Size> {
  proved require every index in trail { index < events.size }
  claim every index in result { trail.has(index) }
  claim keeps_order(result, trail, events)
  claim if has_no_event_twice(trail) { drops_just_repeats(result, trail, events, :first_of_run) }

  var kept = List<Size>()
  for at, index in trail {
    if at == 0 or events[index].kind != events[trail[at - 1]].kind { kept.push(index) }
  }

  kept
}

fn first_of_each_kind(trail: [Size], events: [Event]) -> List<Size> {
  proved require every index in trail { index < events.size }
  claim every index in result { trail.has(index) }
  claim keeps_order(result, trail, events)
  claim if has_no_event_twice(trail) { drops_just_repeats(result, trail, events, :first_of_kind) }

  var kept = List<Size>(), seen = Set<Text>()
  for at, index in trail {
    invariant every kind: Text {
      seen.has(kind) == any done in 0..at { events[trail[done]].kind == kind }
    }

    invariant if has_no_event_twice(trail) {
      every place, listed in trail {
        kept.has(listed) == (place < at and not is_repeat_at(place, trail, events, :first_of_kind))
      }
    }

    if seen.has(events[index].kind) { continue }
    seen.add(events[index].kind)
    kept.push(index)
  }

  kept
}

pub spec fn drops_just_repeats(
  kept: [Size],
  trail: [Size],
  events: [Event],
  repeats: Repeats,
) -> Bool {
  every at, index in trail { kept.has(index) != is_repeat_at(at, trail, events, repeats) }
}

pub spec fn is_repeat_at(at: Int, trail: [Size], events: [Event], repeats: Repeats) -> Bool {
  index = trail.get(at) else return false
  any place, other in trail {
    are_same_kind(events, index, other) and match repeats {
      :keep_all => false
      :first_of_run => place == at - 1
      :last_of_run => place == at + 1
      :first_of_kind => place < at
      :last_of_kind => place > at
    }
  }
}

spec fn has_no_event_twice(trail: [Size]) -> Bool {
  every j in 0..trail.size {
    every i in 0..j { trail[i] != trail[j] }
  }
}

// A trail is turned around to keep the last of its repeats, so either direction has to be kept.
spec fn keeps_order(kept: [Size], trail: [Size], events: [Event]) -> Bool {
  (if is_oldest_first(trail, events) { is_oldest_first(kept, events) })
    and if is_newest_first(trail, events) { is_newest_first(kept, events) }
}

spec fn is_newest_first(trail: [Size], events: [Event]) -> Bool {
  every j in 0..trail.size {
    every i in 0..j { is_older(events, trail[j], trail[i]) }
  }
}

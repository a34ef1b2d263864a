// Collapses the events in a trail that have the same kind.
import ./records { Event }

// Which of a trail's repeats to keep. A run is events of one kind with no other kind between them.
pub type Repeats = keep_all | first_of_run | last_of_run | first_of_kind | last_of_kind

pub fn collapse(trail: [Size], events: [Event], repeats: Repeats) -> List<Size> {
  claim every index in result { trail.has(index) }
  claim keeps_every_kind(result, trail, events)
  claim if repeats is :keep_all { result == trail }

  match repeats {
    :keep_all => trail
    :first_of_run => first_of_each_run(trail, events)
    :last_of_run => first_of_each_run(trail.reversed(), events).reversed()
    :first_of_kind => first_of_each_kind(trail, events)
    :last_of_kind => first_of_each_kind(trail.reversed(), events).reversed()
  }
}

fn first_of_each_run(trail: [Size], events: [Event]) -> List<Size> {
  claim every index in result { trail.has(index) }
  claim keeps_every_kind(result, trail, events)

  var kept = List<Size>()
  for at, index in trail {
    if at == 0 or events[index].kind != events[trail[at - 1]].kind { kept.push(index) }
  }

  kept
}

fn first_of_each_kind(trail: [Size], events: [Event]) -> List<Size> {
  claim every index in result { trail.has(index) }
  claim keeps_every_kind(result, trail, events)

  var kept = List<Size>(), seen = Set<Text>()
  for index in trail {
    if seen.has(events[index].kind) { continue }
    seen.add(events[index].kind)
    kept.push(index)
  }

  kept
}

pub spec fn keeps_every_kind(kept: [Size], trail: [Size], events: [Event]) -> Bool {
  every index in trail {
    if events.get(index) is some(event) { has_kind(kept, event.kind, events) }
  }
}

pub spec fn has_kind(trail: [Size], kind: Str, events: [Event]) -> Bool {
  any index in trail { events.get(index) is some(event) and event.kind == kind }
}

// The time that a call takes has to go by the size of its input and of the trails. These tests take
// seconds if it does, and run far past Stet's time limit if it goes by events times outcomes.
import attribution { Event, Outcome, Policy, link }
import ./charity { day, gift, letter, usual }

const count = 100_000

fn second(number: Int) -> Moment { day(0) + 1s * number }

// One just after each event.
fn gifts() -> List<Outcome> {
  List.filled_by(count, n => Outcome { ..gift(0), time: second(n + 1) })
}

test "a busy subject's repeats aren't gone over again for every outcome" {
  events = List.filled_by(count, n => Event { ..letter(0), time: second(n) })
  trails = link(events, gifts(), Policy { ..usual, repeats: :last_of_kind }).trails
  for n, trail in trails { expect trail == [n] }
}

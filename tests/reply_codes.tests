import attribution { AnswerError, Event, Policy, link }
import ./charity { call, gift, letter, monthly, reply }

fn mailing() -> List<Event> { [letter(1), letter(8), call(15)] }

test "an index that isn't in the list of events is refused" {
  to = each(3, -1, Int.max_value(), Int.min_value())
  expect link(mailing(), [gift(16), reply(16, to)], monthly) fails AnswerError { outcome: 1 }
  expect link([], [reply(16, 0)], monthly) fails AnswerError { outcome: 0 }
}

test "the refusal gives the first outcome that's listed with a bad index" {
  outcomes = [reply(20, 2), reply(19, 0), reply(18, 3), reply(17, 4)]
  expect link(mailing(), outcomes, monthly) fails AnswerError { outcome: 2 }
}

test "a bad policy is refused before a bad index" {
  expect link([call(1)], [reply(2, 1)], Policy { lookbacks: Map() }) fails :no_lookback("call")
}

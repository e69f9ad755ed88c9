import ./samples { needing }

fn answers(replies: [Reply]) -> List<Answer> { replies.map(reply => reply.answer) }

test "a reply that depends on nothing goes at once" {
  var outbox = Outbox.new()
  expect outbox.post(0, :committed(none), Needs.nothing(), Horizon.new())?.answer
    == :committed(none)
}

test "a reply waits for every log that it needs, in either order" {
  var outbox = Outbox.new(), horizon = Horizon.new()
  expect outbox.post(0, :committed(2), needing([(0, 1), (1, 2)]), horizon) is none

  first = each(0, 1)
  horizon.advance(first, first + 1)
  expect outbox.after_flush([first + 1], horizon).is_empty()
  horizon.advance(1 - first, 2 - first)
  expect answers(outbox.after_flush([2 - first], horizon)) == [:committed(2)]
  expect outbox.held.is_empty() and outbox.waiting_for.is_empty()
}

test "a session's replies stay in order" {
  var outbox = Outbox.new(), horizon = Horizon.new()
  expect outbox.post(0, :committed(1), needing([(0, 1)]), horizon) is none
  expect outbox.post(0, :value("y", none), Needs.nothing(), horizon) is none

  horizon.advance(0, 1)
  expect answers(outbox.after_flush([1], horizon)) == [:committed(1), :value("y", none)]
}

test "a failure takes back only the replies that depended on it" {
  var outbox = Outbox.new(), horizon = Horizon.new()
  expect outbox.post(0, :value("x", "secret"), needing([(0, 1)]), horizon) is none
  expect outbox.post(0, :committed(none), needing([(0, 1)]), horizon) is none
  expect outbox.post(1, :committed(2), needing([(1, 2)]), horizon) is none

  horizon.fail_log(0)
  expect answers(outbox.after_failure(horizon))
    == [:withheld(:key("x")), :aborted(:lost(Dependency { log: 0, commit: 1 }))]

  horizon.advance(1, 2)
  expect answers(outbox.after_flush([2], horizon)) == [:committed(2)]
}

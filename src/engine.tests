import ./durability { Dependency }

fn Engine.replies(edit self) -> List<(Text, Answer)> {
  var replies = List<(Text, Answer)>()
  for event in @take_events() {
    if event is :reply(session, reply) { replies.push((session, reply.answer)) }
  }

  replies
}

fn Engine.write(edit self, session: Str, key: Str, operation: Operation, log: LogNumber?) {
  @submit(session, :access(key, operation))
  @submit(session, :commit(log))
}

test "a waiter gets the lock when the commit is queued, and its reply when that's durable" {
  var engine = Engine.new(Rows(), 2)
  engine.submit("ann", :access("x", :put("5")))
  engine.write("bob", "x", :add(1), 1)
  expect engine.last_commit == 0
  engine.submit("ann", :commit(0))
  expect engine.last_commit == 2

  engine.mark_flushed(1, 1)
  expect engine.replies() == []
  engine.mark_flushed(0, 1)
  expect engine.replies()
    == [("ann", :committed(1)), ("bob", :value("x", "6")), ("bob", :committed(2))]
}

test "a read-only session waits for a flush, even to hear that a key is gone" {
  var engine = Engine.new(Map.of_pairs([("x", "1"), ("y", "2")]), 1)
  engine.write("ann", "x", :delete, none)
  engine.submit("bob", :access("y", :get))
  engine.submit("bob", :access("x", :get))
  engine.submit("bob", :commit(none))
  expect engine.replies() == [("bob", :value("y", "2"))]

  engine.mark_flushed(0, 1)
  expect engine.replies()
    == [("ann", :committed(1)), ("bob", :value("x", none)), ("bob", :committed(none))]
}

test "an abort that reveals a value is held, and the rest of its transaction is skipped" {
  var engine = Engine.new(Rows(), 1)
  engine.write("ann", "x", :put("five"), none)
  engine.submit("bob", :access("x", :add(1)))
  engine.write("bob", "y", :put("1"), none)
  expect engine.replies() == []

  engine.mark_flushed(0, 1)
  expect engine.replies() == [("ann", :committed(1)), ("bob", :aborted(:not_a_number("x")))]
  expect engine.last_commit == 1
}

test "the session that closes a deadlock is aborted, and the other goes on" {
  var engine = Engine.new(Rows(), 1)
  engine.submit("ann", :access("x", :put("ann")))
  engine.submit("bob", :access("y", :put("bob")))
  engine.write("ann", "y", :put("ann"), none)
  engine.write("bob", "x", :put("bob"), none)
  engine.mark_flushed(0, 1)

  expect engine.replies() == [("bob", :aborted(:deadlock)), ("ann", :committed(1))]
  expect engine.durable_rows() == Map.of_pairs([("x", "ann"), ("y", "ann")])
}

test "commits that name no log are spread over the logs" {
  var engine = Engine.new(Rows(), 2)
  for _ in 0..3 { engine.write("ann", "x", :add(1), none) }
  expect engine.queues.map(queue => queue.map(commit => commit.number)) == [[1, 3], [2]]
}

const first_is_lost: Answer = :aborted(:lost(Dependency { log: 0, commit: 1 }))

test "a failed log aborts its commits and all that follow from them, and nothing else" {
  var engine = Engine.new(Rows(), 2)
  engine.write("ann", "x", :put("1"), 0)
  engine.submit("bob", :access("x", :delete))
  engine.write("bob", "y", :put("2"), 1)
  engine.write("cat", "y", :put("3"), 1)
  engine.write("dan", "z", :put("4"), 1)
  engine.mark_flushed(1, 2)
  engine.mark_failed(0)
  expect engine.replies()
    == [("ann", first_is_lost), ("bob", first_is_lost), ("cat", first_is_lost)]

  engine.write("eve", "y", :add(5), none)
  expect engine.replies() == [("eve", :value("y", "5"))]  // The lost writes of y are undone.
  engine.mark_flushed(1, 2)
  expect engine.replies() == [("dan", :committed(4)), ("eve", :committed(5))]
  expect engine.durable_rows() == Map.of_pairs([("y", "5"), ("z", "4")])
}

test "a cascade reaches open transactions, whether they hold a lock or wait for one" {
  var engine = Engine.new(Map.of_pairs([("x", "0")]), 2)
  engine.write("ann", "x", :put("1"), 0)
  engine.submit("dan", :access("y", :put("2")))
  engine.submit("bob", :access("x", :get))
  engine.write("bob", "y", :put("3"), 1)
  engine.write("cat", "x", :add(10), 1)
  engine.mark_failed(0)

  expect engine.replies() == [
    ("ann", first_is_lost),
    ("bob", :withheld(:key("x"))),
    ("bob", first_is_lost),
    ("cat", :value("x", "10")),
  ]
}

test "a commit needs a working log" {
  var engine = Engine.new(Rows(), 1)
  engine.mark_failed(0)
  engine.write("ann", "x", :put("1"), 0)
  engine.write("ann", "x", :put("1"), none)
  engine.write("ann", "x", :get, none)

  expect engine.replies().map(reply => reply.1)
    == [:aborted(:log_failed(0)), :aborted(:no_working_log), :value("x", none), :committed(none)]
}

test "a waiting session that's aborted by a cascade goes straight on to its next transaction" {
  var engine = Engine.new(Rows(), 2)
  engine.write("ann", "x", :put("1"), 0)
  engine.submit("cat", :access("y", :put("2")))
  engine.submit("bob", :access("x", :delete))
  engine.write("bob", "y", :put("3"), 1)
  engine.submit("bob", :access("x", :get))
  engine.mark_failed(0)

  expect engine.replies()
    == [("ann", first_is_lost), ("bob", first_is_lost), ("bob", :value("x", none))]
}

test "a lost reply that's held behind an earlier one is still lost after a repair" {
  var engine = Engine.new(Rows(), 2)
  engine.write("ann", "x", :put("1"), 0)
  engine.write("bob", "y", :put("2"), 1)
  engine.write("bob", "x", :add(1), 1)
  engine.mark_failed(0)
  engine.mark_repaired(0)
  engine.write("cat", "z", :put("3"), 0)
  engine.mark_flushed(0, 1)
  expect engine.replies() == [("ann", first_is_lost), ("cat", :committed(4))]

  engine.mark_flushed(1, 2)
  expect engine.replies()
    == [("bob", :committed(2)), ("bob", :withheld(:key("x"))), ("bob", first_is_lost)]
  expect engine.durable_rows() == Map.of_pairs([("y", "2"), ("z", "3")])
}

test "transactions that are open or waiting across a repair can commit to that log" {
  var engine = Engine.new(Rows(), 1)
  engine.submit("ann", :access("x", :put("1")))
  engine.write("bob", "x", :add(1), none)
  engine.mark_failed(0)
  engine.mark_repaired(0)
  expect engine.replies() == []

  engine.submit("ann", :commit(0))
  engine.mark_flushed(0, 2)
  expect engine.replies()
    == [("ann", :committed(1)), ("bob", :value("x", "2")), ("bob", :committed(2))]
}

const all_keys = KeyRange.between("a", "z")

fn found(keys: [Str]) -> Answer { :rows(all_keys, keys.map(key => Row { key, value: "1" })) }

test "a row that a transaction deleted and scanned past is found again if it doesn't commit" {
  var engine = Engine.new(Map.of_pairs([("b", "1"), ("c", "1")]), 2)
  engine.mark_failed(1)
  engine.submit("ann", :access("b", :delete))
  engine.submit("ann", :scan(all_keys, none))
  expect engine.replies() == [("ann", found(["c"]))]

  engine.submit("ann", each(Request.abort, Request.commit(0), Request.commit(1)))
  engine.mark_failed(0)
  engine.submit("bob", :scan(all_keys, none))
  expect engine.replies().last() == ("bob", found(["b", "c"]))
}

test "each scan that passes a deletion is held until that's durable" {
  var engine = Engine.new(Map.of_pairs([("b", "1"), ("c", "1")]), 1)
  engine.write("ann", "b", :delete, 0)
  for name in ["bob", "cat"] { engine.submit(name, :scan(all_keys, 1)) }
  expect engine.replies() == []

  engine.mark_flushed(0, 1)
  expect engine.replies() == [("ann", :committed(1)), ("bob", found(["c"])), ("cat", found(["c"]))]
}

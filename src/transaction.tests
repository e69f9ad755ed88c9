import ./samples { needing }

fn stored(value: Str) -> Version { Version { value, needs: needing([(1, 7)]) } }

test "a transaction sees its own writes, and commits the last one for each key" {
  var transaction = Transaction.new()
  expect transaction.run("x", :add(2), stored("5")) == "7"
  expect transaction.run("x", :get, stored("5")) == "7"
  expect transaction.run("x", :delete, stored("5")) is none
  expect transaction.run("x", :get, stored("5")) is none
  expect transaction.run("y", :add(-3), none) == "-3"

  expect transaction.to_commit("ann", 0, 8).writes
    == [Write { key: "x", value: none }, Write { key: "y", value: "-3" }]
}

test "a blind overwrite is a dependency" {
  var transaction = Transaction.new()
  _ = transaction.run("x", :put("new"), stored("5"))
  expect transaction.needs.newest_in(1) == 7
}

test "add refuses a word, and a sum that's out of range" {
  var transaction = Transaction.new()
  expect transaction.run("x", :add(1), stored("five")) fails :not_a_number("x")
  expect transaction.run("x", :add(Int.max_value()), stored("1")) fails :overflow("x")
  expect transaction.is_read_only()
}

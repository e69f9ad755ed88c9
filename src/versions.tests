// Commits 1 to 3, in logs 0 to 2, set x to 1, set it to 2 and delete it.
pub fn three_writes() -> Versions {
  var versions = Versions.new(Map.of_pairs([("x", "0")])), needs = Needs.nothing()
  values: List<Text?> = ["1", "2", none]
  for log, value in values {
    needs.add(log, log + 1)
    versions.install("x", Version { value, needs }, Horizon.new())
  }

  versions
}

test "the durable rows leave out what could still vanish" {
  versions = three_writes()
  var horizon = Horizon.new()
  horizon.advance(1, 2)
  expect versions.durable_rows(horizon).get("x") == "0"
  horizon.advance(0, 1)
  expect versions.durable_rows(horizon).get("x") == "2"
  horizon.advance(2, 3)
  expect versions.durable_rows(horizon).is_empty()
}

test "a rollback goes back to the newest version that isn't lost" {
  var versions = three_writes(), horizon = Horizon.new()
  horizon.fail_log(1)
  versions.roll_back(horizon)
  expect versions.latest("x") is some(version) and version.value == "1"
}

test "a write forgets the versions that are older than a durable one" {
  var versions = three_writes(), horizon = Horizon.new(), needs = Needs.nothing()
  for log in 0..3 { horizon.advance(log, log + 1) }
  needs.add(0, 4)
  versions.install("x", Version { value: "4", needs }, horizon)
  expect versions.histories["x"].map(version => version.value) == [none, "4"]
}

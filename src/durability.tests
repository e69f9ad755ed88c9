import ./samples { needing }

test "work is durable once every log that it needs has flushed far enough" {
  needs = needing([(0, 3), (2, 2)])
  var horizon = Horizon.new()
  expect horizon.fate(Needs.nothing()) == :durable

  horizon.advance(0, 1)
  expect horizon.fate(needs) == :waiting(Dependency { log: 0, commit: 3 })
  horizon.advance(0, 3)
  expect horizon.fate(needs) == :waiting(Dependency { log: 2, commit: 2 })
  horizon.advance(2, 2)
  expect horizon.fate(needs) == :durable
}

test "a log that fails loses only what it hadn't flushed" {
  var horizon = Horizon.new()
  horizon.advance(1, 1)
  horizon.fail_log(1)

  expect horizon.fate(needing([(1, 1)])) == :durable
  expect horizon.fate(needing([(0, 2), (1, 1)])) == :waiting(Dependency { log: 0, commit: 2 })
  expect horizon.fate(needing([(0, 2), (1, 3)])) == :lost(Dependency { log: 1, commit: 3 })
}

test "joined needs keep the newest commit of each log" {
  var needs = needing([(0, 5), (1, 2)])
  needs.add_all(needing([(0, 1), (1, 4), (3, 3)]))
  expect needs == needing([(0, 5), (1, 4), (3, 3)])
}

test "what a log has lost stays lost, however often it's repaired" (are_lost: List<Bool>) {
  var horizon = Horizon.new()
  for at, is_lost in are_lost {
    if is_lost {
      horizon.fail_log(1)
      horizon.repair_log(1, at + 1)
    } else {
      horizon.advance(1, at + 1)
    }
  }

  for at, is_lost in are_lost {
    expect horizon.fate(needing([(1, at + 1)]))
      == if is_lost { :lost(Dependency { log: 1, commit: at + 1 }) } else { :durable }
  }

  expect horizon.fate(needing([(1, are_lost.size + 1)])) is :waiting(_)
}

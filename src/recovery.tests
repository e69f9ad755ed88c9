import ./samples { commit }

test "commits are replayed in their order, across logs" {
  first = commit(1, 1, "x", [])
  second = commit(2, 0, "x", [first])
  var rows = Rows()
  expect replay(edit rows, [[second], [first]]).map(verdict => verdict.missing) == [none, none]
  expect rows == Map.of_pairs([("x", "2")])
}

test "a lost commit takes its whole chain with it, but not their neighbors in a log" {
  lost = commit(1, 0, "x", [])
  child = commit(2, 1, "y", [lost])
  grandchild = commit(3, 2, "y", [child])
  neighbor = commit(4, 1, "z", [])
  var rows = Rows()
  verdicts = replay(edit rows, [[], [child, neighbor], [grandchild]])

  expect verdicts.map(verdict => (verdict.number, verdict.missing)) == [(2, 1), (3, 1), (4, none)]
  expect rows == Map.of_pairs([("z", "4")])
}

test "a later commit in a log doesn't stand in for one that it lost" {
  earlier = commit(1, 0, "x", [])
  lost = commit(2, 0, "x", [earlier])
  child = commit(3, 1, "y", [lost])
  later = commit(4, 0, "x", [earlier])
  var rows = Rows()
  verdicts = replay(edit rows, [[earlier, later], [child]])

  expect verdicts.map(verdict => (verdict.number, verdict.missing))
    == [(1, none), (3, 2), (4, none)]
  expect rows == Map.of_pairs([("x", "4")])
}

test "of two lost commits, the lower log's is named, whichever log went on" {
  child = commit(3, 2, "z", [commit(1, 1, "x", []), commit(2, 0, "y", [])])
  var logs: List<List<Commit>> = [[], [], [child]], rows = Rows()
  repaired = each(0, 1)
  logs[repaired].push(commit(4, repaired, "w", []))
  expect replay(edit rows, logs)[0].missing == 2
}

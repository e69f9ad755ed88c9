import system { FakeDisk }
import ./durability { Dependency }
import ./outbox { Answer }

with Fs, Disk, FileInfo, FileControl = FakeDisk.new()

fn Database.put(edit self, key: Str, value: Str, log: LogNumber) {
  @submit("ann", :access(key, :put(value)))
  @submit("ann", :commit(log))
}

fn Database.answers(edit self) -> List<Answer> {
  var answers = List<Answer>()
  for notice in @take_notices() {
    if notice is :engine(:reply(_, reply)) { answers.push(reply.answer) }
  }

  answers
}

fn reopened_rows() -> Rows { Database.open("db", 1).durable_rows() }

test "a shutdown flushes what's committed, and aborts what isn't" {
  var database = Database.open("db", 2)
  database.put("x", "1", 1)
  database.submit("ann", :access("y", :put("2")))
  database.settle()
  expect database.answers() == [:committed(1), :aborted(:requested)]

  database.close()
  expect io.list_names("db") == ["checkpoint"]
  expect reopened_rows() == Map.of_pairs([("x", "1")])
}

test "a commit that was aborted by a failed sync stays aborted, though it's in the file" {
  var database = Database.open("db", 2)
  database.put("x", "1", 0)
  database.put("x", "2", 1)
  database.flush(1)
  if each(true, false) {
    database.fail_log(0)
  } else {
    Disk.failing_syncs = 1
    database.flush(0)
    expect database.has_met_disk_error
  }

  lost: Answer = :aborted(:lost(Dependency { log: 0, commit: 1 }))
  expect database.answers() == [lost, lost]
  expect not io.read("db/log-1-0").is_empty()
  _ = take database
  expect reopened_rows().is_empty()
}

test "nobody is told anything if a failed log can't be sealed" {
  var database = Database.open("db", 1)
  database.put("x", "1", 0)
  Disk.failing_syncs = 2
  expect database.flush(0) fails io.Error { .. }
  expect database.answers() == []
}

test "a flush of every log comes back for a commit that a failure let through" {
  var database = Database.open("db", 2)
  database.put("x", "1", 1)
  database.submit("bob", :access("x", :delete))
  database.submit("cat", :access("x", :put("2")))
  database.submit("cat", :commit(0))  // Log 0 stays empty until log 1's failure aborts Bob.
  Disk.failing_syncs = 1
  database.flush_all()

  lost: Answer = :aborted(:lost(Dependency { log: 1, commit: 1 }))
  expect database.answers() == [lost, lost, :committed(2)]
}

test "a log can fail and be repaired again and again, with no more files" {
  var database = Database.open("db", 2), kept = Rows()
  open_files = Disk.open_count()
  for round in 0..20 {
    database.put("x", "lost", 0)
    database.put("x", "aborted with it", 1)
    if round % 2 == 0 {
      database.fail_log(0)
    } else {
      Disk.failing_syncs = 1
      database.flush(0)
    }

    database.repair_log(0)
    database.put("k{round}", "kept", 0)
    database.flush_all()
    kept["k{round}"] = "kept"
    lost: Answer = :aborted(:lost(Dependency { log: 0, commit: 3 * round + 1 }))
    expect database.answers() == [lost, lost, :committed(3 * round + 3)]
  }

  expect Disk.open_count() == open_files
  expect io.list_names("db") == ["checkpoint", "log-1-0", "log-1-1"]
  _ = take database
  Disk.restart(each(0..10))
  expect reopened_rows() == kept
}

test "only one opener has a database at a time" {
  _first = Database.open("db", 1)
  expect Database.open("db", 1) fails io.Error { reason: :busy, .. }
}

test "a database whose folder is moved while it's open leaves the one in its place alone" {
  var moved = Database.open("db", 1)
  moved.put("old", "1", 0)
  io.rename("db", "aside")

  var newcomer = Database.open("db", 1)
  newcomer.put("new", "2", 0)
  newcomer.settle()
  expect newcomer.answers() == [:committed(1)]
  newcomer.close()

  moved.settle()
  moved.close()
  expect reopened_rows() == Map.of_pairs([("new", "2")])
  expect Database.open("aside", 1).durable_rows() == Map.of_pairs([("old", "1")])
}

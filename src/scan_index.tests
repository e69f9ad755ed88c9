import ./versions { three_writes }

const all_keys = KeyRange.between("a", "z")

test "scans look at a deleted key until that's durable, and again once it's written" {
  var index = ScanIndex.new(), horizon = Horizon.new(), writer = Transaction.new()
  deleted = three_writes()
  index.build(deleted)
  for log in 0..3 {
    index.hide_if_durable("x", deleted, horizon)
    expect index.first_in(all_keys) == "x"
    horizon.advance(log, log + 1)
  }

  index.hide_if_durable("x", deleted, horizon)
  expect index.first_in(all_keys) is none
  _ = writer.run("x", each(Operation.put("4"), Operation.delete), none)
  index.show_writes(writer)
  expect index.first_in(all_keys) == "x"
}

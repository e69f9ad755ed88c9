// Runs the real main on sessions that fight over three counters, and checks what they were told
// against what's in the database afterwards.
import random
import server/scenarios { run_command }
import ./main

const counters: List<Text> = ["a", "b", "c"]

// Each session runs one transaction. A reader gets every counter. A writer adds 1 to two of them,
// and puts a row under its own name, which shows whether it was kept. A scanner lists every row
// twice.
data Client { name: Text, adds_to: List<Text>, lines: List<Text> }

fn new_client(edit rng: random.Rng, name: Str, log_count: Int) -> Client {
  var order = copy counters
  rng.shuffle(edit order)
  if rng.below(3) == 0 {
    return Client { name, adds_to: [], lines: order.map(key => "get {key}") + ["commit"] }
  }

  if rng.below(5) == 0 {
    return Client { name, adds_to: [], lines: ["scan a z", "scan a z", "commit"] }
  }

  // If it reads first, its lock has to be upgraded.
  var lines = List<Text>()
  if rng.below(3) == 0 { lines.push("get {order[0]}") }
  if rng.below(6) == 0 { lines.push("scan a d 1") }
  lines.append(["add {order[0]} 1", "add {order[1]} 1", "put {name} kept"])
  lines.push("commit {rng.below(log_count)}")
  Client { name, adds_to: copy order[..2], lines }
}

// Interleaves three clients at a time with flushes, failures and perhaps kills and repairs. Each
// client sends its whole transaction, whatever happens in the middle of it.
fn new_script(
  edit rng: random.Rng,
  clients: [Client],
  log_count: Int,
  has_kills: Bool,
  has_repairs: Bool,
) -> Text {
  var script = "", unsent = copy clients
  while not unsent.is_empty() {
    at = rng.below(min(unsent.size, 3))
    script.add("{unsent[at].name}: {unsent[at].lines.remove(0)}\n")
    if unsent[at].lines.is_empty() { _ = unsent.remove(at) }

    match rng.below(60) {
      0..=7 => script.add("flush {rng.below(log_count)} {1 + rng.below(3)}\n")
      8 => script.add("fail {rng.below(log_count)}\n")
      9 if has_kills => {
        script.add("kill 0:{rng.below(3)}+")
        for log in 1..log_count { script.add(" {log}:{rng.below(3)}") }
        script.add("\n")
      }
      10..=12 if has_repairs => script.add("fail {rng.below(log_count)}\n")
      13..=32 if has_repairs => script.add("repair {rng.below(log_count)}\n")
      else => {}
    }
  }

  script
}

fn replies_to(client: Client, output: Str) -> List<Str> {
  output.lines().filter_map(line => line.strip_prefix("{client.name} <- "))
}

fn parse_row(text: Str) -> (Text, Text)? {
  (key, value) = text.cut_text(" = ")
  (key, try value)
}

fn number(text: Str) -> Int { text.to_int() else panic("a counter holds a number") }

fn check_promises(clients: [Client], output: Str) {
  dump = run_command("db", input: "dump")
  expect dump.exit_code == 0
  rows = Map.of_pairs(
    dump.stdout.lines().filter_map(line => parse_row(try line.strip_prefix("durable: ")))
  )
  for key in counters {
    expect number(rows.get(key) else "0")
      == clients.count(client => rows.has(client.name) and client.adds_to.has(key))
  }

  var sums_seen = Set<(Text, Int)>()
  for client in clients {
    replies = replies_to(client, output)
    is_committed = replies.any(reply => reply.starts_with("committed"))
    if is_committed and not client.adds_to.is_empty() { expect rows.has(client.name) }
    if replies.any(reply => reply.starts_with("aborted")) { expect not rows.has(client.name) }

    // A writer's row is only ever listed if it survives.
    seen = replies.filter_map(reply => parse_row(reply))
    writers_seen = seen.filter(row => not counters.has(row.0))
    for (name, _) in writers_seen { expect rows.has(name) }

    // Counters only grow, so a value above the final one was read from work that vanished.
    values = seen.filter(row => counters.has(row.0)).map(((key, text)) => (key, number(text)))
    for (key, value) in values {
      own_unkept_add = client.adds_to.has(key) and not rows.has(client.name)
      expect value <= number(rows.get(key) else "0") + Int(own_unkept_add)
    }

    // A scanner finds the same rows both times, with a writer's row for each two that were added.
    if is_committed and client.lines[0] == "scan a z" {
      expect seen[..seen.size / 2] == seen[seen.size / 2..]
      expect values.sum(value => value.1) == 2 * writers_seen.size
    }

    // No reader sees half of a writer's work, and no two writers build on the same value.
    if is_committed and client.adds_to.is_empty() { expect values.sum(value => value.1) % 2 == 0 }
    if is_committed and not client.adds_to.is_empty() {
      for value in values.last_items(2) { expect sums_seen.add(value) }
    }
  }
}

data Run { arguments: Text, clients: List<Client>, script: Text }

fn new_run(
  edit rng: random.Rng,
  prefix: Str,
  size: Size,
  log_count: Int,
  has_kills: Bool,
  has_repairs: Bool,
) -> Run {
  clients = List.filled_by(size, at => new_client(edit rng, "{prefix}{at}", log_count))
  script = new_script(edit rng, clients, log_count, has_kills, has_repairs)
  Run { arguments: "db --logs {log_count}", clients, script }
}

test "sessions that contend, deadlock and lose logs are told only the truth" (
  seed: u32,
  has_kills: Bool,
  has_repairs: Bool,
) with scenarios {
  var rng = random.new(seed)
  log_count = 1 + rng.below(6)
  Run { arguments, clients, script } = new_run(edit rng, "s", 20, log_count, has_kills, has_repairs)
  scenarios.run(main.main, autostart: false, () => {
    result = run_command(arguments, input: script)
    expect result.exit_code == 0
    check_promises(clients, result.stdout)
    if has_kills { return }
    for client in clients {
      replies = replies_to(client, result.stdout)
      expect replies.count(reply => reply.starts_with("committed") or reply.starts_with("aborted"))
        == 1
    }
  })
}

// Two runs, so that a fault can also land in the recovery from an earlier one.
test "real kills, power cuts and disk errors break no promise" with scenarios {
  (seed, first_logs, second_logs) = each((0, 3, 3), (1, 5, 2), (2, 1, 4), (3, 4, 3))
  has_repairs = each(false, true)
  var rng = random.new(seed)
  first = new_run(edit rng, "s", 8, first_logs, has_kills: true, has_repairs: has_repairs)
  second = new_run(edit rng, "t", 4, second_logs, has_kills: true, has_repairs: has_repairs)
  scenarios.run(main.main, autostart: false, () => {
    var output = ""
    simulate(
      () => for run in [first, second] {
        output.add("{run_command(run.arguments, input: run.script).stdout}\n")
      }
    )

    scenarios.power_loss()
    check_promises(first.clients + second.clients, output)
  })
}

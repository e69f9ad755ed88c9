// Words the output. A reply is `SESSION <- ...`, and the engine's commentary is indented.
import ./database { Notice }
import ./durability { CommitNumber }
import ./engine { Event }
import ./outbox { AbortReason, Answer }
import ./storage { Report }
import ./versions { Rows }

pub fn add_notice(edit out: Text, notice: Notice) {
  match notice {
    :engine(event) => add_event(edit out, event)
    :recovered(report) => add_report(edit out, report)
    :disk_error(log, error) => out.add("  log {log} can't be flushed: {error}\n")
    :already_failed(log) => out.add("  log {log} has already failed\n")
    :needs_no_repair(log) => out.add("  log {log} needs no repair\n")
    :cut_off(log, written, unwritten) => {
      out.add("  log {log} is cut off, having written {numbers(written)}")
      out.add(if unwritten.is_empty() { "\n" } else { " and lost {numbers(unwritten)}\n" })
    }
    :killed(sessions) => {
      out.add("  the engine is killed")
      out.add(
        if sessions.is_empty() { "\n" } else { ", with no answer for {sessions.join(", ")}\n" }
      )
    }
  }
}

pub fn add_rows(edit out: Text, rows: Rows) {
  if rows.is_empty() { out.add("durable: nothing\n") }
  for key in rows.keys().sorted() { out.add("durable: {key} = {rows[key]}\n") }
}

fn add_event(edit out: Text, event: Event) {
  out.add(match event {
    :reply(session, reply) => "{session} <- {answer_text(reply.answer)}\n"
    :held(session, target, awaited) => {
      subject = match target {
        some(:key(key)) => "value of {key}"
        some(:range(range)) => "scan {range}"
        none => "outcome"
      }

      cause = if awaited.is_empty() { "behind an earlier reply" } else { "for {numbers(awaited)}" }
      "  {session}'s {subject} is held {cause}\n"
    }
    :blocked(session, :key(key)) => "  {session} waits for the lock on {key}\n"
    :blocked(session, :range(range)) => "  {session} waits for the lock on {range}\n"
    :depends(session, key, mode, writer) => {
      verb = match mode {
        :reading => "reads"
        :writing => "overwrites"
      }

      "  {session} {verb} {key} from #{writer}, which could still be lost\n"
    }
    :queued(session, commit, log) => "  {session} queues #{commit} in log {log} and unlocks\n"
    :skipped(session) => "  {session} skips a request of its aborted transaction\n"
    :flushed(log, commits) => "  log {log} flushes {numbers(commits)}\n"
    :failed(log, lost) => "  log {log} fails, and loses {numbers(lost)}\n"
    :repaired(log) => "  log {log} is repaired\n"
  })

  if event is :reply(session, reply) and reply.answer is :rows(_, rows) {
    for row in rows { out.add("{session} <- {row.key} = {row.value}\n") }
  }
}

fn answer_text(answer: Answer) -> Text {
  match answer {
    :value(key, some(value)) => "{key} = {value}"
    :value(key, none) => "{key} is missing"
    :rows(range, rows) => "scan {range} found {rows.size}"
    :withheld(:key(key)) => "{key} is withheld"
    :withheld(:range(range)) => "scan {range} is withheld"
    :committed(some(commit)) => "committed #{commit}"
    :committed(none) => "committed, read-only"
    :aborted(reason) => "aborted: {reason_text(reason)}"
  }
}

fn reason_text(reason: AbortReason) -> Text {
  match reason {
    :requested => "rolled back"
    :deadlock => "deadlock"
    :not_a_number(key) => "{key} isn't a 64-bit whole number"
    :overflow(key) => "{key} would overflow"
    :no_working_log => "every log has failed"
    :log_failed(log) => "log {log} has failed"
    :lost(cause) => "#{cause.commit} was lost with log {cause.log}"
  }
}

fn add_report(edit out: Text, report: Report) {
  for log in report.torn_logs { out.add("  recovery finds a torn record in log {log}\n") }
  for verdict in report.verdicts {
    commit = "#{verdict.number} ({verdict.session})"
    out.add(match verdict.missing {
      none => "  recovery keeps {commit}\n"
      some(missing) => "  recovery discards {commit}, which depended on the lost #{missing}\n"
    })
  }
}

fn numbers(commits: [CommitNumber]) -> Text {
  if commits.is_empty() { "nothing" } else { commits.map(commit => "#{commit}").join(", ") }
}

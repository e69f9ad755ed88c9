// Reads a script, which has one step on each line. README.md lists the steps.
import ./database { Cut }
import ./durability { LogNumber }
import ./engine { Limit, LogCount, Request }
import ./key_range { KeyRange }

pub type Step =
  | request(session: Text, Request)
  | flush_all
  | flush(LogNumber, limit: Size?)
  | fail_log(LogNumber)
  | repair_log(LogNumber)
  | kill(Map<LogNumber, Cut>)
  | dump

pub table Problem   | message: Str {
  not_utf8          | "the line isn't UTF-8"
  control_character | "the line has a control character"
  hidden_in_name    | "the session's name has white space or an invisible character"
  break_in_comment  | "the comment goes on after a carriage return or another line break"
  unknown_step      | "expected `SESSION: REQUEST`, `flush [LOG [COUNT]]`, `fail LOG`, `repair LOG`, `kill [LOG:COUNT[+]]...` or `dump`"
  unknown_request   | "expected `get KEY`, `put KEY VALUE`, `add KEY NUMBER`, `delete KEY`, `scan PREFIX`, `scan FROM TO [LIMIT]`, `commit [LOG]` or `abort`"
  bad_amount        | "the amount must be a whole number that fits in 64 bits"
  bad_range         | "FROM must come before TO"
  bad_limit         | "LIMIT must be a whole number, from 1 to 9223372036854775807"
  bad_count         | "the count must be a whole number, from 0"
  bad_cut           | "expected LOG:COUNT or LOG:COUNT+, at most once for each log"
  no_such_log       | "there's no such log (they're numbered from 0, and --logs says how many)"
}

pub data Mistake { line_number: Int, problem: Problem }

const byte_order_mark = "\u{feff}"

pub fn parse(script: [u8], log_count: LogCount) -> List<Step> {
  var steps = List<Step>(), line_number = 0
  for line in script.split('\n') {
    line_number += 1
    step = parse_line(line, log_count) catch problem { fail Mistake { line_number, problem } }
    if step is some(found) { steps.push(found) }
  }

  steps
}

// Returns none for a line that's blank or only a comment.
fn parse_line(line: [u8], log_count: LogCount) -> Step? {
  var text = line.utf8() else fail Problem.not_utf8

  // Where files have been joined, any line may begin with their marks.
  while text.strip_prefix(byte_order_mark) is some(rest) { text = rest }

  (code, comment) = split_off_comment(text)
  step = parse_step(code, log_count)
  if hides_a_line(comment) { fail Problem.break_in_comment }
  step
}

// A comment begins at the first word that starts with #.
fn split_off_comment(text: Str) -> (Str, Str) {
  for at, byte in text.bytes {
    if byte == '#' and (at == 0 or text[at - 1].is_space()) { return (text[..at], text[at..]) }
  }

  (text, "")
}

// Whether an editor could show a part of the comment as a line of its own.
fn hides_a_line(comment: Str) -> Bool {
  var is_past_break = false
  for char in comment.chars {
    if is_past_break and not char.is_space() { return true }
    if char is '\r' | '\u{85}' | '\u{2028}' | '\u{2029}' { is_past_break = true }
  }

  false
}

// In a name, one of these would make another session that looks the same.
fn is_invisible(char: Char) -> Bool {
  char.is_space() or char is '\u{ad}' | '\u{200b}'..='\u{200d}' | '\u{2060}' | '\u{feff}'
}

fn parse_step(code: Str, log_count: LogCount) -> Step? {
  var words = List<Str>()
  for word in code.words() {
    if word.chars.any(char => char.is_unsafe_to_print()) { fail Problem.control_character }
    words.push(word)
  }

  first = try words.first()
  if first.strip_suffix(":") is some(session) and not session.is_empty() {
    request = parse_request(words[1..], log_count)
    if session.chars.any(is_invisible) { fail Problem.hidden_in_name }
    return :request(session, request)
  }

  match words {
    ["flush"] => :flush_all
    ["flush", log] => :flush(parse_log(log, log_count), none)
    ["flush", log, count] => :flush(parse_log(log, log_count), parse_count(count))
    ["fail", log] => :fail_log(parse_log(log, log_count))
    ["repair", log] => :repair_log(parse_log(log, log_count))
    ["kill", ..] => :kill(parse_cuts(words[1..], log_count))
    ["dump"] => :dump
    else => fail Problem.unknown_step
  }
}

fn parse_request(words: [Str], log_count: LogCount) -> Request {
  match words {
    ["get", key] => :access(key, :get)
    ["put", key, value] => :access(key, :put(value))
    ["add", key, amount] => :access(key, :add(amount.to_int() else fail Problem.bad_amount))
    ["delete", key] => :access(key, :delete)
    ["scan", prefix] => :scan(KeyRange.with_prefix(prefix), none)
    ["scan", start, end] => :scan(parse_range(start, end), none)
    ["scan", start, end, limit] => :scan(parse_range(start, end), parse_limit(limit))
    ["commit"] => :commit(none)
    ["commit", log] => :commit(parse_log(log, log_count))
    ["abort"] => :abort
    else => fail Problem.unknown_request
  }
}

fn parse_range(start: Str, end: Str) -> KeyRange {
  if start >= end { fail Problem.bad_range }
  KeyRange.between(start, end)
}

fn parse_limit(word: Str) -> Limit {
  limit = word.parse_digits(10) else fail Problem.bad_limit
  Limit.of(limit) else fail Problem.bad_limit
}

fn parse_cuts(words: [Str], log_count: LogCount) -> Map<LogNumber, Cut> {
  var cuts = Map<LogNumber, Cut>()
  for word in words {
    (log, some(count)) = word.cut(':') else fail Problem.bad_cut
    cut = Cut {
      whole_commits: parse_count(count.trim_suffix("+")),
      tears_next: count.ends_with("+"),
    }

    if cuts.put(parse_log(log, log_count), cut) is not none { fail Problem.bad_cut }
  }

  cuts
}

fn parse_log(word: Str, log_count: LogCount) -> LogNumber {
  claim if succeeds { result < log_count }

  log = word.parse_digits(10) else fail Problem.no_such_log
  if log >= log_count { fail Problem.no_such_log }
  log
}

// No queue is longer than the largest Size, so a count beyond that means the same.
fn parse_count(word: Str) -> Size { word.parse_size_clamped() else fail Problem.bad_count }

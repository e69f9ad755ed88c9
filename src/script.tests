fn problem_in(line: [u8]) -> Problem? {
  _ = parse(line, 2) catch mistake { return mistake.problem }
  none
}

test "each kind of step is read" {
  expect parse("ann: get x\nann: put x a#b\nann: add x -3\nann: delete x", 2) == [
    :request("ann", :access("x", :get)),
    :request("ann", :access("x", :put("a#b"))),
    :request("ann", :access("x", :add(-3))),
    :request("ann", :access("x", :delete)),
  ]
  expect parse("a: commit\nb: commit 1\nc: abort", 2)
    == [:request("a", :commit(none)), :request("b", :commit(1)), :request("c", :abort)]
  expect parse("flush\nflush 1\nflush 0 3\nfail 1\ndump", 2)
    == [:flush_all, :flush(1, none), :flush(0, 3), :fail_log(1), :dump]
}

test "a scan takes a prefix, or a range and perhaps a limit" {
  expect parse("a: scan x*\na: scan 10 9\na: scan B a 007\na: scan a b 9223372036854775807", 1) == [
    :request("a", :scan(KeyRange.with_prefix("x*"), none)),
    :request("a", :scan(KeyRange.between("10", "9"), none)),
    :request("a", :scan(KeyRange.between("B", "a"), 7)),
    :request("a", :scan(KeyRange.between("a", "b"), Int.max_value())),
  ]
  expect problem_in(each("a: scan", "a: scan a b 1 2")) == :unknown_request
  expect problem_in(each("a: scan a a", "a: scan b a 1")) == :bad_range
  expect problem_in("a: scan a b {each("0", "-1", "+1", "1.0", "9223372036854775808")}")
    == :bad_limit
}

test "a repair takes just one log" {
  expect parse("repair 1", 2) == [:repair_log(1)]
  expect problem_in(each("repair", "repair 0 1")) == :unknown_step
  expect problem_in(each("repair 2", "repair -1", "repair all")) == :no_such_log
}

test "a kill says how far each log gets" {
  cuts: Map<LogNumber, Cut> =
    Map.of_pairs([(1, Cut { whole_commits: 2 }), (0, Cut { whole_commits: 0, tears_next: true })])
  expect parse("kill\nkill 1:2 0:0+", 2) == [:kill(Map()), :kill(cuts)]
  expect problem_in(each("kill 1", "kill 1:1 1:2")) == :bad_cut
  expect problem_in(each("kill 1:", "kill 1:1++")) == :bad_count
}

test "a long count still has to be all digits, and its leading zeros add nothing" {
  expect parse("flush 0 {"0".repeat(40)}2", 1) == [:flush(0, 2)]
  expect problem_in("{each("flush 0 ", "kill 0:")}{"9".repeat(40)}x") == :bad_count
}

test "blank lines and comments are passed over, but still counted" {
  expect parse("# first\r\n\r\n  dump\t# last\r\n", 1) == [:dump]
  expect parse("# first\n\ndumb\n", 1) fails Mistake { line_number: 3, problem: :unknown_step }
}

test "each mistake is named" {
  expect problem_in([0xFF]) == :not_utf8
  expect problem_in("ann: put x \u{1b}[2J") == :control_character
  expect problem_in(": get x") == :unknown_step
  expect problem_in("ann:") == :unknown_request
  expect problem_in("ann: put x") == :unknown_request
  expect problem_in("ann: add x 9223372036854775808") == :bad_amount
  expect problem_in("flush 0 -1") == :bad_count
  expect problem_in(each("flush 2", "fail -1", "ann: commit 99999999999999999999")) == :no_such_log
}

type Line = request | step | comment | blank

// What an editor may add to a file without showing it.
data SavedFile { has_mark: Bool, has_crlf: Bool, lines: List<Line> }

table text_of(line: Line) -> Str {
  :request => "ann: put x 1"
  :step    => "flush 0"
  :comment => "# dump"
  :blank   => ""
}

test "scripts mean the same however they were saved, even when they're joined" (
  files: List<SavedFile>,
) {
  var shown = "", saved = ""
  for file in files {
    if file.has_mark { saved.add("\u{feff}") }
    for line in file.lines {
      shown.add("{text_of(line)}\n")
      saved.add(text_of(line) + if file.has_crlf { "\r\n" } else { "\n" })
    }
  }

  expect parse(saved, 1) == parse(shown, 1)
}

// The lists of characters below are written out from README.md and from Unicode, so that they share
// nothing with the parser.
fn is_white_space(code: Int) -> Bool {
  code is 0x9..=0xD | 0x20 | 0x85 | 0xA0 | 0x1680 | 0x2000..=0x200A | 0x2028 | 0x2029 | 0x202F
    | 0x205F | 0x3000
}

// Every character up to U+FFFF that can be in a line.
fn line_chars() -> List<Char> {
  List
    .filled_by(0x10000, code => u32(code))
    .filter_map(code => Char.of(code))
    .filter(char => char != '\n')
}

test "a name may hold just what a key may, apart from white space and invisible characters" {
  for char in line_chars() {
    is_hidden = is_white_space(Int(char)) or Int(char) is 0xAD | 0x200B..=0x200D | 0x2060 | 0xFEFF
    fits_in_key = problem_in("a: put x{char}y 1{char}2") is none
    expect fits_in_key == (char != ' ' and not char.is_unsafe_to_print())

    for name in ["a{char}b", "a{char}"] {
      expect (problem_in("{name}: commit") is none) == (fits_in_key and not is_hidden)
    }

    if fits_in_key and char != '#' {
      expect (problem_in(" {char}a: commit") is none) == not is_hidden
    }
  }
}

test "a comment can't hide what looks like another line" {
  start = each("#", "a: put x#y 1\t# note")
  for char in line_chars() {
    ends_line = Int(char) is 0xD | 0x85 | 0x2028 | 0x2029
    expect (problem_in("{start}{char} dump\r") is none) == not ends_line
    if not ends_line { continue }
    for next in line_chars() {
      expect (problem_in("{start}{char}{next}") is none) == is_white_space(Int(next))
    }
  }
}

test "a carriage return before a comment is only a space" {
  expect parse("a: put x#y\r1\r# note", 1) == [:request("a", :access("x#y", :put("1")))]
}

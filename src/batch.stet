// The text of a batch, which has a line such as `add 1415 Acme` or `remove 1415` for each change.
import ./digits { Digits }

// With no carrier, it removes the prefix.
pub data Change { prefix: Digits, carrier: Str? }

// A lookup prints this for a number that has no carrier.
pub const no_carrier = "-"

pub table Problem | message: LogLine {
  not_utf8        | "it isn't UTF-8"
  not_a_change    | "expected `add PREFIX CARRIER` or `remove PREFIX`"
  bad_prefix      | "a prefix is one or more digits"
  bad_carrier     | "a carrier's name can't be - or have control characters"
  no_newline      | "it has no newline, so the batch may have been cut short"
}

pub data BadLine { line_number: Int, problem: Problem }

pub fn parse(input: [u8]) -> List<Change> {
  var changes = List<Change>(), rest = input, line_number = 0
  while not rest.is_empty() {
    line_number += 1

    // Cut short, `remove 14155550100` would remove a whole block.
    (line, some(after)) = rest.cut('\n') else fail BadLine { line_number, problem: :no_newline }
    parsed = parse_line(line.trim()) catch problem { fail BadLine { line_number, problem } }
    if parsed is some(change) { changes.push(change) }
    rest = after
  }

  changes
}

// Returns none for a blank line or a comment.
fn parse_line(line: [u8]) -> Change? {
  if line.is_empty() or line.starts_with("#") { return none }

  text = line.utf8() else fail Problem.not_utf8
  match text.words().list() {
    ["add", prefix, name] => Change { prefix: parse_prefix(prefix), carrier: parse_carrier(name) }
    ["remove", prefix] => Change { prefix: parse_prefix(prefix), carrier: none }
    else => fail Problem.not_a_change
  }
}

fn parse_prefix(word: Str) -> Digits { Digits.parse(word) else fail Problem.bad_prefix }

fn parse_carrier(word: Str) -> Str {
  if word == no_carrier or word.chars.any(c => c.is_unsafe_to_print()) { fail Problem.bad_carrier }
  word
}

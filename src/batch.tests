test "a batch may have comments, blank lines, plus signs and CR LF" {
  expect parse("# ported\n\nadd +1415 Télé\r\n  remove\t007 \n") == [
    Change { prefix: Digits { text: "1415" }, carrier: "Télé" },
    Change { prefix: Digits { text: "007" }, carrier: none },
  ]
  expect parse("").is_empty()
}

fn problem_in(line: [u8]) -> Problem? {
  _ = parse(concat(["add 1 A\n", line])) catch e {
    expect e.line_number == 2
    return e.problem
  }

  none
}

test problem_in {
  "add 1\n"         => :not_a_change
  "add 1 415 A\n"   => :not_a_change
  "remove 1 A\n"    => :not_a_change
  "drop 1\n"        => :not_a_change
  "add + A\n"       => :bad_prefix
  "add ++1 A\n"     => :bad_prefix
  "remove 1-415\n"  => :bad_prefix
  "add 1 -\n"       => :bad_carrier
  "add 1 A\u{1b}\n" => :bad_carrier
  [255, '\n']       => :not_utf8
  "remove 1"        => :no_newline
}

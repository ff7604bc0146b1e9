import sim

// A prefix and its carrier, or none for a removal.
type PlainChange = (Text, Text?)

fn Batch.plain(self) -> List<PlainChange> {
  names = @names.numbers.keys()
  @groups.flatten().map(change => {
    var prefix = "", depth: Size = 0
    while @spill.code(change, depth) != 0 {
      prefix.add(stems.digits_of(@spill.code(change, depth) - 1))
      depth += 1
    }

    (prefix, names.get(Int(@spill.carrier(change)) - 1).map(name => copy name))
  })
}

test "a batch may have comments, blank lines, plus signs and CR LF" {
  expect parse("# ported\n\nadd +1415 Télé\r\n  remove\t007 \n").plain()
    == [("007", none), ("1415", "Télé")]
  expect parse("").plain().is_empty()
}

fn problem_in(line: [u8]) -> Problem? {
  _ = parse(concat(["add 1 A\n", line])) catch e {
    expect e.line_number == 2
    return e.problem
  }

  none
}

test problem_in {
  "add 1\n"         => :not_a_change
  "add 1 415 A\n"   => :not_a_change
  "remove 1 A\n"    => :not_a_change
  "drop 1\n"        => :not_a_change
  "add + A\n"       => :bad_prefix
  "add ++1 A\n"     => :bad_prefix
  "remove 1-415\n"  => :bad_prefix
  "add 1 -\n"       => :bad_carrier
  "add 1 A\u{1b}\n" => :bad_carrier
  [255, '\n']       => :not_utf8
  "remove 1"        => :no_newline
  "\tend \r\n"      => none
  "end"             => :no_newline
  "end 1\n"         => :not_a_change
  "END\n"           => :not_a_change
  "serial 1\n"      => :late_serial
  "serial\n"        => :bad_serial
  "serial +1\n"     => :bad_serial
  "serial 1 2\n"    => :bad_serial
  "serial 1"        => :no_newline
}

// This is the parser with no tuning. It also returns whether there was an `end`, and any stamp.
fn plain_parse(input: [u8]) -> (List<PlainChange>, Bool, Stamp?) {
  var parsed = List<PlainChange>(), rest = input, line_number = 0, has_end = false
  var stamp: Stamp? = none
  while not rest.is_empty() {
    line_number += 1
    (line, after) = rest.cut('\n')
    if has_end and line.trim().first() is some(first) and first != '#' {
      fail BadLine { line_number, problem: :after_end }
    }

    rest = after else fail BadLine { line_number, problem: :no_newline }
    if line.trim() == "end".bytes {
      has_end = true
      continue
    }

    if line.utf8()?.words().list() is some(["serial", word]) and word.to_int() is some(number) {
      if stamp is not none or parsed.size > 0 {
        fail BadLine { line_number, problem: :late_serial }
      }

      stamp = Stamp { serial: Serial { number }, digest: sha256.sha256(input) }
      continue
    }

    change = plain_parse_line(line.trim()) catch problem { fail BadLine { line_number, problem } }
    if change is some(found) { parsed.push(found) }
  }

  parsed.sort_by(
    ((prefix, _)) => prefix.bytes.chunks(3).map(stem => (stem.size, stem.to_int() else 0))
  )
  (parsed, has_end, stamp)
}

fn plain_parse_line(line: [u8]) -> PlainChange? {
  if line.is_empty() or line.starts_with("#") { return none }

  text = line.utf8() else fail Problem.not_utf8
  match text.words().list() {
    ["add", prefix, name] => (parse_prefix(prefix).text, parse_carrier(name))
    ["remove", prefix] => (parse_prefix(prefix).text, none)
    else => fail Problem.not_a_change
  }
}

fn expect_plain_result(pieces: [List<u8>]) {
  var batch = Batch {}, failure: BadLine? = none
  {
    for piece in pieces { batch.add(parse_piece(piece)) }
  } catch e {
    failure = e
  }

  (expected, has_end, stamp) = plain_parse(pieces.flatten()) catch e {
    expect failure == e
    return
  }

  expect failure is none and batch.has_end == has_end and batch.stamp() == stamp
  expect batch.sorted().plain() == expected
}

fn any_line(max_length: Int) -> Text {
  prefix = "141" + List.filled_by(16, _ => sim.one_of(["0", "9"])).join("")
  written = sim.one_of(["", "", "+"]) + prefix[..1 + Sim.below(max_length)]
  name = "N".repeat(sim.one_of([0, 7, 15, 22, 23, 70])) + sim.one_of(["a", "b"])
  sim.one_of(["add {written} {name}", "remove {written}"]) + sim.one_of(["\n", "\n", "\r\n", " \n"])
}

test "a batch in pieces parses and sorts as the plain way does" (sizes: [u8; 3], is_long: Bool) {
  expect_plain_result(
    sizes.map(
      size => List
        .filled_by(size, _ => any_line(if is_long { 19 } else { 12 }))
        .join("")
        .into_bytes()
    )
  )
}

test "the shortcut agrees with the plain way, whichever byte of a line is changed" {
  line = each("add +14155550100 Ab\r\n", "remove 141\n")
  for at in 0..line.size {
    for byte in concat(["\u{0}\t\n\u{b}\u{c}\r #+-/09:A", [0x80, 0xb0, 0xff]]) {
      var changed = copy line.bytes
      changed[at] = byte
      expect_plain_result([concat(["add 1 Ab\n", changed, "#".repeat(window_bytes), "\n"])])
    }
  }
}

test "only blank lines and comments may precede `serial` or follow `end`, wherever pieces part" {
  // The long comment lets the shortcut take the lines before it.
  kinds: List<Text> = [
    "end\n",
    " serial\t07 \r\n",
    "remove 1\n",
    "add 1 A\n",
    "x\n",
    " \n",
    "#".repeat(window_bytes) + "\n",
  ]
  for choice in 0..kinds.size.pow(4) {
    lines = List.filled_by(4, at => copy kinds[choice / kinds.size.pow(at) % kinds.size].bytes)
    for unfinished in ["", "#", "end"] {
      expect_plain_result(lines + [copy unfinished.bytes])
      for at in 0..lines.size {
        expect_plain_result([lines[..at].flatten(), concat([lines[at..].flatten(), unfinished])])
      }
    }
  }
}

// `prefixes lookup`, which prints a row for each number: the number, its carrier, the prefix that
// matched and the page reads.
import io
import ./batch { no_carrier }
import ./digits { Digits }
import ./lookup { Finder }
import ./records { Records }
import ./stems { Value }

// Some inputs weren't numbers. Each has been reported, and the others have been answered.
pub data BadNumbers {}

type Session { folder: Path, finder: Finder, input_count: Int = 0, has_bad_input: Bool = false }

// With no numbers, it reads a line for each from standard input.
pub fn run(folder: Path, numbers: [Text]) {
  var session = Session { folder, finder: Finder() }

  // Even with none, this reports a missing table before it waits for input.
  session.answer(numbers.map(number => number[..]))
  if numbers.is_empty() { session.answer_stdin() }
  if session.has_bad_input { fail BadNumbers {} }
}

// Answers lines as they arrive, so that a switch can keep one of these running.
fn Session.answer_stdin(edit self) {
  var pending = List<u8>()
  while io.read_stdin_chunk() is some(chunk) {
    (whole_lines, after) = chunk.cut_last('\n')
    pending.extend(whole_lines)
    if after is some(partial_line) {
      @answer(pending.utf8_lossy().split('\n').list())
      pending = copy partial_line
    }
  }

  if not pending.is_empty() { @answer([pending.utf8_lossy()]) }
}

fn Session.answer(edit self, inputs: [Str]) { io.write_stdout(@rows_for(inputs)) }

// The table is locked only in here, so no batch waits on this command's input or output.
fn Session.rows_for(edit self, inputs: [Str]) -> Text {
  file = Records.open(@folder, :reading)
  var rows = ""
  for input in inputs {
    @input_count += 1
    number = Digits.parse(input.trim()) else {
      @has_bad_input = true
      io.print_error("prefixes: input {@input_count} isn't a number")
      rows.add("-\t{no_carrier}\t-\t0\n")
      continue
    }

    answer = @finder.find(file, number)
    if Value.of(answer.carrier) is some(id) {
      name = @finder.carriers.name_of(id)
      rows.add("{number.text}\t{name}\t{number.text[..answer.length]}\t{answer.page_reads}\n")
    } else {
      rows.add("{number.text}\t{no_carrier}\t-\t{answer.page_reads}\n")
    }
  }

  rows
}

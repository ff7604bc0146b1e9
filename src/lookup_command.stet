// `prefixes lookup`, which prints a row for each number: the number, its carrier, the prefix that
// matched and the page reads.
import cores
import io
import ./demand { Demand }
import ./line_source { LineSource }
import ./lookup { Finder }
import ./records { Records }
import ./rows { Rows }
import ./snapshot { Snapshot }

// Some inputs weren't numbers. Each has been reported, and the others have been answered.
pub data BadNumbers {}

const piece_bytes = 256 << 10

// With no numbers, it reads a line for each from standard input.
pub fn run(folder: Path, numbers: [Text]) {
  var finder = Finder(), printer = Printer {}

  // Even with none, this reports a missing table before it waits for input.
  lines = numbers.map(number => number.trim().replace("\n", " ") + "\n").join("")
  rows = finder.rows(Records.open(folder, :reading), lines)
  printer.print(rows)
  if numbers.is_empty() { printer = answer_stdin(folder, finder) }
  if printer.has_bad_input { fail BadNumbers {} }
}

type Printer { input_count: Int = 0, has_bad_input: Bool = false }

fn Printer.print(edit self, take rows: Rows) {
  for index in rows.bad_lines {
    @has_bad_input = true
    io.print_error("prefixes: input {@input_count + index + 1} isn't a number")
  }

  @input_count += rows.line_count
  io.write_stdout(rows.text)
}

// `unanswered` is a piece that has been put back.
type Input { source: LineSource, unanswered: List<u8>? = none }

// Returns lines as they arrive, so that a switch can keep one of these commands running.
fn Input.next(edit self) -> List<u8>? {
  @unanswered.take() else @source.next(none, piece_bytes, min_size: 0)
}

fn answer_stdin(folder: Path, take finder: Finder) -> Printer {
  var input = Input { source: LineSource() }, printer = Printer {}, demand = Demand()
  while input.next() is some(lines) {
    file = Records.open(folder, :reading)

    // Both of these unlock the table as they return, so no batch waits on this command's input or
    // output.
    match demand.add_input(file, lines.size) {
      :read_pages => printer.print(finder.rows(file, lines))
      :load_table => {
        input.unanswered = lines
        finder = Finder()
        if Snapshot.load(file) is some(loaded) {
          (printer, input) = answer_from(loaded, folder, input, printer)
        }
      }
    }
  }

  printer
}

// Answers on all cores, until the input ends or a batch changes the table.
fn answer_from(
  loaded: Snapshot,
  folder: Path,
  take input: Input,
  take printer: Printer,
) -> (Printer, Input) {
  cores.fold_stream(
    input,
    (edit rest) => {
      lines = try rest.next()
      if Records.open(folder, :reading).version == loaded.version { return some(lines) }
      rest.unanswered = lines
      none
    },
    :in_order,
    printer,
    (take lines) => loaded.rows(lines),
    Printer.print,
  )
}

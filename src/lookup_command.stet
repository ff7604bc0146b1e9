// `prefixes lookup`, which prints a row for each number: the number, its carrier, the prefix that
// matched and the page reads.
import cores
import io
import ./damage { Damaged }
import ./line_source { LineSource }
import ./lookup { Finder }
import ./records { Records, Version }
import ./rows { Rows }
import ./snapshot { Snapshot }
import ./survey { Survey }

// Some inputs weren't numbers. Each has been reported, and the others have been answered.
pub data BadNumbers {}

const piece_bytes = 256 << 10

// With no numbers, it reads a line for each from standard input.
pub fn run(folder: Path, numbers: [Text]) {
  var finder = Finder(), printer = Printer {}

  // Even with none, this reports a missing table before it waits for input.
  lines = numbers.map(number => number.trim().replace("\n", " ") + "\n").join("")
  rows = finder.rows(Records.open(folder, :reading), lines)
  printer.print(rows)
  if numbers.is_empty() { printer = answer_stdin(folder, finder) }
  if printer.has_bad_input { fail BadNumbers {} }
}

type Printer { input_count: Int = 0, has_bad_input: Bool = false }

fn Printer.print(edit self, take rows: Rows) {
  for index in rows.bad_lines {
    @has_bad_input = true
    io.print_error("prefixes: input {@input_count + index + 1} isn't a number")
  }

  @input_count += rows.line_count
  io.write_stdout(rows.text)
}

// `unanswered` is a piece that has been put back.
type Input { source: LineSource, unanswered: List<u8>? = none }

// Returns lines as they arrive, so that a switch can keep one of these commands running.
fn Input.next(edit self) -> List<u8>? {
  @unanswered.take() else @source.next(none, piece_bytes, min_size: 0)
}

// What has been asked of the table since a batch last changed it.
data Demand {
  version: Version? = none,
  input_bytes: Int = 0,
  survey: Survey? = none,
  has_tried_loading: Bool = false,
}

fn Demand.is_worth_loading(edit self, file: Records) -> Bool {
  if @has_tried_loading or @input_bytes < 32 << 10 { return false }

  // Reading pages one by one for this much input takes about as long as loading this many bytes.
  max_bytes = min(@input_bytes * 512, snapshot.max_page_bytes)
  if file.size_without_history() <= max_bytes { return true }
  if not file.has_free_room() { return false }

  var survey = @survey.take() else Survey(file)
  is_within = survey.is_within(file, max_bytes) catch failure {
    match failure {
      // That only concerns a lookup that visits the page.
      Damaged(_) | io.Error(_) => @has_tried_loading = true
    }

    false
  }

  @survey = survey
  is_within
}

fn answer_stdin(folder: Path, take finder: Finder) -> Printer {
  var input = Input { source: LineSource() }, printer = Printer {}, demand = Demand {}
  while input.next() is some(lines) {
    file = Records.open(folder, :reading)
    if demand.version != file.version { demand = Demand { version: file.version } }

    demand.input_bytes += lines.size

    // Both of these unlock the table as they return, so no batch waits on this command's input or
    // output.
    if not demand.is_worth_loading(file) {
      printer.print(finder.rows(file, lines))
      continue
    }

    demand.has_tried_loading = true
    input.unanswered = lines
    finder = Finder()
    if Snapshot.load(file) is some(loaded) {
      (printer, input) = answer_from(loaded, folder, input, printer)
    }
  }

  printer
}

// Answers on all cores, until the input ends or a batch changes the table.
fn answer_from(
  loaded: Snapshot,
  folder: Path,
  take input: Input,
  take printer: Printer,
) -> (Printer, Input) {
  cores.fold_stream(
    input,
    (edit rest) => {
      lines = try rest.next()
      if Records.open(folder, :reading).version == loaded.version { return some(lines) }
      rest.unanswered = lines
      none
    },
    :in_order,
    printer,
    (take lines) => loaded.rows(lines),
    Printer.print,
  )
}

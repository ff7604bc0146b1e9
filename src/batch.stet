// The text of a batch, which has a line such as `add 1415 Acme` or `remove 1415` for each change.
// It may begin with a line such as `serial 42`, and close with `end`, to show that it's whole.
part batch_lines

import cores
import masks
import sha256 { Sha256 }
import ./batch_file { BatchFile }
import ./changes { Change, Spill, code_count, max_packed_carrier, packed_depths }
import ./digits { Digits }
import ./line_source { LineSource }
import ./serial { Serial, Stamp }
import ./stems { stride }

// A lookup prints this for a number that has no carrier.
pub const no_carrier = "-"

pub table Problem | message: LogLine {
  not_utf8        | "it isn't UTF-8"
  not_a_change    | "expected `add PREFIX CARRIER` or `remove PREFIX`"
  bad_prefix      | "a prefix is one or more digits"
  bad_carrier     | "a carrier's name can't be - or have control characters"
  no_newline      | "it has no newline, so the batch may have been cut short"
  after_end       | "only blank lines and comments may follow `end`"
  bad_serial      | "expected `serial N`, where N is 1 to 18 digits"
  late_serial     | "only blank lines and comments may come before `serial`"
}

pub data BadLine { line_number: Int, problem: Problem }
pub data MissingEnd {}

// Numbers the carriers of some changes from 1, as they first appear.
pub data Names { numbers: Map<Text, u32> = Map() }

fn Names.number_of(edit self, name: Str) -> u32 {
  next = u32(@numbers.size + 1)
  @numbers.get_or_insert(name, next)
}

// `groups` has the changes for each first code. Once the batch has been read, each is sorted.
// `hash` has all the text of a numbered batch, but skips that of any other.
pub data Batch {
  groups: List<List<Change>> = List.filled(code_count, List<Change>()),
  spill: Spill = Spill(),
  names: Names = Names {},
  line_count: Int = 0,
  has_only_remarks: Bool = true,
  serial: Serial? = none,
  hash: Sha256 = Sha256(),
  has_end: Bool = false,
}

// A correction has none.
pub fn Batch.stamp(self) -> Stamp? { Stamp { serial: try @serial, digest: @hash.digest() } }

// Pieces start small, so that a short batch has one for each core. They grow, since each has to
// learn the carriers' names again.
const min_piece_bytes = 128 << 10
const max_piece_bytes = 1 << 20

// Reads standard input if there's no path.
pub fn read(path: Path?, needs_end: Bool) -> Batch {
  claim if succeeds { result.has_end or not needs_end }

  // No batch is returned, or blamed for its text, until its file is known not to have changed.
  claim after parse_lines(_, _) failed _ { BatchFile.fail_if_changed called }
  claim after parse_lines(_, _) returned _ { BatchFile.fail_if_changed returned _ or fails }

  input = BatchFile.open(path)
  (batch, source) = parse_lines(input, needs_end) catch failure {
    input.fail_if_changed(none)
    fail failure
  }

  input.fail_if_changed(source)
  batch.sorted()
}

fn parse_lines(input: BatchFile, needs_end: Bool) -> (Batch, LineSource) {
  claim if succeeds { result.0.has_end or not needs_end }

  var source = input.lines(), batch = Batch {}
  if next_piece(input, edit source) is some(first) { batch.add(parse_piece(first)) }
  if not source.has_ended {
    (batch, source) = cores.fold_stream(
      source,
      (edit rest) => next_piece(input, edit rest),
      :in_order,
      batch,
      (take text) => parse_piece(text),
      Batch.add,
    )
  }

  if needs_end and not batch.has_end { fail MissingEnd {} }
  (batch, source)
}

fn next_piece(input: BatchFile, edit source: LineSource) -> List<u8>? {
  size = (source.bytes_read / 4).clamp(min_piece_bytes, max_piece_bytes)
  source.next(input.file, size, min_size: size)
}

fn Batch.add(edit self, take piece: Piece) {
  if piece.leading_remarks < piece.line_count {
    line_number = @line_count + piece.leading_remarks + 1
    if @has_end { fail BadLine { line_number, problem: :after_end } }
    if piece.serial is not none {
      if not @has_only_remarks { fail BadLine { line_number, problem: :late_serial } }
      @serial = piece.serial
    }

    @has_only_remarks = false
  }

  if @has_only_remarks or @serial is not none { @hash.add(piece.text) }
  if piece.has_end { @has_end = true }
  @line_count += piece.line_count
  if piece.problem is some(problem) { fail BadLine { line_number: @line_count, problem } }

  var numbers: List<u32> = [0]
  for name, _ in piece.names.numbers { numbers.push(@names.number_of(name)) }
  for code in 1..code_count {
    edit group = @groups[code]
    for change in piece.changes[piece.group_ends[code - 1]..piece.group_ends[code]] {
      group.push(@spill.adopt(change, piece.spill, numbers[piece.spill.carrier(change)]))
    }
  }
}

fn Batch.sorted(take self) -> Batch {
  claim result.has_end == (old self).has_end

  spill = @spill
  if @line_count < 10_000 {
    for edit group in @groups { spill.sort(edit group) }
  } else {
    @groups.parallel_each((_, edit group) => spill.sort(edit group))
  }

  self
}

pub fn parse(text: [u8]) -> Batch {
  var batch = Batch {}
  batch.add(parse_piece(copy text))
  batch.sorted()
}

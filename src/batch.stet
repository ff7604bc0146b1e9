// The text of a batch, which has a line such as `add 1415 Acme` or `remove 1415` for each change.
// It may close with the line `end`, to show that it's whole.
part batch_lines

import cores
import masks
import ./changes { Change, Spill, code_count, max_packed_carrier, packed_depths }
import ./digits { Digits }
import ./line_source { LineSource }
import ./stems { stride }

// A lookup prints this for a number that has no carrier.
pub const no_carrier = "-"

pub table Problem | message: LogLine {
  not_utf8        | "it isn't UTF-8"
  not_a_change    | "expected `add PREFIX CARRIER` or `remove PREFIX`"
  bad_prefix      | "a prefix is one or more digits"
  bad_carrier     | "a carrier's name can't be - or have control characters"
  no_newline      | "it has no newline, so the batch may have been cut short"
  after_end       | "only blank lines and comments may follow `end`"
}

pub data BadLine { line_number: Int, problem: Problem }

// Numbers the carriers of some changes from 1, as they first appear.
pub data Names { numbers: Map<Text, u32> = Map() }

fn Names.number_of(edit self, name: Str) -> u32 {
  next = u32(@numbers.size + 1)
  @numbers.get_or_insert(name, next)
}

// `groups` has the changes for each first code. Once the batch has been read, each is sorted.
pub data Batch {
  groups: List<List<Change>> = List.filled(code_count, List<Change>()),
  spill: Spill = Spill(),
  names: Names = Names {},
  line_count: Int = 0,
  has_end: Bool = false,
}

// Pieces start small, so that a short batch has one for each core. They grow, since each has to
// learn the carriers' names again.
const min_piece_bytes = 128 << 10
const max_piece_bytes = 1 << 20

// Reads standard input if there's no path.
pub fn read(path: Path?) -> Batch {
  var source = LineSource.open(path), batch = Batch {}
  if next_piece(edit source) is some(first) { batch.add(parse_piece(first)) }
  if not source.has_ended {
    batch = cores.fold_stream(
      source,
      next_piece,
      :in_order,
      batch,
      text => parse_piece(text),
      Batch.add,
    ).0
  }

  batch.sorted()
}

fn next_piece(edit source: LineSource) -> List<u8>? {
  size = (source.bytes_read / 4).clamp(min_piece_bytes, max_piece_bytes)
  source.next(size, min_size: size)
}

fn Batch.add(edit self, take piece: Piece) {
  if @has_end and piece.leading_remarks < piece.line_count {
    fail BadLine { line_number: @line_count + piece.leading_remarks + 1, problem: :after_end }
  }

  if piece.has_end { @has_end = true }
  @line_count += piece.line_count
  if piece.problem is some(problem) { fail BadLine { line_number: @line_count, problem } }

  var numbers: List<u32> = [0]
  for name, _ in piece.names.numbers { numbers.push(@names.number_of(name)) }
  for code in 1..code_count {
    edit group = @groups[code]
    for change in piece.changes[piece.group_ends[code - 1]..piece.group_ends[code]] {
      group.push(@spill.adopt(change, piece.spill, numbers[piece.spill.carrier(change)]))
    }
  }
}

fn Batch.sorted(take self) -> Batch {
  spill = @spill
  if @line_count < 10_000 {
    for edit group in @groups { spill.sort(edit group) }
  } else {
    @groups.parallel_each((_, edit group) => spill.sort(edit group))
  }

  self
}

pub fn parse(text: [u8]) -> Batch {
  var batch = Batch {}
  batch.add(parse_piece(text))
  batch.sorted()
}

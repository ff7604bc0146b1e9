// Cuts a file or standard input into pieces of whole lines, which cores can work on separately.
import io
import system { Stdin }

// With no file, it reads standard input. `opened` is how a regular file was before it was read, and
// `partial_line` is what came after the last piece.
pub type LineSource {
  file: io.File? = none,
  opened: io.Stat? = none,
  pub readonly bytes_read: Size = 0,
  partial_line: List<u8> = [],
  pub readonly has_ended: Bool = false,
}

// For lines that belong together, so a file that changes before its end is read is a failure. With
// no path, it reads standard input, which may be a file too.
pub fn LineSource.open(path: Path?) -> LineSource {
  file = path.map(each => io.open(each)) else io.open_stdin() else return LineSource.stdin()
  stat = file.stat()
  LineSource { file, opened: if stat.kind is :file { stat } else { none } }
}

// For lines that each stand alone.
pub fn LineSource.stdin() -> LineSource { LineSource {} }

// Returns about `size` bytes, or none at the end. It settles for `min_size` if no more have
// arrived. Only the input's last piece can end without a newline.
pub fn LineSource.next(edit self, size: Size, min_size: Size) -> List<u8>? {
  require size > 0

  var piece = List.filled(@partial_line.size + size, u8(0)), filled = @partial_line.size, end = 0
  piece[..filled].copy_from(@partial_line)
  while not @has_ended and (end == 0 or filled < min_size) {
    if filled == piece.size { piece.grow_by(size, 0) }

    count = @read_into(edit piece[filled..])
    if piece[filled..filled + count].find_last('\n') is some(at) { end = filled + at + 1 }
    filled += count
    @bytes_read += count
    @has_ended = count == 0
  }

  if @has_ended { end = filled }
  @partial_line = copy piece[end..filled]
  piece.truncate(end)
  if piece.is_empty() { none } else { piece }
}

// Returns how many bytes it read, which is zero only at the end.
fn LineSource.read_into(self, edit into: [u8]) -> Size {
  require into.size > 0

  if @file is some(file) {
    count = file.read_at(@bytes_read, edit into)
    if count == 0 and @opened is some(stat) and file.stat() != stat { fail file.error(:changed) }
    return count
  }

  match Stdin.read_into(edit into) {
    :ok(count) => count
    :closed => 0
    :failed(reason) => fail io.Error { path: "standard input", reason }
    :timed_out | :canceled | :malformed => fail io.Error {
      path: "standard input",
      reason: :canceled,
    }
  }
}

// Cuts a file or standard input into pieces of whole lines, which cores can work on separately.
import crc
import io
import system { Stdin }

// `checksum` covers all that has been read, if it was asked for, and `partial_line` is what came
// after the last piece.
pub type LineSource {
  pub readonly bytes_read: Size = 0,
  pub readonly checksum: u64? = none,
  partial_line: List<u8> = [],
  pub readonly has_ended: Bool = false,
}

pub fn LineSource.new(is_summed: Bool = false) -> LineSource {
  LineSource { checksum: if is_summed { 0 } else { none } }
}

// Returns about `size` bytes, or none at the end. It settles for `min_size` if no more have
// arrived. Only the input's last piece can end without a newline. With no file, it reads standard
// input.
pub fn LineSource.next(edit self, file: io.File?, size: Size, min_size: Size) -> List<u8>? {
  require size > 0

  var piece = List.filled(@partial_line.size + size, u8(0)), filled = @partial_line.size, end = 0
  piece[..filled].copy_from(@partial_line)
  while not @has_ended and (end == 0 or filled < min_size) {
    if filled == piece.size { piece.grow_by(size, 0) }

    count = @read_into(file, edit piece[filled..])
    arrived = piece[filled..filled + count]
    if arrived.find_last('\n') is some(at) { end = filled + at + 1 }
    if @checksum is some(sum) { @checksum = crc.crc64(sum, arrived) }
    filled += count
    @bytes_read += count
    @has_ended = count == 0
  }

  if @has_ended { end = filled }
  @partial_line = copy piece[end..filled]
  piece.truncate(end)
  if piece.is_empty() { none } else { piece }
}

// Returns how many bytes it read, which is zero only at the end.
fn LineSource.read_into(self, file: io.File?, edit into: [u8]) -> Size {
  require into.size > 0

  if file is some(opened) { return opened.read_at(@bytes_read, edit into) }

  match Stdin.read_into(edit into) {
    :ok(count) => count
    :closed => 0
    :failed(reason) => fail io.Error { path: "standard input", reason }
    :timed_out | :canceled | :malformed => fail io.Error {
      path: "standard input",
      reason: :canceled,
    }
  }
}

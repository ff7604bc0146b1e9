// Reads and rewrites many records with few system calls, by taking in the bytes between them.
part of records

// Reading or writing about this many more bytes costs as much as another call.
const max_read_distance = 8 << 10
const max_write_gap = 2 << 10

const max_window_bytes = 256 << 10

// A pass over some records, in the order of their addresses. `window` has the file's bytes from
// `start` on, and the other offsets are in it. `changed` is the part that isn't in `rewrites` yet.
pub type Scan {
  start: Size = 0,
  window: List<u8> = [],
  record_at: Size = 0,
  changed: (Size, Size)? = none,
  rewrites: Rewrites = Rewrites {},
}

// Runs of bytes by their offsets, and a hash of the records in them.
pub type Rewrites { runs: List<(Size, List<u8>)> = [], fingerprint: u64 = 0 }

pub fn Scan.new() -> Scan { Scan {} }

// Moves to the first of these records, and reads ahead to those of the others that are near it.
pub fn Scan.advance(edit self, records: Records, pointers: [Pointer]) -> Extent {
  require pointers.size > 0
  claim if succeeds {
    is_expected(pointers[0], checksum(offset_in(pointers[0]), @payload()))
  }

  offset = offset_in(pointers[0])
  @cover(records, pointers, frame_bytes)
  length = @window.load_le32(offset - @start + 4)
  @cover(records, pointers, frame_bytes + Int(length))
  @record_at = offset - @start
  sum = @window.load_le32(@record_at)
  if sum != checksum(offset, @payload()) { fail damaged_at(offset, "has a wrong checksum") }
  expected_extent(pointers[0], sum, length)
}

// Like `advance`, but returns just the first bytes of the payload's room, and verifies nothing. So
// it's only good for an estimate.
pub fn Scan.peek(edit self, records: Records, pointers: [Pointer]) -> (Extent, [u8; 8]) {
  require pointers.size > 0

  @cover(records, pointers, frame_bytes + 8)
  record = @window[offset_in(pointers[0]) - @start..]
  (extent_of(pointers[0], record.load_le32(4)), record.load_le64(frame_bytes).le_bytes())
}

pub fn Scan.payload(self) -> [u8] {
  @window[@record_at + frame_bytes..][..@window.load_le32(@record_at + 4)]
}

// Sees that the window has this many bytes of the first record.
fn Scan.cover(edit self, records: Records, pointers: [Pointer], size: Size) {
  offset = offset_in(pointers[0])
  if @start <= offset and offset + size <= @start + @window.size { return }
  if offset + size > records.file_size() { fail damaged_at(offset, "is cut short") }

  var last = offset
  for pointer in pointers {
    next = offset_in(pointer)
    if next - last > max_read_distance or next - offset > max_window_bytes { break }
    last = next
  }

  @end_run()
  end = min(max(last + first_read_bytes, offset + size), records.file_size())
  @start = offset
  @window.truncate(end - offset)
  @window.grow_to(end - offset, 0)
  records.file.read_into(offset, edit @window)
}

// Replaces the current record. Returns none, and does nothing, if it would need another capacity.
pub fn Scan.rewrite(edit self, payload: [u8]) -> Pointer? {
  if capacity_for(u32(payload.size)) != capacity_for(u32(@payload().size)) { return none }

  if @changed is some((first, last)) and not (first <= @record_at <= last + max_write_gap) {
    @end_run()
  }

  end = @record_at + frame_bytes + payload.size
  @window.grow_to(end, 0)
  sum = frame(@start + @record_at, payload, edit @window[@record_at..end])
  @rewrites.fingerprint = mixed(@rewrites.fingerprint, sum)
  @changed = (@changed?.0 else @record_at, end)
  pointer_to(@start + @record_at, sum)
}

fn Scan.end_run(edit self) {
  if @changed.take() is some((first, end)) {
    @rewrites.runs.push((@start + first, copy @window[first..end]))
  }
}

pub fn Scan.finish(take self) -> Rewrites {
  @end_run()
  take @rewrites
}

// The runs hold the bytes between their records as the scan saw them. So nothing but the rewrites
// of other stretches of the file may have been written since then.
pub fn Records.accept(edit self, take rewrites: Rewrites) {
  if not rewrites.runs.is_empty() {
    @header.fingerprint = mixed(@header.fingerprint, rewrites.fingerprint)
  }

  for (offset, run) in take rewrites.runs { @file.write(offset, run) }
}

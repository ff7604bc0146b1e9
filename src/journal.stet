// All that one batch writes to a file. Applying it twice is the same as applying it once.
//
// Saved, it's a signature, the file's old size, and the offset, size and bytes of each write.
// A checksum of all that ends it. The numbers are little-endian u64s.
import bytes { Bytes }
import crc
import sorted { SortedMap }

const signature = "JOURNAL2"
const checksum_bytes = 8

// `patches` has the bytes to write, by offset. No two overlap, and they cover all that the file
// gains.
pub type Writes {
  pub readonly old_size: Size,
  pub readonly new_size: Size,
  pub readonly patches: SortedMap<Size, List<u8>>,
}

pub fn Writes.new(old_size: Size) -> Writes {
  Writes { old_size, new_size: old_size, patches: SortedMap() }
}

// Small additions are gathered into patches of this size, to save system calls.
const gathered_bytes = 256 << 10

pub fn Writes.append(edit self, data: [u8]) {
  require data.size > 0

  last_at = @patches.last()?.key else 0
  if last_at >= @old_size
      and edit @patches.get(last_at) is some(last)
      and last.size + data.size <= gathered_bytes {
    last.extend(data)
  } else {
    var patch = List<u8>()
    patch.reserve(gathered_bytes)
    patch.extend(data)
    _ = @patches.put(@new_size, patch)
  }

  @new_size += data.size
}

// Returns the offsets of the patches that have a byte in `start..end`.
fn Writes.patches_in(self, start: Size, end: Size) -> List<Size> {
  var offsets = List<Size>()
  for (at, patch) in @patches.iter().less_than(end).descending().pairs() {
    if at + patch.size <= start { break }
    offsets.push(at)
  }

  offsets
}

pub fn Writes.write(edit self, at: Size, take data: List<u8>) {
  require data.size > 0, at + data.size <= @new_size

  end = at + data.size
  for start in @patches_in(at, end) {
    var patch = @patches.remove(start) else panic("the patch was just found")
    if start <= at and end <= start + patch.size {
      copy_overlap(data, at, edit patch, start)
      _ = @patches.put(start, patch)
      return
    }

    if start < at {
      patch.truncate(at - start)
      _ = @patches.put(start, patch)
    } else if start + patch.size > end {
      _ = @patches.put(end, copy patch[end - start..])
    }
  }

  _ = @patches.put(at, data)
}

// Makes the writes in `data`, which is the part of the file that begins at this offset.
pub fn Writes.overlay(self, at: Size, edit data: [u8]) {
  for start in @patches_in(at, at + data.size) {
    copy_overlap(@patches.get(start) else panic("the patch was just found"), start, edit data, at)
  }
}

// Both are parts of one file, and come with their offsets in it.
fn copy_overlap(from: [u8], from_at: Size, edit to: [u8], to_at: Size) {
  start = max(from_at, to_at)
  end = min(from_at + from.size, to_at + to.size)
  if start < end {
    to[start - to_at..end - to_at].copy_from(from[start - from_at..end - from_at])
  }
}

// Passes the journal's bytes to `add` a piece at a time, since they may be most of a table.
pub fn Writes.encode<E>(self, add: fn([u8]) fails E) {
  var checksum: u64 = 0
  @each_piece(piece => {
    checksum = crc.crc64(checksum, piece)
    add(piece)
  })

  add(checksum.le_bytes())
}

fn Writes.each_piece<E>(self, add: fn([u8]) fails E) {
  add(concat([signature, u64(@old_size).le_bytes()]))
  for (at, patch) in @patches.pairs() {
    add(concat([u64(at).le_bytes(), u64(patch.size).le_bytes()]))
    add(patch)
  }
}

pub fn Writes.decode(encoded: [u8]) -> Writes? {
  end = encoded.size - checksum_bytes
  checksum = try encoded.le64(end)
  if checksum != crc.crc64(0, encoded[..end]) { return none }

  var rest = encoded[..end].strip_prefix(signature) else return decode_first_format(encoded[..end])
  var writes = Writes(try size_at(rest, 0))
  rest = rest[8..]
  while not rest.is_empty() {
    data = try rest.slice(16, 16 + try size_at(rest, 8))
    if not writes.restore(try size_at(rest, 0), data) { return none }
    rest = rest[16 + data.size..]
  }

  writes
}

fn size_at(encoded: [u8], at: Int) -> Size? { Size.of(try encoded.le64(at)) }

// Makes a write that was saved. Returns false if it doesn't fit the file.
fn Writes.restore(edit self, at: Size, data: [u8]) -> Bool {
  if data.is_empty() { return true }
  if at != @new_size and at + data.size > @new_size { return false }

  if at == @new_size { @append(data) } else { @write(at, copy data) }
  true
}

// A journal that the program's first version left.
data Journal { old_size: Size, patches: Map<Size, List<u8>>, tail: List<u8> }

Journal is Bytes { is_saved = true }

fn decode_first_format(encoded: [u8]) -> Writes? {
  Journal { old_size, patches, tail } = try bytes.try_decode<Journal>(encoded)
  var writes = Writes(old_size)
  for at, data in patches {
    if not writes.restore(at, data) { return none }
  }

  if writes.restore(old_size, tail) { writes } else { none }
}

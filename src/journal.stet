// All that one batch writes to a file. Applying it twice is the same as applying it once.
//
// Saved, it's a signature, the file's old size, and the offset, size and bytes of each write.
// A checksum of all that ends it. The numbers are little-endian u64s.
part proofs/journal

import bytes { Bytes }
import crc
import sorted { SortedMap }

const signature = "JOURNAL2"
const checksum_bytes = 8

type Patches = SortedMap<Size, List<u8>>

pub spec data Write { at: Int, data: List<u8> }

// `patches` has the bytes to write, by offset. `history` has the writes as they were asked for.
pub type Writes {
  pub readonly old_size: Size,
  pub readonly new_size: Size,
  pub readonly patches: SortedMap<Size, List<u8>>,
  history: ProofOnly<List<Write>> = proof_only([]),
}
  // No two patches overlap, so they can be written in any order.
  claim are_disjoint(@patches) and are_within(@patches, @new_size)
  // They have the latest write's byte wherever there was a write, and nothing else.
  claim agree_with(@patches, @history)
  claim every offset: Size {
    latest(@history, offset) is none or is_patched(@patches, offset)
  }
  // That includes all that the file gains.
  claim @old_size <= @new_size
    and every offset in @old_size..@new_size { latest(@history, offset) is not none }

spec fn latest(history: [Write], offset: Int) -> u8? {
  last = history.last() else return none
  if last.at <= offset < last.at + last.data.size { return last.data[offset - last.at] }
  latest(history[..history.size - 1], offset)
}

// The byte that the batch leaves at this offset, or none if it doesn't write there.
pub spec fn Writes.byte_at(self, offset: Int) -> u8? { latest(@history, offset) }

pub fn Writes.new(old_size: Size) -> Writes {
  Writes { old_size, new_size: old_size, patches: SortedMap() }
}

// Small additions are gathered into patches of this size, to save system calls.
const gathered_bytes = 256 << 10

pub fn Writes.append(edit self, data: [u8]) {
  require data.size > 0
  claim @history == old @history + [Write { at: old @new_size, data }]

  extend_patches(edit @patches, @old_size, @new_size, data, @history)
  @history = proof_only(@history + [Write { at: @new_size, data }])
  @new_size += data.size
}

fn extend_patches(
  edit patches: Patches,
  old_size: Size,
  size: Size,
  data: [u8],
  history: ProofOnly<List<Write>>,
) {
  proved require data.size > 0, stand_for(patches, history, size)
  claim stand_for(patches, history + [Write { at: size, data }], size + data.size)

  proof latest_write_wins(history, Write { at: size, data })
  last_at = patches.last()?.key else 0
  if last_at >= old_size
      and edit patches.get(last_at) is some(last)
      and last_at + last.size == size
      and last.size + data.size <= gathered_bytes {
    last.extend(data)
    prove every offset in size..size + data.size { covers(patches, last_at, offset) }
  } else {
    var patch = List<u8>()
    patch.reserve(gathered_bytes)
    patch.extend(data)
    _ = patches.put(size, patch)
    prove every offset in size..size + data.size { covers(patches, size, offset) }
  }

  prove every start: Size {
    every offset: Size {
      if covers(old patches, start, offset) { covers(patches, start, offset) }
    }
  }
}

// Returns the offsets of the patches that have a byte in `start..end`.
fn patches_in(patches: Patches, start: Size, end: Size) -> List<Size> {
  proved require are_disjoint(patches)
  claim every at in result { at < end }
  claim every at: Size {
    if overlaps(patches, at, start, end) { result.has(at) }
  }

  var offsets = List<Size>()
  for entry in patches.iter().less_than(end).descending() {
    invariant _rest.is_valid() and _rest.is_reversed()
    invariant every each in _rest.entries() {
      each.key < end and patches.get(each.key) == each.value
    }

    invariant every at: Size {
      if overlaps(patches, at, start, end) {
        offsets.has(at) or any each in _rest.entries() { each.key == at }
      }
    }

    if entry.key + entry.value.size <= start { break }
    offsets.push(entry.key)
  }

  offsets
}

pub fn Writes.write(edit self, at: Size, take data: List<u8>) {
  require data.size > 0, at + data.size <= @new_size
  claim @history == old @history + [Write { at, data: old data }]

  overwrite(edit @patches, at, data, proof_only(@new_size), @history)
  @history = proof_only(@history + [Write { at, data: old data }])
}

fn overwrite(
  edit patches: Patches,
  at: Size,
  take data: List<u8>,
  size: ProofOnly<Size>,
  history: ProofOnly<List<Write>>,
) {
  proved require data.size > 0, at + data.size <= size, stand_for(patches, history, size)
  claim stand_for(patches, history + [Write { at, data: old data }], size)

  end = at + data.size
  starts = patches_in(patches, at, end)
  if starts.first() is some(start) and write_within(edit patches, start, at, data) {
    proof writing_within_stands(old patches, patches, history, size, start, Write { at, data })
    return
  }

  for done, start in starts {
    invariant stand_for_rest(patches, history, size, at, end)
    invariant every each: Size {
      if overlaps(patches, each, at, end) {
        any i in done..starts.size { starts[i] == each }
      }
    }

    cut_out(edit patches, start, at, end, size, history)
  }

  spec cut = patches
  _ = patches.put(at, data)
  proof filling_the_gap_stands(cut, patches, history, size, at, old data)
}

// Makes the write in the patch at `start`, if that has room for all of it.
fn write_within(edit patches: Patches, start: Size, at: Size, data: [u8]) -> Bool {
  proved require patches.is_valid()
  claim if result {
    is_written_within(old patches, patches, start, Write { at, data })
  } else {
    identical(patches, old patches)
  }

  size = patches.get(start)?.size else return false
  if at < start or start + size < at + data.size { return false }

  edit patch = patches.get(start) else panic("the patch was just found")
  copy_overlap(data, at, edit patch, start)
  true
}

// Keeps just the parts of a patch that are outside `at..end`.
fn cut_out(
  edit patches: Patches,
  start: Size,
  at: Size,
  end: Size,
  size: ProofOnly<Size>,
  history: ProofOnly<List<Write>>,
) {
  proved require at < end, start < end, stand_for_rest(patches, history, size, at, end)
  claim stand_for_rest(patches, history, size, at, end)
  claim every each: Size {
    if overlaps(patches, each, at, end) { each != start and overlaps(old patches, each, at, end) }
  }

  var patch = patches.remove(start) else panic("the patch was just found")
  if start + patch.size > end { _ = patches.put(end, copy patch[end - start..]) }
  if start < at {
    patch.truncate(at - start)
    _ = patches.put(start, patch)
  }

  proof cutting_keeps_the_rest(old patches, patches, history, size, start, at, end)
}

// Makes the writes in `data`, which is the part of the file that begins at this offset.
pub fn Writes.overlay(self, at: Size, edit data: [u8]) {
  claim every i in 0..data.size { data[i] == (@byte_at(at + i) else (old data)[i]) }

  starts = patches_in(@patches, at, at + data.size)
  for done, start in starts {
    invariant every i in 0..data.size {
      if any k in 0..done { covers(@patches, starts[k], at + i) } {
        @byte_at(at + i) == data[i]
      } else {
        data[i] == (old data)[i]
      }
    }

    copy_overlap(@patches.get(start) else panic("the patch was just found"), start, edit data, at)
  }
}

// Both are parts of one file, and come with their offsets in it.
fn copy_overlap(from: [u8], from_at: Size, edit to: [u8], to_at: Size) {
  claim every i in 0..to.size {
    to[i]
      == if from_at <= to_at + i < from_at + from.size {
        from[to_at + i - from_at]
      } else {
        (old to)[i]
      }
  }

  start = max(from_at, to_at)
  end = min(from_at + from.size, to_at + to.size)
  if start < end {
    to[start - to_at..end - to_at].copy_from(from[start - from_at..end - from_at])
  }
}

// Passes the journal's bytes to `add` a piece at a time, since they may be most of a table.
pub fn Writes.encode<E>(self, add: fn([u8]) fails E) {
  var checksum: u64 = 0
  @each_piece(piece => {
    checksum = crc.crc64(checksum, piece)
    add(piece)
  })

  add(checksum.le_bytes())
}

fn Writes.each_piece<E>(self, add: fn([u8]) fails E) {
  add(concat([signature, u64(@old_size).le_bytes()]))
  for (at, patch) in @patches.pairs() {
    add(concat([u64(at).le_bytes(), u64(patch.size).le_bytes()]))
    add(patch)
  }
}

pub fn Writes.decode(encoded: [u8]) -> Writes? {
  end = encoded.size - checksum_bytes
  checksum = try encoded.le64(end)
  if checksum != crc.crc64(0, encoded[..end]) { return none }

  var rest = encoded[..end].strip_prefix(signature) else return decode_first_format(encoded[..end])
  var writes = Writes(try size_at(rest, 0))
  rest = rest[8..]
  while not rest.is_empty() {
    data = try rest.slice(16, 16 + try size_at(rest, 8))
    if not writes.restore(try size_at(rest, 0), data) { return none }
    rest = rest[16 + data.size..]
  }

  writes
}

fn size_at(encoded: [u8], at: Int) -> Size? { Size.of(try encoded.le64(at)) }

// Makes a write that was saved. Returns false if it doesn't fit the file.
fn Writes.restore(edit self, at: Size, data: [u8]) -> Bool {
  if data.is_empty() { return true }
  if at != @new_size and at + data.size > @new_size { return false }

  if at == @new_size { @append(data) } else { @write(at, copy data) }
  true
}

// A journal that the program's first version left.
data Journal { old_size: Size, patches: Map<Size, List<u8>>, tail: List<u8> }

Journal is Bytes { is_saved = true }

fn decode_first_format(encoded: [u8]) -> Writes? {
  Journal { old_size, patches, tail } = try bytes.try_decode<Journal>(encoded)
  var writes = Writes(old_size)
  for at, data in patches {
    if not writes.restore(at, data) { return none }
  }

  if writes.restore(old_size, tail) { writes } else { none }
}

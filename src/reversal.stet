// What takes one batch back: the earlier carrier of each prefix that it changed.
//
// Each entry is a *key*, which is the prefix's codes and a zero as big-endian u16s, and then the
// carrier's id as a little-endian u32, or zero if it had none. So keys sort as a batch's changes
// do. The entries are in that order, in records of one size, whose room fits any later batch's.
import ./carriers { Carriers }
import ./changes { Change, Replacement, Spill, code_count }
import ./handover { Handover }
import ./page_edit { Context }
import ./records { Extent, Pointer, Records }
import ./stems { CarrierId, first_full_stem }

// With its frame, this fills an extent. Only a single entry is ever longer.
const chunk_bytes = (16 << 10) - records.frame_bytes
const carrier_bytes = 4

// A record whose keys are at most `last_key`, and above that of the chunk before it. With `size`,
// it can be released without being read, so damage in it doesn't outlast its batch.
pub data Chunk { pointer: Pointer, size: u32, last_key: List<u8> }
  where first_key(last_key)?.size == last_key.size

pub data Reversal { chunks: List<Chunk> = [] }

// The changes that take a batch back, grouped and sorted as a batch's are. Their carriers are the
// table's own ids.
pub data Undoing { groups: List<List<Change>>, spill: Spill }

// The replacements of one prefix have to be in the batch's order, since it's the first that counts.
pub fn Reversal.store(edit file: Records, from: Spill, replacements: [Replacement]) -> Reversal {
  var spill = Spill(), groups = List.filled(code_count, List<Change>())
  for Replacement { change, earlier_carrier } in replacements {
    groups[from.code(change, 0)].push(spill.adopt(change, from, earlier_carrier))
  }

  var chunks = List<Chunk>(), payload = List<u8>(), key = List<u8>(), last_key = List<u8>()
  for edit group in groups {
    spill.sort(edit group)
    for change in group {
      set_key(edit key, spill, change)
      if key == last_key { continue }

      if not payload.is_empty() and payload.size + key.size + carrier_bytes > chunk_bytes {
        chunks.push(Chunk.put(edit file, none, payload, last_key))
        payload.clear()
      }

      put_entry(edit payload, key, spill.carrier(change))
      swap(edit key, edit last_key)
    }
  }

  if not payload.is_empty() { chunks.push(Chunk.put(edit file, none, payload, last_key)) }
  Reversal { chunks }
}

pub fn Reversal.load(self, file: Records, names: Carriers) -> Undoing {
  var spill = Spill(), groups = List.filled(code_count, List<Change>())
  for index in 0..@chunks.size {
    @each_entry(file, index, (key, carrier) => {
      if CarrierId.of(carrier) is some(id) { _ = names.name_of(id) }
      change = spill.change(key.size / 2 - 1, carrier, depth => code_in(key, depth) - 1)
      groups[code_in(key, 0)].push(change)
    })
  }

  Undoing { groups, spill }
}

// Drops the prefixes that these sorted changes name. It reads only the chunks that could have one.
pub fn Reversal.leave_alone(edit self, edit file: Records, spill: Spill, changes: [Change]) {
  var chunks = List<Chunk>(), kept = List<u8>()
  for index, named in @split_by_chunk(spill, changes) {
    chunk = @chunks[index]
    if named.is_empty() {
      chunks.push(chunk)
      continue
    }

    kept.clear()
    @each_entry_with_change(file, index, spill, named, (key, carrier, change) => {
      if change is none { put_entry(edit kept, key, carrier) }
    })

    if kept.is_empty() {
      file.release(chunk.extent())
    } else if kept.size < chunk.size {
      chunks.push(Chunk.put(edit file, chunk.extent(), kept, chunk.last_key))
    } else {
      chunks.push(chunk)
    }
  }

  @chunks = chunks
}

// Whether it would give a prefix another carrier than its change does. The changes have to be
// sorted, with one to each prefix. It reads only the chunks that could have one.
pub fn Reversal.reverses(self, file: Records, context: Context, changes: [Change]) -> Bool {
  var is_reversed = false
  for index, named in @split_by_chunk(context.spill, changes) {
    if named.is_empty() { continue }

    @each_entry_with_change(file, index, context.spill, named, (_, carrier, change) => {
      if change is some(found) and context.carrier(found) != carrier { is_reversed = true }
    })
  }

  is_reversed
}

// Rewrites the chunks that would give a prefix back to the carrier that's handing over, and returns
// whether there were any.
pub fn Reversal.hand_over(edit self, edit file: Records, handover: Handover) -> Bool {
  var payload = List<u8>(), has_any = false
  for index in 0..@chunks.size {
    var is_changed = false
    payload.clear()
    @each_entry(file, index, (key, carrier) => {
      if carrier == handover.from { is_changed = true }
      put_entry(edit payload, key, handover.carrier_after(carrier))
    })

    if not is_changed { continue }

    edit chunk = @chunks[index]
    chunk.pointer = file.put(chunk.extent(), payload)
    has_any = true
  }

  has_any
}

pub fn Reversal.extents(self) -> List<Extent> { @chunks.map(chunk => chunk.extent()) }

pub fn Reversal.release(take self, edit file: Records) {
  for chunk in @chunks { file.release(chunk.extent()) }
}

fn Chunk.put(edit file: Records, current: Extent?, payload: [u8], last_key: [u8]) -> Chunk {
  // allow(slow-guard): it goes through one key, once for each record that's written.
  Chunk { pointer: file.put(current, payload), size: u32(payload.size), last_key: copy last_key }
}

fn Chunk.extent(self) -> Extent { records.extent_of(@pointer, @size) }

// For each chunk, returns those of the sorted changes whose prefixes it could have.
fn Reversal.split_by_chunk(self, spill: Spill, changes: [Change]) -> List<[Change]> {
  var parts = List<[Change]>(), rest = changes
  for chunk in @chunks {
    count = rest.partition_point(change => compare(spill, change, chunk.last_key) <= 0)
    parts.push(rest[..count])
    rest = rest[count..]
  }

  parts
}

// Like `each_entry`, and also gives the first of the sorted changes that names the entry's prefix.
fn Reversal.each_entry_with_change(
  self,
  file: Records,
  index: Size,
  spill: Spill,
  changes: [Change],
  visit: fn([u8], u32, Change?),
) {
  var ahead = changes
  @each_entry(file, index, (key, carrier) => {
    while ahead.size > 0 and compare(spill, ahead[0], key) < 0 { ahead = ahead[1..] }
    is_named = ahead.size > 0 and compare(spill, ahead[0], key) == 0
    visit(key, carrier, if is_named { ahead[0] } else { none })
  })
}

// Reads and verifies one chunk.
fn Reversal.each_entry<E>(self, file: Records, index: Size, visit: fn([u8], u32) fails E) {
  chunk = @chunks[index]
  record = file.read(chunk.pointer)
  damage = records.damaged(record.extent.address, "isn't a list of earlier carriers")
  if record.payload.size != chunk.size { fail damage }

  var rest = record.payload[..]
  var previous = if index == 0 { rest[..0] } else { @chunks[index - 1].last_key[..] }
  while not rest.is_empty() {
    key = first_key(rest) else fail damage
    carrier = rest.le32(key.size) else fail damage
    if key <= previous { fail damage }

    visit(key, carrier)
    previous = key
    rest = rest[key.size + carrier_bytes..]
  }

  if previous > chunk.last_key[..] { fail damage }
}

inline fn put_entry(edit payload: List<u8>, key: [u8], carrier: u32) {
  payload.extend(key)
  payload.put_le32(carrier)
}

// The result is negative if the change's prefix comes before the key's, and zero if it's the same.
inline fn compare(spill: Spill, change: Change, key: [u8]) -> Int {
  var depth: Size = 0
  while spill.code(change, depth) == code_in(key, depth) and code_in(key, depth) != 0 { depth += 1 }
  spill.code(change, depth) - code_in(key, depth)
}

fn set_key(edit key: List<u8>, spill: Spill, change: Change) {
  key.clear()
  loop {
    code = spill.code(change, key.size / 2)
    key.put_be16(u16(code))
    if code == 0 { return }
  }
}

inline fn code_in(key: [u8], depth: Int) -> Int { key.load_be16(2 * depth) }

// Returns none unless the bytes begin with a prefix's key. All of its stems but the last are full.
fn first_key(entries: [u8]) -> [u8]? {
  var at = 0
  loop {
    code = try entries.be16(at)
    next = try entries.be16(at + 2)
    if not (0 < code < code_count) { return none }
    if next == 0 { return entries[..at + 4] }
    if code <= first_full_stem { return none }
    at += 2
  }
}

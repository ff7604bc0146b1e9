// A crowded page of the first format: a slot for every three digits, which already holds their
// longest match. Today's direct tables are in ../packed_page.stet.
import ./keys { CarrierOrAddress }
import ../stems {
  CarrierId, EntryKey, Match, Stem, cut, first_full_stem, key_count, length_of, shorter, slot_count,
  stem_count, stride,
}

// `cells` has a value for each key, or zero. The cells of the full stems are the slots, and a
// shorter stem is copied into each that it covers. It keeps its own cell too, so that it can come
// back after it has been hidden. `owner_lengths` has the length of the stem that's in each slot.
pub type DirectTable {
  pub readonly cells: List<u32>,
  pub readonly owner_lengths: List<u8>,
  pub readonly entry_count: Int,
} where cells.size == key_count and owner_lengths.size == slot_count
  claim every slot in 0..slot_count { has_right_owner(@cells, @owner_lengths, slot) }
  claim @entry_count == range_list(0, key_count).count(key => is_entry(@cells, @owner_lengths, key))

// Returns the length and the carrier of the longest short stem that covers the slot, or zeros.
fn inherited(cells: [u32], slot: Int) -> (u8, u32) {
  require cells.size == key_count, 0 <= slot < slot_count

  two_digits = 10 + slot / 10
  one_digit = slot / 100
  if cells[two_digits] != 0 { return (2, cells[two_digits]) }
  if cells[one_digit] != 0 { (1, cells[one_digit]) } else { (0, 0) }
}

fn has_right_owner(cells: [u32], owner_lengths: [u8], slot: Int) -> Bool {
  require cells.size == key_count, owner_lengths.size == slot_count, 0 <= slot < slot_count

  carrier = cells[first_full_stem + slot]
  length = owner_lengths[slot]
  if length == stride { carrier != 0 } else { (length, carrier) == inherited(cells, slot) }
}

// A copy isn't an entry.
fn is_entry(cells: [u32], owner_lengths: [u8], key: Int) -> Bool {
  require cells.size == key_count, owner_lengths.size == slot_count, 0 <= key < key_count

  if first_full_stem <= key < stem_count { return owner_lengths[key - first_full_stem] == stride }
  cells[key] != 0
}

pub fn DirectTable.new() -> DirectTable {
  claim result.entry_count == 0
  claim every key: EntryKey { result.get(key) is none }

  DirectTable {
    cells: List.filled(key_count, u32(0)),
    owner_lengths: List.filled(slot_count, u8(0)),
    entry_count: 0,
  }
}

// Returns none if any slot has the wrong owner.
pub fn DirectTable.checked(take cells: List<u32>, take owner_lengths: List<u8>) -> DirectTable? {
  require cells.size == key_count, owner_lengths.size == slot_count

  for slot in 0..slot_count {
    if not has_right_owner(cells, owner_lengths, slot) { return none }
  }

  var entry_count = 0
  for key in 0..key_count { entry_count += Int(is_entry(cells, owner_lengths, key)) }

  DirectTable { cells, owner_lengths, entry_count }
}

pub fn DirectTable.get(self, key: EntryKey) -> CarrierOrAddress? {
  if is_entry(@cells, @owner_lengths, key) { CarrierOrAddress.of(@cells[key]) } else { none }
}

// Stores a value, or with none, removes it.
pub fn DirectTable.set(edit self, key: EntryKey, value: CarrierOrAddress?) {
  claim @get(key) == value
  claim every other: EntryKey { other == key or @get(other) == (old self).get(other) }
  claim @entry_count
    == old @entry_count + Int(value is not none) - Int((old self).get(key) is not none)

  spec before = self
  @entry_count += Int(value is not none) - Int(is_entry(@cells, @owner_lengths, key))
  store(edit @cells, edit @owner_lengths, key, value else 0)
  proof count_differs_at(
    range_list(0, key_count),
    key,
    each => is_entry(@cells, @owner_lengths, each),
    each => is_entry(before.cells, before.owner_lengths, each),
  )
}

fn store(edit cells: [u32], edit owner_lengths: [u8], key: EntryKey, cell: u32) {
  require cells.size == key_count, owner_lengths.size == slot_count
  proved require every slot in 0..slot_count { has_right_owner(cells, owner_lengths, slot) }
  claim every slot in 0..slot_count { has_right_owner(cells, owner_lengths, slot) }
  claim is_entry(cells, owner_lengths, key) == (cell != 0) and (cell == 0 or cells[key] == cell)
  claim every other in 0..key_count {
    other == key
      or is_entry(cells, owner_lengths, other) == is_entry(old cells, old owner_lengths, other)
  }

  claim every other in 0..key_count {
    if other != key and is_entry(cells, owner_lengths, other) { cells[other] == (old cells)[other] }
  }

  cells[key] = cell
  if key >= stem_count { return }

  (first, end) = covered_slots(key)
  if length_of(key) == stride {
    owner_lengths[first] = if cell == 0 { 0 } else { stride }
  }

  copy_short_stems(edit cells, edit owner_lengths, first, end)
}

// Returns the first slot that begins with the stem, and the one after the last.
fn covered_slots(stem: Stem) -> (Int, Int) {
  (first, count) = match length_of(stem) {
    1 => (stem * 100, 100)
    2 => ((stem - 10) * 10, 10)
    3 => (stem - first_full_stem, 1)
  }

  (first, first + count)
}

// Gives each slot in `first..end` to its longest short stem, unless it has a full stem of its own.
fn copy_short_stems(edit cells: [u32], edit owner_lengths: [u8], first: Int, end: Int) {
  require cells.size == key_count, owner_lengths.size == slot_count, 0 <= first <= end <= slot_count
  claim are_copied(old cells, old owner_lengths, cells, owner_lengths, first, end)

  for slot in first..end {
    if owner_lengths[slot] == stride { continue }
    (length, carrier) = inherited(cells, slot)
    owner_lengths[slot] = length
    cells[first_full_stem + slot] = carrier
  }
}

spec fn are_copied(
  old_cells: [u32],
  old_lengths: [u8],
  cells: [u32],
  lengths: [u8],
  first: Int,
  end: Int,
) -> Bool {
  require old_cells.size == key_count, cells.size == key_count
  require old_lengths.size == slot_count, lengths.size == slot_count

  (every key in 0..key_count {
    slot = key - first_full_stem
    is_copy = 0 <= slot < slot_count and first <= slot < end and old_lengths[slot] != stride
    cells[key] == if is_copy { inherited(old_cells, slot).1 } else { old_cells[key] }
  })
    and every slot in 0..slot_count {
      is_copy = first <= slot < end and old_lengths[slot] != stride
      lengths[slot] == if is_copy { inherited(old_cells, slot).0 } else { old_lengths[slot] }
    }
}

pub fn DirectTable.longest(self, dialed: Stem) -> Match? {
  claim if result is some(found) {
    found.length <= length_of(dialed) and @get(cut(dialed, found.length)) == found.carrier
  }

  claim every length in 1..=length_of(dialed) {
    if length > (result?.length else 0) { @get(cut(dialed, length)) is none }
  }

  length = length_of(dialed)
  if length == stride {
    carrier = try CarrierId.of(@cells[dialed])
    return Match { length: @owner_lengths[dialed - first_full_stem], carrier }
  }

  // The number ends partway through the page, so it has no slot.
  if CarrierId.of(@cells[dialed]) is some(carrier) { return Match { length, carrier } }
  if length == 1 { return none }
  Match { length: 1, carrier: try CarrierId.of(@cells[shorter(dialed)]) }
}

pub proof fn counts_its_entries(direct: DirectTable) {
  claim direct.entry_count == range_list(0, key_count).count(key => direct.get(key) is not none)
}

part of packed_page

// Reads the bytes into `page`, whose lists it reuses. Returns false unless they're a whole page,
// with its slots and stems in order, and the right owner in every cell.
pub simd fn unpack(bytes: [u8], edit page: OpenPage) -> Bool {
  claim never panics

  if bytes.size < header_bytes or not is_packed(bytes) { return false }

  packed = PackedPage(bytes)
  if packed.value_shift() == 0 or packed.end() != bytes.size { return false }

  page.prefixes.clear()
  page.links.clear()
  has_own_parts = if packed.is_direct() {
    packed.load_words(bytes, edit page.links.slots) and packed.load_cells(bytes, edit page.prefixes)
  } else {
    packed.load_list(bytes, edit page.links.slots, edit page.prefixes)
  }

  has_own_parts and packed.load_children(bytes, edit page.links) and has_sound_leaves(page.links)
}

inline fn PackedPage.load_words(self, bytes: [u8], edit slots: List<u16>) -> Bool {
  proved require @fits(bytes), @is_direct()
  claim never panics

  if @link_count() == 0 { return true }

  for index in 0..word_count {
    word = bytes.load_le64(@slots_at() + 8 * index)
    if Int(word >> slots_per_word) != slots.size { return false }

    var bits = word & ((1 << slots_per_word) - 1)
    while bits != 0 {
      slots.push(u16(index * slots_per_word + masks.first_set_bit(bits)))
      bits = masks.clear_first_set_bit(bits)
    }
  }

  slots.size == @link_count()
}

inline fn PackedPage.load_cells(self, bytes: [u8], edit prefixes: ShortList) -> Bool {
  proved require @fits(bytes), @is_direct(), prefixes.entries.is_empty()
  claim never panics

  count = @cell_count()
  if not [0, 10, first_full_stem, stem_count].has(count) { return false }

  // Each ten cells have the same parent, whose stem is one digit shorter.
  start = @cells_at()
  for first in 0..count by 10 {
    invariant first % 10 == 0
    invariant every entry in prefixes.entries { entry.key < first }

    parent = if first == 0 { 0 } else { @value(bytes, start, shorter(first)) }
    var (owned, copies) = @classify_cells(bytes, start, first, parent)
    if owned | copies != ten_bits { return false }

    spec var done = 0
    while owned != 0 {
      invariant 0 <= done <= 10
      invariant every k in 0..64 {
        if has_bit(owned, k) { done <= k < 10 }
      }

      invariant every entry in prefixes.entries { entry.key < first + done }

      key = first + masks.first_set_bit(owned)
      prefixes.push(Entry {
        key,
        value: Value.of(carrier_in(@value(bytes, start, key))) else return false,
      })

      spec done = key - first + 1
      owned = masks.clear_first_set_bit(owned)
    }
  }

  true
}

const ten_bits: u64 = (1 << 10) - 1

// Returns which of ten cells have a prefix of their own, and which are copies of their parent.
inline fn PackedPage.classify_cells(
  self,
  bytes: [u8],
  start: Int,
  first: Stem,
  parent: Cell,
) -> (u64, u64) {
  proved require @value_shift() > 0, 0 <= start, start + @value_bytes(first + 10) <= bytes.size
  proved require @value_shift() > 1 or parent < 1 << 16
  claim never panics
  claim every k in 10..64 { not has_bit(result.0, k) }

  length = u16(length_of(first))
  if @value_shift() == 1 and bytes.slice(start + 2 * first, start + 2 * first + 32) is some(block) {
    narrow_parent = u16(parent)
    return (
      u64(masks.bitmask_x16(k => block.load_le16(2 * k) & 3 == length)) & ten_bits,
      u64(masks.bitmask_x16(k => block.load_le16(2 * k) == narrow_parent)) & ten_bits,
    )
  }

  var owned: u64 = 0, copies: u64 = 0
  for k in 0..10 {
    cell = @value(bytes, start, first + k)
    owned |= u64(length_in(cell) == length) << k
    copies |= u64(cell == parent) << k
  }

  (owned, copies)
}

fn PackedPage.load_list(
  self,
  bytes: [u8],
  edit slots: List<u16>,
  edit prefixes: ShortList,
) -> Bool {
  proved require @fits(bytes), not @is_direct(), prefixes.entries.is_empty(), slots.is_empty()
  claim never panics

  var lowest = 0
  for link in 0..@link_count() {
    slot = bytes.load_le16(@slots_at() + 2 * link)
    if not (lowest <= slot < slot_count) { return false }
    slots.push(slot)
    lowest = slot + 1
  }

  lowest = 0
  for index in 0..@cell_count() {
    stem = bytes.load_le16(@cells_at() + 2 * index)
    if not (lowest <= stem < stem_count) { return false }
    prefixes.push(Entry {
      key: stem,
      value: Value.of(@value(bytes, @values_at(), index)) else return false,
    })

    lowest = stem + 1
  }

  true
}

inline fn PackedPage.load_children(self, bytes: [u8], edit links: Links) -> Bool {
  proved require @fits(bytes)
  claim never panics

  links.starts.clear()
  load_u16s(bytes[@starts_at()..@leaf_stems_at()], edit links.starts, n => n)

  leaf_stems = bytes[@leaf_stems_at()..@leaf_carriers_at()]
  if @stem_shift() == 0 {
    for stem in leaf_stems { links.leaf_stems.push(stem) }
  } else {
    load_u16s(leaf_stems, edit links.leaf_stems, n => n)
  }

  if @value_shift() == 1 {
    load_u16s(bytes[@leaf_carriers_at()..@pointers_at()], edit links.leaf_carriers, n => u32(n))
  } else {
    for index in 0..@leaf_entry_count() {
      links.leaf_carriers.push(u32.of(@value(bytes, @leaf_carriers_at(), index)) else return false)
    }
  }

  if @has_pointers() {
    for link in 0..@link_count() { links.pointers.push(@pointer(bytes, link)) }
  } else {
    links.pointers.grow_to(@link_count(), 0)
  }

  var top_stem: u16 = 0
  for stem in links.leaf_stems { top_stem = max(top_stem, stem) }
  top_stem < if @stem_shift() == 0 { first_full_stem } else { stem_count }
}

inline fn load_u16s<T>(bytes: [u8], edit out: List<T>, convert: fn(u16) -> T) {
  for i in 0..bytes.size / 2 { out.push(convert(bytes.load_le16(2 * i))) }
}

// Its loops count faults instead of stopping at one, so that they have no branches.
inline fn has_sound_leaves(links: Links) -> Bool {
  claim never panics

  starts = links.starts[..]
  leaf_stems = links.leaf_stems[..]
  if starts.size != links.pointers.size + 1 { return false }
  if starts[0] != 0 or starts[starts.size - 1] != leaf_stems.size { return false }

  // A link has either entries or a pointer.
  var faults: u32 = 0
  for link, pointer in links.pointers {
    size = i32(starts[link + 1]) - i32(starts[link])
    faults |= u32((size < 0) | (size > max_leaf_entries) | ((size == 0) == (pointer == 0)))
  }

  for carrier in links.leaf_carriers { faults |= u32(carrier == 0) }
  if faults != 0 { return false }

  // The stems rise in every leaf if each place where they don't is the start of one.
  var falls = 0
  for at in 1..leaf_stems.size { falls += Int(leaf_stems[at - 1] >= leaf_stems[at]) }
  var previous = 0
  for start in starts {
    if previous < start < leaf_stems.size {
      falls -= Int(leaf_stems[start - 1] >= leaf_stems[start])
    }

    previous = start
  }

  falls == 0
}

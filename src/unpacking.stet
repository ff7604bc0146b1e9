part of packed_page

// Reads the bytes into `page`, whose lists it reuses. Returns false unless they're a whole page,
// with its slots and stems in order, and the right owner in every cell.
pub simd fn unpack(bytes: [u8], edit page: OpenPage) -> Bool {
  claim never panics
  claim if result { is_packing_of(bytes, page) }

  if bytes.size < header_bytes or not is_packed(bytes) { return false }

  packed = PackedPage(bytes)
  if packed.value_shift() == 0 or packed.end() != bytes.size { return false }

  page.prefixes.clear()
  page.links.clear()
  has_own_parts = if packed.is_direct() {
    packed.load_words(bytes, edit page.links.slots) and packed.load_cells(bytes, edit page.prefixes)
  } else {
    packed.load_list(bytes, edit page.links.slots, edit page.prefixes)
  }

  has_own_parts and packed.load_children(bytes, edit page.links) and has_sound_leaves(page.links)
}

inline fn PackedPage.load_words(self, bytes: [u8], edit slots: List<u16>) -> Bool {
  proved require @fits(bytes), @is_direct(), slots.is_empty()
  claim never panics
  claim if result {
    are_slots_below(slots, slot_count) and @holds_slots(bytes, slots)
  }

  if @link_count() == 0 { return true }

  for index in 0..word_count {
    invariant every earlier in 0..index { @holds_word(bytes, slots, earlier) }

    word = bytes.load_le64(@slots_at() + 8 * index)
    if Int(word >> slots_per_word) != slots.size { return false }

    push_slots(index * slots_per_word, word, edit slots)
  }

  slots.size == @link_count()
}

inline fn push_slots(first: Int, word: u64, edit slots: List<u16>) {
  proved require slots.size <= first <= slot_count, are_slots_below(slots, first)
  claim never panics
  claim are_slots_below(slots, first + slots_per_word) and slots.size <= first + slots_per_word
  claim has_bits_for(slots, first, word) and continues(old slots, slots, first)

  var bits = word & ((1 << slots_per_word) - 1)
  spec var done = 0
  while bits != 0 {
    invariant 0 <= done <= slots_per_word and slots.size <= first + done
    invariant every k in 0..64 {
      has_bit(bits, k) == (done <= k < slots_per_word and has_bit(word, k))
    }

    invariant are_slots_below(slots, first + done) and continues(old slots, slots, first)
    invariant every k in 0..done {
      has_bit(word, k) == any slot in slots { slot == first + k }
    }

    slots.push(u16(first + masks.first_set_bit(bits)))
    spec done = masks.first_set_bit(bits) + 1
    bits = masks.clear_first_set_bit(bits)
  }
}

inline fn PackedPage.load_cells(self, bytes: [u8], edit prefixes: ShortList) -> Bool {
  proved require @fits(bytes), @is_direct(), prefixes.entries.is_empty()
  claim never panics
  claim if result { @holds_prefixes(bytes, prefixes) }

  count = @cell_count()
  if not [0, 10, first_full_stem, stem_count].has(count) { return false }

  for tens in 0..count / 10 {
    if not @load_ten_cells(bytes, 10 * tens, edit prefixes) { return false }
  }

  true
}

// Each ten cells have the same parent, whose stem is one digit shorter.
inline fn PackedPage.load_ten_cells(
  self,
  bytes: [u8],
  first: Stem,
  edit prefixes: ShortList,
) -> Bool {
  proved require @fits(bytes), @is_direct(), first % 10 == 0, first + 10 <= @cell_count()
  proved require @has_read_cells(bytes, prefixes, first)
  claim never panics
  claim if result { @has_read_cells(bytes, prefixes, first + 10) }

  start = @cells_at()
  parent = if first == 0 { 0 } else { @value(bytes, start, shorter(first)) }
  var (owned, copies) = @classify_cells(bytes, start, first, parent)
  if owned | copies != ten_bits { return false }

  prove every k in 0..10 { has_bit(owned, k) or has_bit(copies, k) }
  prove every stem in first..first + 10 {
    has_bit(owned, stem - first) == @is_owned(bytes, stem)
      and (@is_owned(bytes, stem) or @is_copy(bytes, stem))
  }

  spec var done = Int(first)
  while owned != 0 {
    invariant first <= done <= first + 10
    invariant every k in 0..64 {
      if has_bit(owned, k) { done <= first + k < first + 10 }
    }

    invariant every stem in done..first + 10 {
      has_bit(owned, stem - first) == @is_owned(bytes, stem)
    }

    invariant @has_read_cells(bytes, prefixes, done)

    key = first + masks.first_set_bit(owned)
    proof copies_need_no_entries(self, bytes, prefixes, done, key)
    prove @is_owned(bytes, key)
    prefixes.push(Entry {
      key,
      value: CarrierId.of(carrier_in(@value(bytes, start, key))) else return false,
    })

    spec done = key + 1
    owned = masks.clear_first_set_bit(owned)
  }

  proof copies_need_no_entries(self, bytes, prefixes, done, first + 10)
  true
}

const ten_bits: u64 = (1 << 10) - 1

// Returns which of ten cells have a prefix of their own, and which are copies of their parent.
inline fn PackedPage.classify_cells(
  self,
  bytes: [u8],
  start: Int,
  first: Stem,
  parent: Cell,
) -> (u64, u64) {
  proved require @value_shift() > 0, 0 <= start, start + @value_bytes(first + 10) <= bytes.size
  proved require @value_shift() > 1 or parent < 1 << 16
  claim never panics
  claim every k in 0..64 {
    has_bit(result.0, k)
      == (k < 10 and number_at(bytes, start, @value_shift(), first + k) % 4 == length_of(first))
  }

  claim every k in 0..10 {
    has_bit(result.1, k) == (number_at(bytes, start, @value_shift(), first + k) == parent)
  }

  length = u16(length_of(first))
  if @value_shift() == 1 and bytes.slice(start + 2 * first, start + 2 * first + 32) is some(block) {
    narrow_parent = u16(parent)
    return (
      u64(masks.bitmask_x16(k => block.load_le16(2 * k) & 3 == length)) & ten_bits,
      u64(masks.bitmask_x16(k => block.load_le16(2 * k) == narrow_parent)) & ten_bits,
    )
  }

  var owned: u64 = 0, copies: u64 = 0
  for k in 0..10 {
    invariant every j in 0..64 {
      has_bit(owned, j)
        == (j < k and number_at(bytes, start, @value_shift(), first + j) % 4 == length)
    }

    invariant every j in 0..64 {
      has_bit(copies, j) == (j < k and number_at(bytes, start, @value_shift(), first + j) == parent)
    }

    cell = @value(bytes, start, first + k)
    owned |= u64(length_in(cell) == length) << k
    copies |= u64(cell == parent) << k
  }

  (owned, copies)
}

fn PackedPage.load_list(
  self,
  bytes: [u8],
  edit slots: List<u16>,
  edit prefixes: ShortList,
) -> Bool {
  proved require @fits(bytes), not @is_direct(), prefixes.entries.is_empty(), slots.is_empty()
  claim never panics
  claim if result {
    are_slots_below(slots, slot_count) and @holds_slots(bytes, slots)
  }

  claim if result { @holds_prefixes(bytes, prefixes) }

  var lowest = 0
  for link in 0..@link_count() {
    invariant slots.size == link and lowest <= slot_count and are_slots_below(slots, lowest)
    invariant every i in 0..link { number_at(bytes, @slots_at(), 1, i) == slots[i] }

    slot = bytes.load_le16(@slots_at() + 2 * link)
    if not (lowest <= slot < slot_count) { return false }
    slots.push(slot)
    lowest = slot + 1
  }

  lowest = 0
  for index in 0..@cell_count() {
    invariant prefixes.entries.size == index and @lists_entries(bytes, prefixes.entries)

    stem = bytes.load_le16(@cells_at() + 2 * index)
    if not (lowest <= stem < stem_count) { return false }
    prefixes.push(Entry {
      key: stem,
      value: CarrierId.of(@value(bytes, @values_at(), index)) else return false,
    })

    lowest = stem + 1
  }

  true
}

inline fn PackedPage.load_children(self, bytes: [u8], edit links: Links) -> Bool {
  proved require @fits(bytes)
  proved require links.leaf_stems.is_empty(),
    links.leaf_carriers.is_empty(),
    links.pointers.is_empty()
  claim never panics
  claim links.slots == old links.slots
  claim if result {
    @holds_children(bytes, links) and links.pointers.size == @link_count()
  }

  claim if result {
    links.leaf_carriers.size == links.leaf_stems.size
      and every stem in links.leaf_stems { stem < stem_count }
  }

  links.starts.clear()
  load_u16s(bytes, @starts_at(), @link_count() + 1, edit links.starts, n => n)
  @load_pointers(bytes, edit links.pointers)
  @load_leaf_stems(bytes, edit links.leaf_stems)
    and @load_leaf_carriers(bytes, edit links.leaf_carriers)
}

inline fn PackedPage.load_leaf_stems(self, bytes: [u8], edit out: List<u16>) -> Bool {
  proved require @fits(bytes), out.is_empty()
  claim never panics
  claim out.size == @leaf_entry_count()
  claim every i, stem in out { number_at(bytes, @leaf_stems_at(), @stem_shift(), i) == stem }
  claim if result {
    every stem in out {
      stem < if @stem_shift() == 0 { first_full_stem } else { stem_count }
    }
  }

  if @stem_shift() == 0 {
    for stem in bytes[@leaf_stems_at()..@leaf_carriers_at()] { out.push(stem) }
  } else {
    load_u16s(bytes, @leaf_stems_at(), @leaf_entry_count(), edit out, n => n)
  }

  var top_stem: u16 = 0
  for stem in out { top_stem = max(top_stem, stem) }
  top_stem < if @stem_shift() == 0 { first_full_stem } else { stem_count }
}

inline fn PackedPage.load_leaf_carriers(self, bytes: [u8], edit out: List<u32>) -> Bool {
  proved require @fits(bytes), out.is_empty()
  claim never panics
  claim if result { out.size == @leaf_entry_count() }
  claim every i, carrier in out {
    number_at(bytes, @leaf_carriers_at(), @value_shift(), i) == carrier
  }

  if @value_shift() == 1 {
    load_u16s(bytes, @leaf_carriers_at(), @leaf_entry_count(), edit out, n => u32(n))
    return true
  }

  for index in 0..@leaf_entry_count() {
    out.push(u32.of(@value(bytes, @leaf_carriers_at(), index)) else return false)
  }

  true
}

inline fn PackedPage.load_pointers(self, bytes: [u8], edit out: List<u64>) {
  proved require @fits(bytes), out.is_empty()
  claim never panics
  claim out.size == @link_count()
    and every i, pointer in out { pointer == @stored_pointer(bytes, i) }

  if @has_pointers() {
    for link in 0..@link_count() { out.push(@pointer(bytes, link)) }
  } else {
    out.grow_to(@link_count(), 0)
  }
}

inline fn load_u16s<T: Equal>(
  bytes: [u8],
  start: Size,
  count: Size,
  edit out: List<T>,
  convert: fn(u16) -> T,
) {
  proved require out.is_empty()
  claim out.size == count and start + 2 * count <= bytes.size
  claim every i in 0..count { out[i] == convert(bytes.load_le16(start + 2 * i)) }

  numbers = bytes[start..start + 2 * count]
  for i in 0..numbers.size / 2 { out.push(convert(numbers.load_le16(2 * i))) }
}

// Its loops count faults instead of stopping at one, so that they have no branches.
inline fn has_sound_leaves(links: Links) -> Bool {
  claim never panics
  claim if result { links.has_sound_leaves() }

  starts = links.starts[..]
  leaf_stems = links.leaf_stems[..]
  if starts.size != links.pointers.size + 1 { return false }
  if starts[0] != 0 or starts[starts.size - 1] != leaf_stems.size { return false }

  // A link has either entries or a pointer.
  var faults: u32 = 0
  for link, pointer in links.pointers {
    invariant if faults == 0 {
      every earlier in 0..link { links.has_leaf_or_pointer(earlier) }
    }

    size = i32(starts[link + 1]) - i32(starts[link])
    faults |= u32((size < 0) | (size > max_leaf_entries) | ((size == 0) == (pointer == 0)))
  }

  for carrier in links.leaf_carriers { faults |= u32(carrier == 0) }
  if faults != 0 { return false }

  proof rising.steps_never_fall(starts)
  stems_rise(leaf_stems, starts)
}

// The stems rise in every leaf if each place where they don't is the start of one.
inline fn stems_rise(leaf_stems: [u16], starts: [u16]) -> Bool {
  proved require never_falls(starts),
    starts.size > 0,
    starts[0] == 0,
    starts[starts.size - 1] == leaf_stems.size
  claim never panics
  claim if result {
    every link in 0..starts.size - 1 { rises(leaf_stems, starts[link], starts[link + 1]) }
  }

  var falls = 0
  for at in 1..leaf_stems.size {
    invariant falls == falls_before(leaf_stems, at)

    falls += Int(leaf_stems[at - 1] >= leaf_stems[at])
  }

  spec all = falls_before(leaf_stems, leaf_stems.size)
  var previous = 0
  for index, start in starts {
    invariant previous == if index == 0 { 0 } else { Int(starts[index - 1]) }
    invariant all - falls_before(leaf_stems, previous + 1) <= falls <= all
    invariant if falls == all - falls_before(leaf_stems, previous + 1) {
      every link in 0..index - 1 { rises(leaf_stems, starts[link], starts[link + 1]) }
    }

    if previous < start {
      proof rising.rises_between_falls(leaf_stems, previous, start)
    }

    if previous < start < leaf_stems.size {
      falls -= Int(leaf_stems[start - 1] >= leaf_stems[start])
    }

    previous = start
  }

  falls == 0
}

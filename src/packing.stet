part of packed_page

// Adds the page's bytes to `out`, in the form that its entry count calls for.
pub fn pack(page: OpenPage, threshold: Threshold, edit out: List<u8>) {
  claim out.size >= old out.size + header_bytes and out[..old out.size] == old out

  // It's a direct table exactly if it has more prefixes and links than the threshold.
  claim PackedPage(out[old out.size..]).is_direct()
    == (page.prefixes.entries.size + page.links.slots.size > threshold)

  // In either form it holds the page, so a change of form moves no number.
  claim if page.links.is_sound() { is_packing_of(out[old out.size..], page) }

  is_crowded = page.entry_count() > threshold
  pack_as(page, if is_crowded { cells_needed(page.prefixes) } else { none }, edit out)
}

// Makes a direct table with this many cells, or with none, a list.
simd fn pack_as(page: OpenPage, direct_cells: Int?, edit out: List<u8>) {
  claim out.size >= old out.size + header_bytes and out[..old out.size] == old out
  claim PackedPage(out[old out.size..]).is_direct() == (direct_cells is not none)
  claim if page.links.is_sound()
      and (direct_cells is none or has_cells_for(page.prefixes, direct_cells else 0)) {
    is_packing_of(out[old out.size..], page)
  }

  packed = layout_for(page, direct_cells)
  start = out.size
  out.grow_by(packed.end(), 0)
  packed.store(page, edit out[start..])
}

inline fn PackedPage.store(self, page: OpenPage, edit bytes: [u8]) {
  proved require @at == 0, @fits(bytes), @suits(page), every byte in bytes { byte == 0 }
  claim bytes.load_le64(0) == @header
  claim if page.links.is_sound()
      and (not @is_direct() or has_cells_for(page.prefixes, @cell_count())) {
    @holds(bytes, page)
  }

  bytes.store_le64(0, @header)
  spec with_header = bytes
  @store_slots(page.links.slots, edit bytes)
  @store_prefixes(page.prefixes, edit bytes)
  spec with_prefixes = bytes
  @store_children(page.links, edit bytes)
  proof number_is_kept(with_header, bytes, header_bytes, bytes.size, 0, 3, 0)
  proof prefixes_are_kept(self, with_prefixes, bytes, page.prefixes)
}

inline fn PackedPage.store_slots(self, slots: [u16], edit bytes: [u8]) {
  proved require @link_count() == slots.size
  claim is_same_outside(old bytes, bytes, @slots_at(), @cells_at())
  claim if are_slots_below(slots, slot_count) { @holds_slots(bytes, slots) }

  if @is_direct() and not slots.is_empty() {
    words = words_for(slots)
    store_all(edit bytes, @slots_at(), 3, word_count, i => words[i])
  } else {
    store_all(edit bytes, @slots_at(), 1, slots.size, i => slots[i])
  }
}

inline fn PackedPage.store_prefixes(self, prefixes: ShortList, edit bytes: [u8]) {
  proved require @fits(bytes), @is_direct() or @cell_count() == prefixes.entries.size
  proved require every at in @cells_at()..bytes.size { bytes[at] == 0 }
  claim is_same_outside(old bytes, bytes, @cells_at(), bytes.size)
  claim if not @is_direct() or has_cells_for(prefixes, @cell_count()) {
    @holds_prefixes(bytes, prefixes)
  }

  if @is_direct() {
    @store_cells(prefixes, edit bytes)
  } else {
    entries = prefixes.entries[..]
    store_all(edit bytes, @cells_at(), 1, entries.size, i => u64(entries[i].key))
    store_all(edit bytes, @values_at(), @value_shift(), entries.size, i => entries[i].value)
  }
}

inline fn PackedPage.store_children(self, links: Links, edit bytes: [u8]) {
  proved require @fits(bytes), @suits_links(links)
  claim is_same_outside(old bytes, bytes, @starts_at(), bytes.size)
  claim if links.is_sound() { @holds_children(bytes, links) }

  starts = links.starts[..]
  leaf_stems = links.leaf_stems[..]
  carriers = links.leaf_carriers[..]
  pointers = links.pointers[..]
  store_all(edit bytes, @starts_at(), 1, starts.size, i => starts[i])
  store_all(edit bytes, @leaf_stems_at(), @stem_shift(), leaf_stems.size, i => leaf_stems[i])
  store_all(edit bytes, @leaf_carriers_at(), @value_shift(), carriers.size, i => carriers[i])
  if @has_pointers() {
    store_all(edit bytes, @pointers_at(), 3, pointers.size, i => pointers[i])
  }
}

// Chooses the narrowest numbers that hold the page's stems and carriers.
inline fn layout_for(page: OpenPage, direct_cells: Int?) -> PackedPage {
  claim result.at == 0 and result.value_shift() > 0 and result.suits(page)
  claim result.is_direct() == (direct_cells is not none)
  claim if direct_cells is some(count) { result.cell_count() == count }

  links = page.links
  var top_carrier: u32 = 0, top_stem: u16 = 0, top_pointer: u64 = 0
  for entry in page.prefixes.entries { top_carrier = max(top_carrier, entry.value) }
  for carrier in links.leaf_carriers { top_carrier = max(top_carrier, carrier) }
  for done, stem in links.leaf_stems {
    invariant every i in 0..done { links.leaf_stems[i] <= top_stem }

    top_stem = max(top_stem, stem)
  }

  for done, pointer in links.pointers {
    invariant every i in 0..done { links.pointers[i] <= top_pointer }

    top_pointer = max(top_pointer, pointer)
  }

  cell_bits = cell_of(top_carrier, 0).bit_width()
  flags = flags_of(
    1 + Int(cell_bits > 16) + Int(cell_bits > 32),
    top_stem >= first_full_stem,
    top_pointer > 0,
  )
  tag: u8 = if direct_cells is none { list_tag } else { direct_tag }
  cell_count = direct_cells else page.prefixes.entries.size
  layout_of(tag, flags, u16(cell_count), u16(links.slots.size), u16(links.leaf_stems.size))
}

inline fn flags_of(value_shift: Int, has_wide_stems: Bool, has_pointers: Bool) -> u8 {
  require 0 <= value_shift <= value_shift_mask
  claim Int(result) & value_shift_mask == value_shift
    and (Int(result) >> wide_stems_bit) & 1 == Int(has_wide_stems)
  claim (Int(result) >> pointers_bit) & 1 == Int(has_pointers)
    and (Int(result) >> wide_pointers_bit) & 1 == 1

  u8(value_shift)
    | (u8(has_wide_stems) << wide_stems_bit)
    | (u8(has_pointers) << pointers_bit)
    | (1 << wide_pointers_bit)
}

inline fn layout_of(tag: u8, flags: u8, cells: u16, links: u16, leaf_entries: u16) -> PackedPage {
  claim result.at == 0 and result.is_direct() == (tag == direct_tag) and result.flags() == flags
  claim result.cell_count() == cells and result.link_count() == links
  claim result.leaf_entry_count() == leaf_entries

  counts = u64(cells) | (u64(links) << 16) | (u64(leaf_entries) << 32)
  PackedPage { at: 0, header: u64(tag) | (u64(flags) << 8) | (counts << 16) }
}

fn cells_needed(prefixes: ShortList) -> Int {
  claim has_cells_for(prefixes, result)

  longest = prefixes.entries.last() else return 0
  match length_of(longest.key) {
    1 => 10
    2 => first_full_stem
    3 => stem_count
  }
}

// Copies each prefix into the cells of all the stems that it begins. Longer prefixes come later,
// and so take over their cells.
inline fn PackedPage.store_cells(self, prefixes: ShortList, edit bytes: [u8]) {
  proved require @fits(bytes), @is_direct(), every at in @cells_at()..bytes.size { bytes[at] == 0 }
  claim is_same_outside(old bytes, bytes, @cells_at(), bytes.size)
  claim if has_cells_for(prefixes, @cell_count()) { @holds_prefixes(bytes, prefixes) }

  spec count = min(@cell_count(), stem_count)
  for index, entry in prefixes.entries {
    invariant every stem in 0..count { @cell(bytes, stem) == owner_before(prefixes, index, stem) }

    @store_copies(entry.key, cell_of(entry.value, length_of(entry.key)), edit bytes)
  }
}

inline fn PackedPage.store_copies(self, prefix: Stem, cell: Cell, edit bytes: [u8]) {
  claim is_same_outside(old bytes, bytes, @cells_at(), bytes.size)
  claim every stem in 0..min(@cell_count(), stem_count) {
    @cell(bytes, stem) == if begins(prefix, stem) { Int(cell) } else { @cell(old bytes, stem) }
  }

  var first = Int(prefix), count = 1
  while first < @cell_count() {
    invariant (count == 1 and first == prefix)
      or (count == 10 and first == 10 * prefix + 10)
      or (count == 100 and first == 100 * prefix + 110)
      or (count > 100 and first >= stem_count)
    invariant every stem in 0..stem_count {
      @cell(bytes, stem)
        == if stem < first and begins(prefix, stem) { Int(cell) } else { @cell(old bytes, stem) }
    }

    @fill_cells(first, count, cell, edit bytes)
    first = 10 * (first + 1)
    count *= 10
  }
}

inline fn PackedPage.fill_cells(self, first: Size, count: Size, cell: Cell, edit bytes: [u8]) {
  claim is_same_outside(old bytes, bytes, @cells_at(), bytes.size)
  claim every stem in 0..stem_count {
    @cell(bytes, stem)
      == if first <= stem < first + count { Int(cell) } else { @cell(old bytes, stem) }
  } by {
    numbers_from(bytes, @cells_at(), @value_shift(), first, stem - first)
  }

  proved require first < 1 << 16

  store_all(edit bytes, @cells_at() + @value_bytes(first), @value_shift(), count, _ => cell)
}

inline fn words_for(slots: [u16]) -> [u64; word_count] {
  claim if are_slots_below(slots, slot_count) {
    every index in 0..word_count { is_word_for(slots, index * slots_per_word, result[index]) }
  }

  bits = bits_for(slots)
  var words = [u64(0); word_count], earlier = 0
  for index in 0..word_count {
    invariant if are_slots_below(slots, slot_count) {
      splits(slots, index * slots_per_word, earlier)
        and every done in 0..index { is_word_for(slots, done * slots_per_word, words[done]) }
    }

    words[index] = word_of(bits[index], earlier)
    earlier += bits[index].count_ones()
    prove if are_slots_below(slots, slot_count) {
      splits(slots, (index + 1) * slots_per_word, earlier)
    } by {
      bits_count_slots(slots, index * slots_per_word, words[index], slots_per_word)
    }
  }

  words
}

inline fn word_of(bits: u64, earlier: Int) -> u64 {
  proved require bits < 1 << slots_per_word
  claim result >> slots_per_word == earlier
    and bits_below(result, slots_per_word) == bits.count_ones()
  claim every k in 0..slots_per_word { has_bit(result, k) == has_bit(bits, k) }

  bits | (u64(earlier) << slots_per_word)
}

inline fn bits_for(slots: [u16]) -> [u64; word_count] {
  claim every index in 0..word_count {
    result[index] < 1 << slots_per_word
      and has_bits_for(slots, index * slots_per_word, result[index])
  }

  var words = [u64(0); word_count]
  for done, slot in slots {
    invariant every index in 0..word_count {
      every k in 0..slots_per_word {
        has_bit(words[index], k) == any i in 0..done { slots[i] == index * slots_per_word + k }
      }
    }

    words[slot / slots_per_word] |= u64(1) << (slot % slots_per_word)
  }

  words
}

// Stores `count` numbers of `1 << shift` bytes each.
inline fn store_all(
  edit bytes: [u8],
  start: Size,
  shift: Int,
  count: Size,
  number: fn(Size) -> u64,
) {
  require 0 <= shift <= 3
  claim is_same_outside(old bytes, bytes, start, start + size_of(count, shift))
  claim every i in 0..count { number_at(bytes, start, shift, i) == number(i) }

  edit out = bytes[start..start + (count << shift)]
  match shift {
    0 => for i, edit byte in out { byte = u8(number(i)) }
    1 => for i in 0..count { out.store_le16(2 * i, u16(number(i))) }
    2 => for i in 0..count {
      invariant every j in 0..i { out.load_le32(4 * j) == number(j) }

      out.store_le32(4 * i, u32(number(i)))
    }
    else => for i in 0..count {
      invariant every j in 0..i { out.load_le64(8 * j) == number(j) }

      out.store_le64(8 * i, number(i))
    }
  }
}

part of packed_page

// Adds the page's bytes to `out`, in the form that its entry count calls for.
pub fn pack(page: OpenPage, threshold: Threshold, edit out: List<u8>) {
  is_crowded = page.entry_count() > threshold
  pack_as(page, if is_crowded { cells_needed(page.prefixes) } else { none }, edit out)
}

// Makes a direct table with this many cells, or with none, a list.
simd fn pack_as(page: OpenPage, direct_cells: Int?, edit out: List<u8>) {
  packed = PackedPage { at: 0, header: header_for(page, direct_cells) }
  start = out.size
  out.grow_by(packed.end(), 0)
  edit bytes = out[start..]
  bytes.store_le64(0, packed.header)

  links = page.links
  if packed.is_direct() {
    if not links.slots.is_empty() { store_words(links.slots, edit bytes[packed.slots_at()..]) }
    packed.store_cells(page.prefixes, edit bytes[packed.cells_at()..])
  } else {
    prefixes = page.prefixes.entries
    store_all(links.slots.size, 1, edit bytes[packed.slots_at()..], i => links.slots[i])
    store_all(prefixes.size, 1, edit bytes[packed.cells_at()..], i => u64(prefixes[i].key))
    store_all(
      prefixes.size,
      packed.value_shift(),
      edit bytes[packed.values_at()..],
      i => prefixes[i].value,
    )
  }

  packed.store_children(links, edit bytes)
}

inline fn PackedPage.store_children(self, links: Links, edit bytes: [u8]) {
  starts = links.starts[..]
  leaf_stems = links.leaf_stems[..]
  carriers = links.leaf_carriers[..]
  pointers = links.pointers[..]
  store_all(starts.size, 1, edit bytes[@starts_at()..], i => starts[i])
  store_all(leaf_stems.size, @stem_shift(), edit bytes[@leaf_stems_at()..], i => leaf_stems[i])
  store_all(carriers.size, @value_shift(), edit bytes[@leaf_carriers_at()..], i => carriers[i])
  if @has_pointers() {
    store_all(pointers.size, 3, edit bytes[@pointers_at()..], i => pointers[i])
  }
}

// Chooses the narrowest numbers that hold the page's stems and carriers.
inline fn header_for(page: OpenPage, direct_cells: Int?) -> u64 {
  links = page.links
  var top_carrier: u32 = 0, top_stem: u16 = 0, top_pointer: u64 = 0
  for entry in page.prefixes.entries { top_carrier = max(top_carrier, entry.value) }
  for carrier in links.leaf_carriers { top_carrier = max(top_carrier, carrier) }
  for stem in links.leaf_stems { top_stem = max(top_stem, stem) }
  for pointer in links.pointers { top_pointer = max(top_pointer, pointer) }

  cell_bits = cell_of(top_carrier, 0).bit_width()
  flags = (1 + Int(cell_bits > 16) + Int(cell_bits > 32))
    | (Int(top_stem >= first_full_stem) << wide_stems_bit)
    | (Int(top_pointer > 0) << pointers_bit)
    | (1 << wide_pointers_bit)
  tag: u8 = if direct_cells is none { list_tag } else { direct_tag }
  cell_count = direct_cells else page.prefixes.entries.size
  u64(tag)
    | (u64(flags) << 8)
    | (u64(u16(cell_count)) << 16)
    | (u64(u16(links.slots.size)) << 32)
    | (u64(u16(links.leaf_stems.size)) << 48)
}

fn cells_needed(prefixes: ShortList) -> Int {
  longest = prefixes.entries.last() else return 0
  match length_of(longest.key) {
    1 => 10
    2 => first_full_stem
    3 => stem_count
  }
}

// Copies each prefix into the cells of all the stems that it begins. Longer prefixes come later,
// and so take over their cells.
inline fn PackedPage.store_cells(self, prefixes: ShortList, edit out: [u8]) {
  shift = @value_shift()
  for entry in prefixes.entries {
    cell = cell_of(entry.value, length_of(entry.key))
    var first = Int(entry.key), count = 1
    while first < @cell_count() {
      store_all(count, shift, edit out[first << shift..], _ => cell)
      first = 10 * (first + 1)
      count *= 10
    }
  }
}

inline fn store_words(slots: [u16], edit bytes: [u8]) {
  var words = [u64(0); word_count], earlier = 0
  for slot in slots {
    words[slot / slots_per_word] |= u64(1) << (slot % slots_per_word)
  }

  for index, word in words {
    bytes.store_le64(8 * index, word | (u64(earlier) << slots_per_word))
    earlier += word.count_ones()
  }
}

// Stores numbers of `1 << shift` bytes each.
inline fn store_all(count: Size, shift: Int, edit out: [u8], number: fn(Size) -> u64) {
  match shift {
    0 => for i, edit byte in out[..count] { byte = u8(number(i)) }
    1 => {
      edit bytes = out[..2 * count]
      for i in 0..count { bytes.store_le16(2 * i, u16(number(i))) }
    }
    2 => for i in 0..count { out.store_le32(4 * i, u32(number(i))) }
    else => for i in 0..count { out.store_le64(8 * i, number(i)) }
  }
}

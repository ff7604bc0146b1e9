// What it means for some bytes to hold a page. `pack` and `unpack` are proved to bring that about,
// and the lookups to give that page's answers wherever it's so.
part of packed_page

// The cell for the longest of the dialed stem's beginnings that has a carrier, given the carriers
// of its first one, two and three digits.
pub spec fn longest_cell(dialed: Stem, one: u32, two: u32, three: u32) -> Int {
  if length_of(dialed) == 3 and three != 0 { return 4 * three + 3 }
  if length_of(dialed) >= 2 and two != 0 { return 4 * two + 2 }
  if one != 0 { 4 * one + 1 } else { 0 }
}

pub spec fn owner(prefixes: ShortList, dialed: Stem) -> Int {
  longest_cell(
    dialed,
    prefixes.carrier(cut(dialed, 1)),
    prefixes.carrier(cut(dialed, 2)),
    prefixes.carrier(dialed),
  )
}

pub spec fn leaf_owner(links: Links, link: Int, dialed: Stem) -> Int {
  longest_cell(
    dialed,
    links.leaf_carrier(link, cut(dialed, 1)),
    links.leaf_carrier(link, cut(dialed, 2)),
    links.leaf_carrier(link, dialed),
  )
}

// Reads one of the numbers of `1 << shift` bytes that begin at `start`. It's -1 outside the bytes.
spec fn number_at(bytes: [u8], start: Int, shift: Int, index: Int) -> Int {
  at = start + size_of(index, shift)
  if at < 0 or at + size_of(1, shift) > bytes.size { return -1 }
  match shift {
    0 => Int(bytes[at])
    1 => Int(bytes.load_le16(at))
    2 => Int(bytes.load_le32(at))
    else => bytes.load_le64(at)
  }
}

spec fn size_of(count: Int, shift: Int) -> Int {
  match shift {
    0 => count
    1 => 2 * count
    2 => 4 * count
    else => 8 * count
  }
}

pub spec fn is_packing_of(bytes: [u8], page: OpenPage) -> Bool {
  bytes.size >= header_bytes and PackedPage { at: 0, header: bytes.load_le64(0) }.holds(bytes, page)
}

pub spec fn PackedPage.holds(self, bytes: [u8], page: OpenPage) -> Bool {
  @fits(bytes)
    and page.links.is_sound()
    and @holds_prefixes(bytes, page.prefixes)
    and @holds_slots(bytes, page.links.slots)
    and @holds_children(bytes, page.links)
}

spec fn PackedPage.fits(self, bytes: [u8]) -> Bool { @value_shift() > 0 and @end() <= bytes.size }

spec fn PackedPage.cell(self, bytes: [u8], stem: Int) -> Int {
  number_at(bytes, @cells_at(), @value_shift(), stem)
}

// A direct table has a cell for each of its prefixes, and each cell has its rightful owner.
spec fn PackedPage.holds_prefixes(self, bytes: [u8], prefixes: ShortList) -> Bool {
  count = @cell_count()
  if @is_direct() {
    return has_cells_for(prefixes, count)
      and every stem in 0..count { @cell(bytes, stem) == owner(prefixes, stem) }
  }

  count == prefixes.entries.size and @lists_entries(bytes, prefixes.entries)
}

spec fn has_cells_for(prefixes: ShortList, count: Int) -> Bool {
  (count == 0 or count == 10 or count == first_full_stem or count == stem_count)
    and every entry in prefixes.entries { entry.key < count }
}

spec fn PackedPage.lists_entries(self, bytes: [u8], entries: [Entry]) -> Bool {
  (every i in 0..entries.size { number_at(bytes, @cells_at(), 1, i) == entries[i].key })
    and every i in 0..entries.size {
      number_at(bytes, @values_at(), @value_shift(), i) == entries[i].value
    }
}

spec fn PackedPage.holds_slots(self, bytes: [u8], slots: [u16]) -> Bool {
  if @link_count() != slots.size { return false }
  if not @is_direct() or slots.size == 0 {
    return every i in 0..slots.size { number_at(bytes, @slots_at(), 1, i) == slots[i] }
  }

  every index in 0..word_count { @holds_word(bytes, slots, index) }
}

spec fn PackedPage.holds_word(self, bytes: [u8], slots: [u16], index: Int) -> Bool {
  word = number_at(bytes, @slots_at(), 3, index)
  word >= 0 and is_word_for(slots, index * slots_per_word, u64(word))
}

spec fn is_word_for(slots: [u16], first: Int, word: u64) -> Bool {
  splits(slots, first, word >> slots_per_word) and has_bits_for(slots, first, word)
}

spec fn has_bits_for(slots: [u16], first: Int, word: u64) -> Bool {
  every k in 0..slots_per_word {
    has_bit(word, k) == any slot in slots { slot == first + k }
  }
}

spec fn PackedPage.holds_children(self, bytes: [u8], links: Links) -> Bool {
  @leaf_entry_count() == links.leaf_stems.size
    and (every i, start in links.starts { number_at(bytes, @starts_at(), 1, i) == start })
    and (every i, stem in links.leaf_stems {
      number_at(bytes, @leaf_stems_at(), @stem_shift(), i) == stem
    })
    and (@stem_shift() == 1 or every stem in links.leaf_stems { stem < first_full_stem })
    and (every i, carrier in links.leaf_carriers {
      number_at(bytes, @leaf_carriers_at(), @value_shift(), i) == carrier
    })
    and every i, pointer in links.pointers { pointer == @stored_pointer(bytes, i) }
}

spec fn PackedPage.stored_pointer(self, bytes: [u8], link: Int) -> Int {
  if @has_pointers() {
    number_at(bytes, @pointers_at(), 2 + Int(@has_wide_pointers()), link)
  } else {
    0
  }
}

spec fn PackedPage.holds_leaf(self, bytes: [u8], links: Links, link: Int, bounds: u32) -> Bool {
  @value_shift() > 0
    and links.is_sound()
    and @holds_children(bytes, links)
    and 0 <= link < links.slots.size
    and bounds & 0xffff == links.starts[link]
    and bounds >> 16 == links.starts[link + 1]
}

// Whether this says where the slot is, or that it's absent.
spec fn finds(slots: [u16], slot: Int, found: (Int, Bool)) -> Bool {
  if found.1 {
    0 <= found.0 < slots.size and slots[found.0] == slot
  } else {
    every each in slots { each != slot }
  }
}

// Whether this is all that the page says about a number whose digits from `start` on are for it.
pub spec fn Step.is_right(self, page: OpenPage, number: [u8], start: Int) -> Bool {
  stem = stem_between(number, start, number.size)
  slot = stem - first_full_stem
  link = page.links.link_of(slot)
  goes_on = number.size > start + stride and link < page.links.slots.size
  @found == owner(page.prefixes, stem)
    and @next == (if goes_on { page.links.pointer_below(slot) } else { 0 })
    and (@in_leaf is not none) == (goes_on and @next == 0)
    and if @in_leaf is some(cell) {
      cell == leaf_owner(page.links, link, stem_between(number, start + stride, number.size))
    }
}

// Why a search of a page's bytes finds what the page has.
part of packed_page

spec fn is_rising_at(bytes: [u8], start: Int, shift: Int, count: Int) -> Bool {
  count >= 0 and every j in 0..count {
    every i in 0..j {
      number_at(bytes, start, shift, i) < number_at(bytes, start, shift, j)
    }
  }
}

// Returns -1 if the number isn't among those at `start`.
spec fn listed_index(bytes: [u8], start: Int, shift: Int, count: Int, wanted: Int) -> Int {
  opaque

  decreases count
  claim result == -1 or (0 <= result < count and number_at(bytes, start, shift, result) == wanted)
  claim every i in result + 1..count { number_at(bytes, start, shift, i) != wanted }

  if count <= 0 { return -1 }
  if number_at(bytes, start, shift, count - 1) == wanted { return count - 1 }
  listed_index(bytes, start, shift, count - 1, wanted)
}

spec fn PackedPage.listed_owner(
  self,
  bytes: [u8],
  stems_at: Int,
  shift: Int,
  carriers_at: Int,
  count: Int,
  dialed: Stem,
) -> Int {
  decreases dialed

  index = listed_index(bytes, stems_at, shift, count, dialed)
  if index >= 0 {
    return 4 * number_at(bytes, carriers_at, @value_shift(), index) + length_of(dialed)
  }

  if length_of(dialed) == 1 { return 0 }
  @listed_owner(bytes, stems_at, shift, carriers_at, count, shorter(dialed))
}

spec fn PackedPage.first_stem_at(self, bounds: u32) -> Int {
  @leaf_stems_at() + size_of(leaf_in(bounds).0, @stem_shift())
}

spec fn PackedPage.first_carrier_at(self, bounds: u32) -> Int {
  @leaf_carriers_at() + size_of(leaf_in(bounds).0, @value_shift())
}

spec fn PackedPage.is_ordered_leaf(self, bytes: [u8], bounds: u32) -> Bool {
  count = leaf_in(bounds).1
  @value_shift() > 0
    and count <= max_leaf_entries
    and is_rising_at(bytes, @first_stem_at(bounds), @stem_shift(), count)
    and (@stem_shift() == 1 or are_short_at(bytes, @first_stem_at(bounds), count))
}

spec fn are_short_at(bytes: [u8], stems_at: Int, count: Int) -> Bool {
  every i in 0..count { number_at(bytes, stems_at, 0, i) < first_full_stem }
}

spec fn PackedPage.listed_leaf_owner(self, bytes: [u8], bounds: u32, dialed: Stem) -> Int {
  @listed_owner(
    bytes,
    @first_stem_at(bounds),
    @stem_shift(),
    @first_carrier_at(bounds),
    leaf_in(bounds).1,
    dialed,
  )
}

proof fn shortening_keeps_owner(prefixes: ShortList, dialed: Stem, count: Int) {
  require count == 0 or count == 10 or count == first_full_stem or count == stem_count
  require every entry in prefixes.entries { entry.key < count }
  claim owner(prefixes, dialed)
    == if count == 0 { 0 } else { owner(prefixes, shortened(dialed, count)) }
}

proof fn lists_its_prefixes(page: PackedPage, bytes: [u8], prefixes: ShortList, dialed: Stem) {
  require not page.is_direct(), page.holds_prefixes(bytes, prefixes)
  decreases dialed
  claim is_rising_at(bytes, page.cells_at(), 1, page.cell_count())
  claim page.listed_owner(bytes, page.cells_at(), 1, page.values_at(), page.cell_count(), dialed)
    == owner(prefixes, dialed)

  if length_of(dialed) > 1 { lists_its_prefixes(page, bytes, prefixes, shorter(dialed)) }
}

proof fn numbers_from(bytes: [u8], start: Int, shift: Int, first: Int, index: Int) {
  claim number_at(bytes, start + size_of(first, shift), shift, index)
    == number_at(bytes, start, shift, first + index)
}

proof fn lists_its_leaf(
  page: PackedPage,
  bytes: [u8],
  links: Links,
  link: Int,
  bounds: u32,
  dialed: Stem,
) {
  require page.holds_leaf(bytes, links, link, bounds)
  decreases dialed
  claim page.is_ordered_leaf(bytes, bounds)
  claim page.listed_leaf_owner(bytes, bounds, dialed) == leaf_owner(links, link, dialed)

  (first, count) = leaf_in(bounds)
  prove links.has_leaf_or_pointer(link)
    and rises(links.leaf_stems, links.starts[link], links.starts[link + 1])
  prove every i in 0..count {
    number_at(bytes, page.first_stem_at(bounds), page.stem_shift(), i)
      == links.leaf_stems[first + i]
  }

  index = listed_index(bytes, page.first_stem_at(bounds), page.stem_shift(), count, dialed)
  entry = rising.index_of(links.leaf_stems, links.starts[link], links.starts[link + 1], dialed)
  prove entry == first + if index >= 0 { index } else { count }
  numbers_from(bytes, page.leaf_carriers_at(), page.value_shift(), first, index)
  if length_of(dialed) > 1 {
    lists_its_leaf(page, bytes, links, link, bounds, shorter(dialed))
  }
}

// A stem of two digits comes after any of one.
proof fn last_match_is_longest(
  page: PackedPage,
  bytes: [u8],
  stems_at: Int,
  carriers_at: Int,
  count: Int,
  dialed: Stem,
  matches: u64,
) {
  require every k in 0..64 {
    stem = number_at(bytes, stems_at, 0, k)
    has_bit(matches, k) == (k < count and (stem == cut(dialed, 2) or stem == cut(dialed, 1)))
  }

  claim if count <= 64
      and is_rising_at(bytes, stems_at, 0, count)
      and are_short_at(bytes, stems_at, count) {
    last = matches.bit_width() - 1
    page.listed_owner(bytes, stems_at, 0, carriers_at, count, dialed)
      == if matches == 0 {
        0
      } else {
        4 * number_at(bytes, carriers_at, page.value_shift(), last)
          + 1
          + Int(number_at(bytes, stems_at, 0, last) >= 10)
      }
  }

  top_bit(matches, listed_index(bytes, stems_at, 0, count, cut(dialed, 1)))
}

proof fn top_bit(word: u64, k: Int) {
  claim if word != 0 { has_bit(word, word.bit_width() - 1) }
  claim if has_bit(word, k) { word != 0 and k < word.bit_width() }
}

spec fn bits_below(word: u64, k: Int) -> Int {
  opaque

  if 0 <= k < 64 { (word & ((u64(1) <<% k) -% 1)).count_ones() } else { 0 }
}

proof fn next_bit(word: u64, k: Int) {
  require 0 <= k <= slots_per_word
  claim bits_below(word, k + 1) == bits_below(word, k) + Int(has_bit(word, k))
  claim has_bit(word, k) == (word & (u64(1) <<% k) != 0)
}

proof fn bits_count_slots(slots: [u16], first: Int, word: u64, k: Int) {
  require rises(slots, 0, slots.size), is_word_for(slots, first, word), 0 <= k <= slots_per_word
  decreases k
  claim splits(slots, first + k, (word >> slots_per_word) + bits_below(word, k))

  if k > 0 {
    bits_count_slots(slots, first, word, k - 1)
    next_bit(word, k - 1)
    rising.next_split(slots, first + k - 1, (word >> slots_per_word) + bits_below(word, k - 1))
  }
}

// Why the bytes that `pack` writes hold the page.
part of packed_page

// Whether the header has the page's counts, and room for its stems and pointers.
spec fn PackedPage.suits(self, page: OpenPage) -> Bool {
  (@is_direct() or @cell_count() == page.prefixes.entries.size) and @suits_links(page.links)
}

spec fn PackedPage.suits_links(self, links: Links) -> Bool {
  @link_count() == links.slots.size
    and @leaf_entry_count() == links.leaf_stems.size
    and @has_wide_pointers()
    and (@stem_shift() == 1 or every stem in links.leaf_stems { stem < first_full_stem })
    and (@has_pointers() or every pointer in links.pointers { pointer == 0 })
}

spec fn is_same_outside(before: [u8], after: [u8], first: Int, end: Int) -> Bool {
  before.size == after.size
    and every at in 0..after.size { first <= at < end or after[at] == before[at] }
}

proof fn number_is_kept(
  before: [u8],
  after: [u8],
  first: Int,
  end: Int,
  start: Int,
  shift: Int,
  index: Int,
) {
  about is_same_outside(before, after, first, end), number_at(after, start, shift, index)

  require is_same_outside(before, after, first, end)
  require start + size_of(index + 1, shift) <= first or end <= start + size_of(index, shift)

  claim number_at(after, start, shift, index) == number_at(before, start, shift, index)
}

proof fn prefixes_are_kept(page: PackedPage, before: [u8], after: [u8], prefixes: ShortList) {
  require is_same_outside(before, after, page.starts_at(), after.size)
  claim if page.holds_prefixes(before, prefixes) { page.holds_prefixes(after, prefixes) }
}

spec fn begins(prefix: Stem, stem: Stem) -> Bool {
  stem == prefix or 10 <= stem - 10 * prefix < 20 or 110 <= stem - 100 * prefix < 210
}

// The stem's owner among the first `count` prefixes.
spec fn owner_before(prefixes: ShortList, count: Int, stem: Stem) -> Int {
  longest_cell(
    stem,
    carrier_before(prefixes, count, cut(stem, 1)),
    carrier_before(prefixes, count, cut(stem, 2)),
    carrier_before(prefixes, count, stem),
  )
}

spec fn carrier_before(prefixes: ShortList, count: Int, stem: Stem) -> u32 {
  if 0 <= count < prefixes.entries.size and prefixes.entries[count].key <= stem {
    0
  } else {
    prefixes.carrier(stem)
  }
}

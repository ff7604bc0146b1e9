// Why the bytes that `unpack` accepts hold the page that it returns.
part of packed_page

// Whether `after` only adds slots from `first` on.
spec fn continues(before: [u16], after: [u16], first: Int) -> Bool {
  before.size <= after.size
    and (every i in 0..before.size { after[i] == before[i] })
    and every i in before.size..after.size { after[i] >= first }
}

spec fn PackedPage.is_owned(self, bytes: [u8], stem: Stem) -> Bool {
  @cell(bytes, stem) % 4 == length_of(stem)
}

spec fn PackedPage.is_copy(self, bytes: [u8], stem: Stem) -> Bool {
  @cell(bytes, stem) == if stem < 10 { 0 } else { @cell(bytes, shorter(stem)) }
}

// Whether the prefixes are those of the cells before `end`, and the other cells there are copies.
spec fn PackedPage.has_read_cells(self, bytes: [u8], prefixes: ShortList, end: Int) -> Bool {
  end <= stem_count
    and (every entry in prefixes.entries { entry.key < end })
    and every stem in 0..end {
      carrier = prefixes.carrier(stem)
      if carrier == 0 {
        @is_copy(bytes, stem)
      } else {
        @cell(bytes, stem) == 4 * carrier + length_of(stem)
      }
    }
}

proof fn copies_need_no_entries(
  page: PackedPage,
  bytes: [u8],
  prefixes: ShortList,
  first: Int,
  end: Int,
) {
  require 0 <= first <= end <= stem_count, page.has_read_cells(bytes, prefixes, first)
  require every stem in first..end { page.is_copy(bytes, stem) }
  claim page.has_read_cells(bytes, prefixes, end)
}

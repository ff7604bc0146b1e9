// Which prefixes a tree of pages stores, and what a lookup's answer has to be. Only claims use
// this.
part of lookup

// Each page that has a record, by the pointer to it.
pub type Pages = Map<u64, OpenPage>

// Whether the pages are sound, and every pointer leads to one of them.
pub spec fn is_tree(pages: Pages, root: u64) -> Bool {
  not pages.has(0) and (root == 0 or pages.has(root)) and every _, page in pages {
    page.links.is_sound()
      and every pointer in page.links.pointers { pointer == 0 or pages.has(pointer) }
  }
}

// Returns the carrier that's stored for exactly the number's first `length` digits, or zero. The
// page `at` is the one that its first `start` digits lead to.
pub spec fn stored(pages: Pages, at: u64, number: [u8], start: Int, length: Int) -> u32 {
  decreases length - start

  page = pages.get(at) else return 0
  stem = stem_between(number, start, length)
  if length <= start + stride { return page.prefixes.carrier(stem) }

  slot = stem - first_full_stem
  below = page.links.pointer_below(slot)
  if below != 0 { return stored(pages, below, number, start + stride, length) }
  if length > start + 2 * stride { return 0 }
  page.links.carrier_below(slot, stem_between(number, start + stride, length))
}

// Counts the pages on the number's path, from `at` down.
pub spec fn path_length(pages: Pages, at: u64, number: [u8], start: Int) -> Int {
  decreases number.size - start

  page = pages.get(at) else return 0
  slot = stem_between(number, start, number.size) - first_full_stem
  if number.size <= start + stride or page.links.link_of(slot) == page.links.slots.size { return 1 }

  below = page.links.pointer_below(slot)
  if below == 0 { 2 } else { 1 + path_length(pages, below, number, start + stride) }
}

pub spec fn Answer.is_right(self, pages: Pages, root: u64, number: [u8]) -> Bool {
  @is_longest_within(pages, root, number, number.size)
    and @page_reads == path_length(pages, root, number, 0)
}

// The match is stored, with that carrier, and no longer one is, up to this many digits.
pub spec fn Answer.is_longest_within(
  self,
  pages: Pages,
  root: u64,
  number: [u8],
  limit: Int,
) -> Bool {
  @length <= limit
    and (@length == 0) == (@carrier == 0)
    and (@length == 0 or stored(pages, root, number, 0, @length) == @carrier)
    and every length in @length + 1..limit + 1 { stored(pages, root, number, 0, length) == 0 }
}

// Why the fixed offsets of a common page lead to what its header would.
part of packed_page

pub spec fn CommonPage.is_shape_of(self, page: PackedPage) -> Bool {
  page.is_direct()
    and page.cell_count() == first_full_stem
    and page.link_count() > 0
    and page.has_narrow_leaves_only()
    and @at == page.at
    and @carriers_at == page.leaf_carriers_at()
    and @at + @stems_offset == page.leaf_stems_at()
    and @has_wide_stems == (page.stem_shift() == 1)
}

pub spec fn CommonPage.whole(self, bytes: [u8]) -> PackedPage {
  PackedPage { at: @at, header: bytes.le64(@at) else 0 }
}

pub spec fn CommonPage.word_offset(self, slot: u16) -> Int {
  @at + header_bytes + 8 * (slot / slots_per_word)
}

pub spec fn CommonPage.cell_offset(self, two_digits: u8) -> Int {
  @at + common_cells_at + 2 * (10 + two_digits)
}

pub spec fn CommonPage.link(self, bytes: [u8], slot: u16) -> (Int, Bool) {
  link_in(bytes.le64(@word_offset(slot)) else 0, slot)
}

pub spec fn CommonPage.bounds_offset(self, link: Int) -> Int { @at + common_starts_at + 2 * link }

pub spec fn CommonPage.leaf_at(self, bounds: u32) -> Int {
  @at + @stems_offset + size_of(leaf_in(bounds).0, Int(@has_wide_stems))
}

pub spec fn CommonPage.has_ordered_leaf(self, bytes: [u8], bounds: u32) -> Bool {
  opaque

  @carriers_at + 2 * (bounds >> 16) <= bytes.size
    and @is_shape_of(@whole(bytes))
    and @whole(bytes).is_ordered_leaf(bytes, bounds)
}

pub spec fn CommonPage.is_narrow_leaf(self, bytes: [u8], bounds: u32, stems_at: u32) -> Bool {
  @has_ordered_leaf(bytes, bounds) and not @has_wide_stems and stems_at == @leaf_at(bounds)
}

pub spec fn CommonPage.leaf_cell(self, bytes: [u8], bounds: u32, dialed: Stem) -> Int {
  opaque

  @whole(bytes).listed_leaf_owner(bytes, bounds, dialed)
}

pub proof fn common_page_has_cell_and_link(
  common: CommonPage,
  bytes: [u8],
  page: OpenPage,
  slot: Slot,
) {
  require common.is_shape_of(common.whole(bytes)), common.whole(bytes).holds(bytes, page)
  claim (bytes.le16(common.cell_offset(u8(slot / 10))) else 0)
    == owner(page.prefixes, first_full_stem + slot)

  spec found = common.link(bytes, u16(slot))
  claim page.links.link_of(slot) == if found.1 { found.0 } else { page.links.slots.size }
  claim if found.1 { 0 <= found.0 < page.links.slots.size }
  claim page.links.pointer_below(slot) == 0

  whole = common.whole(bytes)
  shortening_keeps_owner(page.prefixes, first_full_stem + slot, first_full_stem)
  prove whole.cell(bytes, 10 + slot / 10) == owner(page.prefixes, 10 + slot / 10)
  prove whole.holds_word(bytes, page.links.slots, slot / slots_per_word)
  prove finds(page.links.slots, slot, found)
}

pub proof fn common_page_has_leaf(
  common: CommonPage,
  bytes: [u8],
  page: OpenPage,
  link: Size,
  dialed: Stem,
) {
  require common.is_shape_of(common.whole(bytes)), common.whole(bytes).holds(bytes, page)
  require link < page.links.slots.size

  spec bounds = bytes.le32(common.bounds_offset(link)) else 0
  claim common.has_ordered_leaf(bytes, bounds)
  claim common.leaf_cell(bytes, bounds, dialed) == leaf_owner(page.links, link, dialed)

  whole = common.whole(bytes)
  prove bounds == whole.bounds(bytes, link)
  lists_its_leaf(whole, bytes, page.links, link, bounds, dialed)
}

pub spec fn begins_with_empty_page(bytes: [u8]) -> Bool {
  bytes.size >= empty_common_bytes and every at in 0..empty_common_bytes { bytes[at] == 0 }
}

pub proof fn empty_page_has_nothing(bytes: [u8], slot: Slot) {
  require begins_with_empty_page(bytes)
  claim bytes.le16(CommonPage {}.cell_offset(u8(slot / 10))) == 0
  claim not CommonPage {}.link(bytes, u16(slot)).1
}

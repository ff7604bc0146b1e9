// The shape that most crowded pages have: a direct table with 100 slots and two-byte carriers,
// whose links all lead to leaves. Its parts are at fixed offsets, so a lookup needn't read its
// header.
part of packed_page

const common_cells_at = header_bytes + 8 * word_count
const common_starts_at = common_cells_at + 2 * first_full_stem

// This many zeros read as such a page, with no entries.
pub const empty_common_bytes = common_starts_at + 2

pub data CommonPage {
  at: u32 = 0,
  carriers_at: u32 = 0,
  stems_offset: u16 = 0,
  has_wide_stems: Bool = false,
}

pub fn PackedPage.as_common(self) -> CommonPage? {
  if not @is_direct() or @cell_count() != first_full_stem or @link_count() == 0 { return none }
  if not @has_narrow_leaves_only() { return none }

  CommonPage {
    at: @at,
    carriers_at: u32(@leaf_carriers_at()),
    stems_offset: u16(@leaf_stems_at() - @at),
    has_wide_stems: @stem_shift() == 1,
  }
}

// Whether a page that lacks the shape should be given it in memory. `page` is its unpacked form.
// With eight leaves, it grows to less than five times its room in the file.
pub fn PackedPage.is_worth_widening(self, page: OpenPage) -> Bool {
  can_widen = @has_narrow_leaves_only() and cells_needed(page.prefixes) <= first_full_stem
  can_widen and @link_count() >= 8 and @as_common() is none
}

fn PackedPage.has_narrow_leaves_only(self) -> Bool { @value_shift() == 1 and not @has_pointers() }

pub fn pack_common(page: OpenPage, edit out: List<u8>) { pack_as(page, first_full_stem, edit out) }

// Each of these returns an offset, for a lookup to ask for first and read later.

pub inline fn CommonPage.word_at(self, slot: u16) -> u32 {
  @at + header_bytes + 8 * u32(slot / slots_per_word)
}

pub inline fn CommonPage.cell_at(self, two_digits: u8) -> u32 {
  @at + common_cells_at + 2 * (10 + u32(two_digits))
}

pub inline fn CommonPage.bounds_at(self, link: Int) -> u32 {
  u32(@at + common_starts_at + 2 * link)
}

pub inline fn CommonPage.stem_at(self, entry: Int) -> u32 {
  u32(Int(@at) + @stems_offset + (entry << Int(@has_wide_stems)))
}

pub inline fn CommonPage.carrier_at(self, entry: Int) -> u32 { u32(@carriers_at + 2 * entry) }

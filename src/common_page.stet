// The shape that most crowded pages have: a direct table with 100 slots and two-byte carriers,
// whose links all lead to leaves. Its parts are at fixed offsets, so a lookup needn't read its
// header.
part of packed_page

const common_cells_at = header_bytes + 8 * word_count
const common_starts_at = common_cells_at + 2 * first_full_stem

// This many zeros read as such a page, with no entries.
pub const empty_common_bytes = common_starts_at + 2

pub data CommonPage {
  at: u32 = 0,
  carriers_at: u32 = 0,
  stems_offset: u16 = 0,
  has_wide_stems: Bool = false,
}

pub fn PackedPage.as_common(self) -> CommonPage? {
  claim if result is some(common) { common.is_shape_of(self) }

  if not @is_direct() or @cell_count() != first_full_stem or @link_count() == 0 { return none }
  if not @has_narrow_leaves_only() { return none }

  CommonPage {
    at: @at,
    carriers_at: u32(@leaf_carriers_at()),
    stems_offset: u16(@leaf_stems_at() - @at),
    has_wide_stems: @stem_shift() == 1,
  }
}

// Whether a page that lacks the shape should be given it in memory. `page` is its unpacked form.
// With eight leaves, it grows to less than five times its room in the file.
pub fn PackedPage.is_worth_widening(self, page: OpenPage) -> Bool {
  can_widen = @has_narrow_leaves_only() and cells_needed(page.prefixes) <= first_full_stem
  can_widen and @link_count() >= 8 and @as_common() is none
}

fn PackedPage.has_narrow_leaves_only(self) -> Bool { @value_shift() == 1 and not @has_pointers() }

pub fn pack_common(page: OpenPage, edit out: List<u8>) { pack_as(page, first_full_stem, edit out) }

// Each of these returns an offset, for a lookup to ask for first and read later.

pub inline fn CommonPage.word_at(self, slot: u16) -> u32 {
  @at + header_bytes + 8 * u32(slot / slots_per_word)
}

pub inline fn CommonPage.cell_at(self, two_digits: u8) -> u32 {
  @at + common_cells_at + 2 * (10 + u32(two_digits))
}

pub inline fn CommonPage.bounds_at(self, link: Int) -> u32 {
  u32(@at + common_starts_at + 2 * link)
}

pub inline fn CommonPage.stem_at(self, entry: Int) -> u32 {
  u32(Int(@at) + @stems_offset + (entry << Int(@has_wide_stems)))
}

pub inline fn CommonPage.carrier_at(self, entry: Int) -> u32 { u32(@carriers_at + 2 * entry) }

// Searches a leaf whose stems are single bytes at `stems_at`, for a number's next digit or two.
// Returns the length of the longest match, and where its carrier is.
pub inline fn CommonPage.search_narrow_leaf(
  self,
  bytes: [u8],
  bounds: u32,
  stems_at: u32,
  one_digit: u8,
  two_digits: u8,
) -> (Size, u32)? {
  claim every dialed: Stem {
    if @is_narrow_leaf(bytes, bounds, stems_at)
        and one_digit == cut(dialed, 1)
        and two_digits == cut(dialed, 2) {
      cell = @leaf_cell(bytes, bounds, dialed)
      if result is some((length, at)) {
        bytes.le16(at) is some(carrier) and cell > 0 and cell % 4 == length and cell / 4 == carrier
      } else {
        cell == 0
      }
    }
  }

  (first, count) = leaf_in(bounds)
  leaf_stems = bytes[stems_at..]
  matches = find_either(leaf_stems, count, two_digits, one_digit)
  prove every dialed: Stem {
    if @is_narrow_leaf(bytes, bounds, stems_at)
        and one_digit == cut(dialed, 1)
        and two_digits == cut(dialed, 2) {
      top = matches.bit_width() - 1
      @leaf_cell(bytes, bounds, dialed)
        == if matches == 0 {
          0
        } else {
          4 * number_at(bytes, @carriers_at + 2 * first, 1, top)
            + 1
            + Int(number_at(bytes, stems_at, 0, top) >= 10)
        }
    }
  } by {
    last_match_is_longest(
      @whole(bytes),
      bytes,
      stems_at,
      @carriers_at + 2 * first,
      count,
      dialed,
      matches,
    )
  }

  if matches == 0 { return none }

  last = matches.bit_width() - 1
  proof top_bit(matches, last)
  at = @carrier_at(first + last)

  (1 + Int(leaf_stems[last] >= 10), at)
}

pub fn CommonPage.search_wide_leaf(self, bytes: [u8], bounds: u32, dialed: Stem) -> Cell {
  claim if @has_ordered_leaf(bytes, bounds) { result == @leaf_cell(bytes, bounds, dialed) }

  PackedPage(bytes, @at).longest_in_leaf(bytes, bounds, dialed)
}

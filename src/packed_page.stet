// The bytes of a page and its leaves, which a lookup reads as they are. Numbers are little-endian.
//
//     header     a tag, flags, and u16 counts of the cells, the links and the leaves' entries
//     slots      in a list, a u16 for each link. In a direct table with links, a u64 for every 50
//                slots, with a bit for each that has one, and then the count of earlier links
//     cells      in a list, a u16 stem for each prefix, and then a carrier for each. In a direct
//                table, a `Cell` for every stem that's no longer than its longest prefix
//     starts     a u16 for each link, which is its leaf's first entry, and one for the end
//     leaves     a stem for each entry, and then a carrier for each
//     pointers   a u64 for each link, unless they all lead to leaves. The second format had a u32
//
// So a direct table copies each prefix into all the cells that it covers, and has 10, 100 or 1,000
// slots for them, as its prefixes need.
part common_page
part packing
part page_meaning
part unpacking
part proofs/common_page, proofs/packed_page
part proofs/packing
part proofs/unpacking

import masks
import ./digits
import ./open_page { Links, OpenPage, are_slots_below, max_leaf_entries }
import ./rising { falls_before, never_falls, rises, splits }
import ./short_list { ShortList }
import ./stems {
  CarrierId, Entry, Slot, Stem, first_full_stem, length_of, shorter, slot_count, stem_count,
  shortened, are_digits, cut, stem_between, stride,
}
import ./threshold { Threshold }

const list_tag = 'S'
const direct_tag = 'T'
const header_bytes = 8
const slots_per_word = 50
const word_count = slot_count / slots_per_word

// The flags' lowest bits say how many bytes a carrier or a cell has, as a power of two.
const value_shift_mask = 3
const wide_stems_bit = 2
const pointers_bit = 3
const wide_pointers_bit = 4

// The carrier of the longest stored stem that begins some digits, above two bits of that stem's
// length. It's zero if there's none.
pub type Cell = u64

pub inline fn cell_of(carrier: u64, length: Int) -> Cell {
  claim if carrier < 1 << 62 and 0 <= length < 4 { result == 4 * carrier + length }

  (carrier << 2) | u64(length)
}

pub inline fn carrier_in(cell: Cell) -> Int { Int(cell >> 2) }
pub inline fn length_in(cell: Cell) -> Int { Int(cell & 3) }

// Where a page is in some bytes, which `unpack` has accepted. Its methods take those bytes.
pub data PackedPage { at: u32, header: u64 }

pub inline fn PackedPage.new(bytes: [u8], at: u32 = 0) -> PackedPage {
  PackedPage { at, header: bytes.load_le64(at) }
}

pub fn is_packed(bytes: [u8]) -> Bool { bytes.first() == list_tag or bytes.first() == direct_tag }

pub inline fn PackedPage.is_direct(self) -> Bool { @header & 0xff == direct_tag }
inline fn PackedPage.flags(self) -> Int { Int((@header >> 8) & 0xff) }
inline fn PackedPage.cell_count(self) -> Int { Int((@header >> 16) & 0xffff) }
inline fn PackedPage.link_count(self) -> Int { Int((@header >> 32) & 0xffff) }
inline fn PackedPage.leaf_entry_count(self) -> Int { Int(@header >> 48) }

inline fn PackedPage.value_shift(self) -> Int { @flags() & value_shift_mask }
inline fn PackedPage.stem_shift(self) -> Int { (@flags() >> wide_stems_bit) & 1 }
pub inline fn PackedPage.has_pointers(self) -> Bool { (@flags() >> pointers_bit) & 1 == 1 }

inline fn PackedPage.has_wide_pointers(self) -> Bool { (@flags() >> wide_pointers_bit) & 1 == 1 }

inline fn PackedPage.slots_at(self) -> Int { Int(@at) + header_bytes }

inline fn PackedPage.cells_at(self) -> Int {
  has_words = @is_direct() & (@link_count() > 0)
  @slots_at() + if has_words { 8 * word_count } else { 2 * @link_count() }
}

inline fn PackedPage.values_at(self) -> Int {
  @cells_at() + if @is_direct() { 0 } else { 2 * @cell_count() }
}

// Returns the size of this many carriers or cells.
inline fn PackedPage.value_bytes(self, count: Int) -> Int {
  claim if 0 <= count < 1 << 16 {
    result == match @value_shift() {
      0 => count
      1 => 2 * count
      2 => 4 * count
      else => 8 * count
    }
  }

  count << @value_shift()
}

inline fn PackedPage.starts_at(self) -> Int { @values_at() + @value_bytes(@cell_count()) }
inline fn PackedPage.leaf_stems_at(self) -> Int { @starts_at() + 2 * @link_count() + 2 }

inline fn PackedPage.leaf_carriers_at(self) -> Int {
  @leaf_stems_at() + (@leaf_entry_count() << @stem_shift())
}

inline fn PackedPage.pointers_at(self) -> Int {
  @leaf_carriers_at() + @value_bytes(@leaf_entry_count())
}

pub inline fn PackedPage.pointer_at(self, link: Int) -> Int {
  @pointers_at() + if @has_wide_pointers() { 8 * link } else { 4 * link }
}

fn PackedPage.end(self) -> Int {
  @pointer_at(if @has_pointers() { @link_count() } else { 0 })
}

// Reads one of the carriers or cells that begin at `start`.
inline fn PackedPage.value(self, bytes: [u8], start: Int, index: Int) -> u64 {
  claim if @value_shift() > 0 { result == number_at(bytes, start, @value_shift(), index) }

  shift = @value_shift()
  if shift == 1 { return bytes.load_le16(start + 2 * index) }
  if shift == 2 { bytes.load_le32(start + 4 * index) } else { bytes.load_le64(start + 8 * index) }
}

// Finds the longest of the page's own prefixes that begins the dialed stem.
pub inline fn PackedPage.longest(self, bytes: [u8], dialed: Stem) -> Cell {
  claim every prefixes: ShortList {
    if @value_shift() > 0 and @holds_prefixes(bytes, prefixes) { result == owner(prefixes, dialed) }
  } by {
    if not @is_direct() { lists_its_prefixes(self, bytes, prefixes, dialed) }
  }

  count = @cell_count()
  if not @is_direct() {
    return @longest_listed(bytes, @cells_at(), @values_at(), count, dialed)
  }

  if count == 0 { 0 } else { @value(bytes, @cells_at(), shortened(dialed, count)) }
}

// Searches `count` rising u16 stems, which have a carrier each.
fn PackedPage.longest_listed(
  self,
  bytes: [u8],
  stems_at: Int,
  carriers_at: Int,
  count: Int,
  dialed: Stem,
) -> Cell {
  claim if @value_shift() > 0 and is_rising_at(bytes, stems_at, 1, count) {
    result == @listed_owner(bytes, stems_at, 1, carriers_at, count, dialed)
  }

  var stem = dialed
  loop {
    invariant if @value_shift() > 0 and is_rising_at(bytes, stems_at, 1, count) {
      @listed_owner(bytes, stems_at, 1, carriers_at, count, stem)
        == @listed_owner(bytes, stems_at, 1, carriers_at, count, dialed)
    }

    (index, is_found) = search(bytes, stems_at, count, stem)
    if is_found {
      return cell_of(@value(bytes, carriers_at, index), length_of(stem))
    }

    if length_of(stem) == 1 { return 0 }
    stem = shorter(stem)
  }
}

// Looks among `count` rising u16s. The index means something only if it's found.
inline fn search(bytes: [u8], start: Int, count: Int, wanted: Int) -> (Int, Bool) {
  claim if is_rising_at(bytes, start, 1, count) {
    index = listed_index(bytes, start, 1, count, wanted)
    result.1 == (index >= 0) and if result.1 { result.0 == index }
  }

  if count == 0 { return (0, false) }

  var low = 0, left = count
  while left > 1 {
    invariant 0 <= low and low + left <= count and (left >= 1 or count < 0)
    invariant if is_rising_at(bytes, start, 1, count) {
      every i in 0..count {
        if number_at(bytes, start, 1, i) == wanted { low <= i < low + left }
      }
    }

    half = left / 2
    prove number_at(bytes, start, 1, low + half) >= -1
    low += half * Int(bytes.load_le16(start + 2 * (low + half)) <= wanted)
    left -= half
  }

  (low, bytes.load_le16(start + 2 * low) == wanted)
}

// Returns the number of the slot's link, and whether it has one.
pub inline fn PackedPage.link(self, bytes: [u8], slot: Slot) -> (Int, Bool) {
  claim every slots: List<u16> {
    if rises(slots, 0, slots.size) and @holds_slots(bytes, slots) { finds(slots, slot, result) }
  }

  if not @is_direct() { return search(bytes, @slots_at(), @link_count(), slot) }
  if @link_count() == 0 { return (0, false) }

  word = bytes.load_le64(@slots_at() + 8 * (slot / slots_per_word))
  link_in(word, u16(slot))
}

// The same, given the word of a direct table that has the slot.
pub inline fn link_in(word: u64, slot: u16) -> (Int, Bool) {
  spec first = slot / slots_per_word * slots_per_word
  claim every slots: List<u16> {
    if rises(slots, 0, slots.size) and is_word_for(slots, first, word) {
      finds(slots, slot, result)
    }
  } by {
    bits_count_slots(slots, first, word, slot % slots_per_word)
  }

  bit = u64(1) << (slot % slots_per_word)
  (Int(word >> slots_per_word) + (word & (bit - 1)).count_ones(), word & bit != 0)
}

// Returns zero if the link leads to a leaf.
pub inline fn PackedPage.pointer(self, bytes: [u8], link: Int) -> u64 {
  claim result == @stored_pointer(bytes, link)

  if not @has_pointers() { return 0 }

  at = @pointer_at(link)
  if @has_wide_pointers() { bytes.load_le64(at) } else { bytes.load_le32(at) }
}

// A leaf's bounds are its start and the next link's.
inline fn PackedPage.bounds(self, bytes: [u8], link: Int) -> u32 {
  claim result & 0xffff == number_at(bytes, @starts_at(), 1, link)
  claim result >> 16 == number_at(bytes, @starts_at(), 1, link + 1)

  bytes.load_le32(@starts_at() + 2 * link)
}

// Returns the leaf's first entry, and its number of entries.
pub inline fn leaf_in(bounds: u32) -> (Int, Int) {
  first = Int(bounds & 0xffff)
  (first, Int(bounds >> 16) - first)
}

pub inline fn PackedPage.longest_in_leaf(self, bytes: [u8], bounds: u32, dialed: Stem) -> Cell {
  claim if @is_ordered_leaf(bytes, bounds) { result == @listed_leaf_owner(bytes, bounds, dialed) }

  (first, count) = leaf_in(bounds)
  stems_at = @leaf_stems_at() + (first << @stem_shift())
  carriers_at = @leaf_carriers_at() + @value_bytes(first)
  if @stem_shift() == 1 {
    return @longest_listed(bytes, stems_at, carriers_at, count, dialed)
  }

  // A stem is stored as a byte only if none has three digits.
  two_digits = u8(shortened(dialed, first_full_stem))
  one_digit = u8(shortened(dialed, 10))
  matches = find_either(bytes[stems_at..], count, two_digits, one_digit)
  prove every k in 0..64 {
    has_bit(matches, k)
      == (k < count
        and (number_at(bytes, stems_at, 0, k) == two_digits
          or number_at(bytes, stems_at, 0, k) == one_digit))
  }

  proof last_match_is_longest(self, bytes, stems_at, carriers_at, count, dialed, matches)
  if matches == 0 { return 0 }

  last = matches.bit_width() - 1
  cell_of(@value(bytes, carriers_at, last), length_of(bytes[stems_at + last]))
}

// Returns a bit for each of the first `count` bytes that's `a` or `b`.
pub inline fn find_either(bytes: [u8], count: Int, a: u8, b: u8) -> u64 {
  claim every k in 0..64 {
    has_bit(result, k) == (k < count and k < bytes.size and (bytes[k] == a or bytes[k] == b))
  }

  if count <= 16 <= bytes.size {
    return u64(masks.bitmask_x16(k => (bytes[k] == a) | (bytes[k] == b))) & ((u64(1) << count) - 1)
  }

  var matches: u64 = 0
  for k, byte in bytes[..count] { matches |= u64((byte == a) | (byte == b)) << k }

  matches
}

// What a page and its leaves say about a number: the longest match in the page, the one in the leaf
// that it leads to, if any, and the pointer to the next record, or zero.
pub data Step { found: Cell, in_leaf: Cell? = none, next: u64 = 0 }

// `rest` has the number's digits from this page's on.
pub inline fn PackedPage.step(self, bytes: [u8], rest: [u8]) -> Step {
  claim every page: OpenPage {
    if are_digits(rest) and @holds(bytes, page) { result.is_right(page, rest, 0) }
  }

  stem = digits.stem_at(rest, 0)
  found = @longest(bytes, stem)
  if rest.size <= stride { return Step { found } }

  (link, is_linked) = @link(bytes, stem - first_full_stem)
  if not is_linked { return Step { found } }

  next = @pointer(bytes, link)
  if next != 0 { return Step { found, next } }

  below = digits.stem_at(rest, 1)
  bounds = @bounds(bytes, link)
  prove every page: OpenPage {
    if @holds(bytes, page) {
      @is_ordered_leaf(bytes, bounds)
        and @listed_leaf_owner(bytes, bounds, below) == leaf_owner(page.links, link, below)
    }
  } by {
    lists_its_leaf(self, bytes, page.links, link, bounds, below)
  }

  Step { found, in_leaf: @longest_in_leaf(bytes, bounds, below) }
}

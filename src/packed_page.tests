// These compare a packed page with the first format's `Page`, which is plain and proved.
import ./open_page { Child }
import ./first_format/conversion
import ./first_format/page { Page }
import ./stems { Entry, Match, digits_of, stem_of }

// Each keeps the generated stems and carriers to one of the widths that a page can have.
table StemRange | count: Int {
  one_digit     | 10
  two_digits    | first_full_stem
  three_digits  | stem_count
}

table CarrierRange | top: u32 {
  narrow           | (1 << 14) - 1
  barely_wide      | 1 << 14
  wide             | (1 << 30) - 1
  barely_widest    | 1 << 30
  widest           | u32.max_value()
}

data Sample {
  prefixes: List<(Stem, u8)>,
  leaves: List<(Slot, List<(Stem, u8)>)>,
  records: List<(Slot, CarrierId)>,
  stems: StemRange,
  carriers: CarrierRange,
  is_direct: Bool,
}

fn Sample.plain_page(self, entries: [(Stem, u8)]) -> Page {
  var page = Page.empty()
  for (stem, offset) in entries.first_items(max_leaf_entries) {
    page.set(stem % @stems.count, @carriers.top - offset)
  }

  page
}

fn Sample.open(self) -> OpenPage {
  var children = Map<Slot, Child>(), page = conversion.opened(@plain_page(@prefixes))
  for (slot, address) in @records { children[slot] = :record(address) }
  for (slot, entries) in @leaves {
    if not entries.is_empty() { children[slot] = :leaf(@plain_page(entries).entries()) }
  }

  for slot in children.keys().sorted() { page.links.push(slot, children[slot]) }
  page
}

fn packed_bytes(page: OpenPage, is_direct: Bool) -> List<u8> {
  var bytes = List<u8>()
  pack(page, if is_direct { 0 } else { stems.key_count }, edit bytes)
  bytes
}

fn unpacked(bytes: [u8]) -> OpenPage? {
  var page = OpenPage {}
  if unpack(bytes, edit page) { page } else { none }
}

fn plain_longest(entries: [Entry], dialed: Stem) -> Cell {
  found =
    Page.list(ShortList.checked(copy entries) else panic("they're out of order")).longest(dialed)
  found.map(each => u64(each.carrier) * 4 + u64(each.length)) else 0
}

// Dials each of the stems in the page, and in each of its leaves.
fn expect_same_answers(bytes: [u8], page: OpenPage, dialed: [Stem]) {
  packed = PackedPage(bytes)
  for stem in dialed {
    found = plain_longest(page.prefixes.entries, stem)
    expect packed.step(bytes, digits_of(stem)) == Step { found }
    if stem >= first_full_stem and page.links.child(stem - first_full_stem) is :missing {
      expect packed.step(bytes, "{digits_of(stem)}0") == Step { found }
    }
  }

  for slot in page.links.slots {
    found = plain_longest(page.prefixes.entries, first_full_stem + slot)
    for stem in dialed {
      expect packed.step(bytes, Int(slot).zero_pad(3) + digits_of(stem))
        == match page.links.child(slot) {
          :leaf(entries) => Step { found, in_leaf: plain_longest(entries, stem) }
          :record(next) => Step { found, next }
          :missing => panic("the slot has a link")
        }
    }
  }
}

test "a page reads back as it was, and answers as a plain one does" (sample: Sample) {
  page = sample.open()
  bytes = packed_bytes(page, sample.is_direct)
  expect unpacked(bytes) == page
  expect_same_answers(bytes, page, List.filled_by(stem_count, stem => Stem(stem)))
}

fn small_page() -> OpenPage {
  var page = OpenPage {}
  page.prefixes.set(stem_of("4"), 7)
  page.prefixes.set(stem_of("41"), 8)
  page.links.push(415, :leaf([Entry { key: 4, value: 1 }, Entry { key: 51, value: 2 }]))
  page.links.push(416, :record(128))
  page.links.push(999, :leaf([Entry { key: 5, value: 3 }]))
  page
}

test "changed bytes are refused, or are a page that answers as it reads" {
  good = packed_bytes(small_page(), is_direct: each(true, false))
  for at in 0..good.size {
    expect unpacked(good[..at]) is none
    for bit in 0..8 {
      var bytes = copy good
      bytes[at] ^= u8(1 << bit)
      if unpacked(bytes) is some(page) {
        expect_same_answers(bytes, page, [4, 5, 51, 52, 525, 1109])
      }
    }
  }
}

test "a direct table copies a prefix into the cells that it covers, and a stale copy is refused" {
  var bytes = packed_bytes(small_page(), is_direct: true)
  at = PackedPage(bytes).cells_at() + 2 * stem_of("45")
  expect bytes.load_le16(at) == cell_of(7, 1)
  bytes.store_le16(at, u16(cell_of(8, 1)))
  expect unpacked(bytes) is none
}

test "a page has room for a full leaf below every slot" {
  var page = OpenPage {}
  entries = List.filled_by(max_leaf_entries, key => Entry { key, value: u32(key + 1) })
  for slot in 0..slot_count { page.links.push(slot, :leaf(entries)) }

  bytes = packed_bytes(page, is_direct: each(true, false))
  expect unpacked(bytes) == page
  expect PackedPage(bytes).step(bytes, "99953").in_leaf == cell_of(64, 2)
}

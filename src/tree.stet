// Reads the digit tree's pages from the file.
import ./first_format/conversion
import ./first_format/page_format as first_format
import ./open_page { Child, OpenPage }
import ./packed_page { PackedPage }
import ./records { Address, Extent, Pointer, Records }
import ./stems { CarrierId, Stem, digits_of, first_full_stem }
import ./threshold { Threshold }

// Reads a record of either format into `page`, and returns whether it's a direct table.
pub fn decode(address: Address, payload: [u8], edit page: OpenPage) -> Bool {
  if packed_page.unpack(payload, edit page) { return PackedPage(payload).is_direct() }

  old_page = first_format.decode(payload) else fail records.damaged(address, "isn't a page")
  page = conversion.opened(old_page)
  old_page is :direct(_)
}

// Like `decode`, and adds the page to `out`, packed for lookups.
pub fn decode_packed(
  address: Address,
  payload: [u8],
  threshold: Threshold,
  edit page: OpenPage,
  edit out: List<u8>,
) {
  _ = decode(address, payload, edit page)
  if packed_page.is_packed(payload) {
    out.extend(payload)
  } else {
    packed_page.pack(page, threshold, edit out)
  }
}

pub fn read_page(file: Records, pointer: Pointer) -> (OpenPage, Extent) {
  record = file.read(pointer)
  var page = OpenPage {}
  _ = decode(record.extent.address, record.payload, edit page)
  (page, record.extent)
}

// A leaf's extent is that of the record that it's in.
pub data PageSummary { entry_count: Int, is_direct: Bool, is_leaf: Bool, extent: Extent }

type Target = carrier(CarrierId) | leaf(List<stems.Entry>, Extent) | record(Pointer)

// An entry that a walk has yet to visit, in a page that `start` digits lead to.
data Unvisited { start: Size, digits: Text, target: Target }

// Visits every page and every prefix, in dictionary order, with the digits that lead to each.
pub fn walk<E>(
  file: Records,
  on_page: fn(Str, PageSummary) fails E,
  on_prefix: fn(Str, CarrierId) fails E,
) {
  root = file.catalog().root else return

  // This keeps a stack of its own, since a prefix may be of any length.
  var stack: List<Unvisited> = [Unvisited { start: 0, digits: "", target: :record(root) }]
  var digits = "", seen = Set<Address>(), page = OpenPage {}
  while stack.pop() is some(next) {
    digits.truncate(next.start)
    digits.add(next.digits)
    match next.target {
      :carrier(id) => on_prefix(digits, id)
      :leaf(entries, extent) => {
        page.become_leaf(entries)
        on_page(digits, PageSummary {
          entry_count: entries.size,
          is_direct: false,
          is_leaf: true,
          extent,
        })

        stack.append(last_to_first(page, extent, digits.size))
      }
      :record(pointer) => {
        record = file.read(pointer)
        extent = record.extent
        mark_seen(edit seen, extent.address)
        is_direct = decode(extent.address, record.payload, edit page)
        on_page(digits, PageSummary {
          entry_count: page.entry_count(),
          is_direct,
          is_leaf: false,
          extent,
        })

        stack.append(last_to_first(page, extent, digits.size))
      }
    }
  }
}

pub fn mark_seen(edit seen: Set<Address>, address: Address) {
  if seen.has(address) { fail records.damaged(address, "has two links to it") }
  seen.add(address)
}

fn last_to_first(page: OpenPage, extent: Extent, start: Size) -> List<Unvisited> {
  var entries = page.prefixes.entries.map(entry => Unvisited {
    start,
    digits: digits_of(entry.key),
    target: :carrier(entry.value),
  })

  for link, slot in page.links.slots {
    target: Target = if Pointer.of(page.links.pointers[link]) is some(pointer) {
      :record(pointer)
    } else {
      :leaf(page.links.leaf_entries(link), extent)
    }

    entries.push(Unvisited { start, digits: digits_of(first_full_stem + slot), target })
  }

  // The sort is stable, so a prefix stays ahead of the link below it.
  entries.sort_by(entry => entry.digits[..])
  entries.reverse()
  entries
}

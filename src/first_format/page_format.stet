// A page's bytes in the first format, which only tests still write. Numbers are little-endian.
//
//     a short list     'L', then a u16 key and a u32 value for each entry
//     a direct table   'D', then a u32 for each cell, then a u8 for each slot's owner's length
must not panic

import ./direct_table { DirectTable }
import ./keys { CarrierOrAddress }
import ./page { Page }
import ../short_list { ShortList }
import ../stems { Entry, EntryKey, key_count, slot_count }

const entry_bytes = 6
const cells_bytes = 4 * key_count

pub fn encode(page: Page) -> List<u8> {
  match page {
    :list(list) => encode_list(list)
    :direct(direct) => encode_direct(direct)
  }
}

pub fn decode(bytes: [u8]) -> Page? {
  claim never panics

  match try bytes.first() {
    'L' => :list(try decode_list(bytes[1..]))
    'D' => :direct(try decode_direct(bytes[1..]))
    else => none
  }
}

fn encode_list(list: ShortList) -> List<u8> {
  var bytes: List<u8> = ['L']
  for entry in list.entries {
    bytes.put_le16(u16(entry.key))
    bytes.put_le32(entry.value)
  }

  bytes
}

fn decode_list(bytes: [u8]) -> ShortList? {
  if bytes.size % entry_bytes != 0 { return none }

  count = bytes.size / entry_bytes
  var entries = List<Entry>()
  entries.reserve(count)
  for index in 0..count {
    key = try EntryKey.of(bytes.load_le16(index * entry_bytes))
    value = try CarrierOrAddress.of(bytes.load_le32(index * entry_bytes + 2))
    entries.push(Entry { key, value })
  }

  ShortList.checked(entries)
}

fn encode_direct(direct: DirectTable) -> List<u8> {
  var bytes: List<u8> = ['D']
  bytes.reserve(cells_bytes + slot_count)
  for cell in direct.cells { bytes.put_le32(cell) }
  bytes.extend(direct.owner_lengths)
  bytes
}

fn decode_direct(bytes: [u8]) -> DirectTable? {
  if bytes.size != cells_bytes + slot_count { return none }

  cells = List.filled_by(key_count, key => bytes.load_le32(4 * key))
  DirectTable.checked(cells, copy bytes[cells_bytes..])
}

import io
import system { FakeDisk }

with Fs, Disk, FileInfo, FileControl = FakeDisk.new()

fn new_records() -> Records {
  create("t", 5)
  Records.open("t", :writing)
}

fn reopen_and_read(pointer: Pointer) -> Record { Records.open("t", :reading).read(pointer) }

fn reopen_and_scan(pointer: Pointer) -> Extent {
  var scan = Scan()
  scan.advance(Records.open("t", :reading), [pointer])
}

test "a record stays in place until it needs another capacity, and its room is reused" {
  var records = new_records()
  first = records.put(none, "one")
  longer = records.put(records.read(first).extent, "a longer one")
  expect offset_in(longer) == offset_in(first)

  moved = records.put(records.read(longer).extent, "x".repeat(1000))
  expect offset_in(moved) != offset_in(first)
  second = records.put(none, "two")
  expect offset_in(second) == offset_in(first)
  records.commit(Catalog { threshold: 5, root: moved })

  reopened = Records.open("t", :reading)
  expect reopened.catalog().root == moved
  expect reopened.read(moved).payload == "x".repeat(1000).bytes
  expect reopened.read(second).payload == "two".bytes
}

test "a record that's changed, misplaced, stale or cut off is reported" {
  var records = new_records()
  first = records.put(none, "one")
  _ = records.put(none, "two")
  records.commit(Catalog { threshold: 5 })

  var file = io.read("t/pages")
  at = offset_in(first)
  match each(0..4) {
    0 => file[at + each(0..frame_bytes + 3)] ^= 1
    1 => file.copy_items(at + unit_bytes, at, unit_bytes)
    2 => file[at..at + frame_bytes + 3].copy_from(framed(at, "old"))
    else => file.truncate(file.size - 1)
  }

  io.save("t/pages", file)
  expect reopen_and_read(first) fails Damaged { .. }
  expect reopen_and_scan(first) fails Damaged { .. }
}

test "each way of writing changes the fingerprint, since the file's time may stay the same" {
  var records = new_records()
  pointer = records.put(none, "one")
  records.commit(Catalog { threshold: 5 })

  records = Records.open("t", :writing)
  before = records.version.fingerprint
  var scan = Scan()
  extent = scan.advance(records, [pointer])
  match each(0..4) {
    0 => _ = records.put(none, "two")
    1 => _ = records.put(extent, "two")
    2 => records.release(extent)
    else => {
      _ = scan.rewrite("two")
      records.accept(scan.finish())
    }
  }

  records.commit(Catalog { threshold: 5 })
  expect Records.open("t", :reading).version.fingerprint != before
}

test "the header has room for every free list" {
  last = u64.max_value()
  var first_free = Map<Size, Address>(), length = 0
  while u32.of(length) is some(fitting) {
    first_free[capacity_for(fitting)] = u32.max_value()
    length = capacity_for(fitting) - frame_bytes + 1
  }

  history = HistoryLink { pointer: last, peak_bytes: 1 << 40 }
  catalog = Catalog { threshold: 2110, root: last, carriers: last, history }
  header = Header { catalog, file_size: 1 << 40, fingerprint: u64.max_value(), first_free }
  expect framed(0, header.encode()).size <= lineage_at
}

test "room that's lost or used twice is reported" {
  var records = new_records()
  pointers = ["a", "b", "c"].map(payload => records.put(none, payload))
  extents = pointers.map(pointer => records.read(pointer).extent)
  records.release(extents[1])
  expect records.check_space([extents[2], extents[0]]) == 32
  expect records.check_space([extents[0]]) fails Damaged { .. }
  expect records.check_space([extents[2]]) fails Damaged { .. }
  expect records.check_space(extents) fails Damaged { .. }

  records.release(extents[1])
  expect records.check_space([extents[2], extents[0]]) fails Damaged { .. }
}

test "a scan reads and rewrites its records, and leaves those between them alone" (
  sizes: List<(u16, Bool)>,
) {
  var records = new_records()
  var payloads = sizes.map(((size, _)) => List.filled(size, u8(1)))
  var pointers = payloads.map(payload => records.put(none, payload))
  records.commit(Catalog { threshold: 5 })

  records = Records.open("t", :writing)
  chosen = List.filled_by(sizes.size, at => at).filter(at => sizes[at].1)
  var scan = Scan()
  for done, at in chosen {
    extent = scan.advance(records, chosen[done..].map(later => pointers[later]))
    expect scan.payload() == payloads[at] and extent == records.read(pointers[at]).extent

    payloads[at] = List.filled(extent.capacity - frame_bytes, u8(2))
    expect scan.rewrite(payloads[at] + [2]) is none
    pointers[at] = scan.rewrite(payloads[at]) else panic("it should fit")
    expect offset_in(pointers[at]) == offset_of(extent.address)
  }

  records.accept(scan.finish())
  records.commit(Catalog { threshold: 5 })
  expect pointers.map(address => reopen_and_read(address).payload) == payloads
}

// As versions from before serials have them.
data OldCatalog { threshold: Threshold, root: Pointer?, carriers: Pointer? }

data OldHeader {
  catalog: OldCatalog,
  file_size: Size,
  fingerprint: u64,
  first_free: Map<Size, u32>,
}

OldHeader is Bytes

test "earlier versions read a header unless it has a history, which they would lose" {
  history: HistoryLink? = each(none, HistoryLink { pointer: 7, peak_bytes: 32 })
  catalog = Catalog { threshold: 5, root: 3, history }
  header = Header { catalog, file_size: 4096, fingerprint: 1, first_free: Map() }
  expect Header.decode(header.encode()) == header
  expect (bytes.try_decode<OldHeader>(header.encode()) is none) == (history is not none)
}

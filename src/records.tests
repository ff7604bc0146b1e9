import io
import system { FakeDisk }

with Fs, Disk, FileInfo, FileControl = FakeDisk.new()

fn new_records() -> Records {
  create("t", 5)
  Records.open("t", :writing)
}

fn reopen_and_read(address: Address) -> Record { Records.open("t", :reading).read(address) }

fn reopen_and_scan(address: Address) -> Extent {
  var scan = Scan()
  scan.advance(Records.open("t", :reading), [address])
}

test "a record stays in place until it needs another capacity, and its room is reused" {
  var records = new_records()
  first = records.put(none, "one")
  expect records.put(records.read(first).extent, "a longer one") == first

  moved = records.put(records.read(first).extent, "x".repeat(1000))
  expect moved != first
  expect records.put(none, "two") == first
  records.commit(Catalog { threshold: 5, root: moved })

  reopened = Records.open("t", :reading)
  expect reopened.catalog().root == moved
  expect reopened.read(moved).payload == "x".repeat(1000).bytes
  expect reopened.read(first).payload == "two".bytes
}

test "a record that's changed, misplaced or cut off is reported" {
  var records = new_records()
  first = records.put(none, "one")
  _ = records.put(none, "two")
  records.commit(Catalog { threshold: 5 })

  var file = io.read("t/pages")
  at = offset_of(first)
  match each(0..3) {
    0 => file[at + each(0..frame_bytes + 3)] ^= 1
    1 => file.copy_items(at + unit_bytes, at, unit_bytes)
    else => file.truncate(file.size - 1)
  }

  io.save("t/pages", file)
  expect reopen_and_read(first) fails Damaged { .. }
  expect reopen_and_scan(first) fails Damaged { .. }
}

test "the header has room for every free list" {
  last = u32.max_value()
  var first_free = Map<Size, Address>(), length = 0
  while u32.of(length) is some(fitting) {
    first_free[capacity_for(fitting)] = last
    length = capacity_for(fitting) - frame_bytes + 1
  }

  catalog = Catalog { threshold: 2110, root: last, carriers: last }
  header = Header { catalog, file_size: 1 << 40, fingerprint: u64.max_value(), first_free }
  expect framed(0, bytes.encode(header)).size <= header_capacity
}

test "room that's lost or used twice is reported" {
  var records = new_records()
  extents =
    ["a", "b", "c"].map(payload => Extent { address: records.put(none, payload), capacity: 32 })
  records.release(extents[1])
  expect records.check_space([extents[2], extents[0]]) == 32
  expect records.check_space([extents[0]]) fails Damaged { .. }
  expect records.check_space([extents[2]]) fails Damaged { .. }
  expect records.check_space(extents) fails Damaged { .. }

  records.release(extents[1])
  expect records.check_space([extents[2], extents[0]]) fails Damaged { .. }
}

test "a scan reads and rewrites its records, and leaves those between them alone" (
  sizes: List<(u16, Bool)>,
) {
  var records = new_records()
  var payloads = sizes.map(((size, _)) => List.filled(size, u8(1)))
  addresses = payloads.map(payload => records.put(none, payload))
  records.commit(Catalog { threshold: 5 })

  records = Records.open("t", :writing)
  chosen = List.filled_by(sizes.size, at => at).filter(at => sizes[at].1)
  var scan = Scan()
  for done, at in chosen {
    extent = scan.advance(records, chosen[done..].map(later => addresses[later]))
    expect scan.payload() == payloads[at] and extent == records.read(addresses[at]).extent

    payloads[at] = List.filled(extent.capacity - frame_bytes, u8(2))
    expect not scan.rewrite(payloads[at] + [2]) and scan.rewrite(payloads[at])
  }

  records.accept(scan.finish())
  records.commit(Catalog { threshold: 5 })
  expect addresses.map(address => reopen_and_read(address).payload) == payloads
}

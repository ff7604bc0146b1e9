// Divides the file into checksummed records, and reuses the room of those that are released.
//
// A record is a u32 checksum, a u32 length and a payload, at the start of an extent. An extent's
// capacity follows from that length. Extents are never split or joined. The header is the record at
// the start of the file.
part record_scan

import bytes { Bytes }
import crc
import io
import system { FileTime }
import xxh
import ./damage { Damaged }
import ./journaled_file { Access, JournaledFile }
import ./threshold { Threshold }

const unit_bytes = 32
pub const frame_bytes = 8
const first_read_bytes = 2048  // This takes in most pages with one read.
const free_tag = 'F'

// There's room for a free list of every capacity that a u32 length can have.
const header_capacity = 4096

// The header's room ends with the fingerprints from before and after the last batch, which tie its
// journal to this file. Earlier versions don't write them, and don't mind them.
const lineage_bytes = 16
const lineage_at = header_capacity - lineage_bytes

// An offset, in units.
pub type Address = u32 where it > 0

// What a link or the catalog holds: a record's address, below the checksum that it was last written
// with. A write that the disk lost leaves an old record that's sound in itself, and only this tells
// it from the new one. Earlier versions stored just the address, so a zero matches any checksum.
pub type Pointer = u64 where it > 0

pub data Extent { address: Address, capacity: Size }
pub data Record { extent: Extent, payload: List<u8> }

pub data Catalog {
  threshold: Threshold,
  root: Pointer? = none,
  carriers: Pointer? = none,
  history: HistoryLink? = none,
}

// Only a table with a serial has this. `peak_bytes` is the most room that its batches to undo have
// had at once, which a lookup leaves out of the table's size (demand.stet).
pub data HistoryLink { pointer: Pointer, peak_bytes: Size }

Catalog is Bytes { skip history }
HistoryLink is Bytes { is_saved = true }

// `fingerprint` is a hash of all the writes so far. `first_free` has the head of a linked list of
// free extents for each capacity.
data Header { catalog: Catalog, file_size: Size, fingerprint: u64, first_free: Map<Size, Address> }

Header is Bytes { is_saved = true }

// Earlier versions refuse a field that they don't know, even if it's none. So the history's link
// follows the rest, and only if there is one.
fn Header.encode(self) -> List<u8> {
  var payload = bytes.encode(self)
  if @catalog.history is some(link) { bytes.encode_to(link, edit payload) }
  payload
}

fn Header.decode(payload: [u8]) -> Header? {
  var at = 0
  var header = try bytes.try_decode_at<Header>(payload, edit at)
  if at < payload.size {
    header.catalog.history = try bytes.try_decode<HistoryLink>(payload[at..])
  }

  header
}

// An address or a length doesn't fit in a u32.
pub data TooLarge {}

// Tells a reader whether what it has in memory is good. The time is there for a batch whose header
// the disk has lost.
pub data Version { fingerprint: u64, modified: FileTime }

pub type Records { file: JournaledFile, header: Header, pub readonly version: Version }

pub fn create(folder: Path, threshold: Threshold) {
  catalog = Catalog { threshold }
  header = Header { catalog, file_size: header_capacity, fingerprint: 0, first_free: Map() }
  var contents = framed(0, header.encode())
  contents.grow_to(header_capacity, 0)
  journaled_file.create(folder, contents)
}

pub fn Records.open(folder: Path, access: Access) -> Records {
  var file = JournaledFile.open(folder, access)
  header = Header.decode(read_payload(file, 0).0)
    else fail Damaged { what: "its header is unreadable" }
  if file.size() != header.file_size {
    fail Damaged { what: "it has {file.size()} bytes, and should have {header.file_size}" }
  }

  if file.has_changes() and has_foreign_journal(file, header) {
    fail Damaged { what: "its journal was made for another version of its pages" }
  }

  if access is :writing { file.recover() }
  version = Version { fingerprint: header.fingerprint, modified: file.modified() }
  records = Records { file, header, version }

  // A root shows whether the header is stale. With none, a later batch would have taken free room.
  if records.catalog().root is none {
    for capacity, address in records.header.first_free {
      _ = records.next_free(Extent { address, capacity })
    }
  }

  records
}

// Whether the file is from neither just before nor just after the batch that wrote this header. One
// whose own header is torn was in the middle of it.
fn has_foreign_journal(file: JournaledFile, journaled: Header) -> Bool {
  lineage = file.read(lineage_at, lineage_bytes)
  if lineage.le64(8) != journaled.fingerprint { return false }  // An earlier version wrote it.

  stored = stored_header(file) else return false
  lineage.le64(0) != stored.fingerprint and journaled.fingerprint != stored.fingerprint
}

fn stored_header(file: JournaledFile) -> Header? {
  data = try file.stored_start(header_capacity)
  payload = try data.slice(frame_bytes, frame_bytes + Int(data.load_le32(4)))
  if data.load_le32(0) == checksum(0, payload) { Header.decode(payload) } else { none }
}

pub fn Records.catalog(self) -> Catalog { @header.catalog }
pub fn Records.file_size(self) -> Size { @file.size() }
pub fn Records.has_changes(self) -> Bool { @file.has_changes() }
pub fn Records.has_free_room(self) -> Bool { not @header.first_free.is_empty() }
pub fn Records.stuck_cause(self) -> io.Error? { @file.stuck_cause() }

fn offset_of(address: Address) -> Size { Int(address) * unit_bytes }

pub fn offset_in(pointer: Pointer) -> Size { Int(u32.wrap(pointer)) * unit_bytes }

fn pointer_to(offset: Size, sum: u32) -> Pointer {
  claim result >> 32 == sum and u32.wrap(result) == offset / unit_bytes

  (u64(sum) << 32) | u64(u32(offset / unit_bytes))
}

spec fn is_expected(pointer: Pointer, sum: u32) -> Bool {
  pointer >> 32 == sum or pointer >> 32 == 0
}

pub fn address_in(pointer: Pointer) -> Address {
  Address.of(u32.wrap(pointer)) else fail Damaged { what: "a link leads to its header" }
}

// Returns the extent of a record whose payload has this length.
pub fn extent_of(pointer: Pointer, length: u32) -> Extent {
  Extent { address: address_in(pointer), capacity: capacity_for(length) }
}

// Returns the extent of a record with this checksum and length, if it's the one that's pointed to.
fn expected_extent(pointer: Pointer, sum: u32, length: u32) -> Extent {
  extent = extent_of(pointer, length)
  expected = pointer >> 32
  if expected != 0 and expected != sum {
    fail damaged(extent.address, "isn't the version that's expected")
  }

  extent
}

pub fn damaged(address: Address, problem: Str) -> Damaged {
  damaged_at(offset_of(address), problem)
}

fn damaged_at(offset: Size, problem: Str) -> Damaged {
  Damaged { what: "the record at byte {offset} {problem}" }
}

// There are four capacities to each doubling, so that a freed extent soon fits another record.
fn capacity_for(length: u32) -> Size {
  claim result >= frame_bytes + length

  units = (frame_bytes + Int(length)).ceil_div(unit_bytes)
  var step = 1
  while units > 8 * step { step *= 2 }
  units.round_up(step) * unit_bytes
}

// It covers the offset too, so that a good record in the wrong place is noticed.
fn checksum(offset: Size, payload: [u8]) -> u32 {
  crc.crc32c(crc.crc32c(0, u64(offset).le_bytes()), payload)
}

// Fills `record`, and returns its checksum.
fn frame(offset: Size, payload: [u8], edit record: [u8]) -> u32 {
  sum = checksum(offset, payload)
  record.store_le32(0, sum)
  record.store_le32(4, u32(payload.size))
  record[frame_bytes..].copy_from(payload)
  sum
}

fn framed(offset: Size, payload: [u8]) -> List<u8> {
  var record = List.filled(frame_bytes + payload.size, u8(0))
  _ = frame(offset, payload, edit record)
  record
}

fn mixed(fingerprint: u64, more: u64) -> u64 { xxh.xxh64(more.le_bytes(), fingerprint) }

// Also returns the checksum.
fn read_payload(file: JournaledFile, offset: Size) -> (List<u8>, u32) {
  var data = file.read(offset, first_read_bytes)
  length = data.le32(4) else fail damaged_at(offset, "is cut short")
  end = frame_bytes + Int(length)
  if data.size < end <= file.size() - offset { data = file.read(offset, end) }
  if data.size < end { fail damaged_at(offset, "is cut short") }
  if data.le32(0) != checksum(offset, data[frame_bytes..end]) {
    fail damaged_at(offset, "has a wrong checksum")
  }

  (copy data[frame_bytes..end], data.load_le32(0))
}

pub fn Records.read(self, pointer: Pointer) -> Record {
  claim if succeeds {
    is_expected(pointer, checksum(offset_in(pointer), result.payload))
  }

  (payload, sum) = read_payload(@file, offset_in(pointer))
  extent = expected_extent(pointer, sum, u32(payload.size))
  Record { extent, payload }
}

// Stores a record in place of the one in `current`. It moves only if it needs another capacity.
pub fn Records.put(edit self, current: Extent?, payload: [u8]) -> Pointer {
  claim if succeeds { result >> 32 == checksum(offset_in(result), payload) }

  capacity = capacity_for(u32.of(payload.size) else fail TooLarge {})
  if current is some(extent) {
    if extent.capacity == capacity { return @write(extent.address, payload) }
    @release(extent)
  }

  if @take_free(capacity) is some(address) { return @write(address, payload) }

  address = Address.of(@file.size() / unit_bytes) else fail TooLarge {}
  var record = List.filled(capacity, u8(0))
  sum = frame(offset_of(address), payload, edit record[..frame_bytes + payload.size])
  @header.fingerprint = mixed(@header.fingerprint, sum)
  @file.append(record)
  pointer_to(offset_of(address), sum)
}

// A free extent's payload is a tag, the next one's address or zero, and its own capacity.
pub fn Records.release(edit self, extent: Extent) {
  var payload: List<u8> = [free_tag]
  payload.put_le32(@header.first_free.get(extent.capacity) else 0)
  payload.put_le64(u64(extent.capacity))
  _ = @write(extent.address, payload)
  @header.first_free[extent.capacity] = extent.address
}

fn Records.next_free(self, extent: Extent) -> Address? {
  (payload, _) = read_payload(@file, offset_of(extent.address))
  if payload.first() != free_tag or payload.le64(5) != u64(extent.capacity) {
    fail damaged(extent.address, "should be free")
  }

  Address.of(payload.load_le32(1))
}

fn Records.take_free(edit self, capacity: Size) -> Address? {
  address = try @header.first_free.get(capacity)
  if @next_free(Extent { address, capacity }) is some(next) {
    @header.first_free[capacity] = next
  } else {
    _ = @header.first_free.swap_remove(capacity)
  }

  address
}

fn Records.write(edit self, address: Address, payload: [u8]) -> Pointer {
  record = framed(offset_of(address), payload)
  sum = record.load_le32(0)
  @header.fingerprint = mixed(@header.fingerprint, sum)
  @file.write(offset_of(address), record)
  pointer_to(offset_of(address), sum)
}

// Makes every `put` and `release` so far durable, or none of them.
pub fn Records.commit(take self, catalog: Catalog) {
  claim if succeeds and (old @file).has_changes() { JournaledFile.commit returned _ }

  if not @file.has_changes() and catalog == @header.catalog { return }

  @header.catalog = catalog
  @header.file_size = @file.size()
  @file.write(0, framed(0, @header.encode()))
  @file.write(lineage_at, concat([@version.fingerprint.le_bytes(), @header.fingerprint.le_bytes()]))
  (take @file).commit()
}

// Fails unless each byte after the header is in exactly one of these extents or a free one. Returns
// the number of free bytes.
pub fn Records.check_space(self, take extents: List<Extent>) -> Int {
  var free_bytes = 0
  for capacity, first in @header.first_free {
    var next: Address? = first
    while next is some(address) {
      extent = Extent { address, capacity }
      next = @next_free(extent)
      extents.push(extent)
      free_bytes += capacity
      if free_bytes > @file_size() { fail damaged(address, "is in an endless free list") }
    }
  }

  extents.sort_by_int(extent => extent.address)
  var end = header_capacity
  for extent in extents {
    if offset_of(extent.address) != end { fail damaged(extent.address, "should be at byte {end}") }
    end += extent.capacity
  }

  if end != @file_size() {
    fail Damaged { what: "its records end at byte {end}, but it doesn't" }
  }

  free_bytes
}

// Finds the longest stored prefix of a number.
import lru { Lru }
import ./carriers { Carriers }
import ./digits { Digits }
import ./open_page { OpenPage }
import ./packed_page { Cell, PackedPage, Step, carrier_in, length_in }
import ./records { Address, Records }
import ./stems { Value, stride }
import ./tree

const default_cache_bytes = 64 << 20
const max_cached_pages = 1 << 18

// The longest match so far, whose carrier and length are zero if there's none. `page_reads` counts
// the pages that the lookup has visited, whether or not they were in memory.
pub data Answer { carrier: u32 = 0, length: Int = 0, page_reads: Int = 0 }

// Takes in the next page's match, which is longer than any before it.
pub inline fn Answer.visit(edit self, found: Cell) {
  is_found = found != 0
  @carrier = u32(carrier_in(found)) | (@carrier * u32(not is_found))
  @length = max(@length, (@page_reads * stride + length_in(found)) * Int(is_found))
  @page_reads += 1
}

// Goes on from the record at `first`, or from none if that's zero. `step` reads a record, and is
// given the number's digits from that record's on.
pub fn Answer.descend<E>(
  edit self,
  number: [u8],
  first: u32,
  step: fn(Address, [u8]) -> Step fails E,
) {
  var next = first
  while Address.of(next) is some(address) {
    seen = step(address, number[@page_reads * stride..])
    @visit(seen.found)
    if seen.in_leaf is some(found) { @visit(found) }
    next = seen.next
  }
}

// Keeps the pages that it has read, for as long as it's given files with the same fingerprint.
pub type Finder {
  fingerprint: u64?,
  pub readonly carriers: Carriers,
  pages: Lru<Address, List<u8>>,
}

pub fn Finder.new(cache_bytes: Int = default_cache_bytes) -> Finder {
  Finder {
    fingerprint: none,
    carriers: Carriers.empty(),
    pages: Lru.new(max_cached_pages, cache_bytes),
  }
}

pub fn Finder.find(edit self, file: Records, number: Digits) -> Answer {
  @follow(file)

  var answer = Answer {}
  answer.descend(
    number.text,
    file.catalog().root else 0,
    (address, rest) => @visit(file, address, rest),
  )
  answer
}

fn Finder.follow(edit self, file: Records) {
  if @fingerprint == file.fingerprint() { return }

  @carriers = Carriers.read(file)
  @pages.clear()
  @fingerprint = file.fingerprint()
}

fn Finder.visit(edit self, file: Records, address: Address, rest: [u8]) -> Step {
  if @pages.lookup(address) is some(cached) { return PackedPage(cached).step(cached, rest) }

  var page = OpenPage {}, bytes = List<u8>()
  record = file.read(address)
  tree.decode_packed(address, record.payload, file.catalog().threshold, edit page, edit bytes)
  step = PackedPage(bytes).step(bytes, rest)
  _ = @pages.put(address, bytes, record.extent.capacity)
  step
}

// A whole table in memory, which all cores can look numbers up in without a lock.
import cores
import io
import parallel
import ./damage { Damaged }
import ./digits
import ./lookup { Answer }
import ./open_page { OpenPage }
import ./packed_page { PackedPage }
import ./records { Address, Records, Scan }
import ./rows { Labels, Number, Rows, group_size, rows_for }
import ./stems { Slot, first_full_stem, slot_count, stride }
import ./tree

// A larger table is left to the cache. Packed, its pages could outgrow a u32 offset.
pub const max_file_bytes = 1 << 30

// `bytes` has all the packed pages, with offsets in `bytes` in place of their addresses. `starts`
// saves a number its first two pages. It has a list for each slot of the root, with a cursor for
// each slot of the page below that, or just one if there's no such page.
pub type Snapshot {
  pub readonly fingerprint: u64,
  pub readonly labels: Labels,
  bytes: List<u8>,
  root: Cursor,
  starts: List<List<Start>>,
}

// Where a lookup goes next: nowhere, to `page`, or to the leaf that's its link number `link`.
type Next = nowhere | page | leaf

data Cursor {
  next: Next = :nowhere,
  page: PackedPage = PackedPage { at: 0, header: 0 },
  link: u16 = 0,
}

data Start { cursor: Cursor, carrier: u32 = 0, length: u8 = 0, page_reads: u8 = 0 }

inline fn Start.answer(self) -> Answer {
  Answer { carrier: @carrier, length: @length, page_reads: @page_reads }
}

// Returns none if some page can't be read. That only concerns a lookup that visits the page.
pub fn Snapshot.load(take file: Records) -> Snapshot? {
  require file.file_size() <= max_file_bytes

  labels = Labels.read(file)
  bytes = load_pages(file) catch failure {
    match failure {
      Damaged(_) | io.Error(_) => return none
    }
  }

  root = cursor_at(bytes, bytes.load_le32(0))
  starts = parallel.filled_by(slot_count, first => {
    below = Start { cursor: root }.advanced(bytes, first)
    count = if below.cursor.next is :nowhere { 1 } else { slot_count }
    List.filled_by(count, second => below.advanced(bytes, second))
  })

  Snapshot { fingerprint: file.fingerprint(), labels, bytes, root, starts }
}

inline fn cursor_at(bytes: [u8], offset: u32) -> Cursor {
  if offset == 0 { Cursor {} } else { Cursor { next: :page, page: PackedPage(bytes, offset) } }
}

// Goes through one more page, for a number that has this slot there and digits after it.
fn Start.advanced(self, bytes: [u8], slot: Slot) -> Start {
  var cursor = @cursor, answer = @answer()
  match cursor.next {
    :nowhere => {}
    :page => cursor.visit_page(bytes, first_full_stem + slot, has_more: true, edit answer)
    :leaf => cursor.visit_leaf(bytes, first_full_stem + slot, edit answer)
  }

  Start {
    cursor,
    carrier: answer.carrier,
    length: u8(answer.length),
    page_reads: u8(answer.page_reads),
  }
}

inline fn Cursor.visit_page(
  edit self,
  bytes: [u8],
  stem: stems.Stem,
  has_more: Bool,
  edit answer: Answer,
) {
  page = @page
  answer.visit(page.longest(bytes, stem))
  @next = :nowhere
  if not has_more { return }

  (link, is_linked) = page.link(bytes, stem - first_full_stem)
  if page.has_addresses() and is_linked and page.address(bytes, link) != 0 {
    self = cursor_at(bytes, page.address(bytes, link))
    return
  }

  // Whether there's a leaf can't be predicted, so this has no branch.
  @next = [Next.nowhere, Next.leaf][Int(is_linked)]
  @link = u16(link)
  page.prefetch_link(bytes, link)
}

inline fn Cursor.visit_leaf(edit self, bytes: [u8], stem: stems.Stem, edit answer: Answer) {
  answer.visit(@page.longest_in_leaf(bytes, @link, stem))
  @next = :nowhere
}

pub fn Snapshot.rows(self, lines: [u8]) -> Rows {
  rows_for(lines, @labels, (numbers, edit answers) => @find_all(lines, numbers, edit answers))
}

inline fn Snapshot.start_for(self, number: [u8]) -> Start {
  if number.size <= 2 * stride {
    return Start { cursor: if number.is_empty() { Cursor {} } else { @root } }
  }

  below = @starts[digits.stem_at(number, 0) - first_full_stem]
  below[min(digits.stem_at(number, 1) - first_full_stem, below.size - 1)]
}

// Which of a group's numbers are at some stage.
data Queue { indexes: [u8; group_size + 1] = [0; group_size + 1], size: Size = 0 }

inline fn Queue.push_if(edit self, is_wanted: Bool, index: Int) {
  @indexes[@size] = u8(index)
  @size += Int(is_wanted)
}

// Most reads of a page miss the processor's cache. So a whole group takes each step together, and
// asks for the bytes of its next step ahead of time.
simd fn Snapshot.find_all(self, text: [u8], numbers: [Number], edit answers: [Answer]) {
  require numbers.size == answers.size <= group_size

  bytes = @bytes[..]
  var cursors = [Cursor {}; group_size], at_page = Queue {}, at_leaf = Queue {}
  for index, number in numbers {
    start = @start_for(number.within(text))
    answers[index] = start.answer()
    cursors[index] = start.cursor
    at_page.push_if(start.cursor.next is :page, index)
    at_leaf.push_if(start.cursor.next is :leaf, index)
  }

  var dialed = [u16(0); group_size]
  while at_page.size > 0 {
    visiting = replace(edit at_page, Queue {})
    for index in visiting.indexes[..visiting.size] {
      stem = digits.stem_at(numbers[index].within(text), answers[index].page_reads)
      dialed[index] = u16(stem)
      cursors[index].page.prefetch_stem(bytes, stem)
    }

    for index in visiting.indexes[..visiting.size] {
      edit cursor = cursors[index]
      edit answer = answers[index]
      has_more = numbers[index].size > (answer.page_reads + 1) * stride
      cursor.visit_page(bytes, dialed[index], has_more, edit answer)
      at_page.push_if(cursor.next is :page, index)
      at_leaf.push_if(cursor.next is :leaf, index)
    }
  }

  for index in at_leaf.indexes[..at_leaf.size] {
    cursors[index].page.prefetch_leaf(bytes, cursors[index].link)
  }

  for index in at_leaf.indexes[..at_leaf.size] {
    stem = digits.stem_at(numbers[index].within(text), answers[index].page_reads)
    cursors[index].visit_leaf(bytes, stem, edit answers[index])
  }
}

// A link whose page has yet to be loaded. Its offset goes at `link_at`.
data Unloaded { address: Address, link_at: Size }

// Some packed pages, the links in them, and the room that their records take in the file.
data Loaded { bytes: List<u8> = [], links: List<Unloaded> = [], file_bytes: Int = 0 }

const pages_per_job = 128

// Verifies and packs every page, a level at a time. The first four bytes have the root's offset.
fn load_pages(file: Records) -> List<u8> {
  var all = Loaded { bytes: [0, 0, 0, 0] }
  all.bytes.reserve(file.file_size())
  if file.catalog().root is some(address) { all.links.push(Unloaded { address, link_at: 0 }) }
  while not all.links.is_empty() {
    var level = all.links.take()
    level.sort_by_int(link => link.address)
    if level.size <= pages_per_job {
      all.add(load_job(file, level), file.file_size())
      continue
    }

    file_size = file.file_size()
    all = cores.fold(
      level.chunks(pages_per_job).list(),
      :any_order,
      all,
      links => load_job(file, links),
      (edit loaded, take job) => loaded.add(job, file_size),
    )
  }

  all.bytes
}

// Also returns where each link is, and its page's offset among these.
fn load_job(file: Records, links: [Unloaded]) -> (Loaded, List<(Size, Size)>) {
  addresses = links.map(link => link.address)
  var job = Loaded {}, offsets = List<(Size, Size)>(), scan = Scan(), open = OpenPage {}
  for index, link in links {
    job.file_bytes += scan.advance(file, addresses[index..]).capacity
    offset = job.bytes.size
    tree.decode_packed(
      link.address,
      scan.payload(),
      file.catalog().threshold,
      edit open,
      edit job.bytes,
    )
    offsets.push((link.link_at, offset))

    page = PackedPage(job.bytes, u32(offset))
    if not page.has_addresses() { continue }
    for number, stored in open.links.addresses {
      if Address.of(stored) is some(address) {
        job.links.push(Unloaded { address, link_at: page.address_at(number) })
      }
    }
  }

  (job, offsets)
}

fn Loaded.add(edit self, more: (Loaded, List<(Size, Size)>), file_size: Size) {
  (job, offsets) = more
  @file_bytes += job.file_bytes
  if @file_bytes > file_size { fail Damaged { what: "a page has two links to it" } }

  start = @bytes.size
  for (link_at, offset) in offsets { @bytes.store_le32(link_at, u32(start + offset)) }
  for link in job.links {
    @links.push(Unloaded { ..link, link_at: start + link.link_at })
  }

  @bytes.extend(job.bytes)
}

// A whole table in memory, which all cores can look numbers up in without a lock.
part group_lookup, proofs/group_lookup, proofs/shortcuts

import cores
import io
import ./damage { Damaged }
import ./digits
import ./lookup { Answer, Pages }
import ./open_page { OpenPage }
import ./packed_page { CommonPage, PackedPage, Step, carrier_in, length_in }
import ./records { Pointer, Records, Scan, Version }
import ./rows { Labels, Number, Rows, group_size, rows_for }
import ./stems { Slot, first_full_stem, is_number, slot_count, stem_between, stride }
import ./tree

// A larger table is left to the cache. This bounds the memory, and keeps every offset in a u32.
pub const max_page_bytes = 512 << 20

// `bytes` has all the packed pages, with offsets in `bytes` in place of their addresses. A number's
// first two digits pick one of `blocks`, which is where the shortcuts for its next four begin.
pub type Snapshot {
  pub readonly version: Version,
  labels: Labels,
  bytes: List<u8>,
  root: u32,
  blocks: [u32; 100],
  shortcuts: List<Shortcut>,
}
  claim are_right_shortcuts(@bytes, @root, @blocks, @shortcuts)

// Whether the bytes hold each page of this tree, at the offset that its pointer has.
spec fn holds_tree(bytes: [u8], root: u32, pages: Pages) -> Bool {
  packed_page.begins_with_empty_page(bytes)
    and lookup.is_tree(pages, root)
    and every pointer, page in pages { holds_page(bytes, u32.wrap(pointer), page) }
}

spec fn holds_page(bytes: [u8], at: u32, page: OpenPage) -> Bool {
  0 < at <= bytes.size - 8 and PackedPage { at, header: bytes.load_le64(at) }.holds(bytes, page)
}

// What six digits lead to: the longest match among them, and a third page, which is empty if the
// tree has none. If they lead to anything else, there's no shortcut, and `page_reads` is zero.
data Shortcut {
  page: CommonPage = CommonPage {},
  carrier: u16 = 0,
  length: u8 = 0,
  page_reads: u8 = 0,
}

const block_size = 10 * slot_count

// The bytes begin with the empty page, and then the root's offset.
const root_link_at = packed_page.empty_common_bytes

// Returns none if the pages take more than `max_page_bytes`, or if one can't be read. That only
// concerns a lookup that visits the page.
pub fn Snapshot.load(take file: Records) -> Snapshot? {
  labels = Labels.read(file)
  bytes = load_pages(file) catch failure {
    match failure {
      Damaged(_) | io.Error(_) | TooManyPages(_) => return none
    }
  }

  root = bytes.load_le32(root_link_at)
  (blocks, shortcuts) = all_shortcuts(bytes, root)
  Snapshot { version: file.version, labels, bytes, root, blocks, shortcuts }
}

// The first block has no shortcuts, and serves all the numbers that end at the root.
fn all_shortcuts(bytes: [u8], root: u32) -> ([u32; 100], List<Shortcut>) {
  claim are_right_shortcuts(bytes, root, result.0, result.1)

  var blocks = [u32(0); 100], linked_pairs = List<Int>()
  for pair in 0..100 {
    invariant root != 0 or linked_pairs.is_empty()
    invariant every each in 0..100 { is_block_of(linked_pairs, each, blocks[each]) }

    if root != 0 and has_link_below(bytes, PackedPage(bytes, root), pair) {
      linked_pairs.push(pair)
      blocks[pair] = u32(linked_pairs.size * block_size)
    }
  }

  shortcuts = blocks_for(bytes, root, linked_pairs)

  (blocks, shortcuts)
}

fn blocks_for(bytes: [u8], root: u32, pairs: [Int]) -> List<Shortcut> {
  claim result.size == (pairs.size + 1) * block_size
  claim every at, shortcut in result { shortcut.belongs_at(bytes, root, pairs, at) }

  var shortcuts = List.filled((pairs.size + 1) * block_size, Shortcut {})
  shortcuts.parallel_chunks(slot_count, (start, edit chunk) => {
    if start >= block_size {
      fill_chunk(
        bytes,
        root,
        10 * pairs[start / block_size - 1] + start / slot_count % 10,
        edit chunk,
      )
    }
  })

  shortcuts
}

fn fill_chunk(bytes: [u8], root: u32, first: Slot, edit chunk: [Shortcut]) {
  claim every second, shortcut in chunk {
    shortcut.page_reads == 0 or shortcut.is_for(bytes, root, first, second)
  }

  for second, edit shortcut in chunk {
    shortcut = shortcut_for(bytes, root, first, second) else Shortcut {}
  }
}

fn has_link_below(bytes: [u8], page: PackedPage, two_digits: Int) -> Bool {
  any last in 0..10 { page.link(bytes, 10 * two_digits + last).1 }
}

fn shortcut_for(bytes: [u8], root: u32, first: Slot, second: Slot) -> Shortcut? {
  claim if result is some(shortcut) { shortcut.is_for(bytes, root, first, second) }

  var answer = Answer {}
  top = try pass_through(bytes, root, first)
  answer.visit_record(top)
  proof first_pass_leads_on(bytes, root, first, second, top, answer)
  if top.next == 0 { return Shortcut.of(CommonPage {}, answer) }

  spec at_top = answer
  middle = try pass_through(bytes, u32.wrap(top.next), second)
  answer.visit_record(middle)
  proof second_pass_leads_on(bytes, root, first, second, at_top, top.next, middle, answer)
  if middle.next == 0 { return Shortcut.of(CommonPage {}, answer) }

  third = try PackedPage(bytes, u32.wrap(middle.next)).as_common()
  Shortcut.of(third, Answer { ..answer, page_reads: 3 })
}

// Returns the step of any number that goes on past the slot, or none if that has a leaf.
inline fn pass_through(bytes: [u8], at: u32, slot: Slot) -> Step? {
  claim if result is some(seen) { is_pass(bytes, at, slot, seen) }

  page = PackedPage(bytes, at)
  found = page.longest(bytes, first_full_stem + slot)
  (link, is_linked) = page.link(bytes, slot)
  if not is_linked { return Step { found } }

  next = page.pointer(bytes, link)
  if next == 0 { none } else { Step { found, next } }
}

fn Shortcut.of(page: CommonPage, answer: Answer) -> Shortcut? {
  Shortcut {
    page,
    carrier: try u16.of(answer.carrier),
    length: u8(answer.length),
    page_reads: u8(answer.page_reads),
  }
}

// A link whose page has yet to be loaded. Its offset goes at `link_at`.
data Unloaded { pointer: Pointer, link_at: Size }

// Some packed pages, the links in them, and the room that their records take in the file.
data Loaded { bytes: List<u8> = [], links: List<Unloaded> = [], file_bytes: Int = 0 }

// There are too many to hold, or else some page has two links to it.
data TooManyPages {}

const pages_per_job = 128

// Verifies and packs every page, a level at a time.
fn load_pages(file: Records) -> List<u8> {
  var all = Loaded { bytes: List.filled(root_link_at + 4, u8(0)) }
  max_bytes = min(file.file_size(), max_page_bytes)
  all.bytes.reserve(max_bytes)
  if file.catalog().root is some(pointer) {
    all.links.push(Unloaded { pointer, link_at: root_link_at })
  }

  while not all.links.is_empty() {
    var level = all.links.take()
    level.sort_by_int(link => records.offset_in(link.pointer))
    if level.size <= pages_per_job {
      all.add(load_job(file, level), max_bytes)
      continue
    }

    all = cores.fold(
      level.chunks(pages_per_job).list(),
      :any_order,
      all,
      links => load_job(file, links),
      (edit loaded, take job) => loaded.add(job, max_bytes),
    )
  }

  all.bytes
}

// Also returns where each link is, and its page's offset among these.
fn load_job(file: Records, links: [Unloaded]) -> (Loaded, List<(Size, Size)>) {
  pointers = links.map(link => link.pointer)
  var job = Loaded {}, offsets = List<(Size, Size)>(), scan = Scan(), open = OpenPage {}
  for index, link in links {
    extent = scan.advance(file, pointers[index..])
    job.file_bytes += extent.capacity
    offset = job.bytes.size
    tree.decode_packed(
      extent.address,
      scan.payload(),
      file.catalog().threshold,
      edit open,
      edit job.bytes,
    )
    if PackedPage(job.bytes, u32(offset)).is_worth_widening(open) {
      job.bytes.truncate(offset)
      packed_page.pack_common(open, edit job.bytes)
    }

    offsets.push((link.link_at, offset))

    page = PackedPage(job.bytes, u32(offset))
    if not page.has_pointers() { continue }
    for number, stored in open.links.pointers {
      if Pointer.of(stored) is some(pointer) {
        job.links.push(Unloaded { pointer, link_at: page.pointer_at(number) })
      }
    }
  }

  (job, offsets)
}

fn Loaded.add(edit self, more: (Loaded, List<(Size, Size)>), max_bytes: Size) {
  (job, offsets) = more
  @file_bytes += job.file_bytes
  if @file_bytes > max_bytes { fail TooManyPages {} }

  start = @bytes.size
  for (link_at, offset) in offsets { @bytes.store_le32(link_at, u32(start + offset)) }
  for link in job.links {
    @links.push(Unloaded { ..link, link_at: start + link.link_at })
  }

  @bytes.extend(job.bytes)
}

// Finds the longest stored prefix of a number.
part tree_meaning, proofs/lookup

import lru { Lru }
import ./open_page { OpenPage }
import ./packed_page { Cell, PackedPage, Step, carrier_in, length_in }
import ./records { Pointer, Records, Version }
import ./rows { Labels, Rows, rows_for }
import ./stems { first_full_stem, is_number, stem_between, stride }
import ./tree

const default_cache_bytes = 64 << 20
const max_cached_pages = 1 << 18

// The longest match so far, whose carrier and length are zero if there's none. `page_reads` counts
// the pages that the lookup has visited, whether or not they were in memory.
pub data Answer { carrier: u32 = 0, length: Size = 0, page_reads: Size = 0 }

// Takes in the next page's match, which is longer than any before it.
pub inline fn Answer.visit(edit self, found: Cell) {
  if found != 0 {
    @carrier = u32(carrier_in(found))
    @length = @page_reads * stride + length_in(found)
  }

  @page_reads += 1
}

pub inline fn Answer.visit_record(edit self, seen: Step) {
  claim @follows(old self, seen)

  @visit(seen.found)
  if seen.in_leaf is some(found) { @visit(found) }
}

// Follows a number down from the root, which is zero in an empty table.
fn descend(edit cache: Lru<Pointer, List<u8>>, file: Records, root: u64, number: [u8]) -> Answer {
  // In any tree whose pages gave those steps, the answer is the longest stored prefix.
  claim every pages: Pages {
    if succeeds and is_number(number) and is_tree(pages, root) and were_steps_from(pages) {
      result.is_right(pages, root, number)
    }
  }

  var answer = Answer {}, next = if number.is_empty() { 0 } else { root }
  while next != 0 {
    invariant every pages: Pages {
      if is_number(number) and is_tree(pages, root) and were_steps_from(pages) {
        answer.is_on_track(pages, root, number, next)
      }
    }

    spec before = answer
    seen = cached_step(edit cache, file, next, number[answer.page_reads * stride..])
    answer.visit_record(seen)
    prove every pages: Pages {
      if is_number(number) and is_tree(pages, root) and were_steps_from(pages) {
        answer.is_on_track(pages, root, number, seen.next)
      }
    } by {
      step_reads_the_rest(pages[next], number, before.page_reads * stride, seen)
      stays_on_track(pages, root, number, next, before, seen, answer)
    }

    next = seen.next
  }

  answer
}

spec fn were_steps_from(pages: Pages) -> Bool {
  every cached_step(_, _, at, rest) returned seen {
    if pages.get(at) is some(page) { seen.is_right(page, rest, 0) }
  }
}

// Keeps the pages that it has read, for as long as it's given files with the same version.
pub type Finder { version: Version?, labels: Labels, pages: Lru<Pointer, List<u8>> }

pub fn Finder.new(cache_bytes: Int = default_cache_bytes) -> Finder {
  Finder { version: none, labels: Labels.of([]), pages: Lru.new(max_cached_pages, cache_bytes) }
}

pub fn Finder.rows(edit self, take file: Records, lines: [u8]) -> Rows {
  if not lines.is_empty() { @follow(file) }

  root = file.catalog().root else 0
  edit pages = @pages
  rows_for(lines, @labels, (numbers, edit answers) => {
    for index, number in numbers {
      answers[index] = descend(edit pages, file, root, number.within(lines))
    }
  })
}

fn Finder.follow(edit self, file: Records) {
  if @version == file.version { return }

  @labels = Labels.read(file)
  @pages.clear()
  @version = file.version
}

fn cached_step(
  edit pages: Lru<Pointer, List<u8>>,
  file: Records,
  pointer: Pointer,
  rest: [u8],
) -> Step {
  if pages.lookup(pointer) is some(cached) { return PackedPage(cached).step(cached, rest) }

  var page = OpenPage {}, bytes = List<u8>()
  record = file.read(pointer)
  tree.decode_packed(
    record.extent.address,
    record.payload,
    file.catalog().threshold,
    edit page,
    edit bytes,
  )
  step = PackedPage(bytes).step(bytes, rest)
  _ = pages.put(pointer, bytes, record.extent.capacity)
  step
}

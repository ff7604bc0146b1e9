// Why the last match on a number's path is its longest stored prefix.
part of lookup

// Whether the answer is right for the digits so far, and the page `next` has all the longer
// prefixes.
pub spec fn Answer.is_on_track(self, pages: Pages, root: u64, number: [u8], next: u64) -> Bool {
  opaque

  if next == 0 { return @is_right(pages, root, number) }

  start = @page_reads * stride
  start < number.size
    and pages.has(next)
    and @is_longest_within(pages, root, number, start)
    and @page_reads + path_length(pages, next, number, start) == path_length(pages, root, number, 0)
    and every length in start + 1..number.size + 1 {
      stored(pages, root, number, 0, length) == stored(pages, next, number, start, length)
    }
}

// Whether this is the answer after one more record.
pub spec fn Answer.follows(self, before: Answer, seen: Step) -> Bool {
  start = before.page_reads * stride
  in_leaf = seen.in_leaf else 0
  @page_reads == before.page_reads + 1 + Int(seen.in_leaf is not none)
    and if in_leaf != 0 {
      @carrier == in_leaf / 4 and @length == start + stride + in_leaf % 4
    } else if seen.found != 0 {
      @carrier == seen.found / 4 and @length == start + seen.found % 4
    } else {
      @carrier == before.carrier and @length == before.length
    }
}

pub proof fn starts_on_track(pages: Pages, root: u64, number: [u8]) {
  require is_tree(pages, root), number.size > 0
  claim Answer {}.is_on_track(pages, root, number, root)
}

pub proof fn stays_on_track(
  pages: Pages,
  root: u64,
  number: [u8],
  at: u64,
  before: Answer,
  seen: Step,
  after: Answer,
) {
  require is_tree(pages, root), at != 0, before.is_on_track(pages, root, number, at)
  require pages.get(at) is some(page) and seen.is_right(page, number, before.page_reads * stride)
  require after.follows(before, seen)
  claim after.is_on_track(pages, root, number, seen.next)

  start = before.page_reads * stride

  step_has_longest(pages, at, number, start, seen)
}

// Whether the cell is for the longest stored prefix that ends in the three digits from `first` on.
spec fn is_longest_cell(
  pages: Pages,
  at: u64,
  number: [u8],
  start: Int,
  first: Int,
  cell: Cell,
) -> Bool {
  end = min(first + stride, number.size)
  first + cell % 4 <= end
    and (cell == 0
      or (cell % 4 > 0
        and cell / 4 > 0
        and stored(pages, at, number, start, first + cell % 4) == cell / 4))
    and every length in first + cell % 4 + 1..end + 1 {
      stored(pages, at, number, start, length) == 0
    }
}

proof fn step_has_longest(pages: Pages, at: u64, number: [u8], start: Int, seen: Step) {
  require pages.get(at) is some(each) and each.links.is_sound()
  require start < number.size, pages.get(at) is some(page) and seen.is_right(page, number, start)
  claim is_longest_cell(pages, at, number, start, start, seen.found)
  claim if seen.in_leaf is some(cell) {
    is_longest_cell(pages, at, number, start, start + stride, cell)
  }

  claim every length in start + stride * (1 + Int(seen.in_leaf is not none)) + 1..number.size + 1 {
    stored(pages, at, number, start, length)
      == if seen.next == 0 { 0 } else { stored(pages, seen.next, number, start + stride, length) }
  }
}

pub proof fn step_reads_the_rest(page: OpenPage, number: [u8], start: Int, seen: Step) {
  require 0 <= start <= number.size
  claim seen.is_right(page, number[start..], 0) == seen.is_right(page, number, start)
}

// Looks a group of numbers up in a snapshot.
//
// Most reads of a page miss the processor's cache. So numbers that have a `Shortcut` take each step
// together, and ask for the bytes of their next step ahead of time.
part of snapshot

// A number that takes a shortcut has all three digits of its third page, and one for a leaf.
const min_shortcut_digits = 3 * stride + 1

// A step asks for a number's bytes this many numbers before it reads them.
const lead = 16

// Which of a group's numbers take some step.
type Queue { indexes: [u8; group_size] = [0; group_size], size: Size = 0 }

// Each array has an item for each number of the group, and is filled by one step for the next.
type Steps {
  slow: Queue = Queue {},
  in_leaf: Queue = Queue {},
  matched: Queue = Queue {},
  shortcut_at: [u32; group_size] = [0; group_size],
  slots: [u16; group_size] = [0; group_size],
  two_digits: [u8; group_size] = [0; group_size],
  word_at: [u32; group_size] = [0; group_size],
  cell_at: [u32; group_size] = [0; group_size],
  next_read_at: [u32; group_size] = [0; group_size],
  bounds: [u32; group_size] = [0; group_size],
}

pub fn Snapshot.rows(self, lines: [u8]) -> Rows {
  var steps = Steps {}
  rows_for(lines, @labels, (numbers, edit answers) => {
    steps.read_digits(self, lines, numbers)
    steps.read_pages(@bytes, @shortcuts, edit answers)
    steps.search_leaves(@bytes, @shortcuts, lines, numbers, edit answers)
    for index in steps.matched.items() {
      answers[index].carrier = @bytes.load_le16(steps.next_read_at[index])
    }

    for index in steps.slow.items() {
      answers[index] = find(@bytes, @root, numbers[index].within(lines))
    }
  })
}

inline fn Queue.items(self) -> [u8] { @indexes[..@size] }

inline fn Queue.push(edit self, index: u8) {
  @indexes[@size] = index
  @size += 1
}

simd fn find(bytes: [u8], root: u32, number: [u8]) -> Answer {
  claim every pages: Pages {
    if holds_tree(bytes, root, pages) { lookup.were_steps_from(pages) }
  }

  claim every pages: Pages {
    if is_number(number) and holds_tree(bytes, root, pages) { result.is_right(pages, root, number) }
  }

  lookup.descend(root, number, (at, rest) => PackedPage(bytes, u32.wrap(at)).step(bytes, rest))
}

simd fn Steps.read_digits(edit self, snapshot: Snapshot, text: [u8], numbers: [Number]) {
  require numbers.size <= group_size

  shortcuts = snapshot.shortcuts[..]
  for index, number in numbers {
    if number.size < min_shortcut_digits {
      @shortcut_at[index] = 0
      continue
    }

    // This makes each pair of digits a number, in 16 bits of its own.
    first_eight = text.load_le64(number.at) & 0x0f0f_0f0f_0f0f_0f0f
    pairs = (first_eight * 10 + (first_eight >> 8)) & 0x00ff_00ff_00ff_00ff
    at = snapshot.blocks[u8.wrap(pairs)] + 100 * u32(u8.wrap(pairs >> 16)) + u8.wrap(pairs >> 32)
    shortcuts.prefetch(at)
    @shortcut_at[index] = at
    @two_digits[index] = u8.wrap(pairs >> 48)
    @slots[index] = 10 * u16(u8.wrap(pairs >> 48)) + (text[number.at + 8] & 0x0f)
  }
}

inline fn Steps.ask_for_page(edit self, bytes: [u8], shortcuts: [Shortcut], index: Int) {
  shortcut = shortcuts[@shortcut_at[index]]
  @word_at[index] = shortcut.page.word_at(@slots[index])
  bytes.prefetch(@word_at[index])
  @cell_at[index] = shortcut.page.cell_at(@two_digits[index])
  bytes.prefetch(@cell_at[index])
  if shortcut.page_reads == 0 { @slow.push(u8(index)) }
}

simd fn Steps.read_pages(edit self, bytes: [u8], shortcuts: [Shortcut], edit answers: [Answer]) {
  require answers.size <= group_size

  count = answers.size
  @slow.size = 0
  var queued = 0
  for index in 0..min(lead, count) { @ask_for_page(bytes, shortcuts, index) }
  for index, edit answer in answers {
    if index + lead < count { @ask_for_page(bytes, shortcuts, index + lead) }

    shortcut = shortcuts[@shortcut_at[index]]
    (link, is_linked) = packed_page.link_in(bytes.load_le64(@word_at[index]), @slots[index])
    bounds_at = shortcut.page.bounds_at(link)
    bytes.prefetch(Int(bounds_at) * Int(is_linked))
    @next_read_at[index] = bounds_at
    @in_leaf.indexes[queued] = u8(index)
    queued += Int(is_linked)

    cell = bytes.load_le16(@cell_at[index])
    answer.page_reads = Int(shortcut.page_reads) + Int(is_linked)
    answer.carrier = u32(carrier_in(cell))
    answer.length = 2 * stride + length_in(cell)
    if cell == 0 {
      answer.carrier = shortcut.carrier
      answer.length = shortcut.length
    }
  }

  @in_leaf.size = queued
}

inline fn Steps.ask_for_leaf(edit self, bytes: [u8], shortcuts: [Shortcut], index: u8) {
  bounds = bytes.load_le32(@next_read_at[index])
  stems_at = shortcuts[@shortcut_at[index]].page.stem_at(packed_page.leaf_in(bounds).0)
  bytes.prefetch(stems_at)
  bytes.prefetch(Int(stems_at) + 15)  // A search reads 16 bytes, which may cross a cache line.
  @bounds[index] = bounds
  @next_read_at[index] = stems_at
}

simd fn Steps.search_leaves(
  edit self,
  bytes: [u8],
  shortcuts: [Shortcut],
  text: [u8],
  numbers: [Number],
  edit answers: [Answer],
) {
  in_leaf = copy @in_leaf
  indexes = in_leaf.items()
  @matched.size = 0
  for index in indexes.first_items(lead) { @ask_for_leaf(bytes, shortcuts, index) }
  for at, index in indexes {
    if at + lead < indexes.size { @ask_for_leaf(bytes, shortcuts, indexes[at + lead]) }

    page = shortcuts[@shortcut_at[index]].page
    number = numbers[index]
    if page.has_wide_stems {
      search_wide_leaf(bytes, page, @bounds[index], number.within(text), edit answers[index])
      continue
    }

    one_digit = text[number.at + 3 * stride] & 0x0f
    var two_digits = one_digit
    if number.size > min_shortcut_digits {
      two_digits = 10 + 10 * one_digit + (text[number.at + 3 * stride + 1] & 0x0f)
    }

    (length, carrier_at) = page.search_narrow_leaf(
      bytes,
      @bounds[index],
      @next_read_at[index],
      one_digit,
      two_digits,
    ) else continue
    answers[index].length = 3 * stride + length
    @next_read_at[index] = carrier_at
    bytes.prefetch(@next_read_at[index])
    @matched.push(index)
  }
}

fn search_wide_leaf(bytes: [u8], page: CommonPage, bounds: u32, number: [u8], edit answer: Answer) {
  // `read_pages` has counted the leaf already.
  answer.page_reads -= 1
  answer.visit(page.search_wide_leaf(bytes, bounds, digits.stem_at(number, 3)))
}

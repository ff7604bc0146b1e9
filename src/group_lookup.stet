// Looks a group of numbers up in a snapshot.
//
// Most reads of a page miss the processor's cache. So numbers that have a `Shortcut` take each step
// together, and ask for the bytes of their next step ahead of time.
part of snapshot

// A number that takes a shortcut has all three digits of its third page, and one for a leaf.
const min_shortcut_digits = 3 * stride + 1

// A step asks for a number's bytes this many numbers before it reads them.
const lead = 16

// Which of a group's numbers take some step.
type Queue { indexes: [u8; group_size] = [0; group_size], size: Size = 0 }

// Each array has an item for each number of the group, and is filled by one step for the next.
type Steps {
  slow: Queue = Queue {},
  in_leaf: Queue = Queue {},
  matched: Queue = Queue {},
  shortcut_at: [u32; group_size] = [0; group_size],
  slots: [u16; group_size] = [0; group_size],
  two_digits: [u8; group_size] = [0; group_size],
  word_at: [u32; group_size] = [0; group_size],
  cell_at: [u32; group_size] = [0; group_size],
  bounds_at: [u32; group_size] = [0; group_size],
  bounds: [u32; group_size] = [0; group_size],
  stems_at: [u32; group_size] = [0; group_size],
  carrier_at: [u32; group_size] = [0; group_size],
}

pub fn Snapshot.rows(self, lines: [u8]) -> Rows {
  var steps = Steps {}
  rows_for(
    lines,
    @labels,
    (numbers, edit answers) => @find_all(lines, numbers, edit steps, edit answers),
  )
}

// Whether the answer is right in whatever tree the bytes hold.
spec fn is_found(bytes: [u8], root: u32, number: [u8], answer: Answer) -> Bool {
  opaque

  every pages: Pages {
    if is_number(number) and holds_tree(bytes, root, pages) { answer.is_right(pages, root, number) }
  }
}

inline fn Snapshot.find_all(
  self,
  text: [u8],
  numbers: [Number],
  edit steps: Steps,
  edit answers: [Answer],
) {
  require numbers.size == answers.size, answers.size <= group_size

  // With a shortcut or without, each number gets its longest prefix in the tree that was loaded.
  claim every i in 0..numbers.size { is_found(@bytes, @root, numbers[i].digits(text), answers[i]) }

  steps.read_digits(self, text, numbers)
  steps.read_pages(@bytes, @shortcuts, edit answers)
  spec in_pages = answers
  steps.search_leaves(@bytes, @shortcuts, text, numbers, edit answers)
  steps.read_carriers(@bytes, edit answers)
  prove every i in 0..numbers.size {
    if not steps.slow.has(i) { is_found(@bytes, @root, numbers[i].digits(text), answers[i]) }
  } by {
    shortcut_ends_right(self, numbers[i].digits(text), steps.trip(i, in_pages[i], answers[i]))
  }

  @find_slow(text, numbers, steps.slow, edit answers)
}

inline fn Snapshot.find_slow(
  self,
  text: [u8],
  numbers: [Number],
  slow: Queue,
  edit answers: [Answer],
) {
  require numbers.size == answers.size
  claim every i in 0..answers.size { slow.has(i) or answers[i] == (old answers)[i] }
  claim every i in 0..answers.size {
    if slow.has(i) { is_found(@bytes, @root, numbers[i].digits(text), answers[i]) }
  }

  for index in slow.items() {
    answers[index] = find(@bytes, @root, numbers[index].within(text))
  }
}

inline fn Queue.items(self) -> [u8] { @indexes[..@size] }

inline fn Queue.push(edit self, index: u8) {
  claim every i in 0..group_size { @has(i) == ((old self).has(i) or i == index) }

  @indexes[@size] = index
  @size += 1
}

// Follows a number down from the root, as `lookup.descend` does in the file.
simd fn find(bytes: [u8], root: u32, number: [u8]) -> Answer {
  claim is_found(bytes, root, number, result)

  var answer = Answer {}, next: u64 = if number.is_empty() { 0 } else { root }
  while next != 0 {
    invariant every pages: Pages {
      if is_number(number) and holds_tree(bytes, root, pages) {
        answer.is_on_track(pages, root, number, next)
      }
    }

    spec before = answer
    seen = PackedPage(bytes, u32.wrap(next)).step(bytes, number[answer.page_reads * stride..])
    answer.visit_record(seen)
    prove every pages: Pages {
      if is_number(number) and holds_tree(bytes, root, pages) {
        answer.is_on_track(pages, root, number, seen.next)
      }
    } by {
      lookup.step_reads_the_rest(pages[next], number, before.page_reads * stride, seen)
      lookup.stays_on_track(pages, root, number, next, before, seen, answer)
    }

    next = seen.next
  }

  answer
}

simd fn Steps.read_digits(edit self, snapshot: Snapshot, text: [u8], numbers: [Number]) {
  require numbers.size <= group_size
  claim every i in 0..numbers.size { @has_read(snapshot.blocks, i, numbers[i].digits(text)) }

  shortcuts = snapshot.shortcuts[..]
  for index, number in numbers {
    if number.size < min_shortcut_digits {
      @shortcut_at[index] = 0
      continue
    }

    pairs = first_pairs(text, number.at)
    at = snapshot.blocks[pairs.0] + 100 * u32(pairs.1) + pairs.2
    shortcuts.prefetch(at)
    slot = 10 * u16(pairs.3) + (text[number.at + 8] & 0x0f)
    prove is_reading_of(snapshot.blocks, number.digits(text), at, slot, pairs.3)
    @shortcut_at[index] = at
    @two_digits[index] = pairs.3
    @slots[index] = slot
  }
}

// Makes a number of each pair of eight digits.
inline fn first_pairs(text: [u8], at: Size) -> (u8, u8, u8, u8) {
  claim result.0 == pair_at(text, at) and result.1 == pair_at(text, at + 2)
  claim result.2 == pair_at(text, at + 4) and result.3 == pair_at(text, at + 6)

  first_eight = text.load_le64(at) & 0x0f0f_0f0f_0f0f_0f0f
  pairs = (first_eight * 10 + (first_eight >> 8)) & 0x00ff_00ff_00ff_00ff
  (u8.wrap(pairs), u8.wrap(pairs >> 16), u8.wrap(pairs >> 32), u8.wrap(pairs >> 48))
}

inline fn Steps.ask_for_page(edit self, bytes: [u8], shortcuts: [Shortcut], index: Int) {
  claim if (old self).has_asked_for_pages(shortcuts, index) {
    @has_asked_for_pages(shortcuts, index + 1)
  }

  shortcut = shortcuts[@shortcut_at[index]]
  @word_at[index] = shortcut.page.word_at(@slots[index])
  bytes.prefetch(@word_at[index])
  @cell_at[index] = shortcut.page.cell_at(@two_digits[index])
  bytes.prefetch(@cell_at[index])
  if shortcut.page_reads == 0 { @slow.push(u8(index)) }
}

simd fn Steps.read_pages(edit self, bytes: [u8], shortcuts: [Shortcut], edit answers: [Answer]) {
  require answers.size <= group_size
  claim @has_asked_for_pages(shortcuts, answers.size)
  claim @in_leaf.rises_below(answers.size)
  claim every i in 0..answers.size {
    @has_read_page(bytes, shortcuts, i, answers[i], @in_leaf.has(i))
  }

  count = answers.size
  @slow.size = 0
  var queued: Size = 0
  for index in 0..min(lead, count) { @ask_for_page(bytes, shortcuts, index) }

  for index in 0..count {
    invariant @has_asked_for_pages(shortcuts, min(index + lead, count))

    // The numbers so far have their pages' answers, and those with a leaf are queued in order.
    invariant queued <= index and Queue { ..@in_leaf, size: queued }.rises_below(index)
    invariant every i in 0..index {
      @has_read_page(bytes, shortcuts, i, answers[i], @in_leaf.has_among(queued, i))
    }

    if index + lead < count { @ask_for_page(bytes, shortcuts, index + lead) }

    shortcut = shortcuts[@shortcut_at[index]]
    (link, is_linked) = packed_page.link_in(bytes.load_le64(@word_at[index]), @slots[index])
    bounds_at = shortcut.page.bounds_at(link)
    bytes.prefetch(Int(bounds_at) * Int(is_linked))
    @bounds_at[index] = bounds_at
    @in_leaf.push_if(is_linked, u8(index), edit queued)
    answers[index] = shortcut.with_cell(bytes.load_le16(@cell_at[index]), is_linked)
    prove @has_read_page(bytes, shortcuts, index, answers[index], is_linked)
  }

  @in_leaf.size = queued
}

// This has no branch, and its caller keeps the size in a register.
inline fn Queue.push_if(edit self, is_wanted: Bool, index: u8, edit size: Size) {
  proved require Queue { ..self, size }.rises_below(index)
  claim size <= old size + 1 and Queue { ..self, size }.rises_below(index + 1)
  claim every i in 0..index { @has_among(size, i) == (old self).has_among(old size, i) }
  claim @has_among(size, index) == is_wanted

  @indexes[size] = index
  size += Int(is_wanted)
}

// Returns the answer after the third page. It counts the leaf, if there's one to search.
inline fn Shortcut.with_cell(self, cell: u16, is_linked: Bool) -> Answer {
  var answer = Answer {
    carrier: u32(carrier_in(cell)),
    length: 2 * stride + length_in(cell),
    page_reads: Int(@page_reads) + Int(is_linked),
  }

  if cell == 0 {
    answer.carrier = @carrier
    answer.length = @length
  }

  answer
}

inline fn Steps.ask_for_leaf(edit self, bytes: [u8], shortcuts: [Shortcut], index: u8) {
  claim every i in 0..group_size {
    if i == index or (old self).has_asked_for_leaf(bytes, shortcuts, i) {
      @has_asked_for_leaf(bytes, shortcuts, i)
    }
  }

  bounds = bytes.load_le32(@bounds_at[index])
  stems_at = shortcuts[@shortcut_at[index]].page.stem_at(packed_page.leaf_in(bounds).0)
  bytes.prefetch(stems_at)
  bytes.prefetch(Int(stems_at) + 15)  // A search reads 16 bytes, which may cross a cache line.
  @bounds[index] = bounds
  @stems_at[index] = stems_at
}

simd fn Steps.search_leaves(
  edit self,
  bytes: [u8],
  shortcuts: [Shortcut],
  text: [u8],
  numbers: [Number],
  edit answers: [Answer],
) {
  proved require numbers.size == answers.size,
    answers.size <= group_size,
    @in_leaf.rises_below(answers.size)
  claim every i in 0..answers.size {
    @has_searched(
      bytes,
      shortcuts,
      i,
      numbers[i].digits(text),
      (old answers)[i],
      answers[i],
      @in_leaf.has(i),
    )
  }

  in_leaf = copy @in_leaf
  indexes = in_leaf.items()
  @matched.size = 0
  for at, index in indexes.first_items(lead) {
    invariant every k in 0..at { @has_asked_for_leaf(bytes, shortcuts, indexes[k]) }

    @ask_for_leaf(bytes, shortcuts, index)
  }

  for at, index in indexes {
    invariant every k in 0..min(at + lead, indexes.size) {
      @has_asked_for_leaf(bytes, shortcuts, indexes[k])
    }

    invariant every i in 0..answers.size {
      @has_searched(
        bytes,
        shortcuts,
        i,
        numbers[i].digits(text),
        (old answers)[i],
        answers[i],
        in_leaf.has_among(at, i),
      )
    }

    if at + lead < indexes.size { @ask_for_leaf(bytes, shortcuts, indexes[at + lead]) }

    page = shortcuts[@shortcut_at[index]].page
    number = numbers[index].within(text)
    if search_leaf(bytes, page, @bounds[index], @stems_at[index], number, edit answers[index])
        is some(carrier_at) {
      @carrier_at[index] = carrier_at
      bytes.prefetch(carrier_at)
      @matched.push(index)
    }
  }
}

// Takes in a leaf's longest match. Returns where its carrier is, if that's still to be read.
inline fn search_leaf(
  bytes: [u8],
  page: CommonPage,
  bounds: u32,
  stems_at: u32,
  number: [u8],
  edit answer: Answer,
) -> u32? {
  proved require stems_at == page.leaf_at(bounds)
  claim is_after_leaf(
    bytes,
    page,
    bounds,
    number,
    old answer,
    with_carrier(answer, bytes, result is not none, result else 0),
  )

  if page.has_wide_stems {
    // `read_pages` has counted the leaf already.
    answer.page_reads -= 1
    answer.visit(page.search_wide_leaf(bytes, bounds, digits.stem_at(number, 3)))
    return none
  }

  one_digit = number[3 * stride] & 0x0f
  var two_digits = one_digit
  if number.size > min_shortcut_digits {
    two_digits = 10 + 10 * one_digit + (number[3 * stride + 1] & 0x0f)
  }

  (length, carrier_at) = try page.search_narrow_leaf(bytes, bounds, stems_at, one_digit, two_digits)
  answer.length = 3 * stride + length
  carrier_at
}

inline fn Steps.read_carriers(self, bytes: [u8], edit answers: [Answer]) {
  proved require answers.size <= group_size
  claim every i in 0..answers.size {
    answers[i] == with_carrier((old answers)[i], bytes, @matched.has(i), @carrier_at[i])
  }

  for index in @matched.items() { answers[index].carrier = bytes.load_le16(@carrier_at[index]) }
}

// What each step of a group's lookup has done for a number, and why they add up to its answer.
part of snapshot

type Index = Int where 0 <= it < group_size

spec fn Queue.has_among(self, count: Int, index: Int) -> Bool { is_queued(@indexes, count, index) }
spec fn Queue.has(self, index: Int) -> Bool { is_queued(@indexes, @size, index) }

spec fn is_queued(indexes: [u8; group_size], count: Int, index: Int) -> Bool {
  any k in 0..min(count, group_size) { indexes[k] == index }
}

spec fn Queue.rises_below(self, limit: Int) -> Bool {
  @size <= group_size and every k in 0..@size {
    @indexes[k] < limit and every j in 0..k { @indexes[j] < @indexes[k] }
  }
}

spec fn pair_at(text: [u8], at: Int) -> Int {
  if 0 <= at < text.size - 1 { 10 * Int(text[at] & 0x0f) + (text[at + 1] & 0x0f) } else { 0 }
}

spec fn Steps.has_read(self, blocks: [u32; 100], i: Index, number: [u8]) -> Bool {
  if number.size < min_shortcut_digits { return number.size == 0 or @shortcut_at[i] == 0 }
  is_reading_of(blocks, number, @shortcut_at[i], @slots[i], @two_digits[i])
}

spec fn is_reading_of(
  blocks: [u32; 100],
  number: [u8],
  shortcut_at: u32,
  slot: u16,
  two_digits: u8,
) -> Bool {
  opaque

  if is_number(number) and number.size >= min_shortcut_digits {
    shortcut_at == shortcut_index(blocks, slot_at(number, 0), slot_at(number, 1))
      and slot == slot_at(number, 2)
      and two_digits == slot / 10
  } else {
    true
  }
}

spec fn shortcut_in(shortcuts: [Shortcut], at: u32) -> Shortcut {
  if at < shortcuts.size { shortcuts[at] } else { Shortcut {} }
}

spec fn Steps.has_asked_for_pages(self, shortcuts: [Shortcut], count: Int) -> Bool {
  every i in 0..min(count, group_size) {
    shortcut = shortcut_in(shortcuts, @shortcut_at[i])
    @word_at[i] == shortcut.page.word_offset(@slots[i])
      and @cell_at[i] == shortcut.page.cell_offset(@two_digits[i])
      and (shortcut.page_reads != 0 or @slow.has(i))
  }
}

spec fn Steps.has_read_page(
  self,
  bytes: [u8],
  shortcuts: [Shortcut],
  i: Index,
  answer: Answer,
  is_in_leaf: Bool,
) -> Bool {
  shortcut_in(shortcuts, @shortcut_at[i])
    .has_in_page(bytes, @slots[i], @two_digits[i], answer, is_in_leaf, @bounds_at[i])
}

spec fn Shortcut.has_in_page(
  self,
  bytes: [u8],
  slot: u16,
  two_digits: u8,
  answer: Answer,
  is_in_leaf: Bool,
  bounds_at: u32,
) -> Bool {
  opaque

  (link, is_linked) = @page.link(bytes, slot)
  is_in_leaf == is_linked
    and bounds_at == @page.bounds_offset(link)
    and answer == @with_cell(bytes.le16(@page.cell_offset(two_digits)) else 0, is_linked)
}

spec fn Steps.has_asked_for_leaf(self, bytes: [u8], shortcuts: [Shortcut], i: Index) -> Bool {
  is_leaf_at(
    bytes,
    shortcut_in(shortcuts, @shortcut_at[i]).page,
    @bounds_at[i],
    @bounds[i],
    @stems_at[i],
  )
}

spec fn is_leaf_at(
  bytes: [u8],
  page: CommonPage,
  bounds_at: u32,
  bounds: u32,
  stems_at: u32,
) -> Bool {
  bounds == bounds_in(bytes, bounds_at) and stems_at == page.leaf_at(bounds)
}

spec fn bounds_in(bytes: [u8], at: u32) -> u32 {
  opaque

  bytes.le32(at) else 0
}

spec fn Steps.has_searched(
  self,
  bytes: [u8],
  shortcuts: [Shortcut],
  i: Index,
  number: [u8],
  before: Answer,
  after: Answer,
  is_done: Bool,
) -> Bool {
  if not is_done { return after == before and not @matched.has(i) }

  page = shortcut_in(shortcuts, @shortcut_at[i]).page
  finished = with_carrier(after, bytes, @matched.has(i), @carrier_at[i])
  is_after_leaf(bytes, page, bounds_in(bytes, @bounds_at[i]), number, before, finished)
}

spec fn with_carrier(answer: Answer, bytes: [u8], is_matched: Bool, carrier_at: u32) -> Answer {
  if is_matched { Answer { ..answer, carrier: bytes.le16(carrier_at) else 0 } } else { answer }
}

spec fn is_after_leaf(
  bytes: [u8],
  page: CommonPage,
  bounds: u32,
  number: [u8],
  before: Answer,
  after: Answer,
) -> Bool {
  opaque

  if not (is_number(number) and page.has_ordered_leaf(bytes, bounds) and before.page_reads == 4) {
    return true
  }

  cell = page.leaf_cell(bytes, bounds, stem_between(number, 3 * stride, number.size))
  if cell == 0 { return after == before }
  after.page_reads == 4 and after.carrier == cell / 4 and after.length == 3 * stride + cell % 4
}

// All that the steps found out about one number.
spec data Trip {
  shortcut_at: u32,
  slot: u16,
  two_digits: u8,
  in_page: Answer,
  is_in_leaf: Bool,
  bounds_at: u32,
  answer: Answer,
}

spec fn Steps.trip(self, i: Index, in_page: Answer, answer: Answer) -> Trip {
  Trip {
    shortcut_at: @shortcut_at[i],
    slot: @slots[i],
    two_digits: @two_digits[i],
    in_page,
    is_in_leaf: @in_leaf.has(i),
    bounds_at: @bounds_at[i],
    answer,
  }
}

spec fn Trip.took(self, shortcut: Shortcut, bytes: [u8], number: [u8]) -> Bool {
  shortcut.has_in_page(bytes, @slot, @two_digits, @in_page, @is_in_leaf, @bounds_at)
    and if @is_in_leaf {
      is_after_leaf(bytes, shortcut.page, bounds_in(bytes, @bounds_at), number, @in_page, @answer)
    } else {
      @answer == @in_page
    }
}

proof fn shortcut_ends_right(loaded: Snapshot, number: [u8], trip: Trip) {
  spec shortcut = shortcut_in(loaded.shortcuts, trip.shortcut_at)

  require number.size == 0 or number.size >= min_shortcut_digits
  require is_reading_of(loaded.blocks, number, trip.shortcut_at, trip.slot, trip.two_digits)
  require shortcut.page_reads != 0, trip.took(shortcut, loaded.bytes, number)

  claim is_found(loaded.bytes, loaded.root, number, trip.answer)

  prove every pages: Pages {
    if is_number(number) and holds_tree(loaded.bytes, loaded.root, pages) {
      trip.answer.is_right(pages, loaded.root, number)
    }
  } by {
    trip_ends_right(loaded.bytes, loaded.root, pages, number, shortcut, trip)
  }
}

proof fn trip_ends_right(
  bytes: [u8],
  root: u32,
  pages: Pages,
  number: [u8],
  shortcut: Shortcut,
  trip: Trip,
) {
  require is_number(number),
    number.size >= min_shortcut_digits,
    root != 0,
    holds_tree(bytes, root, pages)
  require trip.slot == slot_at(number, 2),
    trip.two_digits == trip.slot / 10,
    trip.took(shortcut, bytes, number)
  require shortcut.is_for(bytes, root, slot_at(number, 0), slot_at(number, 1))
  claim trip.answer.is_on_track(pages, root, number, 0)

  packed_page.empty_page_has_nothing(bytes, trip.slot)
  prove has_slots(number, slot_at(number, 0), slot_at(number, 1))
  prove every next: u64 {
    if shortcut.answer(2).is_on_track(pages, root, number, next)
        and shortcut.has_third_page(bytes, next) {
      trip.answer.is_on_track(pages, root, number, 0)
    }
  } by {
    third_page_ends_right(bytes, root, pages, number, shortcut, trip, next)
  }
}

proof fn third_page_ends_right(
  bytes: [u8],
  root: u32,
  pages: Pages,
  number: [u8],
  shortcut: Shortcut,
  trip: Trip,
  next: u64,
) {
  require is_number(number), number.size >= min_shortcut_digits, holds_tree(bytes, root, pages)
  require trip.slot == slot_at(number, 2),
    trip.two_digits == trip.slot / 10,
    trip.took(shortcut, bytes, number)
  require shortcut.answer(2).is_on_track(pages, root, number, next),
    shortcut.has_third_page(bytes, next)
  claim trip.answer.is_on_track(pages, root, number, 0)

  prove pages.has(next) and holds_page(bytes, shortcut.page.at, pages[next])

  page = pages[next]
  packed_page.common_page_has_cell_and_link(shortcut.page, bytes, page, trip.slot)
  (link, is_linked) = shortcut.page.link(bytes, trip.slot)
  dialed = stem_between(number, 3 * stride, number.size)
  if is_linked {
    packed_page.common_page_has_leaf(shortcut.page, bytes, page, link, dialed)
  }

  seen = Step {
    found: u64(packed_page.owner(page.prefixes, first_full_stem + trip.slot)),
    in_leaf: if is_linked {
      some(u64(packed_page.leaf_owner(page.links, link, dialed)))
    } else {
      none
    },
  }

  prove seen.is_right(page, number, 2 * stride)

  trip_takes_the_step(bytes, number, shortcut, trip, seen)
  lookup.stays_on_track(pages, root, number, next, shortcut.answer(2), seen, trip.answer)
}

proof fn trip_takes_the_step(
  bytes: [u8],
  number: [u8],
  shortcut: Shortcut,
  trip: Trip,
  seen: Step,
) {
  spec bounds = bounds_in(bytes, trip.bounds_at)

  require is_number(number), shortcut.page_reads == 3, trip.took(shortcut, bytes, number)
  require seen.found == (bytes.le16(shortcut.page.cell_offset(trip.two_digits)) else 0)
  require trip.is_in_leaf == (seen.in_leaf is not none)
  require if seen.in_leaf is some(cell) {
    shortcut.page.has_ordered_leaf(bytes, bounds)
      and cell
        == shortcut.page.leaf_cell(bytes, bounds, stem_between(number, 3 * stride, number.size))
  }

  claim trip.answer.follows(shortcut.answer(2), seen)
}

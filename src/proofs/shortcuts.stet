// Why a shortcut leaves a number where a descent from the root would have.
part of snapshot

spec fn slot_at(number: [u8], depth: Int) -> Int {
  stem_between(number, depth * stride, number.size) - first_full_stem
}

spec fn has_slots(number: [u8], first: Int, second: Int) -> Bool {
  number.size >= min_shortcut_digits
    and slot_at(number, 0) == first
    and slot_at(number, 1) == second
}

// Whether every long number with these slots has this answer when it reaches the page `next`.
spec fn leads_on(
  bytes: [u8],
  root: u32,
  first: Int,
  second: Int,
  answer: Answer,
  next: u64,
) -> Bool {
  opaque

  every pages: Pages {
    every number: List<u8> {
      if root != 0 and holds_tree(bytes, root, pages) and has_slots(number, first, second) {
        answer.is_on_track(pages, root, number, next)
      }
    }
  }
}

spec fn Shortcut.answer(self, page_reads: u8) -> Answer {
  Answer { carrier: @carrier, length: @length, page_reads }
}

spec fn Shortcut.is_for(self, bytes: [u8], root: u32, first: Int, second: Int) -> Bool {
  opaque

  (@page == CommonPage {} and leads_on(bytes, root, first, second, @answer(@page_reads), 0))
    or any next: u64 {
      leads_on(bytes, root, first, second, @answer(2), next) and @has_third_page(bytes, next)
    }
}

spec fn Shortcut.has_third_page(self, bytes: [u8], next: u64) -> Bool {
  next != 0
    and @page_reads == 3
    and @page.at == u32.wrap(next)
    and @page.is_shape_of(@page.whole(bytes))
}

spec fn shortcut_index(blocks: [u32; 100], first: Slot, second: Slot) -> Int {
  blocks[first / 10] + first % 10 * slot_count + second
}

spec fn has_right_shortcut(
  bytes: [u8],
  root: u32,
  blocks: [u32; 100],
  shortcuts: [Shortcut],
  first: Slot,
  second: Slot,
) -> Bool {
  at = shortcut_index(blocks, first, second)
  at < shortcuts.size
    and (shortcuts[at].page_reads == 0
      or (root != 0 and shortcuts[at].is_for(bytes, root, first, second)))
}

spec fn are_right_shortcuts(
  bytes: [u8],
  root: u32,
  blocks: [u32; 100],
  shortcuts: [Shortcut],
) -> Bool {
  shortcuts.size > 0 and shortcuts[0].page_reads == 0 and every first in 0..slot_count {
    every second in 0..slot_count {
      has_right_shortcut(bytes, root, blocks, shortcuts, first, second)
    }
  }
}

spec fn is_block_of(pairs: [Int], pair: Int, start: u32) -> Bool {
  start == 0
    or (start % block_size == 0
      and start / block_size <= pairs.size
      and pairs[start / block_size - 1] == pair)
}

spec fn first_slot_at(pairs: [Int], at: Int) -> Int {
  block = at / block_size - 1
  if 0 <= block < pairs.size { 10 * pairs[block] + at / slot_count % 10 } else { -1 }
}

spec fn Shortcut.belongs_at(self, bytes: [u8], root: u32, pairs: [Int], at: Int) -> Bool {
  @page_reads == 0
    or (at >= block_size and @is_for(bytes, root, first_slot_at(pairs, at), at % slot_count))
}

spec fn is_pass(bytes: [u8], at: u32, slot: Slot, seen: Step) -> Bool {
  seen.in_leaf is none and every page: OpenPage {
    if holds_page(bytes, at, page) {
      seen.found == packed_page.owner(page.prefixes, first_full_stem + slot)
        and seen.next == page.links.pointer_below(slot)
        and (seen.next != 0) == (page.links.link_of(slot) < page.links.slots.size)
    }
  }
}

proof fn first_pass_leads_on(
  bytes: [u8],
  root: u32,
  first: Slot,
  second: Slot,
  seen: Step,
  after: Answer,
) {
  require is_pass(bytes, root, first, seen), after.follows(Answer {}, seen)
  claim leads_on(bytes, root, first, second, after, seen.next)
}

proof fn second_pass_leads_on(
  bytes: [u8],
  root: u32,
  first: Slot,
  second: Slot,
  before: Answer,
  at: u64,
  seen: Step,
  after: Answer,
) {
  require at != 0, before.page_reads == 1, leads_on(bytes, root, first, second, before, at)
  require is_pass(bytes, u32.wrap(at), second, seen), after.follows(before, seen)
  claim leads_on(bytes, root, first, second, after, seen.next)

  prove every pages: Pages {
    every number: List<u8> {
      if root != 0 and holds_tree(bytes, root, pages) and has_slots(number, first, second) {
        after.is_on_track(pages, root, number, seen.next)
      }
    }
  } by {
    lookup.stays_on_track(pages, root, number, at, before, seen, after)
  }
}

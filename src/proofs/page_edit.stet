// Why an edit changes just the prefixes that its changes name.
part of page_edit

proof fn other_edits_change_nothing(
  edits: [Edit],
  first: Int,
  end: Int,
  code: Int,
  next_code: Int,
  before: u32,
) {
  require 0 <= first <= end <= edits.size
  require every i in first..end { edits[i].code != code or edits[i].next_code != next_code }
  decreases end
  claim replayed(edits, end, code, next_code, before)
    == replayed(edits, first, code, next_code, before)

  if first < end {
    other_edits_change_nothing(edits, first, end - 1, code, next_code, before)
  }
}

spec fn Leaf.is_sound(self, links: Links) -> Bool {
  links.is_sound() and rises(links.leaf_stems, @first, @end)
}

spec fn Leaf.carrier(self, links: Links, stem: Int) -> u32 {
  open_page.carrier_among(links.leaf_stems, links.leaf_carriers, @first, @end, stem)
}

// Whether the new leaf has entries below the limit, and what's left of the old one has none.
spec fn is_merged_below(draft: Links, base: Links, links: Links, rest: Leaf, limit: Int) -> Bool {
  draft.is_adding_leaf_to(base)
    and rest.is_sound(links)
    and (every at in base.leaf_stems.size..draft.leaf_stems.size { draft.leaf_stems[at] < limit })
    and every at in rest.first..rest.end { links.leaf_stems[at] >= limit }
}

// The stem's carrier partway through a merge.
spec fn merged(draft: Links, base: Links, links: Links, rest: Leaf, stem: Int) -> u32 {
  max(draft.carrier_since(base, stem), rest.carrier(links, stem))
}

spec fn Leaf.is_below(self, links: Links, slot: Slot) -> Bool {
  @is_sound(links)
    and links.pointer_below(slot) == 0
    and every stem: Stem { @carrier(links, stem) == links.carrier_below(slot, stem) }
}

spec fn begins_run(edits: [Edit], slot: Int, first: Int) -> Bool {
  are_sorted(edits)
    and 0 <= first < edits.size
    and edits[first].is_below(slot)
    and every i in 0..first { not edits[i].is_below(slot) }
}

spec fn are_new_entries(edits: [Edit], slot: Int, first: Int, end: Int) -> Bool {
  is_run(edits, slot, first, end)
    and (every i in first..end { not edits[i].is_deep })
    and every i in first + 1..end { edits[i - 1].next_code < edits[i].next_code }
}

proof fn new_leaf_is_a_run(
  context: Context,
  depth: Size,
  changes: [Change],
  slot: Slot,
  first: Size,
  end: Size,
) {
  spec edits = context.edits(depth, changes)

  require begins_run(edits, slot, first), context.spill.is_new_leaf(changes, first, end, depth)

  claim are_new_entries(edits, slot, first, end)
}

// Whether the edits before `at` are those below the slots before `limit`, leaving out the page's
// own.
spec fn is_next(edits: [Edit], at: Int, limit: Int) -> Bool {
  at <= edits.size and limit <= slot_count and every i in 0..edits.size {
    if edits[i].next_code != 0 and edits[i].code >= code_for(0) {
      (i < at) == (edits[i].code < code_for(limit))
    }
  }
}

proof fn run_leaves_the_rest(
  after: ShortList,
  before: ShortList,
  edits: [Edit],
  slot: Slot,
  first: Int,
  end: Int,
) {
  require are_sorted(edits),
    is_run(edits, slot, first, end),
    has_replayed(after, before, edits, first)
  claim has_replayed(after, before, edits, end) and is_next(edits, end, slot + 1)

  prove edits[first].is_below(slot)
}

spec fn only_hands_down(before: [Descent], after: [Descent], slot: Int) -> Bool {
  before.size <= after.size <= before.size + 1 and every i in 0..after.size {
    if i < before.size { after[i] == before[i] } else { after[i].slot == slot }
  }
}

proof fn stays_settled(
  draft: Links,
  later: Links,
  links: Links,
  edits: [Edit],
  earlier: [Descent],
  descents: [Descent],
  slot: Int,
  each: Slot,
) {
  require is_settled(draft, links, edits, earlier, each), later.agrees_at(draft, each)
  require only_hands_down(earlier, descents, slot), each < slot
  claim is_settled(later, links, edits, descents, each)
}

proof fn untouched_slot_is_settled(links: Links, edits: [Edit], descents: [Descent], slot: Slot) {
  require every each in edits { not each.is_below(slot) }
  claim is_settled(links, links, edits, descents, slot)
}

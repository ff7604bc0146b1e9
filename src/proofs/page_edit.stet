// Why an edit changes just the prefixes that its changes name.
part of page_edit

proof fn other_edits_change_nothing(
  edits: [Edit],
  first: Int,
  end: Int,
  code: Int,
  next_code: Int,
  before: u32,
) {
  require 0 <= first <= end <= edits.size
  require every i in first..end { edits[i].code != code or edits[i].next_code != next_code }
  decreases end
  claim replayed(edits, end, code, next_code, before)
    == replayed(edits, first, code, next_code, before)

  if first < end {
    other_edits_change_nothing(edits, first, end - 1, code, next_code, before)
  }
}

spec fn Leaf.is_sound(self, links: Links) -> Bool {
  links.is_sound() and rises(links.leaf_stems, @first, @end)
}

spec fn Leaf.carrier(self, links: Links, stem: Int) -> u32 {
  open_page.carrier_among(links.leaf_stems, links.leaf_carriers, @first, @end, stem)
}

// Whether the new leaf has entries below the limit, and what's left of the old one has none.
spec fn is_merged_below(draft: Links, base: Links, links: Links, rest: Leaf, limit: Int) -> Bool {
  draft.is_adding_leaf_to(base)
    and rest.is_sound(links)
    and (every at in base.leaf_stems.size..draft.leaf_stems.size { draft.leaf_stems[at] < limit })
    and every at in rest.first..rest.end { links.leaf_stems[at] >= limit }
}

// The stem's carrier partway through a merge.
spec fn merged(draft: Links, base: Links, links: Links, rest: Leaf, stem: Int) -> u32 {
  max(draft.carrier_since(base, stem), rest.carrier(links, stem))
}

spec fn Leaf.is_below(self, links: Links, slot: Slot) -> Bool {
  @is_sound(links)
    and links.pointer_below(slot) == 0
    and every stem: Stem { @carrier(links, stem) == links.carrier_below(slot, stem) }
}

spec fn begins_run(edits: [Edit], slot: Int, first: Int) -> Bool {
  are_sorted(edits)
    and 0 <= first < edits.size
    and edits[first].is_below(slot)
    and every i in 0..first { not edits[i].is_below(slot) }
}

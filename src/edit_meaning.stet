// What a batch's changes should do to a page. Only claims use this.
part of page_edit

// A change as one page sees it: its codes in that page and the next, and whether it goes deeper.
pub spec data Edit { code: Int, next_code: Int, is_deep: Bool, carrier: u32 }

spec fn Context.edit_of(self, depth: Size, change: Change) -> Edit {
  Edit {
    code: @spill.code_of(change, depth),
    next_code: @spill.code_of(change, depth + 1),
    is_deep: @spill.code_of(change, depth + 2) != 0,
    carrier: @ids.get(@spill.carrier_of(change)) else 0,
  }
}

spec fn Context.edits(self, depth: Size, changes: [Change]) -> [Edit] {
  changes.map(change => @edit_of(depth, change))
}

// The carrier of the prefix with these codes after `count` edits: that of its last, if it has any.
spec fn replayed(edits: [Edit], count: Int, code: Int, next_code: Int, before: u32) -> u32 {
  decreases count

  if not (0 < count <= edits.size) { return before }

  last = edits[count - 1]
  if last.code == code and last.next_code == next_code { return last.carrier }
  replayed(edits, count - 1, code, next_code, before)
}

spec fn code_for(slot: Int) -> Int { first_full_stem + slot + 1 }

spec fn Edit.is_below(self, slot: Int) -> Bool { @next_code != 0 and @code == code_for(slot) }

spec fn are_sorted(edits: [Edit]) -> Bool {
  every j in 0..edits.size {
    0 <= edits[j].next_code <= stem_count and every i in 0..j {
      edits[i].code < edits[j].code
        or (edits[i].code == edits[j].code and edits[i].next_code <= edits[j].next_code)
    }
  }
}

// Whether `first..end` are all the edits below the slot.
spec fn is_run(edits: [Edit], slot: Int, first: Int, end: Int) -> Bool {
  0 <= first < end <= edits.size
    and every i in 0..edits.size { edits[i].is_below(slot) == (first <= i < end) }
}

// Whether each prefix in the slot's leaf has had its own edits, and no others.
spec fn is_edited(after: Links, before: Links, edits: [Edit], slot: Int) -> Bool {
  after.pointer_below(slot) == before.pointer_below(slot) and every stem: Stem {
    after.carrier_below(slot, stem)
      == replayed(edits, edits.size, code_for(slot), stem + 1, before.carrier_below(slot, stem))
  }
}

spec fn has_replayed(after: ShortList, before: ShortList, edits: [Edit], count: Int) -> Bool {
  every stem: Stem {
    after.carrier(stem) == replayed(edits, count, stem + 1, 0, before.carrier(stem))
  }
}

// A slot that's handed down is left as it was. Any other has had all its edits, in a leaf.
spec fn is_settled(
  after: Links,
  before: Links,
  edits: [Edit],
  descents: [Descent],
  slot: Slot,
) -> Bool {
  opaque

  if any descent in descents { descent.slot == slot } { return after.agrees_at(before, slot) }
  is_edited(after, before, edits, slot) and every each in edits {
    if each.is_below(slot) { not each.is_deep and before.pointer_below(slot) == 0 }
  }
}

// Whether it has the slot's child, and just the changes below that slot, in order.
spec fn Descent.is_from(self, links: Links, edits: [Edit], changes: [Change]) -> Bool {
  opaque

  first = edits.find_where(each => each.is_below(@slot)) else return false
  end = first + @changes.size
  links.has_child(@slot, @child)
    and is_run(edits, @slot, first, end)
    and end <= changes.size
    and @changes == changes[first..end]
}

// What an edit relies on: sorted changes that all lead to its page, and an id for each carrier.
spec fn Context.is_fair(self, depth: Size, changes: [Change]) -> Bool {
  are_sorted(@edits(depth, changes))
    and @spill.share_a_page(changes, depth)
    and every number in 1..@ids.size { @ids[number] != 0 }
}

spec fn Tally.total(self) -> Int { @added + @moved + @removed }

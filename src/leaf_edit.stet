// Makes the changes that are below one slot, in its leaf.
part of page_edit

// The changes `first..end`, which are all those below the slot.
data Run { slot: Slot, first: Size, end: Size }

// The entries `first..end` of a page's leaves.
data Leaf { first: Size, end: Size }

// A shortcut for loading a table, where a new link's changes just add a few different prefixes.
// Returns where those end, or none if they aren't like that.
inline fn Editor.append_leaf(
  edit self,
  context: Context,
  depth: Size,
  changes: [Change],
  slot: Slot,
  first: Size,
) -> Size? {
  spec edits = context.edits(depth, changes)
  spec base = old @spare
  spec is_fair =
    context.is_fair(depth, changes) and begins_run(edits, slot, first) and base.is_ready_for(slot)
  claim @tally.total() >= (old @tally).total()
  claim if result is none { @spare == base and @tally == old @tally }
  claim if is_fair and result is some(end) {
    is_run(edits, slot, first, end)
      and @tally.total() > (old @tally).total()
      and (every i in first..end { not edits[i].is_deep })
      and @spare.only_adds(base, slot)
      and @spare.pointer_below(slot) == 0
      and every stem: Stem {
        @spare.carrier_below(slot, stem) == replayed(edits, edits.size, code_for(slot), stem + 1, 0)
      }
  }

  end = try context.spill.new_leaf_end(changes, first, depth)
  count = Size(end - first)
  if not fits_in_leaf(count, context.threshold) { return none }

  prove if is_fair { are_new_entries(edits, slot, first, end) } by {
    new_leaf_is_a_run(context, depth, changes, slot, first, end)
  }

  prove every stem: Stem {
    if is_fair { replayed(edits, first, code_for(slot), stem + 1, 0) == 0 }
  }

  ids = context.ids[..]
  for at in first..end {
    invariant if is_fair {
      @spare.is_adding_leaf_to(base) and @spare.leaf_stems.size == base.leaf_stems.size + at - first
    }

    invariant if is_fair and at < end {
      every i in base.leaf_stems.size..@spare.leaf_stems.size {
        @spare.leaf_stems[i] + 1 < edits[at].next_code
      }
    }

    invariant every each: Stem {
      if is_fair {
        @spare.carrier_since(base, each) == replayed(edits, at, code_for(slot), each + 1, 0)
      }
    }

    stem = u16(changes[at].packed_code(depth + 1) - 1)
    carrier = ids[changes[at].packed_carrier()]
    prove if is_fair {
      edits[at].is_below(slot) and edits[at].next_code == stem + 1 and edits[at].carrier == carrier
    }

    @spare.push_leaf_entry(stem, carrier)
  }

  prove every stem: Stem {
    if is_fair {
      @spare.carrier_since(base, stem) == replayed(edits, edits.size, code_for(slot), stem + 1, 0)
    }
  } by {
    other_edits_change_nothing(edits, end, edits.size, code_for(slot), stem + 1, 0)
  }

  prove if is_fair { @spare.can_end_link(base, slot, 0) }
  @spare.end_link(slot, 0)
  @tally.added += count
  if context.can_be_undone { note_as_new(changes[first..end], edit @replacements) }
  end
}

fn note_as_new(changes: [Change], edit replacements: List<Replacement>) {
  for change in changes {
    replacements.push(Replacement { change, earlier_carrier: 0 })
  }
}

// Also returns whether any of the run's changes goes past the next page.
inline fn run_from(
  context: Context,
  depth: Size,
  changes: [Change],
  slot: Slot,
  first: Size,
) -> (Run, Bool) {
  spec edits = context.edits(depth, changes)
  claim result.0.slot == slot and result.0.first == first
  claim if begins_run(edits, slot, first) {
    is_run(edits, slot, first, result.0.end)
      and (result.1 or every i in first..result.0.end { not edits[i].is_deep })
  }

  spill = context.spill
  code = spill.code(changes[first], depth)
  var end = first, is_deep = false
  while end < changes.size and spill.code(changes[end], depth) == code {
    invariant every i in first..end { edits[i].code == code and (is_deep or not edits[i].is_deep) }

    is_deep = is_deep | (spill.code(changes[end], depth + 2) != 0)
    end += 1
  }

  (Run { slot, first, end }, is_deep)
}

// Adds the leaf that the slot has after its changes, unless that's empty.
inline fn Editor.merge_leaf(
  edit self,
  context: Context,
  depth: Size,
  changes: [Change],
  run: Run,
  links: Links,
  leaf: Leaf,
) {
  spec edits = context.edits(depth, changes)
  spec base = old @spare
  spec is_fair = are_sorted(edits)
    and is_run(edits, run.slot, run.first, run.end)
    and base.is_ready_for(run.slot)
    and leaf.is_below(links, run.slot)
    and leaf.end - leaf.first + run.end - run.first <= max_leaf_entries
  claim if is_fair {
    @spare.only_adds(base, run.slot) and is_edited(@spare, links, edits, run.slot)
  }

  claim @tally.total() >= (old @tally).total()
  claim if is_fair and @tally.total() == (old @tally).total() { @spare.agrees_at(links, run.slot) }

  entries_before = @spare.leaf_stems.size
  var rest = leaf, at = run.first
  spec var limit = 0
  prove every stem: Stem {
    if is_fair {
      replayed(edits, at, code_for(run.slot), stem + 1, leaf.carrier(links, stem))
        == leaf.carrier(links, stem)
    }
  } by {
    other_edits_change_nothing(
      edits,
      0,
      at,
      code_for(run.slot),
      stem + 1,
      leaf.carrier(links, stem),
    )
  }

  while at < run.end {
    invariant @tally.total() >= (old @tally).total()
    invariant if is_fair {
      run.first <= at <= run.end
        and limit <= stem_count
        and every i in at..run.end { edits[i].next_code > limit }
    }

    invariant if is_fair { is_merged_below(@spare, base, links, rest, limit) }
    invariant if is_fair {
      rest.end == leaf.end
        and @spare.leaf_stems.size - entries_before <= rest.first - leaf.first + at - run.first
    }

    invariant every each: Stem {
      if is_fair {
        merged(@spare, base, links, rest, each)
          == replayed(edits, at, code_for(run.slot), each + 1, leaf.carrier(links, each))
      }
    }

    invariant every each: Stem {
      if is_fair and @tally.total() == (old @tally).total() {
        merged(@spare, base, links, rest, each) == leaf.carrier(links, each)
      }
    }

    stem = u16(context.spill.code(changes[at], depth + 1) - 1)
    keep_entries_below(stem, links, edit rest, edit @spare, proof_only(base), proof_only(limit))

    before = rest.take_first_if(links, stem)
    var carrier = before
    at = @tally.replay(context, depth, changes, run, at, edit carrier)
    if context.can_be_undone and before != carrier {
      @replacements.push(Replacement { change: changes[at - 1], earlier_carrier: before })
    }

    if carrier != 0 { @spare.push_leaf_entry(stem, carrier) }
    spec limit = stem + 1
  }

  keep_entries_below(stem_count, links, edit rest, edit @spare, proof_only(base), proof_only(limit))
  prove every stem: Stem {
    if is_fair {
      @spare.carrier_since(base, stem) == merged(@spare, base, links, rest, stem)
    }
  }

  prove every stem: Stem {
    if is_fair {
      @spare.carrier_since(base, stem)
        == replayed(edits, edits.size, code_for(run.slot), stem + 1, leaf.carrier(links, stem))
    }
  } by {
    other_edits_change_nothing(
      edits,
      at,
      edits.size,
      code_for(run.slot),
      stem + 1,
      leaf.carrier(links, stem),
    )
  }

  end_leaf(edit @spare, run.slot, entries_before, proof_only(base))
}

inline fn end_leaf(edit draft: Links, slot: Slot, entries_before: Size, base: ProofOnly<Links>) {
  claim if base.is_ready_for(slot)
      and (old draft).is_adding_leaf_to(base)
      and entries_before == base.leaf_stems.size
      and draft.leaf_stems.size <= entries_before + max_leaf_entries {
    draft.only_adds(base, slot) and draft.pointer_below(slot) == 0 and every stem: Stem {
      draft.carrier_below(slot, stem) == (old draft).carrier_since(base, stem)
    }
  }

  if draft.leaf_stems.size > entries_before { draft.end_link(slot, 0) }
}

// Moves the old entries that come before a stem to the new leaf.
inline fn keep_entries_below(
  stem: u16,
  links: Links,
  edit rest: Leaf,
  edit draft: Links,
  base: ProofOnly<Links>,
  limit: ProofOnly<Int>,
) {
  spec is_fair = limit <= stem and is_merged_below(old draft, base, links, old rest, limit)
  claim draft.leaf_stems.size - rest.first == old draft.leaf_stems.size - old rest.first
  claim if is_fair { is_merged_below(draft, base, links, rest, stem) }
  claim every each: Stem {
    if is_fair {
      merged(draft, base, links, rest, each) == merged(old draft, base, links, old rest, each)
    }
  }

  spec var reached = Int(limit)
  while rest.first < rest.end and links.leaf_stems[rest.first] < stem {
    invariant if is_fair {
      reached <= stem and is_merged_below(draft, base, links, rest, reached)
    }

    kept = links.leaf_stems[rest.first]
    carrier = rest.take_first_if(links, kept)

    draft.push_leaf_entry(kept, carrier)
    spec reached = kept + 1
  }
}

// Drops the first entry if it has this stem, and returns its carrier, or else zero.
inline fn Leaf.take_first_if(edit self, links: Links, stem: u16) -> u32 {
  spec is_fair = (old self).is_sound(links)
    and every at in (old @first)..(old @end) { links.leaf_stems[at] >= stem }
  claim if is_fair {
    @first == old @first + Int(result != 0)
      and @first <= @end
      and result == (old self).carrier(links, stem)
      and (every at in @first..@end { links.leaf_stems[at] > stem })
      and every each: Stem {
        @carrier(links, each) == if each == stem { 0 } else { (old self).carrier(links, each) }
      }
  }

  claim @first == old @first + Int(old @first < @end and links.leaf_stems.get(old @first) == stem)

  if @first >= @end or links.leaf_stems[@first] != stem { return 0 }

  @first += 1
  links.leaf_carriers[@first - 1]
}

// Makes all the changes to one prefix of a leaf, and returns where the next prefix's begin.
inline fn Tally.replay(
  edit self,
  context: Context,
  depth: Size,
  changes: [Change],
  run: Run,
  first: Size,
  edit carrier: u32,
) -> Size {
  spec edits = context.edits(depth, changes)
  spec is_fair = are_sorted(edits)
    and is_run(edits, run.slot, run.first, run.end)
    and run.first <= first < run.end
  claim @total() >= (old self).total() + Int(carrier != old carrier)
  claim if is_fair {
    first < result <= run.end
      and every i in result..run.end { edits[i].next_code > edits[first].next_code }
  }

  claim every stem: Stem {
    every before: u32 {
      if is_fair {
        replayed(edits, result, code_for(run.slot), stem + 1, before)
          == if stem + 1 == edits[first].next_code {
            carrier
          } else {
            replayed(edits, first, code_for(run.slot), stem + 1, before)
          }
      }
    }
  } by {
    if stem + 1 != edits[first].next_code {
      other_edits_change_nothing(edits, first, result, code_for(run.slot), stem + 1, before)
    }
  }

  code = context.spill.code(changes[first], depth + 1)
  var at = first
  while at < run.end and context.spill.code(changes[at], depth + 1) == code {
    invariant first <= at <= changes.size
      and (at == first or (at <= run.end and carrier == edits[at - 1].carrier))
    invariant every i in first..at { edits[i].next_code == code }

    after = context.carrier(changes[at])
    @count(carrier, after)
    carrier = after
    at += 1
  }

  at
}

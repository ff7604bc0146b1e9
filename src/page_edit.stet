// Makes a batch's changes in one page and its leaves. It touches no file.
part edit_harms, edit_meaning, leaf_edit, proofs/page_edit

import ./changes { Change, Replacement, Spill }
import ./open_page { Child, Links, OpenPage, fits_in_leaf, max_leaf_entries }
import ./packed_page { owner }
import ./rising { rises, splits }
import ./short_list { ShortList }
import ./stems { CarrierId, Slot, Stem, cut, first_full_stem, length_of, slot_count, stem_count }
import ./threshold { Threshold }

// How many of a batch's changes had each effect.
pub data Tally { added: Int = 0, moved: Int = 0, removed: Int = 0, unchanged: Int = 0 }

// A prefix that isn't stored has the carrier zero.
inline fn Tally.count(edit self, before: u32, after: u32) {
  claim @total() == (old self).total() + Int(before != after)

  if before == after {
    @unchanged += 1
  } else if before == 0 {
    @added += 1
  } else if after == 0 {
    @removed += 1
  } else {
    @moved += 1
  }
}

pub fn Tally.add(edit self, more: Tally) {
  @added += more.added
  @moved += more.moved
  @removed += more.removed
  @unchanged += more.unchanged
}

pub fn Tally.changed(self) -> Int { @added + @moved + @removed }

// What every page's edit needs. `ids` has the table's id for each of the batch's carriers.
pub data Context { spill: Spill, ids: List<u32>, threshold: Threshold, can_be_undone: Bool = false }

pub inline fn Context.carrier(self, change: Change) -> u32 { @ids[@spill.carrier(change)] }

// Changes that are left for the page below a slot, since it has a record or may need one.
pub data Descent { slot: Slot, child: Child, changes: List<Change> }

// `replacements` are only noted if the batch can be undone. `spare` is kept from page to page for
// its memory.
pub data Editor {
  tally: Tally = Tally {},
  replacements: List<Replacement> = [],
  spare: Links = Links {},
}

// The changes have to be sorted. Returns whether the page or its leaves changed.
pub simd fn Editor.apply(
  edit self,
  context: Context,
  depth: Size,
  changes: [Change],
  edit page: OpenPage,
  edit descents: List<Descent>,
) -> Bool {
  spec edits = context.edits(depth, changes)
  spec is_fair =
    context.is_fair(depth, changes) and (old page).links.is_sound() and (old descents).is_empty()

  // A prefix that ends in the page has its own changes, in order, and no others.
  claim if is_fair {
    has_replayed(page.prefixes, (old page).prefixes, edits, edits.size)
  }

  // So does one in a leaf, unless its slot is left as it was, and all of its changes are handed
  // down.
  claim if is_fair { page.links.is_sound() }
  claim every slot: Slot {
    if is_fair {
      is_settled(page.links, (old page).links, edits, descents, slot)
    }
  }

  claim every descent in descents {
    if is_fair { descent.is_from((old page).links, edits, changes) }
  }

  // A page that isn't written again has lost no change.
  claim every stem: Stem {
    result or page.prefixes.carrier(stem) == (old page).prefixes.carrier(stem)
  }

  claim every slot: Slot {
    if is_fair and not result { page.links.agrees_at((old page).links, slot) }
  }

  changed_before = @tally.changed()

  // `spare` becomes the new links. It has all those before the old link `copied`.
  var at: Size = 0, copied: Size = 0
  spec var limit = 0
  @spare.clear()
  while at < changes.size {
    invariant @tally.total() >= changed_before
    invariant if is_fair { has_replayed(page.prefixes, (old page).prefixes, edits, at) }

    invariant if is_fair {
      @spare.is_ready_for(limit)
        and splits(page.links.slots, limit, copied)
        and is_next(edits, at, limit)
    }

    invariant every each: Slot {
      if is_fair and each < limit { is_settled(@spare, page.links, edits, descents, each) }
    }

    invariant every descent in descents {
      if is_fair {
        descent.slot < limit and descent.is_from(page.links, edits, changes)
      }
    }

    invariant every each: Slot {
      if is_fair and each < limit and @tally.total() == changed_before {
        @spare.agrees_at(page.links, each)
      }
    }

    if context.spill.code(changes[at], depth + 1) == 0 {
      _ = @set_prefix(context, depth, changes[at], edit page.prefixes)
      at += 1
      continue
    }

    slot = Slot(context.spill.code(changes[at], depth) - 1 - first_full_stem)
    prove edits[at].is_below(slot)
    spec base = @spare
    spec earlier = descents
    catch_up(edit @spare, page.links, slot, edit copied, proof_only(limit))
    spec caught_up = @spare
    end = @edit_slot(context, depth, changes, at, slot, page.links, edit copied, edit descents)
    prove every each: Slot {
      if is_fair and each <= slot { is_settled(@spare, page.links, edits, descents, each) }
    } by {
      if each < slot {
        if each < limit {
          stays_settled(base, @spare, page.links, edits, earlier, descents, slot, each)
        } else {
          untouched_slot_is_settled(page.links, edits, earlier, each)
          stays_settled(page.links, @spare, page.links, edits, earlier, descents, slot, each)
        }
      }
    }

    prove if is_fair {
      has_replayed(page.prefixes, (old page).prefixes, edits, end) and is_next(edits, end, slot + 1)
    } by {
      run_leaves_the_rest(page.prefixes, (old page).prefixes, edits, slot, at, end)
    }

    at = end
    spec limit = slot + 1
  }

  spec base = @spare
  @spare.extend(page.links, copied, page.links.slots.size)
  prove if is_fair { @spare.has_caught_up(base, page.links, limit, slot_count) } by {
    open_page.taking_catches_up(
      base, @spare, page.links, copied, page.links.slots.size, limit, slot_count,
    )
  }

  prove every each: Slot {
    if is_fair { is_settled(@spare, page.links, edits, descents, each) }
  } by {
    if each < limit {
      stays_settled(base, @spare, page.links, edits, descents, descents, slot_count, each)
    } else {
      stays_settled(page.links, @spare, page.links, edits, descents, descents, slot_count, each)
    }
  }

  swap(edit page.links, edit @spare)
  @tally.changed() > changed_before
}

// Copies the old links that come before the slot.
inline fn catch_up(
  edit draft: Links,
  links: Links,
  slot: Slot,
  edit copied: Size,
  limit: ProofOnly<Int>,
) {
  spec is_fair = links.is_sound()
    and (old draft).is_ready_for(limit)
    and splits(links.slots, limit, old copied)
    and limit <= slot
  claim if is_fair {
    splits(links.slots, slot, copied) and draft.has_caught_up(old draft, links, limit, slot)
  }

  if copied == links.slots.size { return }

  link = links.position(slot)
  if link > copied { draft.extend(links, copied, link) }

  copied = link
}

// Makes the changes below a slot, which begin at `first`, or hands them down. Returns where they
// end.
inline fn Editor.edit_slot(
  edit self,
  context: Context,
  depth: Size,
  changes: [Change],
  first: Size,
  slot: Slot,
  links: Links,
  edit copied: Size,
  edit descents: List<Descent>,
) -> Size {
  spec edits = context.edits(depth, changes)
  spec is_fair = context.is_fair(depth, changes)
    and begins_run(edits, slot, first)
    and links.is_sound()
    and (old @spare).is_ready_for(slot)
    and splits(links.slots, slot, old copied)
    and every descent in old descents { descent.slot < slot }
  claim @tally.total() >= (old @tally).total()
  claim if is_fair {
    is_run(edits, slot, first, result) and splits(links.slots, slot + 1, copied)
  }

  claim if is_fair {
    @spare.only_adds(old @spare, slot) and is_settled(@spare, links, edits, descents, slot)
  }

  claim if is_fair and @tally.total() == (old @tally).total() { @spare.agrees_at(links, slot) }
  claim only_hands_down(old descents, descents, slot)
  claim if is_fair and descents.size > old descents.size {
    descents[descents.size - 1].is_from(links, edits, changes)
  }

  link = copied
  is_linked = links.slots.get(link) == u16(slot)

  if link == links.slots.size and @append_leaf(context, depth, changes, slot, first) is some(end) {
    return end
  }

  copied += Int(is_linked)
  (run, is_deep) = run_from(context, depth, changes, slot, first)
  leaf = Leaf { first: links.starts[link], end: links.starts[copied] }
  has_record = is_linked and links.pointers[link] != 0
  if is_deep
      or has_record
      or not fits_in_leaf(leaf.end - leaf.first + run.end - first, context.threshold) {
    descents.push(Descent { slot, child: links.child(slot), changes: copy changes[first..run.end] })
    if is_linked { @spare.extend(links, link, copied) }
  } else {
    @merge_leaf(context, depth, changes, run, links, leaf)
  }

  run.end
}

// Makes a change to a prefix that ends in the page. Returns whether the page changed.
pub fn Editor.set_prefix(
  edit self,
  context: Context,
  depth: Size,
  change: Change,
  edit prefixes: ShortList,
) -> Bool {
  spec made = context.edit_of(depth, change)
  claim every each: Stem {
    prefixes.carrier(each)
      == if each + 1 == made.code { made.carrier } else { (old prefixes).carrier(each) }
  }

  claim every each: Stem {
    result or prefixes.carrier(each) == (old prefixes).carrier(each)
  }

  claim @tally.total() == (old @tally).total() + Int(result)

  stem = context.spill.code(change, depth) - 1
  before = prefixes.get(stem) else 0
  after = context.carrier(change)
  @tally.count(before, after)
  if context.can_be_undone and before != after {
    @replacements.push(Replacement { change, earlier_carrier: before })
  }

  prefixes.set(stem, CarrierId.of(after))
  before != after
}

// Returns the links with new children below some slots, which have to rise.
pub fn relinked(links: Links, children: [(Slot, Child)]) -> Links {
  spec is_fair = links.is_sound() and are_new_children(children)
  claim if is_fair {
    result.is_sound() and every slot: Slot { is_relinked(result, links, children, slot) }
  }

  var draft = Links {}, copied: Size = 0
  spec var limit = 0
  for done, (slot, child) in children {
    invariant limit == if done == 0 { 0 } else { children[done - 1].0 + 1 }
    invariant if is_fair {
      draft.is_ready_for(limit) and splits(links.slots, limit, copied)
    }

    invariant every each: Slot {
      if is_fair and each < limit { is_relinked(draft, links, children, each) }
    }

    link = links.position(slot)
    spec before = draft
    draft.extend(links, copied, link)
    prove if is_fair { draft.has_caught_up(before, links, limit, slot) } by {
      open_page.taking_catches_up(before, draft, links, copied, link, limit, slot)
    }

    draft.push(slot, child)
    prove if is_fair { is_relinked(draft, links, children, slot) } by {
      open_page.child_has_its_carriers(draft, slot, child)
    }

    copied = link + Int(links.slots.get(link) == u16(slot))
    spec limit = slot + 1
  }

  spec before = draft
  draft.extend(links, copied, links.slots.size)
  prove if is_fair { draft.has_caught_up(before, links, limit, slot_count) } by {
    open_page.taking_catches_up(before, draft, links, copied, links.slots.size, limit, slot_count)
  }

  draft
}

spec fn are_new_children(children: [(Slot, Child)]) -> Bool {
  every j in 0..children.size {
    children[j].1.is_sound() and every i in 0..j { children[i].0 < children[j].0 }
  }
}

// The slot has its new child, or if it has none, what it had.
spec fn is_relinked(after: Links, before: Links, children: [(Slot, Child)], slot: Slot) -> Bool {
  at = children.find_where(each => each.0 == slot) else return after.agrees_at(before, slot)
  after.answers_as(slot, children[at].1)
}

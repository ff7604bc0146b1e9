// Makes a batch's changes in one page and its leaves. It touches no file.
part edit_meaning, leaf_edit, proofs/page_edit

import ./changes { Change, Spill, changes_in_new_leaf }
import ./open_page { Child, Links, OpenPage, fits_in_leaf, max_leaf_entries }
import ./page { Threshold }
import ./rising { rises, splits }
import ./stems { Slot, Stem, Value, first_full_stem, slot_count, stem_count }

// How many of a batch's changes had each effect.
pub data Tally { added: Int = 0, moved: Int = 0, removed: Int = 0, unchanged: Int = 0 }

// A prefix that isn't stored has the carrier zero.
inline fn Tally.count(edit self, before: u32, after: u32) {
  claim @total() == (old self).total() + Int(before != after)

  if before == after {
    @unchanged += 1
  } else if before == 0 {
    @added += 1
  } else if after == 0 {
    @removed += 1
  } else {
    @moved += 1
  }
}

pub fn Tally.add(edit self, more: Tally) {
  @added += more.added
  @moved += more.moved
  @removed += more.removed
  @unchanged += more.unchanged
}

fn Tally.changed(self) -> Int { @added + @moved + @removed }

// What every page's edit needs. `ids` has the table's id for each of the batch's carriers.
pub data Context { spill: Spill, ids: List<u32>, threshold: Threshold }

inline fn Context.carrier(self, change: Change) -> u32 { @ids[@spill.carrier(change)] }

// Changes that are left for the page below a slot, since it has a record or may need one.
pub data Descent { slot: Slot, child: Child, changes: List<Change> }

// `spare` is kept from page to page for its memory.
pub data Editor { tally: Tally = Tally {}, spare: Links = Links {} }

// The changes have to be sorted. Returns whether the page or its leaves changed.
pub simd fn Editor.apply(
  edit self,
  context: Context,
  depth: Size,
  changes: [Change],
  edit page: OpenPage,
  edit descents: List<Descent>,
) -> Bool {
  spill = context.spill
  changed_before = @tally.changed()

  // `spare` becomes the new links. It has all those before the old link `copied`.
  var at: Size = 0, copied: Size = 0
  @spare.clear()
  while at < changes.size {
    if spill.code(changes[at], depth + 1) == 0 {
      _ = @set_prefix(context, depth, changes[at], edit page)
      at += 1
      continue
    }

    slot = Slot(spill.code(changes[at], depth) - 1 - first_full_stem)
    if copied == page.links.slots.size
        and @append_leaf(context, depth, slot, changes[at..]) is some(count) {
      at += count
      continue
    }

    (run, is_deep) = run_from(context, depth, changes, slot, at)
    at = run.end

    links = page.links
    link = links.position(slot)
    if link > copied { @spare.extend(links, copied, link) }
    copied = link

    is_linked = links.slots.get(link) == u16(slot)
    first = links.starts[link]
    end = links.starts[link + Int(is_linked)]
    has_record = is_linked and links.pointers[link] != 0
    if is_deep
        or has_record
        or not fits_in_leaf(end - first + run.end - run.first, context.threshold) {
      descents.push(Descent {
        slot,
        child: links.child(slot),
        changes: copy changes[run.first..run.end],
      })

      continue
    }

    @merge_leaf(context, depth, changes, run, links, Leaf { first, end })
    copied += Int(is_linked)
  }

  @spare.extend(page.links, copied, page.links.slots.size)
  swap(edit page.links, edit @spare)
  @tally.changed() > changed_before
}

// Makes a change to a prefix that ends in the page. Returns whether the page changed.
pub fn Editor.set_prefix(
  edit self,
  context: Context,
  depth: Size,
  change: Change,
  edit page: OpenPage,
) -> Bool {
  stem = context.spill.code(change, depth) - 1
  before = page.prefixes.get(stem) else 0
  after = context.carrier(change)
  @tally.count(before, after)
  page.prefixes.set(stem, Value.of(after))
  before != after
}

// A shortcut for loading a table, where a new link's changes just add a few different prefixes.
// Returns how many changes it made, or none if they aren't like that.
inline fn Editor.append_leaf(
  edit self,
  context: Context,
  depth: Size,
  slot: Slot,
  changes: [Change],
) -> Size? {
  count = try changes_in_new_leaf(changes, depth)
  if not fits_in_leaf(count, context.threshold) { return none }

  ids = context.ids[..]
  for change in changes[..count] {
    @spare.push_leaf_entry(u16(change.packed_code(depth + 1) - 1), ids[change.packed_carrier()])
  }

  @spare.end_link(slot, 0)
  @tally.added += count
  count
}

// Returns the links with new children below some slots, which have to rise.
pub fn relinked(links: Links, children: [(Slot, Child)]) -> Links {
  spec is_fair = links.is_sound() and are_new_children(children)
  claim if is_fair {
    result.is_sound() and every slot: Slot { is_relinked(result, links, children, slot) }
  }

  var draft = Links {}, copied: Size = 0
  spec var limit = 0
  for done, (slot, child) in children {
    invariant limit == if done == 0 { 0 } else { children[done - 1].0 + 1 }
    invariant if is_fair {
      draft.is_ready_for(limit) and splits(links.slots, limit, copied)
    }

    invariant every each: Slot {
      if is_fair and each < limit { is_relinked(draft, links, children, each) }
    }

    link = links.position(slot)
    spec before = draft
    draft.extend(links, copied, link)
    prove if is_fair { draft.has_caught_up(before, links, limit, slot) } by {
      open_page.taking_catches_up(before, draft, links, copied, link, limit, slot)
    }

    prove every each: Slot {
      if is_fair and each < slot { is_relinked(draft, links, children, each) }
    }

    draft.push(slot, child)
    prove if is_fair { is_relinked(draft, links, children, slot) } by {
      open_page.child_has_its_carriers(draft, slot, child)
    }

    copied = link + Int(links.slots.get(link) == u16(slot))
    spec limit = slot + 1
  }

  spec before = draft
  draft.extend(links, copied, links.slots.size)
  prove if is_fair { draft.has_caught_up(before, links, limit, slot_count) } by {
    open_page.taking_catches_up(before, draft, links, copied, links.slots.size, limit, slot_count)
  }

  draft
}

spec fn are_new_children(children: [(Slot, Child)]) -> Bool {
  every j in 0..children.size {
    children[j].1.is_sound() and every i in 0..j { children[i].0 < children[j].0 }
  }
}

// The slot has its new child, or if it has none, what it had.
spec fn is_relinked(after: Links, before: Links, children: [(Slot, Child)], slot: Slot) -> Bool {
  at = children.find_where(each => each.0 == slot) else return after.agrees_at(before, slot)
  after.answers_as(slot, children[at].1)
}

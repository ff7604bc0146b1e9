// A page in memory, along with its leaves.
//
// A *leaf* is a page that's a short list and has no links. Most pages are leaves with an entry or
// two, so a leaf is stored in the record of the page above it, and any other has its own.
part proofs/links

import ./records { Pointer }
import ./rising { index_of, never_falls, rises, splits }
import ./short_list { ShortList }
import ./stems { Entry, Slot, Stem, slot_count, stem_count }
import ./threshold { Threshold }

// With this, all the entries of a page's leaves can be counted in a u16.
pub const max_leaf_entries = 64

pub fn fits_in_leaf(entry_count: Int, threshold: Threshold) -> Bool {
  entry_count <= min(threshold, max_leaf_entries)
}

// What's below one of a page's slots.
pub type Child = missing | leaf(List<Entry>) | record(Pointer)

// Link `i` is below `slots[i]`, and the slots rise. It leads to the record at `pointers[i]`, or if
// that's zero, to a leaf whose entries are `starts[i]..starts[i + 1]` of the last two lists.
pub data Links {
  slots: List<u16> = [],
  pointers: List<u64> = [],
  starts: List<u16> = [0],
  leaf_stems: List<u16> = [],
  leaf_carriers: List<u32> = [],
}

// What `unpack` checks, and an edit has to keep.
pub spec fn Links.is_sound(self) -> Bool {
  are_slots_below(@slots, slot_count)
    and @pointers.size == @slots.size
    and @leaf_carriers.size == @leaf_stems.size
    and (every stem in @leaf_stems { stem < stem_count })
    and @has_sound_leaves()
}

pub spec fn are_slots_below(slots: [u16], limit: Int) -> Bool {
  rises(slots, 0, slots.size) and every slot in slots { slot < limit }
}

pub spec fn Links.has_sound_leaves(self) -> Bool {
  @starts.size == @pointers.size + 1
    and @starts[0] == 0
    and @starts[@pointers.size] == @leaf_stems.size
    and never_falls(@starts)
    and (every carrier in @leaf_carriers { carrier != 0 })
    and (every link in 0..@pointers.size { @has_leaf_or_pointer(link) })
    and every link in 0..@pointers.size { rises(@leaf_stems, @starts[link], @starts[link + 1]) }
}

pub spec fn Links.has_leaf_or_pointer(self, link: Int) -> Bool {
  if not (0 <= link < min(@pointers.size, @starts.size - 1)) { return false }

  size = @starts[link + 1] - @starts[link]
  0 <= size <= max_leaf_entries and (size == 0) == (@pointers[link] != 0)
}

// Returns the number of links if the slot has none.
pub spec fn Links.link_of(self, slot: Int) -> Int { index_of(@slots, 0, @slots.size, slot) }

// This and the next return zero for what isn't there.
pub spec fn Links.pointer_below(self, slot: Int) -> u64 {
  link = @link_of(slot)
  if link < @slots.size and link < @pointers.size { @pointers[link] } else { 0 }
}

pub spec fn Links.carrier_below(self, slot: Int, stem: Int) -> u32 {
  @leaf_carrier(@link_of(slot), stem)
}

pub spec fn Links.leaf_carrier(self, link: Int, stem: Int) -> u32 {
  if not (0 <= link < @starts.size - 1) { return 0 }

  carrier_among(@leaf_stems, @leaf_carriers, @starts[link], @starts[link + 1], stem)
}

pub spec fn carrier_among(
  leaf_stems: [u16],
  carriers: [u32],
  first: Int,
  end: Int,
  stem: Int,
) -> u32 {
  entry = index_of(leaf_stems, first, end, stem)
  if entry < end and entry < carriers.size { carriers[entry] } else { 0 }
}

// Whether both have the same below the slot: nothing, the same pointer or the same entries.
pub spec fn Links.agrees_at(self, other: Links, slot: Int) -> Bool {
  @pointer_below(slot) == other.pointer_below(slot) and every stem: Stem {
    @carrier_below(slot, stem) == other.carrier_below(slot, stem)
  }
}

pub spec fn Links.has_child(self, slot: Int, child: Child) -> Bool {
  link = @link_of(slot)
  match child {
    :missing => link == @slots.size
    :record(pointer) => @pointer_below(slot) == pointer
    :leaf(entries) => link < min(@slots.size, @starts.size - 1)
      and @pointer_below(slot) == 0
      and @has_entries(@starts[link], @starts[link + 1], entries)
  }
}

spec fn Links.has_entries(self, first: Int, end: Int, entries: [Entry]) -> Bool {
  0 <= first
    and end == first + entries.size
    and end <= min(@leaf_stems.size, @leaf_carriers.size)
    and (every at in first..end { @leaf_stems[at] == entries[at - first].key })
    and every at in first..end { @leaf_carriers[at] == entries[at - first].value }
}

// Whether the slot leads to the child's record, or has the carriers of its leaf.
pub spec fn Links.answers_as(self, slot: Int, child: Child) -> Bool {
  @pointer_below(slot) == (if child is :record(pointer) { pointer } else { 0 })
    and every stem: Stem { @carrier_below(slot, stem) == child.carrier(stem) }
}

spec fn Child.carrier(self, stem: Stem) -> u32 {
  opaque

  :leaf(entries) = self else return 0
  at = entries.find_where(entry => entry.key == stem) else return 0
  entries[at].value
}

pub spec fn Child.is_sound(self) -> Bool {
  :leaf(entries) = self else return true
  0 < entries.size <= max_leaf_entries and every j in 0..entries.size {
    entries[j].key < stem_count and every i in 0..j { entries[i].key < entries[j].key }
  }
}

// `prefixes` has those that end in the page itself.
pub data OpenPage { prefixes: ShortList = ShortList(), links: Links = Links {} }

pub fn OpenPage.entry_count(self) -> Int { @prefixes.entries.size + @links.slots.size }

pub fn OpenPage.become_leaf(edit self, entries: [Entry]) {
  claim @prefixes.entries == entries and @links.is_sound() and @links.slots.is_empty()

  @links.clear()
  @prefixes.clear()
  for entry in entries { @prefixes.push(entry) }
}

// Returns what its parent holds in the page's place, or none if it needs a record.
pub fn OpenPage.as_child(self, threshold: Threshold) -> Child? {
  // Only a short list with no links moves into its parent, and it takes all its entries along.
  claim if result is not none {
    @links.slots.is_empty() and @prefixes.entries.size <= threshold
  }

  claim if result is some(:leaf(entries)) {
    entries == @prefixes.entries and 0 < entries.size <= max_leaf_entries
  }

  claim (result is some(:missing)) == (@prefixes.entries.is_empty() and @links.slots.is_empty())

  if not @links.slots.is_empty() or not fits_in_leaf(@entry_count(), threshold) { return none }
  if @entry_count() == 0 { :missing } else { :leaf(@prefixes.entries) }
}

// Returns where the slot's link is, or where it would go.
pub fn Links.position(self, slot: Slot) -> Size {
  claim if rises(@slots, 0, @slots.size) { splits(@slots, slot, result) }

  @slots.partition_point(each => each < slot)
}

pub fn Links.leaf_entries(self, link: Size) -> List<Entry> {
  start = Int(@starts[link])
  List.filled_by(@starts[link + 1] - start, at => Entry {
    key: @leaf_stems[start + at],
    value: @leaf_carriers[start + at],
  })
}

pub fn Links.child(self, slot: Slot) -> Child {
  claim if @is_sound() { @has_child(slot, result) }

  link = @position(slot)
  if @slots.get(link) != u16(slot) { return :missing }
  if Pointer.of(@pointers[link]) is some(pointer) {
    :record(pointer)
  } else {
    :leaf(@leaf_entries(link))
  }
}

pub fn Links.clear(edit self) {
  claim @is_sound() and @slots.is_empty()

  @slots.clear()
  @pointers.clear()
  @starts.clear()
  @starts.push(0)
  @leaf_stems.clear()
  @leaf_carriers.clear()
}

// The rest add links, in the order of their slots.

pub fn Links.push(edit self, slot: Slot, child: Child) {
  claim if (old self).is_ready_for(slot) and child.is_sound() {
    @only_adds(old self, slot) and @has_child(slot, child)
  }

  match child {
    :missing => {}
    :record(pointer) => @end_link(slot, pointer)
    :leaf(entries) => {
      for done, entry in entries {
        invariant if (old self).is_sound() and child.is_sound() {
          @is_adding_leaf_to(old self)
            and @has_entries(old @leaf_stems.size, @leaf_stems.size, entries[..done])
        }

        @push_leaf_entry(u16(entry.key), entry.value)
      }

      @end_link(slot, 0)
    }
  }
}

pub inline fn Links.push_leaf_entry(edit self, stem: u16, carrier: u32) {
  claim @leaf_stems == old @leaf_stems + [stem] and @leaf_carriers == old @leaf_carriers + [carrier]
  claim every base: Links {
    if (old self).can_push_entry(base, stem, carrier) {
      @has_new_entry(old self, base, stem, carrier)
    }
  }

  @leaf_stems.push(stem)
  @leaf_carriers.push(carrier)
}

// With no pointer, the link leads to the entries that have been pushed since the last one.
pub inline fn Links.end_link(edit self, slot: Slot, pointer: u64) {
  claim every base: Links {
    if (old self).can_end_link(base, slot, pointer) { @has_new_link(base, slot, pointer) }
  }

  @slots.push(u16(slot))
  @pointers.push(pointer)
  @starts.push(u16(@leaf_stems.size))
}

// Copies the links `first..end` of another page.
pub fn Links.extend(edit self, from: Links, first: Size, end: Size) {
  claim if (old self).can_take(from, first) { @has_taken(old self, from, first, end) }

  rebase(from.starts[first..end + 1], u16(@leaf_stems.size), edit @starts)
  @slots.extend(from.slots[first..end])
  @pointers.extend(from.pointers[first..end])
  @leaf_stems.extend(from.leaf_stems[from.starts[first]..from.starts[end]])
  @leaf_carriers.extend(from.leaf_carriers[from.starts[first]..from.starts[end]])
  prove if (old self).can_take(from, first) { @has_taken(old self, from, first, end) } by {
    joining_takes_links(old self, self, from, first, end)
  }
}

// Pushes all but the first of some starts, moved so that the first would be `base`.
inline fn rebase(starts: [u16], base: u16, edit out: List<u16>) {
  claim out.size == old out.size + starts.size - 1 and out[..old out.size] == old out
  claim every at in old out.size..out.size {
    out[at] == starts[at - old out.size + 1] - starts[0] + base
  }

  first = starts[0]
  copied_at = out.size
  out.extend(starts[1..])
  if base != first {
    for edit start in out[copied_at..] { start = start - first + base }
  }
}

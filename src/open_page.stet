// A page in memory, along with its leaves.
//
// A *leaf* is a page that's a short list and has no links. Most pages are leaves with an entry or
// two, so a leaf is stored in the record of the page above it, and any other has its own.
import ./page { Page, Threshold }
import ./records { Pointer }
import ./rising { index_of, never_falls, rises }
import ./short_list { ShortList }
import ./stems { Entry, Slot, Stem, is_link, slot_count, stem_count }

// With this, all the entries of a page's leaves can be counted in a u16.
pub const max_leaf_entries = 64

pub fn fits_in_leaf(entry_count: Int, threshold: Threshold) -> Bool {
  entry_count <= min(threshold, max_leaf_entries)
}

// What's below one of a page's slots.
pub type Child = missing | leaf(List<Entry>) | record(Pointer)

// Link `i` is below `slots[i]`, and the slots rise. It leads to the record at `pointers[i]`, or if
// that's zero, to a leaf whose entries are `starts[i]..starts[i + 1]` of the last two lists.
pub data Links {
  slots: List<u16> = [],
  pointers: List<u64> = [],
  starts: List<u16> = [0],
  leaf_stems: List<u16> = [],
  leaf_carriers: List<u32> = [],
}

// What `unpack` checks, and an edit has to keep.
pub spec fn Links.is_sound(self) -> Bool {
  are_slots_below(@slots, slot_count)
    and @pointers.size == @slots.size
    and @leaf_carriers.size == @leaf_stems.size
    and (every stem in @leaf_stems { stem < stem_count })
    and @has_sound_leaves()
}

pub spec fn are_slots_below(slots: [u16], limit: Int) -> Bool {
  rises(slots, 0, slots.size) and every slot in slots { slot < limit }
}

pub spec fn Links.has_sound_leaves(self) -> Bool {
  @starts.size == @pointers.size + 1
    and @starts[0] == 0
    and @starts[@pointers.size] == @leaf_stems.size
    and never_falls(@starts)
    and (every carrier in @leaf_carriers { carrier != 0 })
    and (every link in 0..@pointers.size { @has_leaf_or_pointer(link) })
    and every link in 0..@pointers.size { rises(@leaf_stems, @starts[link], @starts[link + 1]) }
}

pub spec fn Links.has_leaf_or_pointer(self, link: Int) -> Bool {
  if not (0 <= link < min(@pointers.size, @starts.size - 1)) { return false }

  size = @starts[link + 1] - @starts[link]
  0 <= size <= max_leaf_entries and (size == 0) == (@pointers[link] != 0)
}

// Returns the number of links if the slot has none.
pub spec fn Links.link_of(self, slot: Int) -> Int { index_of(@slots, 0, @slots.size, slot) }

// This and the next return zero for what isn't there.
pub spec fn Links.pointer_below(self, slot: Int) -> u64 {
  link = @link_of(slot)
  if link < @slots.size and link < @pointers.size { @pointers[link] } else { 0 }
}

pub spec fn Links.carrier_below(self, slot: Int, stem: Int) -> u32 {
  @leaf_carrier(@link_of(slot), stem)
}

pub spec fn Links.leaf_carrier(self, link: Int, stem: Int) -> u32 {
  if not (0 <= link < @starts.size - 1) { return 0 }

  entry = index_of(@leaf_stems, @starts[link], @starts[link + 1], stem)
  if entry < @starts[link + 1] and entry < @leaf_carriers.size { @leaf_carriers[entry] } else { 0 }
}

// `prefixes` has those that end in the page itself.
pub data OpenPage { prefixes: ShortList = ShortList(), links: Links = Links {} }

pub fn OpenPage.entry_count(self) -> Int { @prefixes.entries.size + @links.slots.size }

pub fn OpenPage.become_leaf(edit self, entries: [Entry]) {
  @links.clear()
  @prefixes.clear()
  for entry in entries { @prefixes.push(entry) }
}

// Returns what its parent holds in the page's place, or none if it needs a record.
pub fn OpenPage.as_child(self, threshold: Threshold) -> Child? {
  if not @links.slots.is_empty() or not fits_in_leaf(@entry_count(), threshold) { return none }
  if @entry_count() == 0 { :missing } else { :leaf(@prefixes.entries) }
}

// Converts a page of the first format, in which even a leaf had its own record.
pub fn OpenPage.of(page: Page) -> OpenPage {
  var open = OpenPage {}
  for entry in page.entries() {
    if is_link(entry.key) {
      open.links.push(entry.key - stem_count, :record(entry.value))
    } else {
      open.prefixes.push(entry)
    }
  }

  open
}

// Returns where the slot's link is, or where it would go.
pub fn Links.position(self, slot: Slot) -> Size { @slots.partition_point(each => each < slot) }

pub fn Links.leaf_entries(self, link: Size) -> List<Entry> {
  start = Int(@starts[link])
  List.filled_by(@starts[link + 1] - start, at => Entry {
    key: @leaf_stems[start + at],
    value: @leaf_carriers[start + at],
  })
}

pub fn Links.child(self, slot: Slot) -> Child {
  link = @position(slot)
  if @slots.get(link) != u16(slot) { return :missing }
  if Pointer.of(@pointers[link]) is some(pointer) {
    :record(pointer)
  } else {
    :leaf(@leaf_entries(link))
  }
}

pub fn Links.clear(edit self) {
  @slots.clear()
  @pointers.clear()
  @starts.truncate(1)
  @leaf_stems.clear()
  @leaf_carriers.clear()
}

// The rest add links, in the order of their slots.

pub fn Links.push(edit self, slot: Slot, child: Child) {
  match child {
    :missing => {}
    :record(pointer) => @end_link(slot, pointer)
    :leaf(entries) => {
      for entry in entries { @push_leaf_entry(u16(entry.key), entry.value) }
      @end_link(slot, 0)
    }
  }
}

pub inline fn Links.push_leaf_entry(edit self, stem: u16, carrier: u32) {
  @leaf_stems.push(stem)
  @leaf_carriers.push(carrier)
}

// With no pointer, the link leads to the entries that have been pushed since the last one.
pub inline fn Links.end_link(edit self, slot: Slot, pointer: u64) {
  @slots.push(u16(slot))
  @pointers.push(pointer)
  @starts.push(u16(@leaf_stems.size))
}

// Copies the links `first..end` of another page.
pub fn Links.extend(edit self, from: Links, first: Size, end: Size) {
  entries_start = from.starts[first]
  entries_end = from.starts[end]
  new_start = u16(@leaf_stems.size)
  copied_at = @starts.size
  @starts.extend(from.starts[first + 1..end + 1])
  if new_start != entries_start {
    for edit start in @starts[copied_at..] { start = start - entries_start + new_start }
  }

  @slots.extend(from.slots[first..end])
  @pointers.extend(from.pointers[first..end])
  @leaf_stems.extend(from.leaf_stems[entries_start..entries_end])
  @leaf_carriers.extend(from.leaf_carriers[entries_start..entries_end])
}

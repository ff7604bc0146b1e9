// A change to one prefix, in a single word, since a batch may have millions of them.
part proofs/changes

import ./stems { Stem, stem_count }

// A prefix's stem at some depth plus one, or zero if it ends above that depth. Changes that are in
// the order of their codes reach each page together, and its entries in order.
pub type Code = Int where 0 <= it < 1 << code_bits

pub const code_count = stem_count + 1

const code_bits = 11
const carrier_bits = 19
const spilled_flag: u64 = 1 << 63

// How many codes, and how large a carrier, fit in a word.
pub const packed_depths = 4
pub const max_packed_carrier = (1 << carrier_bits) - 1

// This has the codes, from the top down, and then the carrier, which is zero for a removal. If they
// don't fit, it has a flag and the change's place in a `Spill`.
pub type Change { bits: u64 }

// A change that had an effect, and the carrier that its prefix had before, or zero if it had none.
pub data Replacement { change: Change, earlier_carrier: u32 }

// Holds the changes that don't fit in a word. Each is its carrier, its codes and a zero.
pub type Spill { words: List<u32> = [] }

pub fn Spill.new() -> Spill { Spill {} }

inline fn shift_at(depth: Int) -> Int { carrier_bits + code_bits * (packed_depths - 1 - depth) }

pub inline fn Change.packed(depth_count: Int, carrier: u32, stem_at: fn(Int) -> Stem) -> Change {
  require depth_count <= packed_depths, carrier <= max_packed_carrier

  var bits = u64(carrier)
  for depth in 0..packed_depths {
    if depth < depth_count { bits |= u64(stem_at(depth) + 1) << shift_at(depth) }
  }

  Change { bits }
}

pub fn Spill.change(edit self, depth_count: Int, carrier: u32, stem_at: fn(Int) -> Stem) -> Change {
  if depth_count <= packed_depths and carrier <= max_packed_carrier {
    return Change.packed(depth_count, carrier, stem_at)
  }

  change = Change { bits: spilled_flag | u64(@words.size) }
  @words.push(carrier)
  for depth in 0..depth_count { @words.push(u32(stem_at(depth) + 1)) }
  @words.push(0)
  change
}

inline fn Change.is_spilled(self) -> Bool { @bits >= spilled_flag }
inline fn Change.place(self) -> Int { Int(@bits & ~spilled_flag) }

pub inline fn Change.packed_carrier(self) -> u32 { u32(@bits & max_packed_carrier) }

pub inline fn Change.packed_code(self, depth: Int) -> Code {
  Int((@bits >> shift_at(depth)) & ((1 << code_bits) - 1))
}

// The prefix has to reach the depth above this one.
pub inline fn Spill.code(self, change: Change, depth: Size) -> Code {
  claim result == @code_of(change, depth)

  if change.is_spilled() { return @words[change.place() + 1 + depth] }
  if depth < packed_depths { change.packed_code(depth) } else { 0 }
}

pub inline fn Spill.carrier(self, change: Change) -> u32 {
  claim result == @carrier_of(change)

  if change.is_spilled() { @words[change.place()] } else { change.packed_carrier() }
}

// These are `code` and `carrier` for claims, which need a value for any change.
pub spec fn Spill.code_of(self, change: Change, depth: Int) -> Int {
  opaque

  if depth < 0 { return 0 }
  if change.is_spilled() { return @word(change.place() + 1 + depth) }
  if depth < packed_depths { change.packed_code(depth) } else { 0 }
}

pub spec fn Spill.carrier_of(self, change: Change) -> u32 {
  if change.is_spilled() { @word(change.place()) } else { change.packed_carrier() }
}

spec fn Spill.word(self, at: Int) -> u32 {
  if 0 <= at < @words.size { @words[at] } else { 0 }
}

// Takes over a change that belongs with another spill, and gives it a new carrier.
pub inline fn Spill.adopt(edit self, change: Change, from: Spill, carrier: u32) -> Change {
  if change.is_spilled() or carrier > max_packed_carrier { return @rebuild(change, from, carrier) }
  Change { bits: (change.bits & ~u64(max_packed_carrier)) | u64(carrier) }
}

fn Spill.rebuild(edit self, change: Change, from: Spill, carrier: u32) -> Change {
  var depth_count: Size = 1
  while from.code(change, depth_count) != 0 { depth_count += 1 }
  @change(depth_count, carrier, depth => from.code(change, depth) - 1)
}

// Finds where the sorted changes end that go through the same link at this depth as the one at
// `first`. Returns none unless each is packed, and adds a different prefix that ends in the next
// page.
pub inline fn Spill.new_leaf_end(self, changes: [Change], first: Size, depth: Size) -> Size? {
  claim if result is some(end) and @share_a_page(changes, depth) {
    @is_new_leaf(changes, first, end, depth)
  }

  if depth + 1 >= packed_depths { return none }

  link = changes[first].link_bits(depth)
  var previous: u64 = 0, end = first
  while end < changes.size {
    invariant first <= end <= changes.size
      and (end == first or previous == changes[end - 1].prefix_bits())
    invariant every i in first..end {
      not changes[i].is_spilled()
        and changes[i].link_bits(depth) == link
        and changes[i].adds_to_leaf(depth)
        and (i == first or changes[i].prefix_bits() != changes[i - 1].prefix_bits())
    }

    change = changes[end]
    if change.is_spilled() { return none }
    if change.link_bits(depth) != link { break }
    if change.prefix_bits() == previous or not change.adds_to_leaf(depth) { return none }

    previous = change.prefix_bits()
    end += 1
  }

  prove every i in first..end {
    if @share_a_page(changes, depth) { @is_new_entry(changes, first, i, depth) }
  } by {
    bits_compare_codes(self, changes[i], changes[first], depth)
    if i > first { bits_compare_codes(self, changes[i], changes[i - 1], depth) }
  }

  prove if @share_a_page(changes, depth) and end < changes.size {
    @code_of(changes[end], depth) != @code_of(changes[first], depth)
  } by {
    bits_compare_codes(self, changes[end], changes[first], depth)
  }

  end
}

inline fn Change.prefix_bits(self) -> u64 { @bits >> carrier_bits }

inline fn Change.link_bits(self, depth: Int) -> u64 {
  require 0 <= depth < packed_depths

  @bits >> shift_at(depth)
}

inline fn Change.adds_to_leaf(self, depth: Int) -> Bool {
  require 0 <= depth < packed_depths - 1

  deeper_codes = (u64(1) << shift_at(depth + 1)) - (1 << carrier_bits)
  @bits & deeper_codes == 0 and @packed_carrier() != 0
}

// Whether the changes all lead to the same page at this depth.
pub spec fn Spill.share_a_page(self, changes: [Change], depth: Int) -> Bool {
  every change in changes { @agree_above(change, changes[0], depth) }
}

spec fn Spill.agree_above(self, a: Change, b: Change, depth: Int) -> Bool {
  every above in 0..depth { @code_of(a, above) == @code_of(b, above) }
}

// With fewer changes than this, counting every code takes longer than comparing.
const min_radix_sort = 128

// Sorts changes that have the same first code. Those to one prefix keep their order.
pub fn Spill.sort(self, edit changes: [Change]) {
  if not @words.is_empty() and changes.any(change => change.is_spilled()) {
    @sort_any_length(edit changes)
  } else if changes.size < min_radix_sort {
    changes.sort_with((a, b) => a.prefix_bits() < b.prefix_bits())
  } else {
    var scratch = copy changes
    _ = distribute(scratch, edit changes, change => change.packed_code(3))
    _ = distribute(changes, edit scratch, change => change.packed_code(2))
    _ = distribute(scratch, edit changes, change => change.packed_code(1))
  }
}

// This keeps a stack of its own, since a prefix may be of any length.
fn Spill.sort_any_length(self, edit changes: [Change]) {
  var unsorted: List<(Int, Int, Size)> = [(0, changes.size, 1)]
  while unsorted.pop() is some((start, end, depth)) {
    if end - start < min_radix_sort {
      changes[start..end].sort_with((a, b) => @is_before(a, b, depth))
      continue
    }

    scratch = copy changes[start..end]
    ends = distribute(scratch, edit changes[start..end], change => @code(change, depth))
    for code in 1..code_count {
      if ends[code] > ends[code - 1] + 1 {
        unsorted.push((start + ends[code - 1], start + ends[code], depth + 1))
      }
    }
  }
}

fn Spill.is_before(self, a: Change, b: Change, first_depth: Size) -> Bool {
  var depth = first_depth
  while @code(a, depth) == @code(b, depth) and @code(a, depth) != 0 { depth += 1 }
  @code(a, depth) < @code(b, depth)
}

// Of sorted changes that have the same first code, returns the last one to each prefix.
pub fn Spill.last_of_each(self, changes: [Change]) -> List<Change> {
  var last = List<Change>()
  for at, change in changes {
    if at + 1 == changes.size or @is_before(change, changes[at + 1], 1) { last.push(change) }
  }

  last
}

// A stable counting sort. Returns where each code's changes end.
pub inline fn distribute(from: [Change], edit to: [Change], code: fn(Change) -> Code) -> List<Int> {
  var next = List.filled(1 << code_bits, 0), total = 0
  for change in from { next[code(change)] += 1 }
  for edit place in next[..code_count] { (place, total) = (total, total + place) }
  for change in from {
    edit place = next[code(change)]
    to[place] = change
    place += 1
  }

  next
}

// A change to one prefix, in a single word, since a batch may have millions of them.
import ./stems { Stem, stem_count }

// A prefix's stem at some depth plus one, or zero if it ends above that depth. Changes that are in
// the order of their codes reach each page together, and its entries in order.
pub type Code = Int where 0 <= it < 1 << code_bits

pub const code_count = stem_count + 1

const code_bits = 11
const carrier_bits = 19
const spilled_flag: u64 = 1 << 63

// How many codes, and how large a carrier, fit in a word.
pub const packed_depths = 4
pub const max_packed_carrier = (1 << carrier_bits) - 1

// This has the codes, from the top down, and then the carrier, which is zero for a removal. If they
// don't fit, it has a flag and the change's place in a `Spill`.
pub type Change { bits: u64 }

// Holds the changes that don't fit in a word. Each is its carrier, its codes and a zero.
pub type Spill { words: List<u32> = [] }

pub fn Spill.new() -> Spill { Spill {} }

inline fn shift_at(depth: Int) -> Int { carrier_bits + code_bits * (packed_depths - 1 - depth) }

pub inline fn Change.packed(depth_count: Int, carrier: u32, stem_at: fn(Int) -> Stem) -> Change {
  require depth_count <= packed_depths, carrier <= max_packed_carrier

  var bits = u64(carrier)
  for depth in 0..packed_depths {
    if depth < depth_count { bits |= u64(stem_at(depth) + 1) << shift_at(depth) }
  }

  Change { bits }
}

pub fn Spill.change(edit self, depth_count: Int, carrier: u32, stem_at: fn(Int) -> Stem) -> Change {
  if depth_count <= packed_depths and carrier <= max_packed_carrier {
    return Change.packed(depth_count, carrier, stem_at)
  }

  change = Change { bits: spilled_flag | u64(@words.size) }
  @words.push(carrier)
  for depth in 0..depth_count { @words.push(u32(stem_at(depth) + 1)) }
  @words.push(0)
  change
}

inline fn Change.is_spilled(self) -> Bool { @bits >= spilled_flag }
inline fn Change.place(self) -> Int { Int(@bits & ~spilled_flag) }

pub inline fn Change.packed_carrier(self) -> u32 { u32(@bits & max_packed_carrier) }

pub inline fn Change.packed_code(self, depth: Int) -> Code {
  Int((@bits >> shift_at(depth)) & ((1 << code_bits) - 1))
}

// The prefix has to reach the depth above this one.
pub inline fn Spill.code(self, change: Change, depth: Size) -> Code {
  claim result == @code_of(change, depth)

  if change.is_spilled() { return @words[change.place() + 1 + depth] }
  if depth < packed_depths { change.packed_code(depth) } else { 0 }
}

pub inline fn Spill.carrier(self, change: Change) -> u32 {
  claim result == @carrier_of(change)

  if change.is_spilled() { @words[change.place()] } else { change.packed_carrier() }
}

// These are `code` and `carrier` for claims, which need a value for any change.
pub spec fn Spill.code_of(self, change: Change, depth: Int) -> Int {
  opaque

  if depth < 0 { return 0 }
  if change.is_spilled() { return @word(change.place() + 1 + depth) }
  if depth < packed_depths { change.packed_code(depth) } else { 0 }
}

pub spec fn Spill.carrier_of(self, change: Change) -> u32 {
  if change.is_spilled() { @word(change.place()) } else { change.packed_carrier() }
}

spec fn Spill.word(self, at: Int) -> u32 {
  if 0 <= at < @words.size { @words[at] } else { 0 }
}

// Takes over a change that belongs with another spill, and gives it a new carrier.
pub inline fn Spill.adopt(edit self, change: Change, from: Spill, carrier: u32) -> Change {
  if change.is_spilled() or carrier > max_packed_carrier { return @rebuild(change, from, carrier) }
  Change { bits: (change.bits & ~u64(max_packed_carrier)) | u64(carrier) }
}

fn Spill.rebuild(edit self, change: Change, from: Spill, carrier: u32) -> Change {
  var depth_count: Size = 1
  while from.code(change, depth_count) != 0 { depth_count += 1 }
  @change(depth_count, carrier, depth => from.code(change, depth) - 1)
}

// Counts the sorted changes that go through the same link at this depth as the first. Returns none
// unless each is packed, and adds a different prefix that ends in the next page.
pub inline fn changes_in_new_leaf(changes: [Change], depth: Size) -> Size? {
  if depth + 1 >= packed_depths { return none }

  link_shift = shift_at(depth)
  deeper_codes = (u64(1) << shift_at(depth + 1)) - (1 << carrier_bits)
  link = changes[0].bits >> link_shift
  var previous: u64 = 0
  for count, change in changes {
    if change.is_spilled() { return none }
    if change.bits >> link_shift != link { return count }

    prefix = change.bits >> carrier_bits
    if prefix == previous or change.bits & deeper_codes != 0 or change.packed_carrier() == 0 {
      return none
    }

    previous = prefix
  }

  changes.size
}

// With fewer changes than this, counting every code takes longer than comparing.
const min_radix_sort = 128

// Sorts changes that have the same first code. Those to one prefix keep their order.
pub fn Spill.sort(self, edit changes: [Change]) {
  if not @words.is_empty() and changes.any(change => change.is_spilled()) {
    @sort_any_length(edit changes)
  } else if changes.size < min_radix_sort {
    changes.sort_with((a, b) => a.bits >> carrier_bits < b.bits >> carrier_bits)
  } else {
    var scratch = copy changes
    _ = distribute(scratch, edit changes, change => change.packed_code(3))
    _ = distribute(changes, edit scratch, change => change.packed_code(2))
    _ = distribute(scratch, edit changes, change => change.packed_code(1))
  }
}

// This keeps a stack of its own, since a prefix may be of any length.
fn Spill.sort_any_length(self, edit changes: [Change]) {
  var unsorted: List<(Int, Int, Size)> = [(0, changes.size, 1)]
  while unsorted.pop() is some((start, end, depth)) {
    if end - start < min_radix_sort {
      changes[start..end].sort_with((a, b) => @is_before(a, b, depth))
      continue
    }

    scratch = copy changes[start..end]
    ends = distribute(scratch, edit changes[start..end], change => @code(change, depth))
    for code in 1..code_count {
      if ends[code] > ends[code - 1] + 1 {
        unsorted.push((start + ends[code - 1], start + ends[code], depth + 1))
      }
    }
  }
}

fn Spill.is_before(self, a: Change, b: Change, first_depth: Size) -> Bool {
  var depth = first_depth
  while @code(a, depth) == @code(b, depth) and @code(a, depth) != 0 { depth += 1 }
  @code(a, depth) < @code(b, depth)
}

// A stable counting sort. Returns where each code's changes end.
pub inline fn distribute(from: [Change], edit to: [Change], code: fn(Change) -> Code) -> List<Int> {
  var next = List.filled(1 << code_bits, 0), total = 0
  for change in from { next[code(change)] += 1 }
  for edit place in next[..code_count] { (place, total) = (total, total + place) }
  for change in from {
    edit place = next[code(change)]
    to[place] = change
    place += 1
  }

  next
}

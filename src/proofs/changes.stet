// Why comparing two changes' words compares their codes.
part of changes

pub spec fn Spill.is_new_leaf(self, changes: [Change], first: Int, end: Int, depth: Int) -> Bool {
  0 <= first < end <= changes.size
    and (every i in first..end { @is_new_entry(changes, first, i, depth) })
    and (end == changes.size or @code_of(changes[end], depth) != @code_of(changes[first], depth))
}

pub spec fn Spill.is_new_entry(self, changes: [Change], first: Int, at: Int, depth: Int) -> Bool {
  if not (0 <= first <= at < changes.size and 0 <= depth < packed_depths - 1) { return false }

  change = changes[at]
  @code_of(change, depth) == @code_of(changes[first], depth)
    and @code_of(change, depth + 1) == change.packed_code(depth + 1)
    and @code_of(change, depth + 2) == 0
    and @carrier_of(change) == change.packed_carrier()
    and @carrier_of(change) != 0
    and (at == first or @code_of(change, depth + 1) != @code_of(changes[at - 1], depth + 1))
}

proof fn bits_compare_codes(spill: Spill, a: Change, b: Change, depth: Int) {
  require 0 <= depth < packed_depths - 1,
    not a.is_spilled(),
    not b.is_spilled(),
    spill.agree_above(a, b, depth)

  spec has_same_link = a.link_bits(depth) == b.link_bits(depth)
  claim has_same_link == (spill.code_of(a, depth) == spill.code_of(b, depth))
  claim if a.adds_to_leaf(depth) { spill.code_of(a, depth + 2) == 0 }
  claim if has_same_link
      and a.adds_to_leaf(depth)
      and b.adds_to_leaf(depth)
      and a.prefix_bits() != b.prefix_bits() {
    spill.code_of(a, depth + 1) != spill.code_of(b, depth + 1)
  }

  prove depth < 1
    or (spill.code_of(a, 0) == spill.code_of(b, 0) and a.packed_code(0) == b.packed_code(0))
}

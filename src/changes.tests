test "a change keeps its codes and a carrier of any size, in a word or spilled" {
  carriers: List<u32> = [0, max_packed_carrier, max_packed_carrier + 1, u32.max_value()]
  depth_count = each(1..=6)
  first_carrier = each(carriers)
  var first = Spill(), second = Spill()
  change = first.change(depth_count, first_carrier, depth => 1109 - depth)
  expect first.carrier(change) == first_carrier

  second_carrier = each(carriers)
  adopted = second.adopt(change, first, second_carrier)
  expect second.carrier(adopted) == second_carrier and second.code(adopted, depth_count) == 0
  for depth in 0..depth_count { expect second.code(adopted, depth) == 1110 - depth }
}

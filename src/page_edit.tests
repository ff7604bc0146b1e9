import sim
import ./batch

test "a parsed batch meets the conditions of the claims on an edit" (extra: u8) {
  // Each of these is sorted in another way.
  (least, max_length) = each((0, 9), (200, 9), (200, 15))
  count = least + extra
  var text = ""
  for _ in 0..count {
    rest = List.filled_by(5, _ => sim.one_of(["000", "415", "999"])).join("")
    text.add("add 141{rest[..1 + Sim.below(max_length)]} A\n")
  }

  parsed = batch.parse(text)
  context = Context { spill: parsed.spill, ids: [0, 1], threshold: 64 }
  changes = parsed.groups[stems.stem_of("141") + 1]
  expect changes.size == count
  claim context.is_fair(1, changes)
}

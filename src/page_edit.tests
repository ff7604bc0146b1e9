import sim
import ./batch

test "a parsed batch meets the conditions of the claims on an edit" (count: u8, is_long: Bool) {
  var text = ""
  for _ in 0..count {
    rest = List.filled_by(5, _ => sim.one_of(["000", "415", "999"])).join("")
    text.add("add 141{rest[..1 + Sim.below(if is_long { 15 } else { 9 })]} A\n")
  }

  parsed = batch.parse(text)
  context = Context { spill: parsed.spill, ids: [0, 1], threshold: 64 }
  changes = parsed.groups[stems.stem_of("141") + 1]
  expect changes.size == count
  claim context.is_fair(1, changes)
}

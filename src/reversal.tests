import sim
import system { FakeDisk }
import ./batch
import ./damage { Damaged }
import ./digits { Digits }

with Fs, Disk, FileInfo, FileControl = FakeDisk.new()

// A table's file, in which the carriers 1 to 3 have names.
fn new_table() -> (Records, Carriers) {
  records.create("t", 5)
  file = Records.open("t", :writing)
  var names = Carriers.read(file)
  for name in ["A", "B", "C"] { _ = names.id_of(name) }
  (file, names)
}

fn change_to(edit spill: Spill, text: Str) -> Change {
  prefix = Digits { text }
  spill.change(prefix.last_depth() + 1, 0, depth => prefix.stem_at(depth))
}

fn stored(edit file: Records, entries: [(Text, u32)]) -> Reversal {
  var spill = Spill()
  replacements = entries.map(((prefix, earlier_carrier)) => Replacement {
    change: change_to(edit spill, prefix),
    earlier_carrier,
  })

  Reversal.store(edit file, spill, replacements)
}

fn Reversal.plain(self, file: Records, names: Carriers) -> List<(Text, u32)> {
  Undoing { groups, spill } = @load(file, names)
  groups.flatten().map(change => {
    var prefix = ""
    while prefix.size % 3 == 0 and spill.code(change, prefix.size / 3) != 0 {
      prefix.add(stems.digits_of(spill.code(change, prefix.size / 3) - 1))
    }

    (prefix, spill.carrier(change))
  })
}

// Keeps the first entry for each prefix, in the order of a batch's changes.
fn first_of_each(entries: [(Text, u32)]) -> List<(Text, u32)> {
  var firsts = Map<Text, u32>()
  for (prefix, carrier) in entries { _ = firsts.get_or_insert(prefix, carrier) }
  firsts
    .map((prefix, carrier) => (copy prefix, carrier))
    .sorted_by(
      ((prefix, _)) => prefix.bytes.chunks(3).map(stem => (stem.size, stem.to_int() else 0))
    )
}

// A few of the longest fill a chunk, and some outgrow one.
fn any_prefix() -> Text {
  start = List.filled_by(5, _ => sim.one_of(["000", "999"])).join("")
  start[..1 + Sim.below(start.size)] + "5".repeat(sim.one_of([0, 0, 0, 0, 6000, 25_000]))
}

type FewEntries = Int where 0 <= it <= 40

test "it gives back the first earlier carrier of each prefix, in order" (count: FewEntries) {
  var (file, names) = new_table()
  entries = List.filled_by(count, _ => (any_prefix(), u32(Sim.below(4))))
  reversal = stored(edit file, entries)
  expect reversal.plain(file, names) == first_of_each(entries)
  expect file.check_space(reversal.extents()) == 0
}

fn Reversal.correct(edit self, edit file: Records, prefixes: [Text]) {
  correction = batch.parse(prefixes.map(prefix => "remove {prefix}\n").join(""))
  @leave_alone(edit file, correction.spill, correction.groups.flatten())
}

test "corrections take out just the prefixes that they name, and no room is lost" (
  count: FewEntries,
  corrections: [FewEntries; 3],
) {
  var (file, names) = new_table()
  var entries = List.filled_by(count, _ => (any_prefix(), u32(Sim.below(4))))
  var reversal = stored(edit file, entries)
  for size in corrections {
    named = List.filled_by(size, _ => any_prefix())
    reversal.correct(edit file, named)
    entries.retain(((prefix, _)) => not named.has(prefix))
    expect reversal.plain(file, names) == first_of_each(entries)
    expect file.check_space(reversal.extents()) succeeds
  }
}

test "a correction reads no chunk that couldn't have one of its prefixes" {
  var (file, _) = new_table()
  var reversal = stored(edit file, List.filled_by(5000, n => ("1{n.zero_pad(5)}", u32(1))))
  expect reversal.chunks.size == 4
  for index in [0, 2, 3] { file.release(reversal.chunks[index].extent()) }

  reversal.correct(edit file, ["102000", "200000"])
  expect reversal.correct(edit file, ["100000"]) fails Damaged { .. }
}

test "it reverses a change just if it has another carrier for that prefix" (count: FewEntries) {
  var (file, _) = new_table()
  entries = List.filled_by(count, _ => (any_prefix(), u32(Sim.below(2))))
  named = Set.of(List.filled_by(4, _ => any_prefix())).keys()
  reversal = stored(edit file, entries)
  correction = batch.parse(named.map(prefix => "add {prefix} A\n").join(""))
  context = Context { spill: correction.spill, ids: [0, 1], threshold: 5 }
  expect reversal.reverses(file, context, correction.groups.flatten())
    == first_of_each(entries).any(((prefix, id)) => named.has(prefix) and id != 1)
}

test "a handover changes just that carrier's entries, and takes no more room" (count: FewEntries) {
  var (file, names) = new_table()
  entries = List.filled_by(count, _ => (any_prefix(), u32(Sim.below(4))))
  var reversal = stored(edit file, entries)
  has_any = reversal.hand_over(edit file, Handover { from: 1, to: 3 })
  expect has_any == first_of_each(entries).any(((_, id)) => id == 1)

  expected = entries.map(((prefix, id)) => (copy prefix, if id == 1 { u32(3) } else { id }))
  expect reversal.plain(file, names) == first_of_each(expected)
  expect file.check_space(reversal.extents()) == 0
}

// Returns what's wrong with two chunks that have good checksums. The first has just the prefix 0.
fn fault_in(payload: [u8], last_key: [u8] = [4, 86, 0, 0]) -> Text? {
  var (file, names) = new_table()
  var reversal = stored(edit file, [("0", 1)])
  reversal.chunks.push(Chunk.put(edit file, none, payload, last_key))
  _ = reversal.load(file, names) catch Damaged { what } { return what }
  none
}

const malformed = "the record at byte 4128 isn't a list of earlier carriers"

test fault_in {
  [0, 2, 0, 0, 3, 0, 0, 0]          => none
  [0, 111, 4, 86, 0, 0, 0, 0, 0, 0] => none
  [0, 2, 0, 0, 4, 0, 0, 0]          => "carrier 4 has no name"
  [0, 2, 0, 0, 3, 0, 0]             => malformed
  [0, 2]                            => malformed
  [0, 0, 0, 0, 3, 0, 0, 0]          => malformed
  [4, 87, 0, 0, 3, 0, 0, 0]         => malformed
  [0, 110, 0, 1, 0, 0, 3, 0, 0, 0]  => malformed
  [0, 1, 0, 0, 3, 0, 0, 0]          => malformed
  [0, 3, 0, 0, 3, 0, 0, 0, 0, 2, 0, 0, 3, 0, 0, 0] => malformed
}

expect fault_in([0, 3, 0, 0, 3, 0, 0, 0], last_key: [0, 2, 0, 0]) == malformed

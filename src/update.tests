import io
import sim
import system { FakeDisk }
import ./inspect
import ./lookup { Finder }
import ./model { Ledger, Model, Sent }
import ./snapshot { Snapshot }
import ./tree
import ./tree_update { job_cost, visit_cost }

with Fs, Disk, FileInfo, FileControl = FakeDisk.new()

fn run(text: Str) -> Tally {
  :applied(tally) = apply("t", batch.parse(text)) else panic("no batch is sent twice")
  tally
}

test "changes to one prefix take effect in the batch's order" {
  records.create("t", 2)
  expect run("add 1415 A\nadd 1 A\nadd 1415 B\nremove 1415\nremove 1415\nadd 1 A\n")
    == Tally { added: 2, moved: 1, removed: 1, unchanged: 2 }
}

test "a batch that changes nothing writes nothing" {
  records.create("t", 2)
  _ = run("add 1415 A\n")
  before = io.read("t/pages")
  expect run("add 1415 A\nremove 9999999\n") == Tally { unchanged: 2 }
  expect io.read("t/pages") == before
}

test "removing everything leaves no page, and filling it again reuses the room" {
  records.create("t", 2)
  prefixes = ["1", "14", "1415", "1416", "1417", "14155550100"]
  fill = prefixes.map(prefix => "add {prefix} A\n").join("")
  _ = run(fill)
  size = io.read("t/pages").size

  _ = run(prefixes.map(prefix => "remove {prefix}\n").join(""))
  expect Records.open("t", :reading).catalog().root is none

  expect run(fill) == Tally { added: 6 }
  expect io.read("t/pages").size == size
}

// Makes the changes in the table and the model. One with no carrier is a removal.
fn expect_same_effect(edit plain: Model, changes: [(Text, Text?)]) {
  var tally = Tally {}
  for (prefix, carrier) in changes {
    before = plain.carriers.swap_remove(prefix)
    if carrier is some(name) { plain.carriers[prefix] = name }
    match (before, carrier) {
      _ if before == carrier => tally.unchanged += 1
      (none, _) => tally.added += 1
      (_, none) => tally.removed += 1
      else => tally.moved += 1
    }
  }

  expect run(Sent { serial: none, changes }.text()) == tally
  expect checked_carriers() == plain.carriers
}

fn checked_carriers() -> Map<Text, Text> {
  expect inspect.check("t") succeeds

  file = Records.open("t", :reading)
  names = Carriers.read(file)
  var stored = Map<Text, Text>()
  tree.walk(file, (_, _) => {}, (prefix, id) => stored[prefix] = names.name_of(id))
  stored
}

// These nest often, and their stems include the first and the last that a page can have.
fn any_change(max_length: Int, add_percent: Int) -> (Text, Text?) {
  prefix = List.filled_by(6, _ => sim.one_of(["000", "999", "999", "909"])).join("")
  carrier: Text? = if Sim.below(100) < add_percent { sim.one_of(["A", "B", "C"]) } else { none }
  (prefix[..1 + Sim.below(max_length)], carrier)
}

test "batch after batch, the tree and the tally agree with a flat map" (
  sizes: [u8; 5],
  is_long: Bool,
) {
  var plain = Model { threshold: sim.one_of([0, 1, 2, 5, 64]) }, finder = Finder()
  records.create("t", plain.threshold)
  for size in sizes {
    add_percent = sim.one_of([100, 60, 10])
    changes = List.filled_by(size, _ => any_change(if is_long { 18 } else { 12 }, add_percent))
    expect_same_effect(edit plain, changes)

    numbers = changes.flat_map(((prefix, _)) => [prefix, "{prefix}9999999999"])
    lines = numbers.join("\n")
    loaded = Snapshot.load(Records.open("t", :reading)) else panic("the table should load")
    expect loaded.rows(lines).text.utf8_lossy() == plain.lookup(numbers)
    expect finder.rows(Records.open("t", :reading), lines) == loaded.rows(lines)
  }
}

test "across several jobs, pages are rewritten, moved, freed and left alone side by side" {
  run_as_written()
  var plain = Model { threshold: 1 }
  records.create("t", plain.threshold)
  for round in 0..4 { expect_same_effect(edit plain, several_jobs(round)) }
}

fn several_jobs(round: Size) -> List<(Text, Text?)> {
  var changes = List<(Text, Text?)>()
  for page in 0..3 * job_cost / visit_cost {
    if page % 7 == round { continue }

    // A page is missing, a leaf, or a record of one of two sizes.
    kept = (page >> (2 * round)) % 4
    for at, ending in ["1", "2", "34"] {
      carrier: Text? = if at < kept { "C{round}" } else { none }
      changes.push(("{(page * 7).zero_pad(6)}{ending}", carrier))
    }
  }

  changes
}

fn send(edit ledger: Ledger, take sent: Sent) {
  _ = run(sent.text())
  ledger.send(sent)
  expect_to_match(ledger)
}

fn expect_to_undo(edit ledger: Ledger, number: Int) {
  if ledger.undo_count == 0 {
    expect undo("t", Serial { number }) fails :not_remembered(_)
    return
  }

  before = ledger.carriers()
  ledger.undo(number)
  after = ledger.carriers()
  expect undo("t", Serial { number }) == Tally {
    added: after.count((prefix, _) => not before.has(prefix)),
    moved: after.count((prefix, name) => before.has(prefix) and before[prefix] != name),
    removed: before.count((prefix, _) => not after.has(prefix)),
  }

  expect_to_match(ledger)
}

fn expect_to_move(edit ledger: Ledger, from: Str, to: Str) {
  expect move("t", from, to) == Tally { moved: ledger.carriers().count((_, name) => name == from) }
  ledger.send(Sent { serial: none, changes: [], move: (from, to) })
  expect_to_match(ledger)
}

fn expect_to_match(ledger: Ledger) {
  expect checked_carriers() == ledger.carriers()
  expect History.read(Records.open("t", :reading)).undo_count() == ledger.undo_count
  if ledger.latest() is some(sent) and sent.serial is some(number) {
    expect apply("t", batch.parse(sent.text())) == :already_applied(Serial { number })
  }
}

type Action = numbered | correction | take_back | move

test "after each undo, the table is as if that batch had never been sent" (
  steps: [(Action, u8); 16],
  is_long: Bool,
) {
  var ledger = Ledger {}
  records.create("t", sim.one_of([0, 1, 2, 5, 64]))

  // Some runs begin with as many batches as a table remembers.
  lead_in = List.filled(sim.one_of([0, 2, 11]), (Action.numbered, u8(5)))
  for (action, size) in lead_in + copy steps[..] {
    add_percent = sim.one_of([100, 60, 10])
    changes = List.filled_by(size % 50, _ => any_change(if is_long { 18 } else { 9 }, add_percent))
    serial = ledger.latest()?.serial
    match action {
      :numbered => send(edit ledger, Sent { serial: (serial else 6) + 1, changes })
      :correction => send(edit ledger, Sent { serial: none, changes })
      :take_back => if serial is some(number) { expect_to_undo(edit ledger, number) }
      :move => {
        // Only a move ever gives D a prefix.
        names = ["A", "B", "C", "D"]
        expect_to_move(edit ledger, names[size % 4], names[(size % 4 + 1 + size % 3) % 4])
      }
    }
  }

  while ledger.undo_count > 0 and ledger.latest()?.serial is some(number) {
    expect_to_undo(edit ledger, number)
  }
}

test "batches of several jobs and chunks are undone, around a correction" {
  run_as_written()
  var ledger = Ledger {}
  records.create("t", 1)
  for round in 0..4 {
    send(edit ledger, Sent { serial: round, changes: several_jobs(round) })
  }

  changes = several_jobs(4).filter(((prefix, _)) => prefix.contains("3") and prefix.contains("7"))
  send(edit ledger, Sent { serial: none, changes })
  for number in reverse 0..4 { expect_to_undo(edit ledger, number) }
}

test "across several jobs and chunks, carriers are moved, and the batches before are undone" {
  run_as_written()
  var ledger = Ledger {}
  records.create("t", 1)

  // A page needs wider numbers for the last of these names, and so may need another size of room.
  _ = run(List.filled_by(4, n => "add 1 C{n}\n").join(""))
  _ = run(List.filled_by(17_000, n => "add 1 Spare{n}\n").join("") + "remove 1\n")
  for round in 0..4 {
    send(edit ledger, Sent { serial: round, changes: several_jobs(round) })
  }

  expect_to_move(edit ledger, "C3", "Wide")
  expect_to_move(edit ledger, "C1", "Wide")
  expect_to_move(edit ledger, "Wide", "C0")
  for number in reverse 0..4 { expect_to_undo(edit ledger, number) }
}

test "a move that finds nothing writes nothing, not even a name" {
  records.create("t", 2)
  if each(true, false) { _ = run("add 1415 A\nadd 2 Gone\nremove 2\n") }
  before = io.read("t/pages")
  expect move("t", each("Gone", "Unknown"), each("A", "New")) == Tally {}
  expect io.read("t/pages") == before
}

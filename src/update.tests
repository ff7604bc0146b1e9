import io
import sim
import system { FakeDisk }
import ./inspect
import ./lookup { Finder }
import ./model { Model }
import ./snapshot { Snapshot }

with Fs, Disk, FileInfo, FileControl = FakeDisk.new()

fn run(text: Str) -> Tally {
  :applied(tally) = apply("t", batch.parse(text)) else panic("no batch is sent twice")
  tally
}

test "changes to one prefix take effect in the batch's order" {
  records.create("t", 2)
  expect run("add 1415 A\nadd 1 A\nadd 1415 B\nremove 1415\nremove 1415\nadd 1 A\n")
    == Tally { added: 2, moved: 1, removed: 1, unchanged: 2 }
}

test "a batch that changes nothing writes nothing" {
  records.create("t", 2)
  _ = run("add 1415 A\n")
  before = io.read("t/pages")
  expect run("add 1415 A\nremove 9999999\n") == Tally { unchanged: 2 }
  expect io.read("t/pages") == before
}

test "removing everything leaves no page, and filling it again reuses the room" {
  records.create("t", 2)
  prefixes = ["1", "14", "1415", "1416", "1417", "14155550100"]
  fill = prefixes.map(prefix => "add {prefix} A\n").join("")
  _ = run(fill)
  size = io.read("t/pages").size

  _ = run(prefixes.map(prefix => "remove {prefix}\n").join(""))
  expect Records.open("t", :reading).catalog().root is none

  expect run(fill) == Tally { added: 6 }
  expect io.read("t/pages").size == size
}

// Makes the changes in the table and the model. One with no carrier is a removal.
fn expect_same_effect(edit plain: Model, changes: [(Text, Text?)]) {
  var text = "", tally = Tally {}
  for (prefix, carrier) in changes {
    text.add(carrier.map(name => "add {prefix} {name}\n") else "remove {prefix}\n")
    before = plain.carriers.swap_remove(prefix)
    if carrier is some(name) { plain.carriers[prefix] = name }
    match (before, carrier) {
      _ if before == carrier => tally.unchanged += 1
      (none, _) => tally.added += 1
      (_, none) => tally.removed += 1
      else => tally.moved += 1
    }
  }

  expect run(text) == tally
  expect inspect.check("t") succeeds

  file = Records.open("t", :reading)
  names = Carriers.read(file)
  var stored = Map<Text, Text>()
  tree.walk(file, (_, _) => {}, (prefix, id) => stored[prefix] = names.name_of(id))
  expect stored == plain.carriers
}

// These nest often, and their stems include the first and the last that a page can have.
fn any_change(max_length: Int, add_percent: Int) -> (Text, Text?) {
  prefix = List.filled_by(6, _ => sim.one_of(["000", "999", "999", "909"])).join("")
  carrier: Text? = if Sim.below(100) < add_percent { sim.one_of(["A", "B", "C"]) } else { none }
  (prefix[..1 + Sim.below(max_length)], carrier)
}

test "batch after batch, the tree and the tally agree with a flat map" (
  sizes: [u8; 5],
  is_long: Bool,
) {
  var plain = Model { threshold: sim.one_of([0, 1, 2, 5, 64]) }, finder = Finder()
  records.create("t", plain.threshold)
  for size in sizes {
    add_percent = sim.one_of([100, 60, 10])
    changes = List.filled_by(size, _ => any_change(if is_long { 18 } else { 12 }, add_percent))
    expect_same_effect(edit plain, changes)

    numbers = changes.flat_map(((prefix, _)) => [prefix, "{prefix}9999999999"])
    lines = numbers.join("\n")
    loaded = Snapshot.load(Records.open("t", :reading)) else panic("the table should load")
    expect loaded.rows(lines).text.utf8_lossy() == plain.lookup(numbers)
    expect finder.rows(Records.open("t", :reading), lines) == loaded.rows(lines)
  }
}

test "across several jobs, pages are rewritten, moved, freed and left alone side by side" {
  run_as_written()
  page_count = 3 * job_cost / visit_cost
  var plain = Model { threshold: 1 }
  records.create("t", plain.threshold)
  for round in 0..4 {
    var changes = List<(Text, Text?)>()
    for page in 0..page_count {
      if page % 7 == round { continue }

      // A page is missing, a leaf, or a record of one of two sizes.
      kept = (page >> (2 * round)) % 4
      for at, ending in ["1", "2", "34"] {
        carrier: Text? = if at < kept { "C{round}" } else { none }
        changes.push(("{(page * 7).zero_pad(6)}{ending}", carrier))
      }
    }

    expect_same_effect(edit plain, changes)
  }
}

import sim
import system { FakeDisk }
import ./fixtures { OldTable, change }
import ./lookup { Finder }
import ./model { Model }
import ./records { Catalog }

with Fs, Disk, FileInfo, FileControl = FakeDisk.new()

fn loaded_rows(lines: [u8]) -> Rows {
  loaded = Snapshot.load(Records.open("t", :reading)) else panic("the table should load")
  loaded.rows(lines)
}

// Returns the file's pages, with the snapshot's pointers in place of their own.
fn pages_in(loaded: Snapshot) -> Pages {
  file = Records.open("t", :reading)
  var pages = Map<u64, OpenPage>(), unread = List<(Pointer, u64)>()
  if file.catalog().root is some(root) { unread.push((root, loaded.root)) }
  while unread.pop() is some((in_file, in_memory)) {
    var page = tree.read_page(file, in_file).0
    for link, edit pointer in page.links.pointers {
      below = Pointer.of(pointer) else continue
      pointer = PackedPage(loaded.bytes, u32.wrap(in_memory)).pointer(loaded.bytes, link)
      unread.push((below, pointer))
    }

    pages[in_memory] = page
  }

  pages
}

// With few digits, prefixes often nest. With all ten after the sixth, a third page gets many
// leaves.
fn any_digits(max_length: Int, is_crowded: Bool) -> Text {
  length = 1 + max(Sim.below(max_length), Sim.below(max_length))
  List
    .filled_by(length, at => if not is_crowded {
      sim.one_of(["0", "9", "9", "9"])
    } else if at < 6 {
      "9"
    } else {
      "{Sim.below(if at < 8 { 3 } else { 10 })}"
    })
    .join("")
}

test "a snapshot and the cache both agree with a flat map" (count: u8, is_crowded: Bool) {
  max_length = sim.one_of([4, 8, 11, 11, 12, 20])
  has_nine_digits = sim.one_of([false, false, true])
  var plain = Model { threshold: sim.one_of([0, 1, 3, 64]) }, text = ""
  for _ in 0..count {
    prefix = any_digits(max_length, is_crowded)
    if prefix.size == 9 and not has_nine_digits { continue }

    carrier = "C".repeat(sim.one_of([1, 29, 30, 50])) + "{Sim.below(3)}"
    text.add("add {prefix} {carrier}\n")
    plain.carriers[prefix] = carrier
  }

  records.create("t", plain.threshold)
  change(text)
  numbers = plain.carriers.keys().flat_map(prefix => [prefix, "{prefix}9"])
    + List.filled_by(group_size, _ => any_digits(20, is_crowded))
  lines = numbers
    .map(number => sim.one_of(["", "", "+", " +"]) + number + sim.one_of(["", "", "\r", "\t "]))
    .join("\n")

  var finder = Finder()
  rows = loaded_rows(lines)
  expect rows.text.utf8_lossy() == plain.lookup(numbers)
  expect rows == finder.rows(Records.open("t", :reading), lines)
}

test "a snapshot holds the file's tree, as the claims on its lookups suppose" {
  run_as_written()
  records.create("t", each(0, 3, 64))

  // With these leaves, the third page is given the common shape.
  ending = each("7", "77", "777", "7777")
  leaves = List.filled_by(12, n => "add 141555{(n * 83).zero_pad(3)}{ending} C{n}\n").join("")
  change("add 1 A\nadd 1415 B\nadd 1415551 A\nadd 4420 B\n{leaves}")

  loaded = Snapshot.load(Records.open("t", :reading)) else panic("the table should load")
  pages = pages_in(loaded)
  claim holds_tree(loaded.bytes, loaded.root, pages)
}

test "a shortcut finds the longest match at every level, in leaves of every size" {
  var plain = Model { threshold: 64 }, prefixes: List<Text> = ["14", "1415", "1415551", "14155512"]
  last_digits = each(2, 3)
  for slot, count in [1, 2, 15, 16, 17, 32, 33, 63] {
    start = "141555{(slot * 62).zero_pad(3)}"
    prefixes.push("{start}1")
    for n in 0..count { prefixes.push(start + (n * 3 / 2).zero_pad(last_digits)) }
  }

  for at, prefix in prefixes { plain.carriers[prefix] = "C{at}" }
  records.create("t", plain.threshold)
  change(plain.list())
  loaded = Snapshot.load(Records.open("t", :reading)) else panic("the table should load")
  expect loaded.shortcuts.count(shortcut => shortcut.page_reads == 3) == 1

  numbers =
    prefixes.flat_map(prefix => [prefix, "{prefix}00000000", "{prefix[..prefix.size - 1]}8"])
  expect loaded.rows(numbers.join("\n")).text.utf8_lossy() == plain.lookup(numbers)
}

test "a snapshot packs pages of the first format, and sees a journal" {
  OldTable.first_format.save()
  expect loaded_rows("14155550100\n14155550199\n44212345\n449\n").text.utf8_lossy()
    == "14155550100\tPorted\t14155550100\t4\n14155550199\tArea\t1415\t4\n"
      + "44212345\tCardiff\t4421234\t3\n449\tBritain\t44\t1\n"
}

test "a page that links to itself isn't loaded forever" {
  records.create("t", 1)
  var file = Records.open("t", :writing), page = OpenPage {}, payload = List<u8>()
  page.links.push(415, :record(128))
  packed_page.pack(page, 1, edit payload)
  expect records.offset_in(file.put(none, payload)) == records.offset_in(128)
  file.commit(Catalog { threshold: 1, root: 128 })
  expect Snapshot.load(Records.open("t", :reading)) is none
}

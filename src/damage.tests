// Loses a batch's writes, as a faulty disk would, and reads the table in every way.
import io
import system { FakeDisk }
import ./fixtures { change }
import ./history { CannotUndo, History }
import ./inspect
import ./journal { Writes }
import ./journaled_file { Unfinished }
import ./lookup { Finder }
import ./records { Records }
import ./serial { Serial }
import ./snapshot { Snapshot }
import ./tree
import ./update

with Fs, Disk, FileInfo, FileControl = FakeDisk.new()

// These change each level in place, name a carrier in place, empty the table and reuse its room.
const batches: List<Text> = [
  "add 1 A\nadd 1415 B\nadd 14155550100 A\nadd 4420123 B\n",
  "add 14155550100 B\n",
  "add 1415 A\nadd 4420123 A\n",
  "add 1 C\n",
  "remove 1\nremove 1415\nremove 14155550100\nremove 4420123\n",
  "add 1415 B\n",
  "add 14155550100 C\n",
]

const dialed = "1\n1415\n14155550100\n4420123\n"

fn cached_rows(lines: Str) -> List<u8> {
  var finder = Finder()
  finder.rows(Records.open("t", :reading), lines).text
}

// Returns the file as it was before this batch, and after it.
fn files_around(last: Size) -> (List<u8>, List<u8>) {
  records.create("t", 64)
  for earlier in batches[..last] { change(earlier) }
  before = io.read("t/pages")
  change(batches[last])
  (before, io.read("t/pages"))
}

// Returns where the header and each record that's in use begin and end.
fn spans_in_use() -> List<(Size, Size)> {
  file = Records.open("t", :reading)
  names = file.catalog().carriers else panic("the table has carriers")
  var extents: List<records.Extent> = [file.read(names).extent]
  tree.walk(file, (_, page) => extents.push(page.extent), (_, _) => {})

  var spans: List<(Size, Size)> = [(0, 4096)]
  for extent in extents {
    start = 32 * Int(extent.address)
    spans.push((start, start + extent.capacity))
  }

  spans
}

// A record begins at the start of the file, or at a multiple of 32 after the header.
fn edges_of(file: [u8]) -> List<Int> {
  [0] + List.filled_by((file.size - 4096) / 32 + 1, unit => 4096 + 32 * unit)
}

fn is_free_record(file: [u8], at: Int) -> Bool {
  file.le32(at + 4) == 13 and file.get(at + 8) == 'F'
}

test "whichever stretch of a batch's writes is lost, that's reported or changes no answer" {
  run_as_written()
  (before, after) = files_around(each(1..batches.size))
  unwritten = before + List.filled(after.size - before.size, u8(0))
  new_rows = cached_rows(dialed)
  io.save("t/pages", before)
  old_rows = cached_rows(dialed)
  old_spans = spans_in_use()

  edges = edges_of(after)
  for index, start in edges {
    for end in edges[index + 1..] {
      var stale = copy after
      stale[start..end].copy_from(unwritten[start..end])

      is_old_table = stale.size == before.size
        and old_spans.all(((from, to)) => stale[from..to] == before[from..to])
      has_old_free_lists = edges.all(
        at => not is_free_record(before, at)
          or start <= at < end
          or after[at..at + 32] == before[at..at + 32]
      )

      // Nothing in a file can show that all of a batch is missing, but for bytes that no record
      // has.
      if stale == after or (is_old_table and has_old_free_lists) { continue }

      io.save("t/pages", stale)
      expect inspect.check("t") fails Damaged { .. }

      // If all that's left of the batch is in room that was free, a lookup reads no trace of it.
      // That's no excuse when just the header was lost.
      right = if is_old_table and end > 4096 { old_rows } else { new_rows }
      expect (cached_rows(dialed) catch Damaged(_) { right }) == right
      if (Snapshot.load(Records.open("t", :reading)) catch Damaged(_) { none }) is some(loaded) {
        expect loaded.rows(dialed).text == right
      }
    }
  }
}

// Returns none if it finds damage.
fn rows_from(edit finder: Finder) -> List<u8>? {
  finder.rows(Records.open("t", :reading), dialed).text catch Damaged(_) { return none }
}

test "whichever stretch is lost, a lookup that was running answers as a new one does" {
  run_as_written()
  (before, after) = files_around(each(1..batches.size))
  unwritten = before + List.filled(after.size - before.size, u8(0))
  edges = edges_of(after)
  for index, start in edges {
    for end in edges[index + 1..] {
      var running = Finder(), fresh = Finder()
      io.save("t/pages", before)
      expect rows_from(edit running) is not none

      io.save("t/pages", concat([after[..start], unwritten[start..end], after[end..]]))
      expect rows_from(edit running) == rows_from(edit fresh)
    }
  }
}

test "a batch doesn't give a lost name's id to another carrier" {
  (before, after) = files_around(3)
  names = Records.open("t", :reading).catalog().carriers else panic("the table has carriers")
  at = records.offset_in(names)
  io.save("t/pages", concat([after[..at], before[at..at + 32], after[at + 32..]]))
  expect change("add 2 D\n") fails Damaged { .. }
}

// Makes every batch. Returns the file before each and after the last, and each one's journal.
fn history() -> (List<List<u8>>, List<List<u8>>) {
  records.create("t", 64)
  var files: List<List<u8>> = [io.read("t/pages")], journals = List<List<u8>>()
  for text in batches {
    Disk.syncs_before_failure = 2
    expect change(text) fails Unfinished { .. }
    Disk.syncs_before_failure = none
    journals.push(io.read("t/journal"))
    change("")
    files.push(io.read("t/pages"))
  }

  (files, journals)
}

test "a journal is used with the file from just before or after its batch, and with no other" {
  run_as_written()
  (files, journals) = history()
  for number, journal in journals {
    io.save("t/pages", files[number + 1])
    rows = cached_rows(dialed)
    for done, file in files {
      io.save("t/pages", file)
      io.save("t/journal", journal)
      if number <= done <= number + 1 {
        expect cached_rows(dialed) == rows
        change("")
        expect io.read("t/pages") == files[number + 1]
      } else {
        expect cached_rows(dialed) fails Damaged { .. }
        expect change("") fails Damaged { .. }
        expect io.read("t/pages") == file and io.read("t/journal") == journal
        io.remove("t/journal")
      }
    }
  }
}

test "a journal of an earlier version is used, even after a batch of this one" {
  (before, after) = files_around(1)
  var writes = Writes(before.size)
  writes.write(0, copy after[..2048])
  writes.write(4096, copy after[4096..])
  rows = cached_rows(dialed)
  io.save("t/pages", before)
  io.save_with("t/journal", add => writes.encode(add))
  expect cached_rows(dialed) == rows
}

test "a journal mends a header that a power cut tore or garbled" {
  run_as_written()
  (files, journals) = history()
  for number, journal in journals {
    (before, after) = (files[number], files[number + 1])
    for at in 0..100 {
      for start in [after[..at], List.filled(at, u8(0xa5))[..]] {
        io.save("t/pages", concat([start, before[at..]]))
        io.save("t/journal", journal)
        change("")

        // The header's padding is left out, since no batch writes it.
        mended = io.read("t/pages")
        expect mended[..8] == after[..8] and mended[4096..] == after[4096..]
        expect inspect.check("t") succeeds
      }
    }
  }
}

// After these, the last two batches can be undone.
const days: List<Text> = [
  "serial 1\nadd 1 A\nadd 1415 B\nadd 14155550100 A\n",
  "serial 2\nadd 1 B\nadd 4420123 B\n",
  "serial 3\nremove 1415\nadd 14155550100 B\n",
]

fn file_after_days() -> List<u8> {
  records.create("t", 64)
  for day in days { change(day) }
  io.read("t/pages")
}

// Undoes all that it can in this file, and returns each serial's rows. It stops early at damage,
// and an undo that finds some has to leave the file alone.
fn rows_back_from(file: [u8]) -> List<(Serial, List<u8>)> {
  io.save("t/pages", file)
  var seen = List<(Serial, List<u8>)>()
  loop {
    latest = History.read(Records.open("t", :reading)).latest catch Damaged(_) { return seen }
    serial = latest?.serial else panic("the table has a serial")
    rows = cached_rows(dialed) catch Damaged(_) { return seen }
    seen.push((serial, rows))

    before = io.read("t/pages")
    _ = update.undo("t", serial) catch Damaged(_) | CannotUndo(_) {
      expect io.read("t/pages") == before and not io.exists("t/journal")
      return seen
    }
  }
}

fn passes_check(file: [u8]) -> Bool {
  io.save("t/pages", file)
  inspect.check("t") catch Damaged(_) { return false }
  true
}

test "a damaged byte never makes an undo go wrong, and `check` reports any that stops one" {
  run_as_written()
  good = file_after_days()
  right = rows_back_from(good)
  expect right.size == 3
  for at in 0..good.size {
    if 256 <= at < 4096 { continue }  // That's the header's padding.

    var damaged = copy good
    damaged[at] ^= u8(1 << (at % 8))
    seen = rows_back_from(damaged)
    expect seen == right[..seen.size] and (seen == right or not passes_check(damaged))
  }
}

test "whichever stretch of its writes is lost, what can be undone is old, new or reported" {
  run_as_written()
  before = file_after_days()
  match each("serial 4\n", "serial 4\nadd 1 A\n", "add 1 B\n", "remove 1415\n", "undo", "move") {
    "undo" => _ = update.undo("t", Serial { number: 3 })
    "move" => _ = update.move("t", "B", "C")
    text => change(text)
  }

  after = io.read("t/pages")
  unwritten = before + List.filled(after.size - before.size, u8(0))
  (old_rows, new_rows) = (rows_back_from(before), rows_back_from(after))
  expect old_rows != new_rows

  edges = edges_of(after)
  for index, start in edges {
    for end in edges[index + 1..] {
      stale = concat([after[..start], unwritten[start..end], after[end..]])
      right = if start == 0 { old_rows } else { new_rows }
      seen = rows_back_from(stale)
      expect seen == right[..seen.size] and (seen == right or not passes_check(stale))
    }
  }
}

// Returns the file after a move, or none if that finds damage, and so leaves the file alone.
fn moved_from(file: [u8]) -> List<u8>? {
  io.save("t/pages", file)
  _ = update.move("t", "B", "C") catch Damaged(_) {
    expect io.read("t/pages") == file and not io.exists("t/journal")
    return none
  }

  io.read("t/pages")
}

test "a damaged byte stops a move, or else changes no answer after it" {
  run_as_written()
  good = file_after_days()
  right = rows_back_from(moved_from(good) else panic("the table is sound"))
  expect right.size == 3
  for at in 0..good.size {
    if 256 <= at < 4096 { continue }  // That's the header's padding.

    var damaged = copy good
    damaged[at] ^= u8(1 << (at % 8))
    if moved_from(damaged) is some(moved) {
      seen = rows_back_from(moved)
      expect seen == right[..seen.size] and (seen == right or not passes_check(damaged))
    } else {
      expect not passes_check(damaged)
    }
  }
}

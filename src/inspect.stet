// The commands that describe a table: status, list, pages and check.
import ./carriers { Carriers }
import ./history { History }
import ./records { Extent, Records }
import ./tree

pub fn status(folder: Path) {
  // The table is unlocked before anything is printed, so no batch waits on this command's output.
  history = read_history(folder)
  latest = history.latest else return Console.print("no serial")
  Console.print("serial {latest.serial}, {history.undo_count()} can be undone")
}

fn read_history(folder: Path) -> History { History.read(Records.open(folder, :reading)) }

pub fn list_prefixes(folder: Path, with_serial: Bool, with_end: Bool) {
  file = Records.open(folder, :walking)
  names = Carriers.read(file)
  if with_serial and History.read(file).latest is some(latest) {
    Console.print("serial {latest.serial}")
  }

  tree.walk(file, (_, _) => {}, (prefix, id) => Console.print("add {prefix} {names.name_of(id)}"))
  if with_end { Console.print("end") }
}

pub fn list_pages(folder: Path) {
  file = Records.open(folder, :walking)
  tree.walk(
    file,
    (digits, page) => {
      form = if page.is_direct { "direct" } else { "list" }
      Console.print("{digits}*\t{form}\t{page.entry_count}")
    },
    (_, _) => {},
  )
}

// Reading a page already verifies its checksum and its slots. This adds what spans pages.
pub fn check(folder: Path) {
  file = Records.open(folder, :walking)
  names = Carriers.read(file)
  var used = List<Extent>(), prefixes = 0, lists = 0, directs = 0
  if file.catalog().carriers is some(pointer) { used.push(file.read(pointer).extent) }
  used.extend(History.read(file).check(file, names))

  tree.walk(
    file,
    (_, page) => {
      extent = page.extent
      if page.entry_count == 0 { fail records.damaged(extent.address, "is an empty page") }
      if page.is_direct != (page.entry_count > file.catalog().threshold) {
        fail records.damaged(extent.address, "has the wrong form")
      }

      if not page.is_leaf { used.push(extent) }
      if page.is_direct { directs += 1 } else { lists += 1 }
    },
    (_, id) => {
      _ = names.name_of(id)
      prefixes += 1
    },
  )

  free_bytes = file.check_space(used)
  pages = "{lists.with_noun("short list", "short lists")} and "
    + directs.with_noun("direct table", "direct tables")
  space = "{file.file_size()} bytes ({free_bytes} free)"
  Console.print("ok: {prefixes.with_noun("prefix", "prefixes")} in {pages}, {space}")
}

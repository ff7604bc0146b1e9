import io
import system { FakeDisk }

with Fs, Disk, FileInfo, FileControl = FakeDisk.new()

fn run(text: Str) -> Tally { apply("t", batch.parse(text)) }

test "changes to one prefix take effect in the batch's order" {
  records.create("t", 2)
  expect run("add 1415 A\nadd 1 A\nadd 1415 B\nremove 1415\nremove 1415\nadd 1 A\n")
    == Tally { added: 2, moved: 1, removed: 1, unchanged: 2 }
}

test "a batch that changes nothing writes nothing" {
  records.create("t", 2)
  _ = run("add 1415 A\n")
  before = io.read("t/pages")
  expect run("add 1415 A\nremove 9999999\n") == Tally { unchanged: 2 }
  expect io.read("t/pages") == before
}

test "removing everything leaves no page, and filling it again reuses the room" {
  records.create("t", 2)
  prefixes = ["1", "14", "1415", "1416", "1417", "14155550100"]
  fill = prefixes.map(prefix => "add {prefix} A\n").join("")
  _ = run(fill)
  size = io.read("t/pages").size

  _ = run(prefixes.map(prefix => "remove {prefix}\n").join(""))
  expect Records.open("t", :reading).catalog().root is none

  expect run(fill) == Tally { added: 6 }
  expect io.read("t/pages").size == size
}

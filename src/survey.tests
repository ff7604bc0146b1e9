import io
import sim
import system { FakeDisk }
import ./batch
import ./update

with Fs, Disk, FileInfo, FileControl = FakeDisk.new()

fn expect_to_match_a_walk() {
  file = Records.open("t", :reading)
  var total = 0, survey = Survey(file)
  tree.walk(file, (_, page) => if not page.is_leaf { total += page.extent.capacity }, (_, _) => {})
  for max_bytes in [0, total / 2, total - 1, total, total - 1, 2 * total] {
    expect survey.is_within(file, max_bytes) == (total <= max_bytes)
  }
}

test "it counts each page's room, and no other" (sizes: [u8; 4]) {
  records.create("t", sim.one_of([0, 2, 64]))
  for serial, size in sizes {
    lines = List.filled_by(size, _ => {
      digits = List.filled_by(4, _ => sim.one_of(["000", "999", "909"])).join("")
      prefix = digits[..1 + Sim.below(digits.size)]
      sim.one_of(["add {prefix} A\n", "remove {prefix}\n"])
    })

    _ = update.apply("t", batch.parse("serial {serial}\n" + lines.join("")))
    expect_to_match_a_walk()
  }
}

const first_pages: [u8] = embed "../test/first_format/pages"
const first_journal: [u8] = embed "../test/first_format/journal"
const second_pages: [u8] = embed "../test/second_format/pages"

test "it counts the pages of earlier formats, and sees a journal" {
  is_first = each(true, false)
  io.make_folders("t")
  io.save("t/pages", if is_first { first_pages } else { second_pages })
  if is_first { io.save("t/journal", first_journal) }
  expect_to_match_a_walk()
}

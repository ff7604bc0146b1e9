import sim
import system { FakeDisk }
import ./fixtures { OldTable, change }

with Fs, Disk, FileInfo, FileControl = FakeDisk.new()

fn expect_to_match_a_walk() {
  file = Records.open("t", :reading)
  var total = 0, survey = Survey(file)
  tree.walk(file, (_, page) => if not page.is_leaf { total += page.extent.capacity }, (_, _) => {})
  for max_bytes in [0, total / 2, total - 1, total, total - 1, 2 * total] {
    expect survey.is_within(file, max_bytes) == (total <= max_bytes)
  }
}

test "it counts each page's room, and no other" (sizes: [u8; 4]) {
  records.create("t", sim.one_of([0, 2, 64]))
  for serial, size in sizes {
    lines = List.filled_by(size, _ => {
      digits = List.filled_by(4, _ => sim.one_of(["000", "999", "909"])).join("")
      prefix = digits[..1 + Sim.below(digits.size)]
      sim.one_of(["add {prefix} A\n", "remove {prefix}\n"])
    })

    change("serial {serial}\n" + lines.join(""))
    expect_to_match_a_walk()
  }
}

test "it counts the pages of earlier formats, and sees a journal" {
  each(OldTable.all).save()
  expect_to_match_a_walk()
}

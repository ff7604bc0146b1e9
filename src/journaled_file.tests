import system { FakeDisk }
import tasks

with Fs, Disk, FileInfo, FileControl = FakeDisk.new()

fn run_batch() {
  var file = JournaledFile.open("t", :writing)
  file.write(0, "AA".bytes)
  file.write(4, "CC".bytes)
  file.append("dd")
  file.write(6, "DD".bytes)
  file.commit()
}

fn contents(access: Access) -> Text {
  var file = JournaledFile.open("t", access)
  if access is :writing { file.recover() }
  var text = ""
  for at in 0..file.size() by 2 { text.add(file.read(at, 2).utf8_lossy()) }
  text
}

fn leave_journal() {
  var journal = Writes(6)
  journal.write(2, "BB".bytes)
  io.save_with("t/journal", add => journal.encode(add))
}

test "a batch is applied in place, and its journal is removed" {
  create("t", "aabbcc")
  run_batch()
  expect io.read("t/pages") == "AAbbCCDD".bytes
  expect io.list_names("t") == ["pages"]
}

test "after a power cut, readers and writers agree on all of a batch or none" {
  create("t", "aabbcc")
  Disk.power_loss_after = each(0..16)
  var is_done = true
  run_batch() catch _ { is_done = false }
  Disk.restart(each(0..10))

  seen = contents(:reading)
  expect seen == "AAbbCCDD" or (seen == "aabbcc" and not is_done)
  expect contents(:writing) == seen
  expect io.read("t/pages") == seen.bytes
}

test "a reader sees a journaled batch without changing a file" {
  create("t", "aabbcc")
  leave_journal()
  expect contents(:reading) == "aaBBcc"
  expect io.read("t/pages") == "aabbcc".bytes
}

test "a damaged journal is neither applied nor dropped" {
  create("t", "aabbcc")
  leave_journal()
  var encoded = io.read("t/journal")
  at = each(0..encoded.size)
  if each(true, false) { encoded[at] ^= 1 } else { encoded.truncate(at) }
  io.save("t/journal", encoded)

  expect contents(each(Access.all)) fails Damaged { what: "its journal is unreadable" }
  expect io.read("t/pages") == "aabbcc".bytes and io.exists("t/journal")
}

test "a new file replaces no table, and inherits no journal" {
  create("t", "aabbcc")
  expect create("t", "x") fails io.Error { reason: :exists, .. }
  leave_journal()
  io.remove("t/pages")
  expect create("t", "x") fails io.Error { reason: :exists, .. }
}

test "a journal isn't applied to a file that has been cut short" {
  create("t", "aabb")
  leave_journal()
  expect contents(:writing) fails Damaged { what: "it's shorter than its journal says" }
  expect io.read("t/pages") == "aabb".bytes
}

test "a batch whose file is swapped while it's worked out writes nothing" {
  create("t", "aabbcc")
  var file = JournaledFile.open("t", :writing)
  file.write(0, "AA".bytes)
  io.save("t/pages", "copy")
  expect file.commit() fails Swapped {}
  expect io.read("t/pages") == "copy".bytes and io.list_names("t") == ["pages"]
}

// A waiter notices its turn within `slack`, which is well below a tick.
const tick = 400ms
const slack = 100ms

type Ticks = Int where 0 <= it <= 5

data Plan { access: Access, start: Ticks, length: Ticks }
data Visit { access: Access, arrived: Duration, entered: Duration, left: Duration }

fn visit(access: Access, start: Duration, length: Duration) -> Visit {
  began = Clock.monotonic()
  _ = tasks.sleep(start)
  arrived = Clock.monotonic() - began
  _file = JournaledFile.open("t", access)
  entered = Clock.monotonic() - began
  _ = tasks.sleep(length)
  Visit { access, arrived, entered, left: Clock.monotonic() - began }
}

// When this visit has arrived, and all those that it may wait for have left.
fn Visit.clear_of(self, visits: [Visit], may_wait_for: fn(Visit) -> Bool) -> Duration {
  var time = @arrived
  for other in visits {
    if may_wait_for(other) { time = max(time, other.left) }
  }

  time
}

// When a writer has only lookups left to wait for.
fn Visit.due(self, visits: [Visit]) -> Duration {
  @clear_of(visits, other => other.access is not :reading and other.arrived < @arrived)
}

test "a writer is alone, and nobody waits for a latecomer, nor a lookup for a walk" (
  plans: [Plan; 7],
) {
  create("t", "aabbcc")
  visits = tasks.map_index(plans.size, i => {
    visit(plans[i].access, tick * plans[i].start + 10ms * i, tick * plans[i].length)
  })

  for one in visits {
    turn = one.clear_of(visits, other => match (one.access, other.access) {
      (:writing, :reading) => other.arrived <= one.due(visits) + slack
      (:reading, :writing) => other.due(visits) <= one.arrived
      (:writing, _) | (_, :writing) => other.arrived < one.arrived
      else => false
    })

    expect one.entered <= turn + slack
    if one.access is :writing {
      expect visits.all(
        other => other == one or other.left <= one.entered or one.left <= other.entered
      )
    }
  }
}

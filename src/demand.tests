import system { FakeDisk }
import ./fixtures { change }

with Fs, Disk, FileInfo, FileControl = FakeDisk.new()

fn Demand.plan_for(edit self, size: Size) -> Plan { @add_input(Records.open("t", :reading), size) }

test "a small table is loaded after 32 KiB of input, and only once until a batch changes it" {
  records.create("t", 64)
  var demand = Demand()
  for carrier in ["A", "B"] {
    change("add 1 {carrier}\n")
    expect demand.plan_for(32_767) == :read_pages
    expect demand.plan_for(1) == :load_table
    expect demand.plan_for(1 << 20) == :read_pages
  }
}

test "a larger table is loaded once there's a byte of input for each 512 of its own" {
  // Each of these has a direct table of 2,560 bytes to itself, so the file has just over 20 MB.
  records.create("t", 0)
  change(List.filled_by(8000, n => "add {200_000 + n}999 A\n").join(""))

  var demand = Demand()
  expect demand.plan_for(40_000) == :read_pages
  expect demand.plan_for(1000) == :load_table
}

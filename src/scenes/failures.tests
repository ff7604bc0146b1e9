// A kill, a power cut or a disk error in the middle of a change.
import server/scenarios { check_all_or_nothing, main_host, run_command }
import ../main {
  blocks, crowding, editing, ends_before_kill, moved, numbered_state, output, state, table_files,
  thinning, with_serial, with_spread_carrier, with_table,
}

test "whatever fails, a table is created whole or not at all" with scenarios {
  with_table(() => check_all_or_nothing("create u", reads: ["check u"]))
}

test "whatever fails, a batch survives whole or vanishes" with scenarios {
  set_time_limit(120s)
  batches = [crowding, editing, thinning]
  last = each(0..3)
  with_table(() => {
    for earlier in batches[..last] { _ = output("apply t", earlier) }
    check_all_or_nothing("apply t", input: batches[last], reads: state)
  })
}

// What a table's serial is before each command. Batch 11 makes it forget one.
table Numbered | last: Int | arguments: Str | input: Str {
  first        | -1        | "apply t"      | "serial 5\nadd 3 New\n"
  eleventh     | 10        | "apply t"      | "serial 11\nremove 1\nadd 3 New\n"
  correction   | 2         | "apply t"      | "add 1 C2\nremove 1415\n"
  undo         | 2         | "undo t 2"     | ""
}

test "whatever fails, the prefixes, the serial and what can be undone change together"
    with scenarios {
  set_time_limit(120s)
  command = each(Numbered.all)
  with_serial(command.last, () => {
    check_all_or_nothing(command.arguments, input: command.input, reads: numbered_state)
  })
}

test "whatever fails, all of a carrier's prefixes move or none do" with scenarios {
  set_time_limit(120s)
  to = each("New", "Ported")
  with_spread_carrier(() => {
    check_all_or_nothing("move t Area {to}", reads: state + ["status t"])
  })
}

test "wherever a correction is killed, an undo keeps all of it or none" with scenarios {
  operation = each(1..=60)
  with_serial(1, () => {
    has_ended = ends_before_kill(operation, "add 1 C1\nadd 3 New\n")
    expect has_ended or operation < 60  // So no moment was left out.
    _ = output("undo t 1")
    listed = output("list t")
    expect listed.contains("add 1 C1") == listed.contains("add 3 New") and listed.contains("2 C0")
  })
}

test "wherever a move is killed, it can be run again, and an undo sees all of it or none"
    with scenarios {
  operation = each(1..=60)
  is_run_again = each(true, false)
  with_spread_carrier(() => {
    has_ended = ends_before_kill(operation, "", "move t Area New")
    expect has_ended or operation < 60  // So no moment was left out.
    is_in_force = output("list t").contains("New")
    if is_run_again {
      expect output("move t Area New") == moved(if is_in_force { 0 } else { 4 })
      expect table_files() == ["pages"]
    }

    _ = output("undo t 2")
    first_day = "{blocks}add 1415555 Area\nadd 2 Area\nadd 3 Area\n"
    expected = first_day.replace("Area", if is_in_force or is_run_again { "New" } else { "Area" })
    expect output("list t").lines().sorted() == expected.lines().sorted()
  })
}

test "a batch isn't left in force when its journal's name can't be synced" with scenarios {
  with_table(() => {
    main_host().edit_disk(disk => disk.syncs_before_failure = 1)

    // Nor can its removal be, so a power cut could bring it back.
    expect run_command("apply t", crowding).exit_code == 5
    expect output("list t") == blocks
  })
}

// Fails each of the command's disk calls in turn. On a good disk, it prints `tally`, and leaves a
// table whose `list --serial` is `changed`.
fn expect_truthful_exit_code(command: Str, input: Str, tally: Str, changed: Str) {
  earlier_calls = each(0..=70)
  before = output("list t --serial")
  main_host().edit_disk(disk => disk.failing_calls = [earlier_calls])
  outcome = run_command(command, input)
  main_host().edit_disk(disk => {
    if earlier_calls == 70 { expect disk.failing_calls.size == 1 }  // So no call was left out.
    disk.failing_calls = []
  })

  expect outcome.stdout == if outcome.exit_code == 0 { tally } else { "" }
  if outcome.exit_code is not 0 | 4 {
    expect outcome.exit_code == 2 and output("list t --serial") == before
    expect output(command, input) == tally
  }

  expect output("list t --serial") == changed
}

test "whichever disk call fails, the exit code says whether the batch is in force" with scenarios {
  batch_text = "add 2345678 New\n"
  tally = "1 added, 0 moved, 0 removed, 0 unchanged\n"
  with_table(() => expect_truthful_exit_code("apply t", batch_text, tally, blocks + batch_text))
}

test "whichever disk call fails, the exit code says whether the undo is in force" with scenarios {
  with_serial(1, () => {
    changed = output("list t --serial").replace("C1", "C0").replace("serial 1", "serial 0")
    expect_truthful_exit_code("undo t 1", "", moved(2), changed)
  })
}

test "whichever disk call fails, the exit code says whether the move is in force" with scenarios {
  with_spread_carrier(() => {
    changed = output("list t --serial").replace("Area", "New")
    expect_truthful_exit_code("move t Area New", "", moved(4), changed)
  })
}

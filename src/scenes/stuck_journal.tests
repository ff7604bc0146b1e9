// A change that's in force only in the journal, and the requests that come after it.
import sim
import server/scenarios { CommandResult, main_host, read_file_bytes, run_command }
import ../main {
  after, crowding, give_pages, on_machine, output, refusal, state, with_serial, with_table,
}
import ../model { Ledger, Model, Sent }

test "a journaled batch is in force on a full disk, and the next batch finishes it" with scenarios {
  with_table(() => {
    // That's room for the journal, but not for the file to grow too.
    main_host().edit_disk(disk => disk.free_bytes = 700)
    outcome = run_command("apply t", crowding)
    expect outcome.exit_code == 4 and outcome.stderr.contains("the batch is in force")
    expect output("lookup t 2") == "2\tNew\t2\t1\n"
    journaled = state.map(command => output(command))

    main_host().edit_disk(disk => disk.free_bytes = 1_000_000)
    _ = output("apply t", "")
    expect read_file_bytes("t/journal") is none
    expect state.map(command => output(command)) == journaled
  })
}

// Lets a journal be written, but not the records, which begin at this offset.
fn limit_file_size() { main_host().edit_disk(disk => disk.max_file_size = 4096) }

fn behind_journal(exit_code: u8, cause: Str = `"t/pages": it's too large`) -> CommandResult {
  outcome = if exit_code == 4 { "nothing is left to change, and" } else { "nothing changed, since" }
  refusal(exit_code, "{outcome} an earlier change is in force, but only in the journal: {cause}")
}

test "run again on a full disk, a batch, a move or an undo isn't said to be out of force"
    with scenarios {
  (command, input, again) = each(
    ("apply t", "serial 2\nadd 442079460000 New\n", behind_journal(4)),
    ("apply t", "add 1 A\nadd 1 B\nadd 5 A\nremove 5\n", behind_journal(4)),
    ("move t C1 New", "", behind_journal(4)),
    ("undo t 1", "", refusal(1, "1 isn't the table's serial, which is 0")),
  )
  with_serial(1, () => {
    limit_file_size()
    expect run_command(command, input).exit_code == 4
    expect run_command(command, input) == again
  })
}

// Why the journal that `limit_file_size` left can't be finished either.
table Obstacle | cause: Str {
  file_size    | `"t/pages": it's too large`
  syncs        | `"t/journal": the system reported an error`
  read_only    | `"t/pages": access is denied`
}

fn Obstacle.raise(self) {
  match self {
    :file_size => {}
    :syncs => main_host().edit_disk(disk => disk.syncs_before_failure = 0)
    :read_only => give_pages((0o444, 0, 0))
  }
}

fn mend_disk() {
  give_pages((0o644, 0, 0))
  main_host().edit_disk(disk => {
    disk.max_file_size = 1 << 30
    disk.syncs_before_failure = none
  })
}

// `after` is what a good disk would make of it, or none if that would refuse it.
data Request { arguments: Text, input: Text = "", after: Ledger? }

// With so few prefixes and names, a request often has nothing left to change.
fn any_request(before: Ledger) -> Request {
  latest = before.latest() else panic("the table has a serial")
  serial = latest.serial else panic("it's numbered")
  names = ["A", "B", "C"]
  changes = List.filled_by(Sim.below(4), _ => {
    carrier: Text? = if Sim.below(3) > 0 { sim.one_of(names) } else { none }
    (sim.one_of<Text>(["1", "1415", "1415555010012345"]), carrier)
  })

  var after = before, sent = Sent { serial: none, changes }
  match Sim.below(8) {
    0 => {
      after.undo(serial)
      return Request {
        arguments: "undo t {serial}",
        after: if before.undo_count > 0 { after } else { none },
      }
    }
    1 => {
      at = Sim.below(3)
      (from, to) = (names[at], names[(at + 1) % 3])
      after.send(Sent { serial: none, changes: [], move: (from, to) })
      return Request { arguments: "move t {from} {to}", after }
    }
    2 => return Request { arguments: "apply t", input: latest.text(), after }
    3 => return Request { arguments: "apply t", input: "serial {serial + 2}\n", after: none }
    4 => sent.serial = serial + 1
    else => {}
  }

  after.send(sent)
  Request { arguments: "apply t", input: sent.text(), after }
}

// Returns the listing, and those that undoing each batch in turn would give.
fn listings(take ledger: Ledger) -> List<Text> {
  var all = List<Text>()
  loop {
    serial = ledger.latest()?.serial else panic("the table has a serial")
    all.push("serial {serial}\n" + Model { threshold: 1, carriers: ledger.carriers() }.list())
    if ledger.undo_count == 0 { return all }
    ledger.undo(serial)
  }
}

test "behind a journal, the exit code says whether a request is in force, and nothing changes" (
  obstacle: Obstacle,
) with scenarios {
  on_machine(() => {
    var ledger = Ledger {}
    _ = output("create t --threshold 1")
    _ = output("apply t", "serial 1\n")
    ledger.send(Sent { serial: 1, changes: [] })

    // After some requests on a good disk, the first that writes is left in the journal.
    var count = 0
    while read_file_bytes("t/journal") is none {
      if count == 8 { limit_file_size() }
      request = any_request(ledger)
      _ = run_command(request.arguments, request.input)
      if request.after is some(changed) { ledger = changed }
      count += 1
    }

    obstacle.raise()
    journal = read_file_bytes("t/journal")
    for _ in 0..12 {
      request = any_request(ledger)
      outcome = run_command(request.arguments, request.input)
      expect read_file_bytes("t/journal") == journal
      if request.after is some(changed) {
        is_in_force = listings(changed) == listings(ledger)
        expect outcome == behind_journal(if is_in_force { 4 } else { 2 }, obstacle.cause)
      } else {
        expect outcome.exit_code == 1
      }
    }

    mend_disk()
    for listed in listings(ledger) {
      expect output("list t --serial") == listed and output("check t").starts_with("ok")
      _ = run_command("undo t {listed.lines()[0].trim_prefix("serial ")}")
    }
  })
}

// These tests run the real main on a simulated machine.
import file_details
import sim
import tasks
import server/scenarios {
  CommandResult, becomes_true, check_concurrent, main_host, read_file_bytes, run_command,
  start_command, write_file,
}
import ./fixtures { OldTable, second_pages }
import ./journaled_file { Access, JournaledFile }
import ./model { Model }

// Runs a test's commands on a machine that has no table yet.
pub fn on_machine(scene: fn()) { scenarios.run(main, autostart: false, scene) }

pub const blocks = "add 1 Country\nadd 1415 Area\nadd 14155550100 Ported\n"

// The table `t` has those blocks, and no serial.
pub fn with_table(scene: fn()) {
  on_machine(() => {
    write_file("blocks", blocks)
    expect run_command("create t --threshold 2") == CommandResult {}
    expect output("apply t blocks") == "3 added, 0 moved, 0 removed, 0 unchanged\n"
    scene()
  })
}

pub fn output(arguments: Str, input: Str = "") -> Text {
  outcome = run_command(arguments, input)
  expect outcome.exit_code == 0 and outcome.stderr == ""
  outcome.stdout
}

pub fn refusal(exit_code: u8, message: Str) -> CommandResult {
  CommandResult { exit_code, stderr: "prefixes: {message}\n" }
}

pub fn missing_end() -> CommandResult {
  refusal(1, "`end` is missing, so the batch may have been cut short")
}

pub const comment = "# a comment ...\n"

// A batch that takes more than one read, with a change at each end. Every line has 16 bytes.
pub fn long_batch(carrier: Str) -> Text {
  "add 700000000 {carrier}\n" + comment.repeat(10_000) + "add 800000000 {carrier}\n"
}

pub fn expect_to_match(plain: Model, numbers: [Text]) {
  expect output("lookup t", numbers.join("\n")) == plain.lookup(numbers)
  expect output("list t") == plain.list()
  expect output("pages t") == plain.pages()
  expect output("check t").starts_with("ok: {plain.carriers.size} prefix")
}

// The first makes the root a direct table, names a new carrier, and frees and reuses pages. The
// second changes that table in place, and the third makes it a list again.
pub const crowding = "add 2 New\nadd 3 New\nremove 14155550100\nadd 4420 Area\n"
pub const editing = "add 1 Area\nadd 14 Ported\nremove 2\n"
pub const thinning = "remove 1\nremove 14\nremove 3\n"

pub const state: List<Text> = ["list t", "pages t", "check t", "lookup t 14155550100 149 200 4420"]

test "a journal that's left beside a restored backup doesn't ruin it" with scenarios {
  with_table(() => {
    backup = saved_pages()
    _ = output("apply t", "add 14155550100 Area\n")
    main_host().edit_disk(disk => disk.syncs_before_failure = 2)
    expect run_command("apply t", "add 1 Area\n").exit_code == 4
    main_host().edit_disk(disk => disk.syncs_before_failure = none)

    write_file("t/pages", backup)
    expect run_command("apply t").exit_code == 3 and saved_pages() == backup
  })
}

// A file's mode, owner and group.
pub type Permissions = (Int, Int, Int)

pub fn give_pages(permissions: Permissions) {
  (mode, user, group) = permissions
  main_host().run_function(() => {
    file_details.chown("t/pages", user, group)
    file_details.chmod("t/pages", mode)
  })
}

pub fn table_files() -> List<Text> { main_host().run_function(() => io.list_names("t")) }

// Kills a command before this file operation. Returns whether it ended first.
pub fn ends_before_kill(operation: Int, changes: Str, command: Str = "apply t") -> Bool {
  sim.pause_at_file_operation(operation, 1m, () => run_command(command, changes), sim.kill).1
    is none
}

table Racer       | arguments: Str                  | input: Str {
  crowd           | "apply t"                       | crowding
  thin            | "apply t"                       | thinning
  lookup          | "lookup t 14155550100 149 4420" | ""
  check           | "check t"                       | ""
  next            | "apply t"                       | "serial 3\nadd 1 Next\n"
  rival           | "apply t"                       | "serial 3\nadd 2 Rival\n"
  repaired        | "apply t"                       | "serial 2\nadd 2 Repaired\n"
  correction      | "apply t"                       | "add 1 C2\n"
  undo            | "undo t 2"                      | ""
  status          | "status t"                      | ""
  move            | "move t Area New"               | ""
  other_move      | "move t Area Ported"            | ""
  onward_move     | "move t New Country"            | ""
  area_correction | "apply t"                       | "add 2 Ported\nadd 5 Area\n"
  area_lookup     | "lookup t 2 44207946000"        | ""
}

fn race(first: Racer, second: Racer, reads: [Text]) {
  check_concurrent(
    first.arguments,
    second.arguments,
    reads,
    first_input: first.input,
    second_input: second.input,
  )
}

test "two commands at once act as if one ran after the other" with scenarios {
  racers: List<Racer> = [:crowd, :thin, :lookup, :check]
  with_table(() => race(each(racers), each(racers), state))
}

test "two numbered commands at once act as if one ran after the other" with scenarios {
  set_time_limit(120s)
  racers: List<Racer> = [:next, :rival, :repaired, :correction, :undo, :status]
  with_serial(2, () => race(each(racers), each(racers), numbered_state))
}

test "a move and another command at once act as if one ran after the other" with scenarios {
  set_time_limit(120s)
  rivals: List<Racer> = [:move, :other_move, :onward_move, :area_correction, :undo, :area_lookup]
  with_spread_carrier(() => race(:move, each(rivals), numbered_state))
}

test "three batches at once are all kept" with scenarios {
  with_table(() => {
    _ = simulate(only: [], () => tasks.map_index(3, i => output("apply t", "add 555{i} C{i}\n")))
    expect output("list t") == "{blocks}add 5550 C0\nadd 5551 C1\nadd 5552 C2\n"
    expect output("check t").starts_with("ok: 6 prefixes")
  })
}

// This much input makes a lookup load the whole table.
pub const many = 8000

test "a damaged byte is reported, or else changes no answer" with scenarios {
  with_table(() => {
    good = saved_pages()
    question = "lookup t 14155550100 1415 1 2"
    answers = output(question)

    // The header's padding is left out.
    for at in 0..good.size {
      if 128 <= at < 4096 { continue }

      var damaged = copy good
      damaged[at] ^= u8(1 << (at % 8))
      write_file("t/pages", damaged)

      outcome = run_command(question)
      if run_command("check t").exit_code == 3 {
        expect outcome.exit_code == 3 and outcome.stdout == ""
      } else {
        expect outcome == CommandResult { stdout: answers }
      }
    }
  })
}

pub fn saved_pages() -> List<u8> {
  read_file_bytes("t/pages") else panic("the table has no pages")
}

test "a write that the disk lost is reported" with scenarios {
  on_machine(() => {
    _ = output("create t")
    _ = output("apply t", "add 1415 A\nadd 2 B\n")
    before = saved_pages()
    _ = output("apply t", "add 1415 B\n")
    write_file("t/pages", concat([saved_pages()[..4096], before[4096..]]))

    expect run_command(each("lookup t 1415", "check t", "list t", "pages t", "apply t")) == refusal(
      3,
      "the table is damaged: the record at byte 4096 isn't the version that's expected",
    )
  })
}

test "a running lookup reports a header that the disk lost" with scenarios {
  count = each(1, many)
  with_table(() => {
    process = start_command("lookup t")
    process.type_text("1212\n".repeat(count))
    rows = "1212\tCountry\t1\t1\n".repeat(count)
    expect becomes_true(1s, () => process.stdout() == rows)

    before = saved_pages()
    _ = output("apply t", "add 1 Area\n")
    write_file("t/pages", concat([before[..4096], saved_pages()[4096..]]))
    process.type_text("1212\n")
    process.close_input()
    expect process.wait_for_exit(1s) == 3 and process.stdout() == rows
  })
}

test "a lost write is reported in a table of the second format, from its next batch on"
    with scenarios {
  on_machine(() => {
    write_file("t/pages", second_pages)
    _ = output("apply t", "add 14155550100 Area\n")

    // The deepest page comes second in the file.
    var stale = saved_pages()
    stale[4128..4160].copy_from(second_pages[4128..4160])
    write_file("t/pages", stale)
    expect run_command("lookup t 14155550100") == refusal(
      3,
      "the table is damaged: the record at byte 4128 isn't the version that's expected",
    )
  })
}

test "a table and a journal in an earlier format can be read and changed" with scenarios {
  begins_with_move = each(false, true)
  carriers = Map<Text, Text>.of_pairs([
    ("1", "Country"),
    ("1415", "Area"),
    ("14155550100", "Ported"),
    ("44", "Britain"),
    ("4420", "Area"),
    ("4421234", "Cardiff"),
  ])
  var plain = Model { threshold: 2, carriers }
  numbers: List<Text> = ["14155550100", "14155550199", "1415", "44212345", "44201", "449", "5"]
  old_table = each(OldTable.all)
  on_machine(() => {
    main_host().run_function(() => old_table.save())
    expect_to_match(plain, numbers)
    if begins_with_move {
      expect output("move t Area Cardiff") == moved(2)
      for prefix in ["1415", "4420"] { plain.carriers[prefix] = "Cardiff" }
      expect_to_match(plain, numbers)
    }

    for prefix in ["14155550199", "4421", "5", "44212345"] {
      _ = output("apply t", "add {prefix} New\n")
      plain.carriers[prefix] = "New"
      expect_to_match(plain, numbers)
    }
  })
}

pub const no_change = "0 added, 0 moved, 0 removed, 0 unchanged\n"

test "of the numbered batches that are sent at once, none goes in twice or out of order"
    with scenarios {
  serials = [2, 3, 2, 2]
  carriers = ["A", "B", "A", "C"]
  with_table(() => {
    _ = output("apply t", "serial 1\n")
    outcomes = simulate(only: [], () => tasks.map_index(4, i => {
      run_command("apply t", "serial {serials[i]}\nadd 5 {carriers[i]}\n")
    }))

    // Batch 2 adds the prefix, and batch 3 can only move it.
    printed = outcomes.map(outcome => copy outcome.stdout)
    winner = printed.find("1 added, 0 moved, 0 removed, 0 unchanged\n") else panic("one goes in")
    has_third = printed[1] == "0 added, 1 moved, 0 removed, 0 unchanged\n"
    expect serials[winner] == 2
    for i, outcome in outcomes {
      if i == winner or (i == 1 and has_third) { continue }

      is_twin = carriers[i] == carriers[winner]
      is_repeat = is_twin and outcome.stdout == "serial 2 is already applied\n"
      expect is_repeat or (outcome.exit_code == 1 and (has_third or not is_twin))
    }

    expect output("list t") == "{blocks}add 5 {carriers[if has_third { 1 } else { winner }]}\n"
  })
}

// The table `t` has the serial `last`, and the batches since 0 have all moved the prefixes 1 and 2.
pub fn with_serial(last: Int, scene: fn()) {
  with_table(() => {
    for serial in 0..=last {
      _ = output("apply t", "serial {serial}\nadd 1 C{serial}\nadd 2 C{serial}\n")
    }

    scene()
  })
}

pub const numbered_state: List<Text> = ["list t --serial", "status t", "check t"]

test "damage in what's remembered stops only what needs it, until its batch is forgotten"
    with scenarios {
  with_serial(0, () => {
    _ = output("apply t", "serial 1\nadd 3 C0\n")

    // This is the entry that says that the prefix 3 had no carrier, after its record's length.
    var damaged = saved_pages()
    at = damaged.find_bytes([8, 0, 0, 0, 0, 4, 0, 0, 0, 0, 0, 0]) else panic("it's remembered")
    damaged[at + 8] = 1
    write_file("t/pages", damaged)

    report = refusal(3, "the table is damaged: the record at byte {at - 4} has a wrong checksum")
    expect run_command("check t") == report and run_command("undo t 1") == report
    expect run_command("move t C0 New") == report
    expect run_command("apply t", "remove 3\n") == report and saved_pages() == damaged
    expect output("lookup t 3") == "3\tC0\t3\t1\n"
    expect output("status t") == "serial 1, 1 can be undone\n"

    for serial in 2..=11 { _ = output("apply t", "serial {serial}\n") }
    expect output("check t").starts_with("ok: 5 prefixes")
  })
}

pub fn moved(count: Int) -> Text { "0 added, {count} moved, 0 removed, 0 unchanged\n" }

// Area has a prefix at every depth, and the one that batch 2 took from it can be brought back.
pub fn with_spread_carrier(scene: fn()) {
  with_table(() => {
    _ = output("apply t", "serial 1\nadd 2 Area\nadd 3 Area\nadd 1415555 Area\n")
    _ = output("apply t", "serial 2\nremove 3\nadd 44207946000 Area\n")
    scene()
  })
}

// Ways to give the name `live`, a link to `t`, to the table in `new`. Each keeps the old pages.
type Swap = pages | link | folder

fn Swap.old_pages(self) -> Path {
  match self {
    :pages => "aside"
    :link => "t/pages"
    :folder => "aside/pages"
  }
}

fn Swap.make(self) {
  main_host().run_function(() => match self {
    :pages => {
      file_details.make_hard_link("t/pages", "aside")
      io.rename("new/pages", "t/pages")
    }
    :link => {
      file_details.make_symlink("new", "next")
      io.rename("next", "live")
    }
    :folder => {
      io.rename("t", "aside")
      io.rename("new", "t")
    }
  })
}

// The table `live` has the serial 1, and `new` is its copy.
fn with_copy(scene: fn()) {
  with_serial(1, () => {
    main_host().run_function(() => file_details.make_symlink("t", "live"))
    _ = output("create new")
    _ = output("apply new", output("list live --serial"))
    scene()
  })
}

// Some would have nothing to write, or be refused, in the table that they waited for.
table Writer  | arguments: Str     | input: Str {
  correction  | "apply live"       | "add 44 New\n"
  empty       | "apply live"       | ""
  next        | "apply live"       | "serial 2\nadd 44 New\n"
  repeated    | "apply live"       | "serial 1\nadd 1 C1\nadd 2 C1\n"
  too_early   | "apply live"       | "serial 3\n"
  undo        | "undo live 1"      | ""
  move        | "move live C1 New" | ""
  futile_move | "move live X Y"    | ""
}

fn hold_table(access: Access, time: Duration) {
  main_host().run_function(() => {
    _file = JournaledFile.open("live", access)
    _ = tasks.sleep(time)
  })
}

pub fn after<T: Owned>(delay: Duration, act: fn() -> T) -> T {
  _ = tasks.sleep(delay)
  act()
}

fn swapped() -> CommandResult {
  refusal(2, "the table was swapped after this command opened it, so neither one was changed")
}

test "whatever they wait for, those who wait to change a table that's swapped change neither"
    with scenarios {
  writer = each(Writer.all)
  swap = each(Swap.all)
  holder = each(Access.all)
  with_copy(() => {
    before = (saved_pages(), read_file_bytes("new/pages") else panic("it has been copied"))
    (_, outcomes, _) = tasks.all(
      () => hold_table(holder, 3s),
      () => tasks.map_index(2, _ => after(1s, () => run_command(writer.arguments, writer.input))),
      () => after(2s, () => swap.make()),
    )

    expect outcomes == [swapped(), swapped()]
    main_host().run_function(() => {
      expect (io.read(swap.old_pages()), io.read("live/pages")) == before
      expect io.list_names("live") == ["pages"]
    })
  })
}

test "a batch that comes after a swap goes in, whoever is still waiting from before it"
    with scenarios {
  swap = each(Swap.all)
  with_copy(() => {
    (_, early, _, _) = tasks.all(
      () => hold_table(:walking, 4s),
      () => after(1s, () => run_command("apply live", "add 3 Early\n")),
      () => after(2s, () => swap.make()),
      () => after(3s, () => output("apply live", "add 4 Late\n")),
    )

    expect early == swapped() and output("lookup live 3 4") == "3\t-\t-\t1\n4\tLate\t4\t1\n"
  })
}

test "wherever a swap falls, a reader doesn't take the new table's journal for the old one's"
    with scenarios {
  reader = each("lookup live 1", "status live", "list live")
  operation = each(1..=25)
  with_copy(() => {
    before = output(reader)
    main_host().edit_disk(disk => disk.syncs_before_failure = 2)
    expect run_command("apply new", "serial 2\nadd 1 New\n").exit_code == 4
    main_host().edit_disk(disk => disk.syncs_before_failure = none)

    (seen, paused) = sim.pause_at_file_operation(
      operation,
      1m,
      () => output(reader),
      _ => {
        Swap.pages.make()
        main_host().run_function(() => io.rename("new/journal", "t/journal"))
      },
    )

    expect seen == before or seen == output(reader)
    expect paused is none or operation < 25  // So no moment was left out.
  })
}

// These tests run the real main on a simulated machine.
import file_details
import sim
import tasks
import server/scenarios {
  CommandResult, becomes_true, check_all_or_nothing, check_concurrent, main_host, read_file_bytes,
  run_command, start_command, write_file,
}
import ./fixtures { OldTable, second_pages }
import ./journaled_file { Access, JournaledFile }
import ./model { Ledger, Model, Sent }

// Runs a test's commands on a machine that has no table yet.
pub fn on_machine(scene: fn()) { scenarios.run(main, autostart: false, scene) }

pub const blocks = "add 1 Country\nadd 1415 Area\nadd 14155550100 Ported\n"

// The table `t` has those blocks, and no serial.
pub fn with_table(scene: fn()) {
  on_machine(() => {
    write_file("blocks", blocks)
    expect run_command("create t --threshold 2") == CommandResult {}
    expect output("apply t blocks") == "3 added, 0 moved, 0 removed, 0 unchanged\n"
    scene()
  })
}

pub fn output(arguments: Str, input: Str = "") -> Text {
  outcome = run_command(arguments, input)
  expect outcome.exit_code == 0 and outcome.stderr == ""
  outcome.stdout
}

pub fn refusal(exit_code: u8, message: Str) -> CommandResult {
  CommandResult { exit_code, stderr: "prefixes: {message}\n" }
}

pub fn missing_end() -> CommandResult {
  refusal(1, "`end` is missing, so the batch may have been cut short")
}

pub const comment = "# a comment ...\n"

// A batch that takes more than one read, with a change at each end. Every line has 16 bytes.
pub fn long_batch(carrier: Str) -> Text {
  "add 700000000 {carrier}\n" + comment.repeat(10_000) + "add 800000000 {carrier}\n"
}

pub fn expect_to_match(plain: Model, numbers: [Text]) {
  expect output("lookup t", numbers.join("\n")) == plain.lookup(numbers)
  expect output("list t") == plain.list()
  expect output("pages t") == plain.pages()
  expect output("check t").starts_with("ok: {plain.carriers.size} prefix")
}

// The first makes the root a direct table, names a new carrier, and frees and reuses pages. The
// second changes that table in place, and the third makes it a list again.
const crowding = "add 2 New\nadd 3 New\nremove 14155550100\nadd 4420 Area\n"
const editing = "add 1 Area\nadd 14 Ported\nremove 2\n"
const thinning = "remove 1\nremove 14\nremove 3\n"

const state: List<Text> = ["list t", "pages t", "check t", "lookup t 14155550100 149 200 4420"]

test "whatever fails, a batch survives whole or vanishes" with scenarios {
  set_time_limit(120s)
  batches = [crowding, editing, thinning]
  last = each(0..3)
  with_table(() => {
    for earlier in batches[..last] { _ = output("apply t", earlier) }
    check_all_or_nothing("apply t", input: batches[last], reads: state)
  })
}

test "whatever fails, a table is created whole or not at all" with scenarios {
  with_table(() => check_all_or_nothing("create u", reads: ["check u"]))
}

test "a journaled batch is in force on a full disk, and the next batch finishes it" with scenarios {
  with_table(() => {
    // That's room for the journal, but not for the file to grow too.
    main_host().edit_disk(disk => disk.free_bytes = 700)
    outcome = run_command("apply t", crowding)
    expect outcome.exit_code == 4 and outcome.stderr.contains("the batch is in force")
    expect output("lookup t 2") == "2\tNew\t2\t1\n"
    journaled = state.map(command => output(command))

    main_host().edit_disk(disk => disk.free_bytes = 1_000_000)
    _ = output("apply t", "")
    expect read_file_bytes("t/journal") is none
    expect state.map(command => output(command)) == journaled
  })
}

test "a batch isn't left in force when its journal's name can't be synced" with scenarios {
  with_table(() => {
    main_host().edit_disk(disk => disk.syncs_before_failure = 1)

    // Nor can its removal be, so a power cut could bring it back.
    expect run_command("apply t", crowding).exit_code == 5
    expect output("list t") == blocks
  })
}

// Fails each of the command's disk calls in turn. On a good disk, it prints `tally`, and leaves a
// table whose `list --serial` is `changed`.
fn expect_truthful_exit_code(command: Str, input: Str, tally: Str, changed: Str) {
  earlier_calls = each(0..=70)
  before = output("list t --serial")
  main_host().edit_disk(disk => disk.failing_calls = [earlier_calls])
  outcome = run_command(command, input)
  main_host().edit_disk(disk => {
    if earlier_calls == 70 { expect disk.failing_calls.size == 1 }  // So no call was left out.
    disk.failing_calls = []
  })

  expect outcome.stdout == if outcome.exit_code == 0 { tally } else { "" }
  if outcome.exit_code is not 0 | 4 {
    expect outcome.exit_code == 2 and output("list t --serial") == before
    expect output(command, input) == tally
  }

  expect output("list t --serial") == changed
}

test "whichever disk call fails, the exit code says whether the batch is in force" with scenarios {
  batch_text = "add 2345678 New\n"
  tally = "1 added, 0 moved, 0 removed, 0 unchanged\n"
  with_table(() => expect_truthful_exit_code("apply t", batch_text, tally, blocks + batch_text))
}

test "whichever disk call fails, the exit code says whether the undo is in force" with scenarios {
  with_serial(1, () => {
    changed = output("list t --serial").replace("C1", "C0").replace("serial 1", "serial 0")
    expect_truthful_exit_code("undo t 1", "", moved(2), changed)
  })
}

test "whichever disk call fails, the exit code says whether the move is in force" with scenarios {
  with_spread_carrier(() => {
    changed = output("list t --serial").replace("Area", "New")
    expect_truthful_exit_code("move t Area New", "", moved(4), changed)
  })
}

test "a journal that's left beside a restored backup doesn't ruin it" with scenarios {
  with_table(() => {
    backup = saved_pages()
    _ = output("apply t", "add 14155550100 Area\n")
    main_host().edit_disk(disk => disk.syncs_before_failure = 2)
    expect run_command("apply t", "add 1 Area\n").exit_code == 4
    main_host().edit_disk(disk => disk.syncs_before_failure = none)

    write_file("t/pages", backup)
    expect run_command("apply t").exit_code == 3 and saved_pages() == backup
  })
}

// A file's mode, owner and group.
type Permissions = (Int, Int, Int)

fn permissions_of(name: Str) -> Permissions {
  found = main_host().run_function(() => file_details.metadata("t/{name}", follow: true))
    else panic("the file is missing")
  (found.mode, found.user, found.group)
}

fn give_pages(permissions: Permissions) {
  (mode, user, group) = permissions
  main_host().run_function(() => {
    file_details.chown("t/pages", user, group)
    file_details.chmod("t/pages", mode)
  })
}

test "a leftover journal has the permissions of the pages, whatever the umask" with scenarios {
  (mode, umask) = each((0o644, 0o077), (0o600, 0o022))
  with_table(() => {
    give_pages((mode, 0, 0))
    main_host().edit_disk(disk => {
      disk.default_umask = umask
      disk.free_bytes = 700
    })

    expect run_command("apply t", crowding).exit_code == 4
    expect permissions_of("journal") == (mode, 0, 0)
  })
}

// Who runs `apply`, and what that should make of the permissions of the pages. Each user's only
// group has the same number, and only root can give a file away.
table Sharing     | user: Int | pages: Permissions | journal: Permissions {
  public          | 0         | (0o644, 0, 0)      | (0o644, 0, 0)
  private         | 7         | (0o600, 7, 7)      | (0o600, 7, 7)
  by_root         | 0         | (0o640, 7, 8)      | (0o640, 7, 8)
  by_colleague    | 8         | (0o660, 7, 8)      | (0o660, 8, 8)
  by_anyone       | 9         | (0o666, 7, 8)      | (0o666, 9, 9)
  group_reads     | 7         | (0o640, 7, 8)      | (0o600, 7, 7)
  group_writes    | 7         | (0o664, 7, 8)      | (0o644, 7, 7)
  group_is_barred | 7         | (0o604, 7, 8)      | (0o600, 7, 7)
}

fn table_files() -> List<Text> { main_host().run_function(() => io.list_names("t")) }

// Kills a command before this file operation. Returns whether it ended first.
pub fn ends_before_kill(operation: Int, changes: Str, command: Str = "apply t") -> Bool {
  sim.pause_at_file_operation(operation, 1m, () => run_command(command, changes), sim.kill).1
    is none
}

test "wherever `apply` is killed, its files are as open as the pages, whatever the umask"
    with scenarios {
  sharing = each(Sharing.all)
  umask = each(0, 0o077)
  with_table(() => {
    give_pages(sharing.pages)
    main_host().edit_disk(disk => {
      disk.default_umask = umask
      disk.user = sharing.user
      disk.group = sharing.user
    })

    var operation = 1, has_seen_journal = false
    while not ends_before_kill(operation, "add 2 C{operation}\n") {
      for name in table_files().filter(each_name => each_name != "pages") {
        found = permissions_of(name)
        is_unused = found.0 & 0o077 == 0 and read_file_bytes("t/{name}")?.size == 0
        expect found == sharing.journal or is_unused
        if name == "journal" { has_seen_journal = true }
      }

      _ = output("apply t")
      expect table_files() == ["pages"]
      operation += 1
    }

    expect has_seen_journal and permissions_of("pages") == sharing.pages
  })
}

table Racer       | arguments: Str                  | input: Str {
  crowd           | "apply t"                       | crowding
  thin            | "apply t"                       | thinning
  lookup          | "lookup t 14155550100 149 4420" | ""
  check           | "check t"                       | ""
  next            | "apply t"                       | "serial 3\nadd 1 Next\n"
  rival           | "apply t"                       | "serial 3\nadd 2 Rival\n"
  repaired        | "apply t"                       | "serial 2\nadd 2 Repaired\n"
  correction      | "apply t"                       | "add 1 C2\n"
  undo            | "undo t 2"                      | ""
  status          | "status t"                      | ""
  move            | "move t Area New"               | ""
  other_move      | "move t Area Ported"            | ""
  onward_move     | "move t New Country"            | ""
  area_correction | "apply t"                       | "add 2 Ported\nadd 5 Area\n"
  area_lookup     | "lookup t 2 44207946000"        | ""
}

fn race(first: Racer, second: Racer, reads: [Text]) {
  check_concurrent(
    first.arguments,
    second.arguments,
    reads,
    first_input: first.input,
    second_input: second.input,
  )
}

test "two commands at once act as if one ran after the other" with scenarios {
  racers: List<Racer> = [:crowd, :thin, :lookup, :check]
  with_table(() => race(each(racers), each(racers), state))
}

test "two numbered commands at once act as if one ran after the other" with scenarios {
  set_time_limit(120s)
  racers: List<Racer> = [:next, :rival, :repaired, :correction, :undo, :status]
  with_serial(2, () => race(each(racers), each(racers), numbered_state))
}

test "a move and another command at once act as if one ran after the other" with scenarios {
  set_time_limit(120s)
  rivals: List<Racer> = [:move, :other_move, :onward_move, :area_correction, :undo, :area_lookup]
  with_spread_carrier(() => race(:move, each(rivals), numbered_state))
}

test "three batches at once are all kept" with scenarios {
  with_table(() => {
    _ = simulate(only: [], () => tasks.map_index(3, i => output("apply t", "add 555{i} C{i}\n")))
    expect output("list t") == "{blocks}add 5550 C0\nadd 5551 C1\nadd 5552 C2\n"
    expect output("check t").starts_with("ok: 6 prefixes")
  })
}

// This much input makes a lookup load the whole table.
pub const many = 8000

test "a damaged byte is reported, or else changes no answer" with scenarios {
  with_table(() => {
    good = saved_pages()
    question = "lookup t 14155550100 1415 1 2"
    answers = output(question)

    // The header's padding is left out.
    for at in 0..good.size {
      if 128 <= at < 4096 { continue }

      var damaged = copy good
      damaged[at] ^= u8(1 << (at % 8))
      write_file("t/pages", damaged)

      outcome = run_command(question)
      if run_command("check t").exit_code == 3 {
        expect outcome.exit_code == 3 and outcome.stdout == ""
      } else {
        expect outcome == CommandResult { stdout: answers }
      }
    }
  })
}

pub fn saved_pages() -> List<u8> {
  read_file_bytes("t/pages") else panic("the table has no pages")
}

test "a write that the disk lost is reported" with scenarios {
  on_machine(() => {
    _ = output("create t")
    _ = output("apply t", "add 1415 A\nadd 2 B\n")
    before = saved_pages()
    _ = output("apply t", "add 1415 B\n")
    write_file("t/pages", concat([saved_pages()[..4096], before[4096..]]))

    expect run_command(each("lookup t 1415", "check t", "list t", "pages t", "apply t")) == refusal(
      3,
      "the table is damaged: the record at byte 4096 isn't the version that's expected",
    )
  })
}

test "a running lookup reports a header that the disk lost" with scenarios {
  count = each(1, many)
  with_table(() => {
    process = start_command("lookup t")
    process.type_text("1212\n".repeat(count))
    rows = "1212\tCountry\t1\t1\n".repeat(count)
    expect becomes_true(1s, () => process.stdout() == rows)

    before = saved_pages()
    _ = output("apply t", "add 1 Area\n")
    write_file("t/pages", concat([before[..4096], saved_pages()[4096..]]))
    process.type_text("1212\n")
    process.close_input()
    expect process.wait_for_exit(1s) == 3 and process.stdout() == rows
  })
}

test "a lost write is reported in a table of the second format, from its next batch on"
    with scenarios {
  on_machine(() => {
    write_file("t/pages", second_pages)
    _ = output("apply t", "add 14155550100 Area\n")

    // The deepest page comes second in the file.
    var stale = saved_pages()
    stale[4128..4160].copy_from(second_pages[4128..4160])
    write_file("t/pages", stale)
    expect run_command("lookup t 14155550100") == refusal(
      3,
      "the table is damaged: the record at byte 4128 isn't the version that's expected",
    )
  })
}

test "a table and a journal in an earlier format can be read and changed" with scenarios {
  begins_with_move = each(false, true)
  carriers = Map<Text, Text>.of_pairs([
    ("1", "Country"),
    ("1415", "Area"),
    ("14155550100", "Ported"),
    ("44", "Britain"),
    ("4420", "Area"),
    ("4421234", "Cardiff"),
  ])
  var plain = Model { threshold: 2, carriers }
  numbers: List<Text> = ["14155550100", "14155550199", "1415", "44212345", "44201", "449", "5"]
  old_table = each(OldTable.all)
  on_machine(() => {
    main_host().run_function(() => old_table.save())
    expect_to_match(plain, numbers)
    if begins_with_move {
      expect output("move t Area Cardiff") == moved(2)
      for prefix in ["1415", "4420"] { plain.carriers[prefix] = "Cardiff" }
      expect_to_match(plain, numbers)
    }

    for prefix in ["14155550199", "4421", "5", "44212345"] {
      _ = output("apply t", "add {prefix} New\n")
      plain.carriers[prefix] = "New"
      expect_to_match(plain, numbers)
    }
  })
}

pub const no_change = "0 added, 0 moved, 0 removed, 0 unchanged\n"

test "of the numbered batches that are sent at once, none goes in twice or out of order"
    with scenarios {
  serials = [2, 3, 2, 2]
  carriers = ["A", "B", "A", "C"]
  with_table(() => {
    _ = output("apply t", "serial 1\n")
    outcomes = simulate(only: [], () => tasks.map_index(4, i => {
      run_command("apply t", "serial {serials[i]}\nadd 5 {carriers[i]}\n")
    }))

    // Batch 2 adds the prefix, and batch 3 can only move it.
    printed = outcomes.map(outcome => copy outcome.stdout)
    winner = printed.find("1 added, 0 moved, 0 removed, 0 unchanged\n") else panic("one goes in")
    has_third = printed[1] == "0 added, 1 moved, 0 removed, 0 unchanged\n"
    expect serials[winner] == 2
    for i, outcome in outcomes {
      if i == winner or (i == 1 and has_third) { continue }

      is_twin = carriers[i] == carriers[winner]
      is_repeat = is_twin and outcome.stdout == "serial 2 is already applied\n"
      expect is_repeat or (outcome.exit_code == 1 and (has_third or not is_twin))
    }

    expect output("list t") == "{blocks}add 5 {carriers[if has_third { 1 } else { winner }]}\n"
  })
}

// The table `t` has the serial `last`, and the batches since 0 have all moved the prefixes 1 and 2.
pub fn with_serial(last: Int, scene: fn()) {
  with_table(() => {
    for serial in 0..=last {
      _ = output("apply t", "serial {serial}\nadd 1 C{serial}\nadd 2 C{serial}\n")
    }

    scene()
  })
}

const numbered_state: List<Text> = ["list t --serial", "status t", "check t"]

// What a table's serial is before each command. Batch 11 makes it forget one.
table Numbered | last: Int | arguments: Str | input: Str {
  first        | -1        | "apply t"      | "serial 5\nadd 3 New\n"
  eleventh     | 10        | "apply t"      | "serial 11\nremove 1\nadd 3 New\n"
  correction   | 2         | "apply t"      | "add 1 C2\nremove 1415\n"
  undo         | 2         | "undo t 2"     | ""
}

test "whatever fails, the prefixes, the serial and what can be undone change together"
    with scenarios {
  set_time_limit(120s)
  command = each(Numbered.all)
  with_serial(command.last, () => {
    check_all_or_nothing(command.arguments, input: command.input, reads: numbered_state)
  })
}

test "wherever a correction is killed, an undo keeps all of it or none" with scenarios {
  operation = each(1..=60)
  with_serial(1, () => {
    has_ended = ends_before_kill(operation, "add 1 C1\nadd 3 New\n")
    expect has_ended or operation < 60  // So no moment was left out.
    _ = output("undo t 1")
    listed = output("list t")
    expect listed.contains("add 1 C1") == listed.contains("add 3 New") and listed.contains("2 C0")
  })
}

test "wherever `undo` or `move` is killed, its journal is as private as the pages" with scenarios {
  command = each("undo t 1", "move t C1 New")
  with_serial(1, () => {
    give_pages((0o600, 7, 7))
    var operation = 1
    while read_file_bytes("t/journal") is none {
      expect not ends_before_kill(operation, "", command)
      expect table_files().all(name => permissions_of(name).0 == 0o600)
      operation += 1
    }

    expect permissions_of("journal") == (0o600, 7, 7)
  })
}

test "damage in what's remembered stops only what needs it, until its batch is forgotten"
    with scenarios {
  with_serial(0, () => {
    _ = output("apply t", "serial 1\nadd 3 C0\n")

    // This is the entry that says that the prefix 3 had no carrier, after its record's length.
    var damaged = saved_pages()
    at = damaged.find_bytes([8, 0, 0, 0, 0, 4, 0, 0, 0, 0, 0, 0]) else panic("it's remembered")
    damaged[at + 8] = 1
    write_file("t/pages", damaged)

    report = refusal(3, "the table is damaged: the record at byte {at - 4} has a wrong checksum")
    expect run_command("check t") == report and run_command("undo t 1") == report
    expect run_command("move t C0 New") == report
    expect run_command("apply t", "remove 3\n") == report and saved_pages() == damaged
    expect output("lookup t 3") == "3\tC0\t3\t1\n"
    expect output("status t") == "serial 1, 1 can be undone\n"

    for serial in 2..=11 { _ = output("apply t", "serial {serial}\n") }
    expect output("check t").starts_with("ok: 5 prefixes")
  })
}

pub fn moved(count: Int) -> Text { "0 added, {count} moved, 0 removed, 0 unchanged\n" }

// Area has a prefix at every depth, and the one that batch 2 took from it can be brought back.
fn with_spread_carrier(scene: fn()) {
  with_table(() => {
    _ = output("apply t", "serial 1\nadd 2 Area\nadd 3 Area\nadd 1415555 Area\n")
    _ = output("apply t", "serial 2\nremove 3\nadd 44207946000 Area\n")
    scene()
  })
}

test "whatever fails, all of a carrier's prefixes move or none do" with scenarios {
  set_time_limit(120s)
  to = each("New", "Ported")
  with_spread_carrier(() => {
    check_all_or_nothing("move t Area {to}", reads: state + ["status t"])
  })
}

test "wherever a move is killed, it can be run again, and an undo sees all of it or none"
    with scenarios {
  operation = each(1..=60)
  is_run_again = each(true, false)
  with_spread_carrier(() => {
    has_ended = ends_before_kill(operation, "", "move t Area New")
    expect has_ended or operation < 60  // So no moment was left out.
    is_in_force = output("list t").contains("New")
    if is_run_again {
      expect output("move t Area New") == moved(if is_in_force { 0 } else { 4 })
      expect table_files() == ["pages"]
    }

    _ = output("undo t 2")
    first_day = "{blocks}add 1415555 Area\nadd 2 Area\nadd 3 Area\n"
    expected = first_day.replace("Area", if is_in_force or is_run_again { "New" } else { "Area" })
    expect output("list t").lines().sorted() == expected.lines().sorted()
  })
}

// Ways to give the name `live`, a link to `t`, to the table in `new`. Each keeps the old pages.
type Swap = pages | link | folder

fn Swap.old_pages(self) -> Path {
  match self {
    :pages => "aside"
    :link => "t/pages"
    :folder => "aside/pages"
  }
}

fn Swap.make(self) {
  main_host().run_function(() => match self {
    :pages => {
      file_details.make_hard_link("t/pages", "aside")
      io.rename("new/pages", "t/pages")
    }
    :link => {
      file_details.make_symlink("new", "next")
      io.rename("next", "live")
    }
    :folder => {
      io.rename("t", "aside")
      io.rename("new", "t")
    }
  })
}

// The table `live` has the serial 1, and `new` is its copy.
fn with_copy(scene: fn()) {
  with_serial(1, () => {
    main_host().run_function(() => file_details.make_symlink("t", "live"))
    _ = output("create new")
    _ = output("apply new", output("list live --serial"))
    scene()
  })
}

// Some would have nothing to write, or be refused, in the table that they waited for.
table Writer  | arguments: Str     | input: Str {
  correction  | "apply live"       | "add 44 New\n"
  empty       | "apply live"       | ""
  next        | "apply live"       | "serial 2\nadd 44 New\n"
  repeated    | "apply live"       | "serial 1\nadd 1 C1\nadd 2 C1\n"
  too_early   | "apply live"       | "serial 3\n"
  undo        | "undo live 1"      | ""
  move        | "move live C1 New" | ""
  futile_move | "move live X Y"    | ""
}

fn hold_table(access: Access, time: Duration) {
  main_host().run_function(() => {
    _file = JournaledFile.open("live", access)
    _ = tasks.sleep(time)
  })
}

pub fn after<T: Owned>(delay: Duration, act: fn() -> T) -> T {
  _ = tasks.sleep(delay)
  act()
}

fn swapped() -> CommandResult {
  refusal(2, "the table was swapped after this command opened it, so neither one was changed")
}

test "whatever they wait for, those who wait to change a table that's swapped change neither"
    with scenarios {
  writer = each(Writer.all)
  swap = each(Swap.all)
  holder = each(Access.all)
  with_copy(() => {
    before = (saved_pages(), read_file_bytes("new/pages") else panic("it has been copied"))
    (_, outcomes, _) = tasks.all(
      () => hold_table(holder, 3s),
      () => tasks.map_index(2, _ => after(1s, () => run_command(writer.arguments, writer.input))),
      () => after(2s, () => swap.make()),
    )

    expect outcomes == [swapped(), swapped()]
    main_host().run_function(() => {
      expect (io.read(swap.old_pages()), io.read("live/pages")) == before
      expect io.list_names("live") == ["pages"]
    })
  })
}

test "a batch that comes after a swap goes in, whoever is still waiting from before it"
    with scenarios {
  swap = each(Swap.all)
  with_copy(() => {
    (_, early, _, _) = tasks.all(
      () => hold_table(:walking, 4s),
      () => after(1s, () => run_command("apply live", "add 3 Early\n")),
      () => after(2s, () => swap.make()),
      () => after(3s, () => output("apply live", "add 4 Late\n")),
    )

    expect early == swapped() and output("lookup live 3 4") == "3\t-\t-\t1\n4\tLate\t4\t1\n"
  })
}

test "wherever a swap falls, a reader doesn't take the new table's journal for the old one's"
    with scenarios {
  reader = each("lookup live 1", "status live", "list live")
  operation = each(1..=25)
  with_copy(() => {
    before = output(reader)
    main_host().edit_disk(disk => disk.syncs_before_failure = 2)
    expect run_command("apply new", "serial 2\nadd 1 New\n").exit_code == 4
    main_host().edit_disk(disk => disk.syncs_before_failure = none)

    (seen, paused) = sim.pause_at_file_operation(
      operation,
      1m,
      () => output(reader),
      _ => {
        Swap.pages.make()
        main_host().run_function(() => io.rename("new/journal", "t/journal"))
      },
    )

    expect seen == before or seen == output(reader)
    expect paused is none or operation < 25  // So no moment was left out.
  })
}

// Lets a journal be written, but not the records, which begin at this offset.
fn limit_file_size() { main_host().edit_disk(disk => disk.max_file_size = 4096) }

fn behind_journal(exit_code: u8, cause: Str = `"t/pages": it's too large`) -> CommandResult {
  outcome = if exit_code == 4 { "nothing is left to change, and" } else { "nothing changed, since" }
  refusal(exit_code, "{outcome} an earlier change is in force, but only in the journal: {cause}")
}

test "run again on a full disk, a batch, a move or an undo isn't said to be out of force"
    with scenarios {
  (command, input, again) = each(
    ("apply t", "serial 2\nadd 442079460000 New\n", behind_journal(4)),
    ("apply t", "add 1 A\nadd 1 B\nadd 5 A\nremove 5\n", behind_journal(4)),
    ("move t C1 New", "", behind_journal(4)),
    ("undo t 1", "", refusal(1, "1 isn't the table's serial, which is 0")),
  )
  with_serial(1, () => {
    limit_file_size()
    expect run_command(command, input).exit_code == 4
    expect run_command(command, input) == again
  })
}

// Why the journal that `limit_file_size` left can't be finished either.
table Obstacle | cause: Str {
  file_size    | `"t/pages": it's too large`
  syncs        | `"t/journal": the system reported an error`
  read_only    | `"t/pages": access is denied`
}

fn Obstacle.raise(self) {
  match self {
    :file_size => {}
    :syncs => main_host().edit_disk(disk => disk.syncs_before_failure = 0)
    :read_only => give_pages((0o444, 0, 0))
  }
}

fn mend_disk() {
  give_pages((0o644, 0, 0))
  main_host().edit_disk(disk => {
    disk.max_file_size = 1 << 30
    disk.syncs_before_failure = none
  })
}

// `after` is what a good disk would make of it, or none if that would refuse it.
data Request { arguments: Text, input: Text = "", after: Ledger? }

// With so few prefixes and names, a request often has nothing left to change.
fn any_request(before: Ledger) -> Request {
  latest = before.latest() else panic("the table has a serial")
  serial = latest.serial else panic("it's numbered")
  names = ["A", "B", "C"]
  changes = List.filled_by(Sim.below(4), _ => {
    carrier: Text? = if Sim.below(3) > 0 { sim.one_of(names) } else { none }
    (sim.one_of<Text>(["1", "1415", "1415555010012345"]), carrier)
  })

  var after = before, sent = Sent { serial: none, changes }
  match Sim.below(8) {
    0 => {
      after.undo(serial)
      return Request {
        arguments: "undo t {serial}",
        after: if before.undo_count > 0 { after } else { none },
      }
    }
    1 => {
      at = Sim.below(3)
      (from, to) = (names[at], names[(at + 1) % 3])
      after.send(Sent { serial: none, changes: [], move: (from, to) })
      return Request { arguments: "move t {from} {to}", after }
    }
    2 => return Request { arguments: "apply t", input: latest.text(), after }
    3 => return Request { arguments: "apply t", input: "serial {serial + 2}\n", after: none }
    4 => sent.serial = serial + 1
    else => {}
  }

  after.send(sent)
  Request { arguments: "apply t", input: sent.text(), after }
}

// Returns the listing, and those that undoing each batch in turn would give.
fn listings(take ledger: Ledger) -> List<Text> {
  var all = List<Text>()
  loop {
    serial = ledger.latest()?.serial else panic("the table has a serial")
    all.push("serial {serial}\n" + Model { threshold: 1, carriers: ledger.carriers() }.list())
    if ledger.undo_count == 0 { return all }
    ledger.undo(serial)
  }
}

test "behind a journal, the exit code says whether a request is in force, and nothing changes" (
  obstacle: Obstacle,
) with scenarios {
  on_machine(() => {
    var ledger = Ledger {}
    _ = output("create t --threshold 1")
    _ = output("apply t", "serial 1\n")
    ledger.send(Sent { serial: 1, changes: [] })

    // After some requests on a good disk, the first that writes is left in the journal.
    var count = 0
    while read_file_bytes("t/journal") is none {
      if count == 8 { limit_file_size() }
      request = any_request(ledger)
      _ = run_command(request.arguments, request.input)
      if request.after is some(changed) { ledger = changed }
      count += 1
    }

    obstacle.raise()
    journal = read_file_bytes("t/journal")
    for _ in 0..12 {
      request = any_request(ledger)
      outcome = run_command(request.arguments, request.input)
      expect read_file_bytes("t/journal") == journal
      if request.after is some(changed) {
        is_in_force = listings(changed) == listings(ledger)
        expect outcome == behind_journal(if is_in_force { 4 } else { 2 }, obstacle.cause)
      } else {
        expect outcome.exit_code == 1
      }
    }

    mend_disk()
    for listed in listings(ledger) {
      expect output("list t --serial") == listed and output("check t").starts_with("ok")
      _ = run_command("undo t {listed.lines()[0].trim_prefix("serial ")}")
    }
  })
}

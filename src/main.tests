// What the tests in scenes/ share. They run the real main on a simulated machine, and have a file
// for each subject.
import file_details
import sim
import tasks
import server/scenarios { CommandResult, main_host, read_file_bytes, run_command, write_file }
import ./model { Model }

// The tables that tests begin with.

// Runs a test's commands on a machine that has no table yet.
pub fn on_machine(scene: fn()) { scenarios.run(main, autostart: false, scene) }

pub const blocks = "add 1 Country\nadd 1415 Area\nadd 14155550100 Ported\n"

// The table `t` has those blocks, and no serial.
pub fn with_table(scene: fn()) {
  on_machine(() => {
    write_file("blocks", blocks)
    expect run_command("create t --threshold 2") == CommandResult {}
    expect output("apply t blocks") == "3 added, 0 moved, 0 removed, 0 unchanged\n"
    scene()
  })
}

// The table `t` has the serial `last`, and the batches since 0 have all moved the prefixes 1 and 2.
pub fn with_serial(last: Int, scene: fn()) {
  with_table(() => {
    for serial in 0..=last {
      _ = output("apply t", "serial {serial}\nadd 1 C{serial}\nadd 2 C{serial}\n")
    }

    scene()
  })
}

// Area has a prefix at every depth, and the one that batch 2 took from it can be brought back.
pub fn with_spread_carrier(scene: fn()) {
  with_table(() => {
    _ = output("apply t", "serial 1\nadd 2 Area\nadd 3 Area\nadd 1415555 Area\n")
    _ = output("apply t", "serial 2\nremove 3\nadd 44207946000 Area\n")
    scene()
  })
}

// What they send.

// The first makes the root a direct table, names a new carrier, and frees and reuses pages. The
// second changes that table in place, and the third makes it a list again.
pub const crowding = "add 2 New\nadd 3 New\nremove 14155550100\nadd 4420 Area\n"
pub const editing = "add 1 Area\nadd 14 Ported\nremove 2\n"
pub const thinning = "remove 1\nremove 14\nremove 3\n"

pub const comment = "# a comment ...\n"

// A batch that takes more than one read, with a change at each end. Every line has 16 bytes.
pub fn long_batch(carrier: Str) -> Text {
  "add 700000000 {carrier}\n" + comment.repeat(10_000) + "add 800000000 {carrier}\n"
}

// This much input makes a lookup load the whole table.
pub const many = 8000

// Ways to run a command.

pub fn output(arguments: Str, input: Str = "") -> Text {
  outcome = run_command(arguments, input)
  expect outcome.exit_code == 0 and outcome.stderr == ""
  outcome.stdout
}

pub fn after<T: Owned>(delay: Duration, act: fn() -> T) -> T {
  _ = tasks.sleep(delay)
  act()
}

// Kills a command before this file operation. Returns whether it ended first.
pub fn ends_before_kill(operation: Int, changes: Str, command: Str = "apply t") -> Bool {
  sim.pause_at_file_operation(operation, 1m, () => run_command(command, changes), sim.kill).1
    is none
}

// What a command should print.

pub const no_change = "0 added, 0 moved, 0 removed, 0 unchanged\n"

pub fn moved(count: Int) -> Text { "0 added, {count} moved, 0 removed, 0 unchanged\n" }

pub fn refusal(exit_code: u8, message: Str) -> CommandResult {
  CommandResult { exit_code, stderr: "prefixes: {message}\n" }
}

pub fn missing_end() -> CommandResult {
  refusal(1, "`end` is missing, so the batch may have been cut short")
}

pub fn expect_to_match(plain: Model, numbers: [Text]) {
  expect output("lookup t", numbers.join("\n")) == plain.lookup(numbers)
  expect output("list t") == plain.list()
  expect output("pages t") == plain.pages()
  expect output("check t").starts_with("ok: {plain.carriers.size} prefix")
}

// These are commands whose output shows what a table has.
pub const state: List<Text> = ["list t", "pages t", "check t", "lookup t 14155550100 149 200 4420"]
pub const numbered_state: List<Text> = ["list t --serial", "status t", "check t"]

// The table's files.

pub fn saved_pages() -> List<u8> {
  read_file_bytes("t/pages") else panic("the table has no pages")
}

pub fn table_files() -> List<Text> { main_host().run_function(() => io.list_names("t")) }

// A file's mode, owner and group.
pub type Permissions = (Int, Int, Int)

pub fn give_pages(permissions: Permissions) {
  (mode, user, group) = permissions
  main_host().run_function(() => {
    file_details.chown("t/pages", user, group)
    file_details.chmod("t/pages", mode)
  })
}

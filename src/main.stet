// prefixes COMMAND TABLE …
//
// The command that drives the engine. A table is a folder.
import cli
import io
import ./batch { BadLine, MissingEnd }
import ./damage { Damaged }
import ./history { CannotUndo, OutOfOrder }
import ./inspect
import ./journaled_file { Swapped, Undecided, Unfinished }
import ./lookup_command { BadNumbers }
import ./page_edit { Tally }
import ./records { TooLarge }
import ./serial { Serial }
import ./threshold { Threshold }
import ./update { BehindJournal }

// Routes telephone numbers to carriers by their longest stored prefix.
type Command =
  | create(table: cli.File, Create)  // make an empty table in a folder
  | apply(table: cli.File, batch: cli.File?, Apply)  // apply a batch, from a file or standard input
  | undo(table: cli.File, serial: Serial)  // take back the latest numbered batch
  | move(table: cli.File, from: Carrier, to: Carrier)  // give one carrier's prefixes to another
  | lookup(table: cli.File, numbers: List<Text>)  // route these numbers, or those on standard input
  | status(table: cli.File)  // print the table's serial, and how many batches can be undone
  | list(table: cli.File, Listing)  // print every prefix, as a batch that would add it
  | pages(table: cli.File)  // print each page's digits, form and entry count
  | check(table: cli.File)  // verify the whole table, and print its totals

type Carrier = Text
  where batch.is_carrier_name(it), "must be one word with no control characters, and not -"

data Create {
  threshold: Threshold = 64,  // a page with more entries than this is a direct table
}

data Apply {
  end: Bool,  // refuse a batch that doesn't close with the line `end`
}

data Listing {
  serial: Bool,  // begin with the line `serial N`, if the table has a serial
  end: Bool,     // close with the line `end`, once every prefix has been printed
}

Command is cli.Cli

fn run(command: Command) {
  match command {
    :create(folder, options) => records.create(folder.path(), options.threshold)
    :apply(folder, source, options) => apply(folder.path(), source?.path(), options.end)
    :undo(folder, serial) => print_tally(update.undo(folder.path(), serial))
    :move(folder, from, to) => move(folder.path(), from, to)
    :lookup(folder, numbers) => lookup_command.run(folder.path(), numbers)
    :status(folder) => inspect.status(folder.path())
    :list(folder, options) => inspect.list_prefixes(folder.path(), options.serial, options.end)
    :pages(folder) => inspect.list_pages(folder.path())
    :check(folder) => inspect.check(folder.path())
  }
}

fn apply(folder: Path, source: Path?, needs_end: Bool) {
  claim before update.apply(_, applied) { applied.has_end or not needs_end }

  // All of it is read before the table is locked, so a slow or bad batch holds nobody up.
  changes = batch.read(source, needs_end)
  match update.apply(folder, changes) {
    :applied(tally) => print_tally(tally)
    :already_applied(serial) => Console.print("serial {serial} is already applied")
  }
}

fn move(folder: Path, from: Carrier, to: Carrier) {
  if from == to {
    fail cli.invalid("prefixes", "FROM and TO are the same carrier")
  }

  print_tally(update.move(folder, from, to))
}

fn print_tally(tally: Tally) {
  Console.print(
    "{tally.added} added, {tally.moved} moved, {tally.removed} removed, {tally.unchanged} unchanged"
  )
}

fn main() -> u8 {
  command = cli.read<Command>("prefixes") catch e { return cli.report(e) }
  run(command) catch failure {
    return match failure {
      BadLine(e) => io.report(1, "prefixes: line {e.line_number}: {e.problem.message}")
      MissingEnd(_) =>
        io.report(1, "prefixes: `end` is missing, so the batch may have been cut short")
      OutOfOrder(e) => io.report(1, "prefixes: {e}")
      CannotUndo(e) => io.report(1, "prefixes: {e}")
      BadNumbers(_) => 1
      cli.Error(e) => cli.report(e)
      io.Error(e) => io.report(2, "prefixes: {e}")
      TooLarge(_) => io.report(2, "prefixes: the table would be too large for its file format")
      Swapped(_) => io.report(
        2,
        "prefixes: the table was swapped after this command opened it, so neither one was changed",
      )
      Damaged(e) => io.report(3, "prefixes: {e}")
      Unfinished(e) =>
        io.report(4, "prefixes: the batch is in force, but only journaled: {e.cause}")
      BehindJournal(e) => io.report(e.exit_code(), "prefixes: {e}")
      Undecided(e) => io.report(5, "prefixes: the batch may or may not be in force: {e.cause}")
    }
  }

  0
}

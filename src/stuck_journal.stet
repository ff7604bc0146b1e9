// What apply, undo and move answer while an earlier change is stuck in the journal.
//
// That change is in force, but `pages` can't be brought up to date, so nothing can be committed.
// Each command comes here as soon as it has opened the table. Its request is worked out in memory,
// and then dropped. The exit code is:
//
//     4         if it had nothing left to change, so that it's in force too
//     2         if it would have changed something
//     1 or 3    if it's refused or meets damage meanwhile, as on a good disk
part of update

pub data BehindJournal { cause: io.Error, is_in_force: Bool }

pub fn BehindJournal.exit_code(self) -> u8 {
  if @is_in_force { 4 } else { 2 }
}

pub BehindJournal is Shown {
  fn text(self) -> LogLine {
    outcome: LogLine = if @is_in_force {
      "nothing is left to change, and"
    } else {
      "nothing changed, since"
    }

    "{outcome} an earlier change is in force, but only in the journal: {@cause}"
  }
}

type Request = batch(Batch) | undo(Serial) | move(from: Str, to: Str)

fn behind_journal(take file: Records, cause: io.Error, take request: Request) -> BehindJournal {
  BehindJournal { cause, is_in_force: is_in_force(file, request) }
}

// Whether the request would change neither the serial nor any prefix, now or after any undo.
fn is_in_force(take file: Records, take request: Request) -> Bool {
  match take request {
    :batch(batch) => {
      history = History.read(file)
      if batch.stamp() is some(sent) { return not history.admits(sent) }
      is_correction_in_force(file, history, batch)
    }
    :undo(serial) => {
      // It always changes the serial. This only finds what else would have stopped it.
      _ = draft_undo(edit file, serial).save(edit file)
      false
    }
    :move(from, to) => {
      draft = draft_move(edit file, from, to)
      draft.tally.moved == 0 and not draft.moves_in_history
    }
  }
}

// Only its last change to each prefix counts, since the others leave no trace.
fn is_correction_in_force(take file: Records, history: History, take correction: Batch) -> Bool {
  Prepared { context, groups, .. } = prepare(file, correction, can_be_undone: false)
  last_changes = groups.map(group => context.spill.last_of_each(group))
  if history.could_reverse(file, context, last_changes.flatten()) { return false }

  tree_update.make_changes(edit file, context, last_changes).tally.changed() == 0
}

// The commands that change a table: apply, undo and move. Each works out its writes to the tree,
// the carriers' names and the history in memory, and then commits them all at once.
part stuck_journal

import io
import ./batch { Batch }
import ./carriers { Carriers }
import ./changes { Change }
import ./handover { Handover }
import ./history { History }
import ./page_edit { Context, Tally }
import ./records { Catalog, Pointer, Records }
import ./reversal { Undoing }
import ./serial { Serial }
import ./tree_update { UpdatedTree }

pub type Outcome = applied(Tally) | already_applied(Serial)

pub fn apply(folder: Path, take batch: Batch) -> Outcome {
  // A batch is never reported as done before it has been committed.
  claim if succeeds and result is :applied(_) { Records.commit returned _ }
  claim if succeeds and result is :already_applied(_) {
    any History.read(_) returned found {
      found.latest is not none and found.latest == (old batch).stamp()
    }
  }

  // It goes in by one commit, along with its serial, and only if that's the next. A correction
  // leaves the serial alone.
  claim Records.commit.calls.size <= 1
  claim before Records.commit(_, _) { History.save returned _ }
  claim before History.save(saved, _) {
    any History.read(_) returned found {
      if (old batch).serial is some(sent) {
        found.expects(sent) and saved.has_serial(sent.number)
      } else {
        saved.latest == found.latest
      }
    }
  }

  var file = Records.open(folder, :writing)
  if file.stuck_cause() is some(cause) { fail behind_journal(file, cause, :batch(batch)) }

  var history = History.read(file)
  stamp = batch.stamp()
  if stamp is some(sent) and not history.admits(sent) { return :already_applied(sent.serial) }
  if stamp is none { history.keep_correction(edit file, batch) }

  can_be_undone = stamp is not none and history.latest is not none
  Prepared { names, context, groups } = prepare(file, batch, can_be_undone)
  UpdatedTree { root, tally, replacements } = tree_update.make_changes(edit file, context, groups)
  if stamp is some(sent) {
    history.advance(edit file, sent, context.spill, replacements)
  }

  Draft { root, names, history, tally }.commit(file)
  :applied(tally)
}

// A batch in the table's own terms. `names` has its new carriers too.
data Prepared { names: Carriers, context: Context, groups: List<List<Change>> }

fn prepare(file: Records, take batch: Batch, can_be_undone: Bool) -> Prepared {
  var names = Carriers.read(file), ids: List<u32> = [0]
  for name, _ in batch.names.numbers { ids.push(names.id_of(name)) }

  threshold = file.catalog().threshold
  context = Context { spill: take batch.spill, ids, threshold, can_be_undone }
  Prepared { names, context, groups: take batch.groups }
}

pub fn undo(folder: Path, serial: Serial) -> Tally {
  claim if succeeds { Records.commit returned _ }

  // It goes in by one commit, only for the table's serial, and takes that back by one.
  claim Records.commit.calls.size <= 1
  claim before Records.commit(_, _) { History.save returned _ }
  claim before History.save(saved, _) {
    any History.read(_) returned found {
      found.has_serial(serial.number) and saved.is_just_before(found)
    }
  }

  var file = Records.open(folder, :writing)
  if file.stuck_cause() is some(cause) { fail behind_journal(file, cause, :undo(serial)) }

  draft = draft_undo(edit file, serial)
  tally = draft.tally
  draft.commit(file)
  tally
}

fn draft_undo(edit file: Records, serial: Serial) -> Draft {
  var history = History.read(file)
  reversal = history.take_back(serial)

  names = Carriers.read(file)
  Undoing { groups, spill } = reversal.load(file, names)
  reversal.release(edit file)
  ids = List.filled_by(names.count() + 1, id => u32(id))
  context = Context { spill, ids, threshold: file.catalog().threshold }
  updated = tree_update.make_changes(edit file, context, groups)

  // A prefix that the batch changed and changed back is no part of what the undo did.
  Draft { root: updated.root, names, history, tally: Tally { ..updated.tally, unchanged: 0 } }
}

// The names have to differ.
pub fn move(folder: Path, from: Str, to: Str) -> Tally {
  claim if succeeds {
    Records.commit returned _ or last Records.has_changes(_) returned false
  }

  // It goes in by one commit, which leaves the serial and the number of batches to undo alone.
  claim Records.commit.calls.size <= 1
  claim before Records.commit(_, _) { History.save returned _ }
  claim before History.save(saved, _) {
    any History.read(_) returned found {
      saved.latest == found.latest and saved.undo_count() == found.undo_count()
    }
  }

  var file = Records.open(folder, :writing)
  if file.stuck_cause() is some(cause) { fail behind_journal(file, cause, :move(from, to)) }

  draft = draft_move(edit file, from, to)
  tally = draft.tally

  // If nothing was found, a name that's new isn't worth saving.
  if file.has_changes() { draft.commit(file) }
  tally
}

fn draft_move(edit file: Records, from: Str, to: Str) -> Draft {
  var history = History.read(file), names = Carriers.read(file)
  handover = Handover { from: names.id_of(from), to: names.id_of(to) }
  moves_in_history = history.hand_over(edit file, handover)
  updated = tree_update.hand_over(edit file, handover)
  Draft { root: updated.root, names, history, tally: updated.tally, moves_in_history }
}

// What a command has worked out, beside the records that it has put in the file's memory. A move
// sets `moves_in_history` if it took a prefix that an undo would give back, which no tally counts.
data Draft {
  root: Pointer?,
  names: Carriers,
  history: History,
  tally: Tally,
  moves_in_history: Bool = false,
}

// Puts the names and the history in records too, still in memory.
fn Draft.save(take self, edit file: Records) -> Catalog {
  carriers = (take @names).save(edit file)
  Catalog { ..file.catalog(), root: @root, carriers, history: @history.save(edit file) }
}

// One header links to the tree, the names and the history, so they change together or not at all.
fn Draft.commit(take self, take file: Records) {
  catalog = @save(edit file)
  file.commit(catalog)
}

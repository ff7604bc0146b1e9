// The commands that change a table: apply, undo and move. Each works out its writes to the tree,
// the carriers' names and the history in memory, and then commits them all at once.
import ./batch { Batch }
import ./carriers { Carriers }
import ./handover { Handover }
import ./history { History }
import ./journaled_file { BehindJournal }
import ./page_edit { Context, Tally }
import ./records { Catalog, Pointer, Records }
import ./reversal { Undoing }
import ./serial { Serial }
import ./tree_update

pub type Outcome = applied(Tally) | already_applied(Serial)

pub fn apply(folder: Path, take batch: Batch) -> Outcome {
  // A batch is never reported as done before it has been committed.
  claim if succeeds and result is :applied(_) { Records.commit returned _ }
  claim if succeeds and result is :already_applied(_) {
    any History.read(_) returned found {
      found.latest is not none and found.latest == (old batch).stamp()
    }
  }

  // It goes in by one commit, along with its serial, and only if that's the next. A correction
  // leaves the serial alone.
  claim Records.commit.calls.size <= 1
  claim before Records.commit(_, _) { History.save returned _ }
  claim before History.save(saved, _) {
    any History.read(_) returned found {
      if (old batch).serial is some(sent) {
        found.expects(sent) and saved.has_serial(sent.number)
      } else {
        saved.latest == found.latest
      }
    }
  }

  var file = Records.open(folder, :writing)
  var history = History.read(file)
  if file.stuck_cause() is some(cause) {
    fail BehindJournal { cause, is_in_force: is_in_force(file, history, batch) }
  }

  stamp = batch.stamp()
  if stamp is some(sent) and not history.admits(sent) { return :already_applied(sent.serial) }
  if stamp is none { history.keep_correction(edit file, batch) }

  var names = Carriers.read(file)
  ids = ids_for(batch, edit names)
  context = Context {
    spill: take batch.spill,
    ids,
    threshold: file.catalog().threshold,
    can_be_undone: stamp is not none and history.latest is not none,
  }

  updated = tree_update.make_changes(edit file, context, take batch.groups)
  if stamp is some(sent) {
    history.advance(edit file, sent, context.spill, updated.replacements)
  }

  commit(file, updated.root, names, history)
  :applied(updated.tally)
}

// Gives the table's id for each of the batch's carriers.
fn ids_for(batch: Batch, edit names: Carriers) -> List<u32> {
  var ids: List<u32> = [0]
  for name, _ in batch.names.numbers { ids.push(names.id_of(name)) }
  ids
}

// Whether the batch would change neither the serial nor any prefix, now or after any undo.
fn is_in_force(take file: Records, history: History, take batch: Batch) -> Bool {
  if batch.stamp() is some(sent) { return not history.admits(sent) }

  var names = Carriers.read(file)
  ids = ids_for(batch, edit names)
  context = Context { spill: take batch.spill, ids, threshold: file.catalog().threshold }
  groups = batch.groups.map(group => context.spill.last_of_each(group))
  if history.could_reverse(file, context, groups.flatten()) { return false }

  // The file is dropped without a commit.
  tree_update.make_changes(edit file, context, groups).tally.changed() == 0
}

pub fn undo(folder: Path, serial: Serial) -> Tally {
  claim if succeeds { Records.commit returned _ }

  // It goes in by one commit, only for the table's serial, and takes that back by one.
  claim Records.commit.calls.size <= 1
  claim before Records.commit(_, _) { History.save returned _ }
  claim before History.save(saved, _) {
    any History.read(_) returned found {
      found.has_serial(serial.number) and saved.is_just_before(found)
    }
  }

  var file = Records.open(folder, :writing)
  var history = History.read(file)
  reversal = history.take_back(serial)

  names = Carriers.read(file)
  Undoing { groups, spill } = reversal.load(file, names)
  reversal.release(edit file)
  ids = List.filled_by(names.count() + 1, id => u32(id))
  context = Context { spill, ids, threshold: file.catalog().threshold }

  updated = tree_update.make_changes(edit file, context, groups)
  commit(file, updated.root, names, history)

  // A prefix that the batch changed and changed back is no part of what the undo did.
  Tally { ..updated.tally, unchanged: 0 }
}

// The names have to differ.
pub fn move(folder: Path, from: Str, to: Str) -> Tally {
  claim if succeeds {
    Records.commit returned _ or last Records.has_changes(_) returned false
  }

  // It goes in by one commit, which leaves the serial and the number of batches to undo alone.
  claim Records.commit.calls.size <= 1
  claim before Records.commit(_, _) { History.save returned _ }
  claim before History.save(saved, _) {
    any History.read(_) returned found {
      saved.latest == found.latest and saved.undo_count() == found.undo_count()
    }
  }

  var file = Records.open(folder, :writing)
  var history = History.read(file), names = Carriers.read(file)
  handover = Handover { from: names.id_of(from), to: names.id_of(to) }
  changes_history = history.hand_over(edit file, handover)

  updated = tree_update.hand_over(edit file, handover)
  if file.stuck_cause() is some(cause) {
    fail BehindJournal { cause, is_in_force: updated.tally.moved == 0 and not changes_history }
  }

  // If nothing was found, a name that's new isn't worth saving.
  if file.has_changes() { commit(file, updated.root, names, history) }
  updated.tally
}

// One header links to all three, so they change together or not at all.
fn commit(take file: Records, root: Pointer?, take names: Carriers, history: History) {
  carriers = names.save(edit file)
  catalog = Catalog { ..file.catalog(), root, carriers, history: history.save(edit file) }
  file.commit(catalog)
}

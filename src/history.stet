// What a table remembers of its numbered batches.
import bytes { Bytes }
import ./batch { Batch }
import ./carriers { Carriers }
import ./changes { Change, Replacement, Spill }
import ./handover { Handover }
import ./page_edit { Context }
import ./records { Extent, HistoryLink, Records }
import ./reversal { Reversal }
import ./serial { Digest, Serial, Stamp }

const max_steps = 10

// A batch that can be undone, and the digest of the one before it.
data Step { previous_digest: Digest, reversal: Reversal }

data SavedHistory { latest: Stamp, steps: List<Step> }
  where steps.size <= min(max_steps, latest.serial.number)

SavedHistory is Bytes { is_saved = true }

// `latest` is from the batch that gave the table its serial, if it has one. The last of `steps` is
// that batch's, and the others lead up to it.
pub type History {
  pub readonly latest: Stamp? = none,
  steps: List<Step> = [],
  extent: Extent? = none,
}
  claim @steps.size <= 10 and (@latest is not none or @steps.is_empty())

// A numbered batch is neither the next nor the one that gave the table its serial.
pub data OutOfOrder { sent: Serial, current: Serial }

pub OutOfOrder is Shown {
  fn text(self) -> LogLine {
    expected: LogLine = "serial {@current.number + 1} is expected next"
    if @sent == @current {
      "serial {@sent.number} was applied with other text, and {expected}"
    } else {
      "serial {@sent.number} is out of order, since {expected}"
    }
  }
}

pub type CannotUndo =
  | no_serial
  | not_latest(asked: Serial, current: Serial)
  | not_remembered(Serial)

pub CannotUndo is Shown {
  fn text(self) -> LogLine {
    match self {
      :no_serial => "the table has no serial, so nothing can be undone"
      :not_latest(asked, current) =>
        "{asked.number} isn't the table's serial, which is {current.number}"
      :not_remembered(serial) =>
        "serial {serial.number} can't be undone: it was the table's first, or has been forgotten"
    }
  }
}

pub fn History.read(file: Records) -> History {
  link = file.catalog().history else return History {}
  record = file.read(link.pointer)
  saved = bytes.try_decode<SavedHistory>(record.payload)
    else fail records.damaged(record.extent.address, "isn't a history")
  History { latest: saved.latest, steps: saved.steps, extent: record.extent }
}

pub fn History.undo_count(self) -> Size { @steps.size }

pub spec fn History.expects(self, serial: Serial) -> Bool {
  latest = @latest else return true
  serial.number == latest.serial.number + 1
}

// Whether this has the serial before the other's, and one batch fewer to undo.
pub spec fn History.is_just_before(self, later: History) -> Bool {
  @latest is some(latest)
    and later.has_serial(latest.serial.number + 1)
    and @steps.size == later.steps.size - 1
}

pub spec fn History.has_serial(self, number: Int) -> Bool {
  @latest is some(latest) and latest.serial.number == number
}

// Returns false for a batch that's already applied.
pub fn History.admits(self, stamp: Stamp) -> Bool {
  claim if @expects(stamp.serial) {
    succeeds and result
  } else if @latest == stamp {
    succeeds and not result
  } else {
    fails
  }

  latest = @latest else return true
  if stamp == latest { return false }
  if stamp.serial.number - 1 != latest.serial.number {
    fail OutOfOrder { sent: stamp.serial, current: latest.serial }
  }

  true
}

// Makes a batch the latest. Unless it's the first, it's remembered, by the carriers it replaced.
pub fn History.advance(
  edit self,
  edit file: Records,
  stamp: Stamp,
  spill: Spill,
  replacements: [Replacement],
) {
  claim if succeeds { @latest == stamp }
  claim if succeeds and old @latest is none { @steps.is_empty() }
  claim if succeeds and old @latest is some(previous) {
    @steps.size == min(old @steps.size + 1, 10)
      and @steps[@steps.size - 1].previous_digest == previous.digest
      and @steps[..@steps.size - 1] == (old @steps).last_items(9)
  }

  if @latest is some(previous) {
    if @steps.size == max_steps { @steps.remove(0).reversal.release(edit file) }
    reversal = Reversal.store(edit file, spill, replacements)
    @steps.push(Step { previous_digest: previous.digest, reversal })
  }

  @latest = stamp
}

// Makes the batch before this one the latest, and returns what takes this one back.
pub fn History.take_back(edit self, serial: Serial) -> Reversal {
  claim succeeds == ((old self).has_serial(serial.number) and old @steps.size > 0)
  claim if succeeds { @is_just_before(old self) }
  claim if succeeds and (old @steps).last() is some(last) {
    result == last.reversal
      and @latest?.digest == last.previous_digest
      and @steps + [last] == old @steps
  }

  latest = @latest else fail CannotUndo.no_serial
  if serial != latest.serial { fail CannotUndo.not_latest(serial, latest.serial) }

  step = @steps.pop() else fail CannotUndo.not_remembered(serial)
  @latest = Stamp { serial: Serial { number: serial.number - 1 }, digest: step.previous_digest }
  take step.reversal
}

// Sees that no undo touches a prefix that this correction names, whether or not it changes it.
pub fn History.keep_correction(edit self, edit file: Records, correction: Batch) {
  claim @latest == old @latest and @steps.size == old @steps.size

  if @steps.is_empty() { return }

  named = correction.groups.flatten()
  for edit step in @steps {
    step.reversal.leave_alone(edit file, correction.spill, named)
  }
}

// Whether an undo would reverse any of these sorted changes, each of which is to another prefix.
pub fn History.could_reverse(self, file: Records, context: Context, changes: [Change]) -> Bool {
  for step in @steps {
    if step.reversal.reverses(file, context, changes) { return true }
  }

  false
}

// Sees that an undo gives the new carrier what it would have given back to the old one. Had its
// batch never been sent, those prefixes would have been handed over with the rest. Returns whether
// there were any.
pub fn History.hand_over(edit self, edit file: Records, handover: Handover) -> Bool {
  claim @latest == old @latest and @steps.size == old @steps.size

  var has_any = false
  for edit step in @steps {
    if step.reversal.hand_over(edit file, handover) { has_any = true }
  }

  has_any
}

// Returns the link for the catalog.
pub fn History.save(self, edit file: Records) -> HistoryLink? {
  payload = bytes.encode(SavedHistory { latest: try @latest, steps: @steps })
  link = file.catalog().history
  if link is some(stored) and file.read(stored.pointer).payload == payload { return link }

  in_use = @steps.flat_map(step => step.reversal.extents()).sum(extent => extent.capacity)
  HistoryLink {
    pointer: file.put(@extent, payload),
    peak_bytes: max(in_use, link?.peak_bytes else 0),
  }
}

// Verifies all that's remembered, and returns the room that it uses.
pub fn History.check(self, file: Records, names: Carriers) -> List<Extent> {
  var used: List<Extent> = [@extent else return []]
  for step in @steps {
    _ = step.reversal.load(file, names)
    used.append(step.reversal.extents())
  }

  used
}

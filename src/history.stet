// What a table remembers of its numbered batches.
import bytes { Bytes }
import ./records { Extent, HistoryLink, Records }
import ./serial { Serial, Stamp }

data SavedHistory { latest: Stamp }

SavedHistory is Bytes { is_saved = true }

// `latest` is from the batch that gave the table its serial, if it has one.
pub type History { pub readonly latest: Stamp? = none, extent: Extent? = none }

// A numbered batch is neither the next nor the one that gave the table its serial.
pub data OutOfOrder { sent: Serial, current: Serial }

pub OutOfOrder is Shown {
  fn text(self) -> LogLine {
    expected: LogLine = "serial {@current.number + 1} is expected next"
    if @sent == @current {
      "serial {@sent.number} was applied with other text, and {expected}"
    } else {
      "serial {@sent.number} is out of order, since {expected}"
    }
  }
}

pub fn History.read(file: Records) -> History {
  link = file.catalog().history else return History {}
  record = file.read(link.pointer)
  saved = bytes.try_decode<SavedHistory>(record.payload)
    else fail records.damaged(record.extent.address, "isn't a history")
  History { latest: saved.latest, extent: record.extent }
}

pub spec fn History.expects(self, serial: Serial) -> Bool {
  latest = @latest else return true
  serial.number == latest.serial.number + 1
}

// Returns false for a batch that's already applied.
pub fn History.admits(self, stamp: Stamp) -> Bool {
  claim if @expects(stamp.serial) {
    succeeds and result
  } else if @latest == stamp {
    succeeds and not result
  } else {
    fails
  }

  latest = @latest else return true
  if stamp == latest { return false }
  if stamp.serial.number - 1 != latest.serial.number {
    fail OutOfOrder { sent: stamp.serial, current: latest.serial }
  }

  true
}

pub fn History.advance(edit self, stamp: Stamp) { @latest = stamp }

// Returns the link for the catalog.
pub fn History.save(self, edit file: Records) -> HistoryLink? {
  payload = bytes.encode(SavedHistory { latest: try @latest })
  link = file.catalog().history
  if link is some(stored) and file.read(stored.pointer).payload == payload { return link }

  HistoryLink { pointer: file.put(@extent, payload) }
}

// Returns the room that it uses.
pub fn History.check(self) -> List<Extent> {
  if @extent is some(own) { [own] } else { [] }
}

// Where a batch's text comes from, and whether what was read is one version of it.
import crc
import file_details
import io
import unix { Metadata }
import ./line_source { LineSource }

// A copy that's under way is taken to write at least this often.
const longest_pause = 250ms

// Two changes that are this close may give a file the same times.
const longest_tick = 20ms

// With no `file`, it's standard input, which has to be read in order. That may still be a regular
// file, if a script has read some of it or opened it to write too. `opened` is how a regular file
// was before it was read, which was just after `opened_at`.
pub type BatchFile {
  path: Path?,
  pub readonly file: io.File?,
  opened: Metadata?,
  opened_at: Moment,
}

fn stdin_path() -> Path { "/dev/stdin" }

// With no path, it's standard input.
pub fn BatchFile.open(path: Path?) -> BatchFile {
  file = path.map(each => io.open(each)) else io.open_stdin()
  var input = BatchFile { path, file, opened: none, opened_at: Clock.now() }
  if input.metadata() is some(found) and found.kind is :file { input.opened = found }
  input
}

pub fn BatchFile.lines(self) -> LineSource { LineSource(is_summed: @opened is not none) }

// `lines` has read all of it, or is none if its text was refused.
pub fn BatchFile.fail_if_changed(self, lines: LineSource?) {
  before = @opened else return

  // A file that's half copied is most often empty, or cut off within a line.
  accepted = if lines is some(source) and source.bytes_read > 0 { source } else { none }
  @wait_for_writer(before, looks_unfinished: accepted is none)

  now = @metadata() else fail @changed()
  if now.size != before.size or now.modified != before.modified { fail @changed() }

  // `cp -p` puts that time back, but it can't put back this one. A rename or a chmod moves it too,
  // so only the bytes can tell those from an overwrite.
  is_touched = now.changed != before.changed
  if accepted is some(read) {
    is_in_doubt = is_touched or @opened_at - before.changed.moment() < longest_tick
    if is_in_doubt and not @still_holds(read, now.size) { fail @changed() }
  } else if is_touched {
    fail @changed()
  }
}

// A whole file can be read between two of its copier's writes, so this leaves time for the next.
fn BatchFile.wait_for_writer(self, before: Metadata, looks_unfinished: Bool) {
  // While a file is being emptied, it has its new size but its old times.
  age = if before.size == 0 { 0s } else { max(Clock.now() - before.changed.moment(), 0s) }
  if age >= longest_pause or not (@has_writer() else looks_unfinished) { return }

  if Timer.sleep(longest_pause - age) is not :woke {
    fail io.Error { path: @name(), reason: :canceled }
  }
}

// The system only says so of a file's own name, and not to everyone.
fn BatchFile.has_writer(self) -> Bool? {
  io.is_open_for_writing(try @path) catch io.Error { reason: :denied, .. } { none }
}

fn BatchFile.still_holds(self, read: LineSource, size: Int) -> Bool {
  if @file is some(file) { return read.checksum == checksum_from(file, 0) }

  start = Size.of(size - read.bytes_read) else return false
  read.checksum == checksum_from(io.open(stdin_path()), start)
}

fn checksum_from(file: io.File, start: Size) -> u64 {
  var checksum: u64 = 0, at = start, buffer = List.filled(128 << 10, u8(0))
  loop {
    count = file.read_at(at, edit buffer)
    if count == 0 { return checksum }
    checksum = crc.crc64(checksum, buffer[..count])
    at += count
  }
}

fn BatchFile.metadata(self) -> Metadata? {
  if @file is some(file) { return file_details.metadata_of(file) }
  file_details.metadata(stdin_path(), follow: true)
}

fn BatchFile.name(self) -> Str { @file?.name else "standard input" }
fn BatchFile.changed(self) -> io.Error { io.Error { path: @name(), reason: :changed } }

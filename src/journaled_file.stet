// A file that's changed in place, a whole batch at a time.
//
// A table's folder holds `pages`, and while a batch is being applied, `journal`, which is written
// as `journal.draft`. A batch counts from the moment that its journal is renamed. If its writer
// then stops, readers see the batch through the journal, and the next writer applies it again.
import file_changes
import io
import system { FileTime }
import ./damage { Damaged }
import ./journal { Writes }
import ./turns { Queue }

// `reading` is for a moment, and never while waiting for input or output. `walking` reads for as
// long as it likes.
pub type Access = reading | walking | writing

// The batch is safe in the journal, but `pages` couldn't be brought up to date.
pub data Unfinished { cause: io.Error }

// The journal could be neither saved nor taken back, so the batch may survive or vanish.
pub data Undecided { cause: io.Error }

// The folder's name no longer leads to the file that a writer opened. Nothing has been written.
pub data Swapped {}

// A disk that has failed may have become `read_only` with a batch in the journal, and a writer then
// opens `pages` just to read it. `stuck` means that `recover` couldn't finish that batch, for that
// reason or another. Only a file that's `ready` can be committed.
type State = ready | read_only(io.Error) | stuck(io.Error)

// `journal` has the writes that may not be in `file` yet. The file stays locked until it's dropped.
pub type JournaledFile {
  folder: Path,
  file: io.File,
  journal: Writes,
  folder_lock: io.Lock?,
  state: State = :ready,
}

fn pages_path(folder: Path) -> Path { "{folder}/pages" }
fn journal_path(folder: Path) -> Path { "{folder}/journal" }
fn draft_path(folder: Path) -> Path { "{folder}/journal.draft" }

pub fn create(folder: Path, contents: [u8]) {
  io.make_folders(folder)

  // Another table's journal would be applied to this one.
  if io.exists(journal_path(folder)) { fail io.error(journal_path(folder), :exists) }
  io.save_new(pages_path(folder), contents)
}

// This writes nothing. A writer then calls `recover`, once it trusts any journal that's there.
pub fn JournaledFile.open(folder: Path, access: Access) -> JournaledFile {
  // A writer only gets a file that still had the table's name once its wait was over.
  claim if succeeds and access is :writing { last is_swapped(_, _) returned false }

  if access is :writing { open_as_writer(folder) } else { open_as_reader(folder, access) }
}

fn open_as_reader(folder: Path, access: Access) -> JournaledFile {
  loop {
    file = io.open(pages_path(folder))
    folder_lock = wait_for_turn(folder, file, access)
    encoded = read_journal(folder)

    // A journal is found by its name, so after a swap it's another file's.
    if encoded is not none and is_swapped(folder, file) { continue }

    journal = decode_journal(encoded, file)
    return JournaledFile { folder, file, journal, folder_lock }
  }
}

fn open_as_writer(folder: Path) -> JournaledFile {
  claim if succeeds { last is_swapped(_, _) returned false }

  var state = State.ready
  file = io.open_to_write(pages_path(folder), create: false) catch cause {
    if not io.exists(journal_path(folder)) { fail cause }
    state = :read_only(cause)
    io.open(pages_path(folder))
  }

  folder_lock =
    wait_for_turn(folder, file, if state is :read_only(_) { :reading } else { :writing })
  encoded = read_journal(folder)
  if is_swapped(folder, file) { fail Swapped {} }

  journal = decode_journal(encoded, file)
  JournaledFile { folder, file, journal, folder_lock, state }
}

fn is_swapped(folder: Path, file: io.File) -> Bool {
  named = io.stat(pages_path(folder)) else return true
  not named.is_same_file(file.stat())
}

// Drops any draft that an earlier writer left, and finishes any batch that it left in the journal.
// If that can't be done, the file is `stuck`, and the batch is still read through the journal.
pub fn JournaledFile.recover(edit self) {
  // That writer may have been killed before the journal's name was durable.
  claim before io.File.write_at(_, _, _) { io.sync_parent returned _ }
  claim before io.File.resize(_, _) { io.sync_parent returned _ }

  @finish_earlier() catch cause {
    if not @has_changes() { fail cause }
    @state = :stuck(cause)
  }
}

// Why `recover` couldn't finish an earlier batch, if it couldn't. Nothing can be committed then.
pub fn JournaledFile.stuck_cause(self) -> io.Error? {
  if @state is :stuck(cause) { cause } else { none }
}

fn JournaledFile.finish_earlier(edit self) {
  if @state is :read_only(cause) { fail cause }

  io.remove(draft_path(@folder), durable: false)
  _ = file_changes.remove_temps(@folder)  // The drafts of earlier versions had hidden names.
  if not @has_changes() { return }

  io.sync_parent(journal_path(@folder))
  apply(@journal, @folder, @file)
  @journal = Writes(@file.size())
}

// A walk locks the folder too, so a writer waits for it there, holding nothing that lookups need.
// It joins the lookups' queue only once no walk is left.
fn wait_for_turn(folder: Path, file: io.File, access: Access) -> io.Lock? {
  match access {
    :reading => {
      Queue.lookups.wait_to_read(file)
      file.lock(shared: true)
      none
    }
    :walking => {
      Queue.walks.wait_to_read(file)
      folder_lock = io.Folder.open_to_read(folder).lock(shared: true)
      file.lock(shared: true)
      folder_lock
    }
    :writing => {
      opened = io.Folder.open_to_edit(folder)  // It may have lost its name after the wait.
      Queue.walks.wait_to_write(file)
      _folder_lock = opened.lock()
      Queue.lookups.wait_to_write(file)
      file.lock()
      none
    }
  }
}

fn read_journal(folder: Path) -> List<u8>? {
  io.read(journal_path(folder)) catch io.Error { reason: :missing, .. } { return none }
}

// With no journal, there are no writes.
fn decode_journal(encoded: List<u8>?, file: io.File) -> Writes {
  saved = encoded else return Writes(file.size())

  // A journal appears whole or not at all, so no crash explains a bad one.
  journal = Writes.decode(saved) else fail Damaged { what: "its journal is unreadable" }
  if file.size() < journal.old_size { fail Damaged { what: "it's shorter than its journal says" } }
  journal
}

fn save(journal: Writes, folder: Path) {
  // A journal is on the disk before it has its name, and then so is the name.
  claim before io.File.sync(_) { file_changes.write_from returned _ }
  claim before io.rename(_, _, _) { io.File.sync returned _ }
  claim before io.sync_parent(_) { io.rename returned _ }
  claim if succeeds { io.sync_parent returned _ }

  // `replacing` only lends its owner, group and permissions, before anything is written.
  draft = io.create_new(draft_path(folder), replacing: pages_path(folder))
  file_changes.write_from(draft, 0, (edit out) => journal.encode(piece => out.add(piece)))
  draft.sync()
  draft.close()
  io.rename(draft_path(folder), journal_path(folder), durable: false)
  io.sync_parent(journal_path(folder))
}

fn apply(journal: Writes, folder: Path, file: io.File) {
  // The journal stays until the file is on the disk, and nothing is written after that.
  claim before io.remove(_, _) { io.File.sync returned _ }
  claim before io.File.write_at(_, _, _) { io.File.sync never called }
  claim before io.File.resize(_, _) { io.File.sync never called }
  claim if succeeds { io.File.sync returned _ and io.remove returned _ }

  // It writes just the bytes that a reader of the journal sees, and all of them.
  claim before io.File.resize(_, size) {
    size == journal.old_size and io.File.write_at never called
  }

  claim before io.File.write_at(_, at, data) {
    every i, byte in data { journal.byte_at(at + i) == byte }
  }

  claim before io.File.sync(_) {
    every offset: Size { journal.byte_at(offset) is none or was_written(offset) }
  }

  // A new block whose sync once failed can't be saved by writing it again, only by cutting it off.
  file.resize(journal.old_size)
  for patch in journal.patches.iter() {
    invariant _rest.is_valid()
      and every each in _rest.entries() { journal.patches.get(each.key) == each.value }
    invariant every offset: Size {
      journal.byte_at(offset) is none
        or was_written(offset)
        or any each in _rest.entries() { each.key <= offset < each.key + each.value.size }
    }

    file.write_at(patch.key, patch.value)
  }

  file.sync()
  io.remove(journal_path(folder))
}

spec fn was_written(offset: Int) -> Bool {
  any io.File.write_at(_, at, data) returned _ { at <= offset < at + data.size }
}

pub fn JournaledFile.size(self) -> Size { @journal.new_size }

pub fn JournaledFile.modified(self) -> FileTime { @file.stat().modified }

pub fn JournaledFile.has_changes(self) -> Bool { not @journal.patches.is_empty() }

// Fills `data` with the bytes from this offset on.
pub fn JournaledFile.read_into(self, at: Size, edit data: [u8]) {
  require data.is_empty() or at + data.size <= @size()
  claim every i in 0..data.size {
    if succeeds and @journal.byte_at(at + i) is some(byte) { data[i] == byte }
  }

  // Any other byte is the file's own.
  claim every contents: List<u8> {
    every i in 0..data.size {
      if succeeds and io.holds(@file.name, contents) and @journal.byte_at(at + i) is none {
        contents.get(at + i) == data[i]
      }
    }
  }

  stored = min(data.size, @journal.old_size - at)
  if stored > 0 and @file.read_at(at, edit data[..stored]) < stored { fail @file.error(:changed) }
  @journal.overlay(at, edit data)
}

// Returns `size` bytes, or fewer at the end of the file.
pub fn JournaledFile.read(self, at: Size, size: Size) -> List<u8> {
  if at >= @size() { return [] }

  var data = List.filled(min(size, @size() - at), u8(0))
  @read_into(at, edit data)
  data
}

// Returns the file's own first bytes, whatever the journal has for them.
pub fn JournaledFile.stored_start(self, size: Size) -> List<u8>? { @file.read_exact(0, size) }

// This and `append` only change the journal, in memory.
pub fn JournaledFile.write(edit self, at: Size, take data: List<u8>) { @journal.write(at, data) }

pub fn JournaledFile.append(edit self, data: [u8]) { @journal.append(data) }

pub fn JournaledFile.commit(take self) {
  // The file isn't touched until the journal is on the disk.
  claim before io.File.write_at(_, _, _) { save returned _ }
  claim before apply(_, _, _) { save returned _ }
  claim never uses io.File.resize except [apply, file_changes.write_from]
  claim if succeeds { apply returned _ }
  claim before save(_, _) { is_swapped(_, _) returned false }

  // It never replaces the journal of a batch that couldn't be finished.
  claim before save(_, _) { (old self).state is :ready }

  // No command gets here with such a file, since stuck_journal.stet has answered for it.
  if @state is :read_only(cause) | :stuck(cause) { fail cause }

  // Working out a large batch leaves time for a swap too.
  if is_swapped(@folder, @file) { fail Swapped {} }

  path = journal_path(@folder)
  save(@journal, @folder) catch cause {
    io.remove(draft_path(@folder), durable: false) catch _ {}  // Or else the next writer does.

    // A save that fails at its last sync leaves the file with its name.
    {
      if io.exists(path) { io.remove(path) }
    } catch _ {
      fail Undecided { cause }
    }

    fail cause
  }

  apply(@journal, @folder, @file) catch cause { fail Unfinished { cause } }
}

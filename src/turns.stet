// Queues for a file's lock, which by itself lets new readers in ahead of a waiting writer.
//
// A place in a queue is a shared lock on one byte of the file, of a kind that's separate from the
// file's own lock. So anyone who can read the file can take one at once, nothing is written, and it
// ends when the file is closed or its process is killed. Those who arrive together may share a
// place. A queue only settles the order, and it's still the file's lock that keeps them apart.
import io

// Each kind of reader has its own queue with the writers. The columns give the first place's byte.
pub table Queue | readers: Size   | writers: Size {
  walks         | 0               | place_count
  lookups       | 2 * place_count | 3 * place_count
}

// Numbering starts again whenever a queue is empty.
const place_count = 1 << 48

// Waits for the writers that are in the queue now. Later ones wait for this reader.
pub fn Queue.wait_to_read(self, file: io.File) {
  end = end_of(file, @writers)
  if end == 0 { return }

  take_place(file, @readers + end - 1)
  wait_until_free(file, @writers, end)
}

// Waits for all who are in the queue now. Anyone later waits for this writer.
pub fn Queue.wait_to_write(self, file: io.File) {
  end = max(end_of(file, @writers), end_of(file, @readers))
  take_place(file, @writers + end)
  wait_until_free(file, @writers, end)
  wait_until_free(file, @readers, end)
}

// Returns the place after the last that's taken.
fn end_of(file: io.File, first: Size) -> Int {
  if not is_any_taken(file, first, place_count) { return 0 }

  place_count.partition_point(place => is_any_taken(file, first + place, place_count - place))
}

fn wait_until_free(file: io.File, first: Size, count: Int) {
  var waited = 0s
  while count > 0 and is_any_taken(file, first, count) {
    pause = min(1ms + waited / 100, 50ms)
    if Timer.sleep(pause) is not :woke { fail file.error(:canceled) }
    waited += pause
  }
}

fn is_any_taken(file: io.File, at: Size, count: Int) -> Bool {
  match Disk.is_locked(file.handle, at, count) {
    :locked => true
    :unlocked => false
    :failed(reason) => fail file.error(reason)
  }
}

fn take_place(file: io.File, at: Size) {
  if Disk.lock(file.handle, at, 1, :shared) is :failed(reason) { fail file.error(reason) }
}

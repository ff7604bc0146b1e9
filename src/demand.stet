// Decides when a running lookup stops reading pages one by one, and loads the whole table.
//
// That's once its input is long enough to pay for the loading, which goes by the room that the
// pages take. The file doesn't record that, so there are two ways to find it:
// - `rough_page_bytes` reads nothing, and settles most cases. But it counts free room, which can be
//   most of a file that has grown.
// - A `Survey` is exact, but has to go down the tree. So it's only asked if the rough size is too
//   large, and free room may be why.
import io
import ./damage { Damaged }
import ./records { Records, Version }
import ./snapshot
import ./survey { Survey }

// A shorter input is answered page by page, however small the table is.
const min_input_bytes = 32 << 10

// Reading pages one by one for a byte of input takes about as long as loading this many bytes.
const page_bytes_per_input_byte = 512

pub type Plan = read_pages | load_table

// The last two stand until a batch changes the table, so a load that fails isn't tried again.
type Stage = undecided | chose_to_load | survey_failed

// What has been asked of the table since a batch last changed it. The survey goes on from where it
// stopped, as more input comes.
pub type Demand {
  version: Version? = none,
  input_bytes: Int = 0,
  survey: Survey? = none,
  stage: Stage = :undecided,
}

pub fn Demand.new() -> Demand { Demand {} }

// Counts a piece of input, and returns how to answer it.
pub fn Demand.add_input(edit self, file: Records, size: Size) -> Plan {
  if @version != file.version { self = Demand { version: file.version } }

  @input_bytes += size
  if @stage is not :undecided or @input_bytes < min_input_bytes { return :read_pages }

  @stage = @decide(file)
  if @stage is :chose_to_load { :load_table } else { :read_pages }
}

fn Demand.decide(edit self, file: Records) -> Stage {
  max_bytes = min(@input_bytes * page_bytes_per_input_byte, snapshot.max_page_bytes)
  if rough_page_bytes(file) <= max_bytes { return :chose_to_load }
  if not file.has_free_room() { return :undecided }

  var survey = @survey.take() else Survey(file)
  is_within = survey.is_within(file, max_bytes) catch failure {
    match failure {
      // That only concerns a lookup that visits the page.
      Damaged(_) | io.Error(_) => return :survey_failed
    }
  }

  @survey = survey
  if is_within { :chose_to_load } else { :undecided }
}

// The size that the file would have with nothing to undo. It's less if pages have reused that room,
// so `Snapshot.load` keeps to `max_page_bytes` by itself.
fn rough_page_bytes(file: Records) -> Int {
  file.file_size() - (file.catalog().history?.peak_bytes else 0)
}

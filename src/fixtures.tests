// Ways to fill the table `t`, for the tests of several modules.
import io
import ./batch
import ./update

pub fn change(text: Str) { _ = update.apply("t", batch.parse(text)) }

// The program's first version wrote these, at a threshold of 2. Its last batch is in the journal.
const first_pages: [u8] = embed "../test/first_format/pages"
const first_journal: [u8] = embed "../test/first_format/journal"

// The second version wrote this, with the same prefixes. Its links have no checksums.
pub const second_pages: [u8] = embed "../test/second_format/pages"

pub type OldTable = first_format | second_format

pub fn OldTable.save(self) {
  io.make_folders("t")
  match self {
    :first_format => {
      io.save("t/pages", first_pages)
      io.save("t/journal", first_journal)
    }
    :second_format => io.save("t/pages", second_pages)
  }
}

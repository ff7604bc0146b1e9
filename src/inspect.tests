import system { FakeDisk }
import ./damage { Damaged }
import ./first_format/keys { link_below }
import ./first_format/page { Page }
import ./first_format/page_format
import ./records { Catalog }
import ./stems { Entry, stem_of }
import ./update

with Fs, Disk, FileInfo, FileControl = FakeDisk.new()

// The root comes straight after the header.
const root_address: u32 = 128

// Returns what `check` finds in a table with no carriers, whose root has a good checksum.
fn fault_with_root(payload: [u8]) -> Text? {
  records.create("t", 1)
  var file = Records.open("t", :writing)
  root = file.put(none, payload)
  file.commit(Catalog { threshold: 1, root })
  check("t") catch Damaged { what } { return what }
  none
}

fn list_of(entries: [Entry]) -> List<u8> {
  var page = Page.empty()
  for entry in entries { page.set(entry.key, entry.value) }
  page_format.encode(page)
}

fn link_to(address: u32) -> Entry { Entry { key: link_below(stem_of("415")), value: address } }

const prefix = Entry { key: stem_of("4"), value: 7 }

test fault_with_root {
  "X"                              => "the record at byte 4096 isn't a page"
  "D"                              => "the record at byte 4096 isn't a page"
  list_of([])                      => "the record at byte 4096 is an empty page"
  list_of([prefix, link_to(1)])    => "the record at byte 4096 has the wrong form"
  list_of([link_to(root_address)]) => "the record at byte 4096 has two links to it"
  list_of([link_to(1000)])         => "the record at byte 32000 is cut short"
  list_of([prefix])                => "carrier 7 has no name"
}

test "a move reports a loop of links, and doesn't follow it forever" {
  _ = fault_with_root(list_of([link_to(root_address)]))
  expect update.move("t", "A", "B") fails Damaged {
    what: "the record at byte 4096 has two links to it",
  }
}

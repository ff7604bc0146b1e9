// Turns a page of the first format into the one that the rest of the program uses.
//
// It's apart from page.stet because the decoder's `must not panic` covers all that it imports.
import ./keys { is_link }
import ./page { Page }
import ../open_page { OpenPage }
import ../stems { stem_count }

// Every link leads to a record, since even a leaf had its own.
pub fn opened(page: Page) -> OpenPage {
  var open = OpenPage {}
  for entry in page.entries() {
    if is_link(entry.key) {
      open.links.push(entry.key - stem_count, :record(entry.value))
    } else {
      open.prefixes.push(entry)
    }
  }

  open
}

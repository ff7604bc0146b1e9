// Reads the digit tree's pages from the file.
import ./page { Page }
import ./page_format
import ./records { Address, Extent, Records }
import ./stems { Value, digits_of, is_link, stem_in }

pub fn read_page(file: Records, address: Address) -> (Page, Extent) {
  record = file.read(address)
  page = page_format.decode(record.payload) else fail records.damaged(address, "isn't a page")
  (page, record.extent)
}

// An entry that a walk has yet to visit, in a page that `start` digits lead to.
data Unvisited { start: Size, digits: Text, is_link: Bool, value: Value }

// Visits every page and every prefix, in dictionary order, with the digits that lead to each.
pub fn walk<E>(
  file: Records,
  on_page: fn(Str, Page, Extent) fails E,
  on_prefix: fn(Str, Value) fails E,
) {
  root = file.catalog().root else return

  // This keeps a stack of its own, since a prefix may be of any length.
  var stack: List<Unvisited> = [Unvisited { start: 0, digits: "", is_link: true, value: root }]
  var digits = "", seen = Set<Address>()
  while stack.pop() is some(next) {
    digits.truncate(next.start)
    digits.add(next.digits)
    if not next.is_link {
      on_prefix(digits, next.value)
      continue
    }

    if seen.has(next.value) { fail records.damaged(next.value, "has two links to it") }
    seen.add(next.value)
    (page, extent) = read_page(file, next.value)
    on_page(digits, page, extent)
    stack.append(last_to_first(page, digits.size))
  }
}

fn last_to_first(page: Page, start: Size) -> List<Unvisited> {
  var entries = page.entries().map(entry => Unvisited {
    start,
    digits: digits_of(stem_in(entry.key)),
    is_link: is_link(entry.key),
    value: entry.value,
  })

  // The sort is stable, so a prefix stays ahead of the link below it.
  entries.sort_by(entry => entry.digits[..])
  entries.reverse()
  entries
}

// Applies a batch to the tree.
//
// It takes the changes in the order of their digits, and keeps just the pages from the root to the
// current prefix open. So it reads and writes each page once, and settles its form once.
import ./batch { Batch }
import ./carriers { Carriers }
import ./changes { Change, Spill }
import ./page { Page }
import ./page_format
import ./records { Address, Catalog, Extent, Records }
import ./stems { EntryKey, Value, link_below }
import ./tree

// How many of a batch's changes had each effect.
pub data Tally { added: Int = 0, moved: Int = 0, removed: Int = 0, unchanged: Int = 0 }

fn Tally.count(edit self, before: Value?, after: Value?) {
  if before == after {
    @unchanged += 1
  } else if before is none {
    @added += 1
  } else if after is none {
    @removed += 1
  } else {
    @moved += 1
  }
}

pub fn apply(folder: Path, take batch: Batch) -> Tally {
  var file = Records.open(folder, :writing)
  var names = Carriers.read(file), tally = Tally {}
  var path = OpenPath { pages: [OpenPage.read(file, file.catalog().root)], links: [] }
  var ids: List<u32> = [0]
  for name, _ in batch.names.numbers { ids.push(names.id_of(name)) }
  for group in batch.groups {
    for change in group {
      carrier = Value.of(ids[batch.spill.carrier(change)])
      tally.count(path.replace(edit file, batch.spill, change, carrier), carrier)
    }
  }

  root = path.close(edit file)
  catalog = Catalog { ..file.catalog(), root, carriers: names.save(edit file) }
  file.commit(catalog)
  tally
}

// `extent` is none if the page isn't in the file yet.
type OpenPage { page: Page, extent: Extent?, is_changed: Bool = false }

fn OpenPage.read(file: Records, stored_at: Address?) -> OpenPage {
  address = stored_at else return OpenPage { page: Page.empty(), extent: none }
  (page, extent) = tree.read_page(file, address)
  OpenPage { page, extent }
}

// Returns the value that the key had.
fn OpenPage.replace(edit self, key: EntryKey, value: Value?) -> Value? {
  before = @page.get(key)
  if before != value {
    @page.set(key, value)
    @is_changed = true
  }

  before
}

// Returns where the page is now. An empty page isn't kept.
fn OpenPage.close(edit self, edit file: Records) -> Address? {
  if not @is_changed { return @extent?.address }
  if @page.entry_count() == 0 {
    if @extent is some(extent) { file.release(extent) }
    return none
  }

  @page.settle_form(file.catalog().threshold)
  file.put(@extent, page_format.encode(@page))
}

// `links[depth]` is the key that leads from `pages[depth]` to the next.
type OpenPath { pages: List<OpenPage>, links: List<EntryKey> } where pages.size == links.size + 1

// Returns the carrier that the prefix had.
fn OpenPath.replace(
  edit self,
  edit file: Records,
  spill: Spill,
  change: Change,
  carrier: Value?,
) -> Value? {
  var depth: Size = 0
  while spill.code(change, depth + 1) != 0 { depth += 1 }

  var common = 0
  while common < min(depth, @links.size)
      and @links[common] == link_below(spill.code(change, common) - 1) {
    common += 1
  }

  while @links.size > common { @go_up(edit file) }
  while @links.size < depth {
    @go_down(file, link_below(spill.code(change, @links.size) - 1))
  }

  @pages[depth].replace(spill.code(change, depth) - 1, carrier)
}

fn OpenPath.go_down(edit self, file: Records, link: EntryKey) {
  child = OpenPage.read(file, @pages[@links.size].page.get(link))
  @pages.push(child)
  @links.push(link)
}

fn OpenPath.go_up(edit self, edit file: Records) {
  require @links.size > 0

  parent = @links.size - 1
  var child = @pages.remove(parent + 1)
  link = @links.remove(parent)
  address = child.close(edit file)
  _ = @pages[parent].replace(link, address)
}

// Returns where the root is now.
fn OpenPath.close(take self, edit file: Records) -> Address? {
  while @links.size > 0 { @go_up(edit file) }
  @pages[0].close(edit file)
}

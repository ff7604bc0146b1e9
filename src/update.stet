// Applies a batch to the tree.
//
// It goes down a level at a time, since the pages of a level don't depend on each other. A page
// whose changes go on into other records waits for those. So it reads and writes each page once,
// and settles its form once.
import ./batch { Batch }
import ./carriers { Carriers }
import ./changes { Change }
import ./open_page { Child, OpenPage, fits_in_leaf }
import ./packed_page
import ./page_edit { Context, Descent, Editor, Tally }
import ./records { Address, Catalog, Extent, Records }
import ./stems { Slot, first_full_stem }
import ./tree

pub fn apply(folder: Path, take batch: Batch) -> Tally {
  var file = Records.open(folder, :writing)
  var names = Carriers.read(file), ids: List<u32> = [0]
  for name, _ in batch.names.numbers { ids.push(names.id_of(name)) }
  context = Context { spill: take batch.spill, ids, threshold: file.catalog().threshold }

  var update = Update.at_root(file, context, take batch.groups), depth: Size = 1
  while not update.visits.is_empty() {
    update.visit_level(edit file, context, depth)
    depth += 1
  }

  root = update.close_waiting(edit file)
  catalog = Catalog { ..file.catalog(), root, carriers: names.save(edit file) }
  file.commit(catalog)
  update.tally
}

// A link, by the index of the waiting page that it's in.
data Place { parent: Size, slot: Slot }

data Visit { parent: Size, descent: Descent }

// The root has no place, and a page that isn't a record yet has no extent. `new_children` has the
// links that have to change.
data Waiting {
  place: Place?,
  extent: Extent?,
  page: OpenPage,
  is_changed: Bool,
  new_children: List<(Slot, Child)> = [],
}

// A page comes after its parent in `waiting`, and `visits` has the next level.
type Update { waiting: List<Waiting> = [], visits: List<Visit> = [], tally: Tally }

// A group is all of a link's changes, so it's passed down without a copy.
fn Update.at_root(file: Records, context: Context, take groups: List<List<Change>>) -> Update {
  var root = Waiting { place: none, extent: none, page: OpenPage {}, is_changed: false }
  if file.catalog().root is some(address) {
    (page, extent) = tree.read_page(file, address)
    root = Waiting { ..root, page, extent }
  }

  var editor = Editor {}, descents = List<Descent>()
  for code, edit group in groups {
    ending = group.partition_point(change => context.spill.code(change, 1) == 0)
    for change in group[..ending] {
      if editor.set_prefix(context, 0, change, edit root.page) { root.is_changed = true }
    }

    if ending == group.size { continue }

    group.remove_range(0, ending)
    slot = Slot(code - 1 - first_full_stem)
    descents.push(Descent { slot, child: root.page.links.child(slot), changes: group.take() })
  }

  var update = Update { tally: editor.tally }
  update.wait(root, descents)
  update
}

fn Update.wait(edit self, take page: Waiting, take descents: List<Descent>) {
  for descent in take descents { @visits.push(Visit { parent: @waiting.size, descent }) }
  @waiting.push(page)
}

fn Update.visit_level(edit self, edit file: Records, context: Context, depth: Size) {
  var editor = Editor {}
  for visit in @visits.take() {
    var page = OpenPage {}, extent: Extent? = none, descents = List<Descent>()
    match visit.descent.child {
      :missing => {}
      :leaf(entries) => page.become_leaf(entries)
      :record(address) => {
        (stored, stored_at) = tree.read_page(file, address)
        page = stored
        extent = stored_at
      }
    }

    place = Place { parent: visit.parent, slot: visit.descent.slot }
    is_changed = editor.apply(context, depth, visit.descent.changes, edit page, edit descents)
    if not descents.is_empty() {
      @wait(Waiting { place, extent, page, is_changed }, descents)
    } else if is_changed {
      _ = @store(edit file, place, extent, page)
    }
  }

  @tally.add(editor.tally)
}

// Returns where the root is now.
fn Update.close_waiting(edit self, edit file: Records) -> Address? {
  var address: Address? = none
  while @waiting.pop() is some(popped) {
    var last = popped
    address = last.extent?.address
    if not last.is_changed and last.new_children.is_empty() { continue }

    last.new_children.sort_by(((slot, _)) => slot)
    last.page.links = page_edit.relinked(last.page.links, last.new_children)
    address = @store(edit file, last.place, last.extent, last.page)
  }

  address
}

// Returns the page's address, if it has a record now. An empty page isn't kept.
fn Update.store(
  edit self,
  edit file: Records,
  place: Place?,
  extent: Extent?,
  page: OpenPage,
) -> Address? {
  threshold = file.catalog().threshold
  if page.as_child(threshold) is some(child) and (child is :missing or place is not none) {
    if extent is some(freed) { file.release(freed) }
    @relink(place, child)
    return none
  }

  var payload = List<u8>()
  packed_page.pack(page, threshold, edit payload)
  address = file.put(extent, payload)
  if address != extent?.address { @relink(place, :record(address)) }
  address
}

fn Update.relink(edit self, place: Place?, take child: Child) {
  if place is some(link) { @waiting[link.parent].new_children.push((link.slot, child)) }
}

// Carries a batch's changes, or a handover, down the tree, and stores the pages that change.
//
// It goes down a level at a time, since the pages of a level don't depend on each other. A page
// whose changes go on into other records waits for those. So it reads and writes each page once,
// and settles its form once.
part tree_update_job

import cores
import ./changes { Change, Replacement }
import ./handover { Handover }
import ./open_page { Child, OpenPage }
import ./packed_page
import ./page_edit { Context, Descent, Editor, Tally }
import ./records { Address, Extent, Pointer, Records, Rewrites, Scan }
import ./stems { Slot, first_full_stem }
import ./threshold { Threshold }
import ./tree

// `root` is where the root is now. `replacements` is empty unless the batch can be undone.
pub data UpdatedTree { root: Pointer?, tally: Tally, replacements: List<Replacement> }

// `groups` has the sorted changes for each first code.
pub fn make_changes(
  edit file: Records,
  context: Context,
  take groups: List<List<Change>>,
) -> UpdatedTree {
  Update.for_changes(file, context, groups).run(edit file, :changes(context))
}

pub fn hand_over(edit file: Records, handover: Handover) -> UpdatedTree {
  Update.for_handover(file, handover).run(edit file, :handover(handover))
}

// What's done to each page that's visited.
type Work = changes(read Context) | handover(Handover)

// A link, by the index of the waiting page that it's in.
data Place { parent: Size, slot: Slot }

data Visit { parent: Size, descent: Descent }

// The root has no place, and a page that isn't a record yet has no extent. `new_children` has the
// links that have to change.
data Waiting {
  place: Place?,
  extent: Extent?,
  page: OpenPage,
  is_changed: Bool,
  new_children: List<(Slot, Child)> = [],
}

fn Waiting.root(file: Records) -> Waiting {
  root = Waiting { place: none, extent: none, page: OpenPage {}, is_changed: false }
  (page, extent) = tree.read_page(file, file.catalog().root else return root)
  Waiting { ..root, page, extent }
}

// A page comes after its parent in `waiting`, and `visits` has the next level.
type Update {
  waiting: List<Waiting> = [],
  visits: List<Visit> = [],
  tally: Tally,
  replacements: List<Replacement>,
}

// A group is all of a link's changes, so it's passed down without a copy.
fn Update.for_changes(file: Records, context: Context, take groups: List<List<Change>>) -> Update {
  var root = Waiting.root(file), editor = Editor {}, descents = List<Descent>()
  for code, edit group in groups {
    ending = group.partition_point(change => context.spill.code(change, 1) == 0)
    for change in group[..ending] {
      if editor.set_prefix(context, 0, change, edit root.page.prefixes) { root.is_changed = true }
    }

    if ending == group.size { continue }

    group.remove_range(0, ending)
    slot = Slot(code - 1 - first_full_stem)
    descents.push(Descent { slot, child: root.page.links.child(slot), changes: group.take() })
  }

  var update = Update { tally: editor.tally, replacements: take editor.replacements }
  update.wait(root, descents)
  update
}

fn Update.for_handover(file: Records, handover: Handover) -> Update {
  var root = Waiting.root(file), update = Update { tally: Tally {}, replacements: [] }
  var descents = List<Descent>()
  root.is_changed = hand_over_page(handover, edit root.page, edit update.tally, edit descents)
  update.wait(root, descents)
  update
}

// Any page may have some of the carrier's prefixes, so this goes on into every record below.
// Returns whether the page or its leaves changed.
fn hand_over_page(
  handover: Handover,
  edit page: OpenPage,
  edit tally: Tally,
  edit descents: List<Descent>,
) -> Bool {
  for link, stored in page.links.pointers {
    if Pointer.of(stored) is some(pointer) {
      descents.push(Descent { slot: page.links.slots[link], child: :record(pointer), changes: [] })
    }
  }

  moved = handover.apply(edit page)
  tally.moved += moved
  moved > 0
}

fn Update.run(take self, edit file: Records, work: Work) -> UpdatedTree {
  var depth: Size = 1, seen = Set<Address>()
  while not @visits.is_empty() {
    // A batch goes only as deep as its prefixes, but a handover would follow a loop forever.
    if work is :handover(_) {
      for pointer in @visits.filter_map(visit => visit.pointer()) {
        tree.mark_seen(edit seen, records.address_in(pointer))
      }
    }

    @visit_level(edit file, work, depth)
    depth += 1
  }

  root = @close_waiting(edit file)
  UpdatedTree { root, tally: @tally, replacements: take @replacements }
}

fn Update.wait(edit self, take page: Waiting, take descents: List<Descent>) {
  for descent in take descents { @visits.push(Visit { parent: @waiting.size, descent }) }
  @waiting.push(page)
}

fn Update.visit_level(edit self, edit file: Records, work: Work, depth: Size) {
  var all_relocated = List<Relocations>()
  for result in take run_jobs(file, work, depth, into_jobs(@visits.take())) {
    JobResult { tally, replacements, rewrites, rewritten, relocated, parents } = take result
    @tally.add(tally)
    @replacements.append(replacements)
    file.accept(rewrites)
    for Rewritten { place, pointer } in rewritten { @repoint(place, pointer) }
    all_relocated.push(relocated)
    for Parent { page, descents } in take parents { @wait(page, descents) }
  }

  // These come after all the rewrites, which would undo them.
  for Relocations { pages, payloads } in take all_relocated {
    for Relocated { place, extent, settled } in take pages {
      @relink(place, store(edit file, extent, settled, payloads))
    }
  }
}

fn run_jobs(
  file: Records,
  work: Work,
  depth: Size,
  take jobs: Deque<List<Visit>>,
) -> List<JobResult> {
  if jobs.size == 1 and jobs.pop_front() is some(only) { return [run_job(file, work, depth, only)] }

  (results, _) = cores.fold_stream(
    jobs,
    (edit left) => left.pop_front(),
    :in_order,
    List<JobResult>(),
    (take visits) => run_job(file, work, depth, visits),
    (edit done, take result) => done.push(result),
  )
  results
}

// Returns where the root is now.
fn Update.close_waiting(edit self, edit file: Records) -> Pointer? {
  threshold = file.catalog().threshold
  loop {
    var last = @waiting.pop() else panic("the root is the last to close")
    is_changed = last.is_changed or not last.new_children.is_empty()
    last.new_children.sort_by(((slot, _)) => slot)
    last.page.links = page_edit.relinked(last.page.links, last.new_children)
    place = last.place else {
      return if is_changed {
        store_root(edit file, last.extent, last.page)
      } else {
        file.catalog().root
      }
    }

    if is_changed {
      var payload = List<u8>()
      settled = settle(last.page, threshold, edit payload)
      @relink(place, store(edit file, last.extent, settled, payload))
    }
  }
}

// A record that was rewritten where it was has a new checksum, so its parent changes too.
fn Update.repoint(edit self, place: Place, pointer: Pointer) {
  edit parent = @waiting[place.parent]
  link = parent.page.links.position(place.slot)
  parent.page.links.pointers[link] = pointer
  parent.is_changed = true
}

fn Update.relink(edit self, place: Place, take child: Child) {
  @waiting[place.parent].new_children.push((place.slot, child))
}

// Returns what the page's parent has to hold now.
fn store(edit file: Records, extent: Extent?, take settled: Settled, payloads: [u8]) -> Child {
  match take settled {
    :packed(start, end) => :record(file.put(extent, payloads[start..end]))
    :in_parent(child) => {
      if extent is some(freed) { file.release(freed) }
      child
    }
  }
}

// The root has no parent to be a leaf of, so it has a record unless it's empty.
fn store_root(edit file: Records, extent: Extent?, root: OpenPage) -> Pointer? {
  if root.entry_count() == 0 {
    if extent is some(freed) { file.release(freed) }
    return none
  }

  var payload = List<u8>()
  packed_page.pack(root, file.catalog().threshold, edit payload)
  file.put(extent, payload)
}

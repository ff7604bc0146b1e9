// The part of a level that one core works on. It only reads the file, and returns what to write.
part of tree_update

// What became of a changed page. `packed` is a range of its job's `payloads`.
type Settled = in_parent(Child) | packed(start: Size, end: Size)

// A changed page that stayed in its record.
data Rewritten { place: Place, pointer: Pointer }

// A changed page that couldn't. `extent` is the record that it leaves, if it had one.
data Relocated { place: Place, extent: Extent?, settled: Settled }

// A job's relocated pages, and the bytes of those that need a record.
data Relocations { pages: List<Relocated>, payloads: List<u8> }

// A page that has to wait for the work that goes on below it.
data Parent { page: Waiting, descents: List<Descent> }

data JobResult {
  tally: Tally,
  replacements: List<Replacement>,
  rewrites: Rewrites,
  rewritten: List<Rewritten>,
  relocated: Relocations,
  parents: List<Parent>,
}

// A job is about a millisecond of work, and opening a page costs as much as a hundred changes.
pub const job_cost = 32_000
pub const visit_cost = 100

fn Visit.pointer(self) -> Pointer? {
  if @descent.child is :record(pointer) { pointer } else { none }
}

// Each job gets its own stretch of the file.
fn into_jobs(take visits: List<Visit>) -> Deque<List<Visit>> {
  visits.sort_by_int(visit => visit.pointer().map(records.offset_in) else 0)

  var jobs = Deque<List<Visit>>(), cost = job_cost
  for visit in take visits {
    if cost >= job_cost {
      jobs.push_back([])
      cost = 0
    }

    cost += visit_cost + visit.descent.changes.size
    jobs[jobs.size - 1].push(visit)
  }

  jobs
}

fn run_job(file: Records, work: Work, depth: Size, take visits: List<Visit>) -> JobResult {
  pointers = visits.filter_map(visit => visit.pointer())
  var scan = Scan(), editor = Editor {}, page = OpenPage {}, records_read = 0
  var relocated = List<Relocated>(), payloads = List<u8>()
  var parents = List<Parent>(), rewritten = List<Rewritten>()
  for visit in take visits {
    var extent: Extent? = none, descents = List<Descent>()
    match visit.descent.child {
      :missing => page.become_leaf([])
      :leaf(entries) => page.become_leaf(entries)
      :record(_) => {
        found = scan.advance(file, pointers[records_read..])
        _ = tree.decode(found.address, scan.payload(), edit page)
        extent = found
        records_read += 1
      }
    }

    place = Place { parent: visit.parent, slot: visit.descent.slot }
    is_changed = match work {
      :changes(context) =>
        editor.apply(context, depth, visit.descent.changes, edit page, edit descents)
      :handover(handover) => hand_over_page(handover, edit page, edit editor.tally, edit descents)
    }

    if not descents.is_empty() {
      parents.push(Parent { page: Waiting { place, extent, page, is_changed }, descents })
    } else if is_changed {
      settled = settle(page, file.catalog().threshold, edit payloads)
      if settled is :packed(start, _)
          and extent is not none
          and scan.rewrite(payloads[start..]) is some(pointer) {
        rewritten.push(Rewritten { place, pointer })
        payloads.truncate(start)
      } else {
        relocated.push(Relocated { place, extent, settled })
      }
    }
  }

  JobResult {
    tally: editor.tally,
    replacements: take editor.replacements,
    rewrites: scan.finish(),
    rewritten,
    relocated: Relocations { pages: relocated, payloads },
    parents,
  }
}

fn settle(page: OpenPage, threshold: Threshold, edit payloads: List<u8>) -> Settled {
  if page.as_child(threshold) is some(child) { return :in_parent(child) }

  start = payloads.size
  packed_page.pack(page, threshold, edit payloads)
  :packed(start, payloads.size)
}

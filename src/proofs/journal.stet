// What ties a journal's patches to the writes that were asked for.
part of journal

// Whether there's a patch at `start`, and it has a byte for this offset.
pub spec fn covers(patches: SortedMap<Size, List<u8>>, start: Size, offset: Int) -> Bool {
  patches.get(start) is some(patch) and start <= offset < start + patch.size
}

spec fn overlaps(patches: Patches, start: Size, at: Int, end: Int) -> Bool {
  patches.get(start) is some(patch) and start < end and at < start + patch.size
}

spec fn is_patched(patches: Patches, offset: Int) -> Bool {
  any start: Size { covers(patches, start, offset) }
}

spec fn are_disjoint(patches: Patches) -> Bool {
  patches.is_valid() and every first: Size {
    every second: Size {
      if first < second and patches.get(first) is some(patch) and patches.get(second) is not none {
        first + patch.size <= second
      }
    }
  }
}

spec fn are_within(patches: Patches, size: Int) -> Bool {
  every start: Size {
    if patches.get(start) is some(patch) { start < start + patch.size <= size }
  }
}

spec fn agree_with(patches: Patches, history: [Write]) -> Bool {
  every start: Size {
    if patches.get(start) is some(patch) {
      every offset in start..start + patch.size { latest(history, offset) == patch[offset - start] }
    }
  }
}

// Whether the patches have the history's bytes, but for some in `at..end`.
spec fn stand_for_rest(patches: Patches, history: [Write], size: Int, at: Int, end: Int) -> Bool {
  are_disjoint(patches)
    and are_within(patches, size)
    and agree_with(patches, history)
    and every offset: Size {
      at <= offset < end or latest(history, offset) is none or is_patched(patches, offset)
    }
}

spec fn stand_for(patches: Patches, history: [Write], size: Int) -> Bool {
  stand_for_rest(patches, history, size, 0, 0)
}

proof fn latest_write_wins(history: [Write], write: Write) {
  claim every offset: Int {
    latest(history + [write], offset)
      == if write.at <= offset < write.at + write.data.size {
        some(write.data[offset - write.at])
      } else {
        latest(history, offset)
      }
  }
}

spec fn is_written_within(before: Patches, after: Patches, start: Size, write: Write) -> Bool {
  was = before.get(start) else return false
  now = after.get(start) else return false
  end = write.at + write.data.size
  after.is_valid()
    and now.size == was.size
    and start <= write.at
    and end <= start + was.size
    and (every each: Size { each == start or after.get(each) == before.get(each) })
    and every offset in start..start + now.size {
      now[offset - start]
        == if write.at <= offset < end {
          write.data[offset - write.at]
        } else {
          was[offset - start]
        }
    }
}

proof fn writing_within_stands(
  before: Patches,
  after: Patches,
  history: [Write],
  size: Int,
  start: Size,
  write: Write,
) {
  require stand_for(before, history, size), is_written_within(before, after, start, write)
  claim stand_for(after, history + [write], size)

  prove are_disjoint(after)
}

proof fn filling_the_gap_stands(
  before: Patches,
  after: Patches,
  history: [Write],
  size: Int,
  at: Size,
  data: [u8],
) {
  require at < at + data.size <= size, stand_for_rest(before, history, size, at, at + data.size)
  require every each: Size { not overlaps(before, each, at, at + data.size) }
  require after.is_valid(), after.get(at) is some(patch) and patch == data
  require every each: Size { each == at or after.get(each) == before.get(each) }
  claim stand_for(after, history + [Write { at, data }], size)
}

proof fn cutting_keeps_the_rest(
  before: Patches,
  after: Patches,
  history: [Write],
  size: Int,
  start: Size,
  at: Size,
  end: Size,
) {
  require at < end,
    stand_for_rest(before, history, size, at, end),
    is_cut(before, after, start, at, end)
  claim stand_for_rest(after, history, size, at, end)

  prove are_disjoint(after)
}

spec fn is_cut(before: Patches, after: Patches, start: Size, at: Size, end: Size) -> Bool {
  patch = before.get(start) else return false
  has_tail = end < start + patch.size
  after.is_valid()
    and start < end
    and (if start < at {
      after.get(start) is some(head) and head == patch[..min(at - start, patch.size)]
    } else {
      after.get(start) is none
    })
    and (not has_tail or (after.get(end) is some(tail) and tail == patch[end - start..]))
    and every each: Size {
      each == start or (has_tail and each == end) or after.get(each) == before.get(each)
    }
}

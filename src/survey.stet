// Finds how much room the tree's pages take, which is all of a file that a lookup has to load.
//
// The file doesn't record that, and its free lists may be far longer than the tree. So this goes
// down the tree, a level at a time, and reads just the start of a page that has no records below.
import ./open_page { OpenPage }
import ./packed_page { PackedPage }
import ./records { Pointer, Records, Scan }
import ./tree

// `bytes` counts the pages above `level`, and the first `done` in it. `below` has their links.
pub type Survey {
  bytes: Int = 0,
  level: List<Pointer> = [],
  done: Size = 0,
  below: List<Pointer>,
  scan: Scan = Scan(),
}

pub fn Survey.new(file: Records) -> Survey {
  Survey { below: if file.catalog().root is some(root) { [root] } else { [] } }
}

// It reads only as far as it has to, and a later call goes on from there. So each has to be given a
// file with the same version.
pub fn Survey.is_within(edit self, file: Records, max_bytes: Int) -> Bool {
  var page = OpenPage {}
  while @bytes <= max_bytes {
    if @done == @level.size {
      if @below.is_empty() { return true }

      @level = @below.take()
      @level.sort_by_int(records.offset_in)
      @done = 0
    }

    (extent, start) = @scan.peek(file, @level[@done..])
    if not packed_page.is_packed(start) or PackedPage(start).has_pointers() {
      _ = @scan.advance(file, @level[@done..])
      _ = tree.decode(extent.address, @scan.payload(), edit page)
      @below.extend(page.links.pointers.filter_map(stored => Pointer.of(stored)))
    }

    @bytes += extent.capacity
    @done += 1
  }

  false
}

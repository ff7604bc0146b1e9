// Finds the longest stored prefix of a number.
import lru { Lru }
import ./carriers { Carriers }
import ./digits { Digits }
import ./page { Page }
import ./records { Address, Records }
import ./stems { Match, stride }
import ./tree

// This counts the room that the pages take in the file. In memory, lists take a few times that.
const default_cache_bytes = 64 << 20
const max_cached_pages = 1 << 18

pub data Route { prefix: Text, carrier: Text }

// `page_reads` counts the pages that the lookup visited, whether or not they were in the cache.
pub data Answer { route: Route?, page_reads: Int }

// Keeps the pages that it has read, for as long as it's given files with the same fingerprint.
pub type Finder { fingerprint: u64?, carriers: Carriers, pages: Lru<Address, Page> }

pub fn Finder.new(cache_bytes: Int = default_cache_bytes) -> Finder {
  Finder {
    fingerprint: none,
    carriers: Carriers.empty(),
    pages: Lru.new(max_cached_pages, cache_bytes),
  }
}

pub fn Finder.find(edit self, file: Records, number: Digits) -> Answer {
  @follow(file)

  var best: (Int, Match)? = none, next = file.catalog().root, depth = 0
  while next is some(address) {
    step = @visit(file, address, number, depth)

    // Any match in a deeper page is longer.
    if step.found is some(found) { best = (depth, found) }
    next = step.next
    depth += 1
  }

  (best_depth, found) = best else return Answer { route: none, page_reads: depth }
  prefix = number.text[..best_depth * stride + found.length]
  Answer { route: Route { prefix, carrier: @carriers.name_of(found.carrier) }, page_reads: depth }
}

fn Finder.follow(edit self, file: Records) {
  if @fingerprint == file.fingerprint() { return }

  @carriers = Carriers.read(file)
  @pages.clear()
  @fingerprint = file.fingerprint()
}

// What one page says about a number.
data Step { found: Match?, next: Address? }

fn step_in(page: Page, number: Digits, depth: Size) -> Step {
  next = if depth < number.last_depth() { page.get(number.link_at(depth)) } else { none }
  Step { found: page.longest(number.stem_at(depth)), next }
}

fn Finder.visit(edit self, file: Records, address: Address, number: Digits, depth: Size) -> Step {
  if @pages.lookup(address) is some(cached) { return step_in(cached, number, depth) }

  (page, extent) = tree.read_page(file, address)
  step = step_in(page, number, depth)
  _ = @pages.put(address, page, extent.capacity)
  step
}

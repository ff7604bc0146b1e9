// Gives all of one carrier's prefixes to another, in one page and its leaves. It touches no file.
import ./open_page { Links, OpenPage }
import ./packed_page { leaf_owner, owner }
import ./stems { CarrierId, Stem }

// These are the table's own ids.
pub data Handover { from: CarrierId, to: CarrierId }

pub inline fn Handover.carrier_after(self, carrier: u32) -> u32 {
  if carrier == @from { @to } else { carrier }
}

// Whether a number is matched by a prefix of the same length as before, and its carrier has changed
// just if it was `from`, and then to `to`. A cell is four times the carrier, plus that length.
spec fn Handover.reroutes(self, cell_before: Int, cell_after: Int) -> Bool {
  cell_after % 4 == cell_before % 4
    and cell_after / 4 == if cell_before / 4 == @from { Int(@to) } else { cell_before / 4 }
}

// Returns how many prefixes it moved.
pub fn Handover.apply(self, edit page: OpenPage) -> Int {
  spec before = old page
  claim every dialed: Stem {
    @reroutes(owner(before.prefixes, dialed), owner(page.prefixes, dialed))
  }

  claim every link in 0..page.links.slots.size {
    every dialed: Stem {
      @reroutes(leaf_owner(before.links, link, dialed), leaf_owner(page.links, link, dialed))
    }
  }

  // The page and its leaves keep their links and their entry counts, and so their forms.
  claim page.entry_count() == before.entry_count()
  claim page.links == Links { ..before.links, leaf_carriers: page.links.leaf_carriers }
  claim if before.links.is_sound() { page.links.is_sound() }

  claim result
    == before.prefixes.entries.count(entry => entry.value == @from)
      + before.links.leaf_carriers.count(carrier => carrier == @from)

  var moved = page.prefixes.replace_value(@from, @to)
  for edit carrier in page.links.leaf_carriers {
    moved += Int(carrier == @from)
    carrier = @carrier_after(carrier)
  }

  moved
}

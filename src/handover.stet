// Gives all of one carrier's prefixes to another, in one page and its leaves. It touches no file.
import ./open_page { OpenPage }
import ./stems { Value }

// These are the table's own ids.
pub data Handover { from: Value, to: Value }

pub inline fn Handover.carrier_after(self, carrier: u32) -> u32 {
  if carrier == @from { @to } else { carrier }
}

// Returns how many prefixes it moved.
pub fn Handover.apply(self, edit page: OpenPage) -> Int {
  var moved = page.prefixes.replace_value(@from, @to)
  for edit carrier in page.links.leaf_carriers {
    moved += Int(carrier == @from)
    carrier = @carrier_after(carrier)
  }

  moved
}

// How the first format names a page's entries. Unlike later ones, it keeps links among prefixes:
//
//        0..1110  a stem                     the value is a carrier's id
//     1110..2110  a link below 000 to 999    the value is a deeper page's address
import ../stems { EntryKey, first_full_stem, slot_count, stem_count }

pub type CarrierOrAddress = u32 where it > 0

pub type FullStem = Int where first_full_stem <= it < stem_count

pub fn link_below(stem: FullStem) -> EntryKey { stem + slot_count }

pub fn is_link(key: EntryKey) -> Bool { key >= stem_count }

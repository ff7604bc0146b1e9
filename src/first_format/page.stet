// One page of the first format, in either of its forms.
//
// The program only uses this folder to read tables that its first version wrote. Today's pages are
// in ../open_page.stet and ../packed_page.stet. This one is plain and proved, so the tests also use
// it as a model, and hold a packed page to its answers.
part model_harms

import ./direct_table { DirectTable }
import ./keys { CarrierOrAddress }
import ../short_list { ShortList }
import ../stems { CarrierId, Entry, EntryKey, Match, Stem, cut, key_count, length_of }
import ../threshold { Threshold }

pub type Page = list(ShortList) | direct(DirectTable)

pub fn Page.empty() -> Page { :list(ShortList()) }

pub fn Page.get(self, key: EntryKey) -> CarrierOrAddress? {
  match self {
    :list(list) => list.get(key)
    :direct(direct) => direct.get(key)
  }
}

pub fn Page.entry_count(self) -> Int {
  match self {
    :list(list) => list.entries.size
    :direct(direct) => direct.entry_count
  }
}

pub fn Page.entries(self) -> List<Entry> {
  match self {
    :list(list) => list.entries
    :direct(direct) => to_list(direct).entries
  }
}

// Finds the longest stored stem that begins the dialed one.
pub fn Page.longest(self, dialed: Stem) -> Match? {
  // The match is stored, with that carrier.
  claim if result is some(found) {
    found.length <= length_of(dialed) and @get(cut(dialed, found.length)) == found.carrier
  }

  // No longer one is.
  claim every length in 1..=length_of(dialed) {
    if length > (result?.length else 0) { @get(cut(dialed, length)) is none }
  }

  match self {
    :list(list) => list.longest(dialed)
    :direct(direct) => direct.longest(dialed)
  }
}

// Stores a value, or with none, removes it.
pub fn Page.set(edit self, key: EntryKey, value: CarrierOrAddress?) {
  claim @get(key) == value
  claim every other: EntryKey { other == key or @get(other) == (old self).get(other) }
  claim @entry_count()
    == (old self).entry_count() + Int(value is not none) - Int((old self).get(key) is not none)
  claim (self is :direct(_)) == (old self is :direct(_))

  match edit self {
    :list(list) => list.set(key, value)
    :direct(direct) => direct.set(key, value)
  }
}

// Gives the page the form that its entry count calls for.
pub fn Page.settle_form(edit self, threshold: Threshold) {
  claim (self is :direct(_)) == (@entry_count() > threshold)
  claim every key: EntryKey { @get(key) == (old self).get(key) }
  claim @entry_count() == (old self).entry_count()

  is_crowded = @entry_count() > threshold
  match self {
    :list(list) => if is_crowded { self = :direct(to_direct(list)) }
    :direct(direct) => if not is_crowded { self = :list(to_list(direct)) }
  }
}

fn to_direct(list: ShortList) -> DirectTable {
  claim every key: EntryKey { result.get(key) == list.get(key) }
  claim result.entry_count == list.entries.size

  var direct = DirectTable()
  for at, entry in list.entries {
    invariant every key: EntryKey {
      is_done = at == list.entries.size or key < list.entries[at].key
      direct.get(key) == if is_done { list.get(key) } else { none }
    }

    direct.set(entry.key, entry.value)
  }

  direct
}

fn to_list(direct: DirectTable) -> ShortList {
  claim every key: EntryKey { result.get(key) == direct.get(key) }
  claim result.entries.size == direct.entry_count

  var list = ShortList()
  for key in 0..key_count {
    invariant list.entries.size == range_list(0, key).count(each => direct.get(each) is not none)
    invariant every each: EntryKey {
      list.get(each) == if each < key { direct.get(each) } else { none }
    }

    if direct.get(key) is some(value) { list.set(key, value) }
  }

  proof direct_table.counts_its_entries(direct)
  list
}

// One page of the digit tree, in either of its forms.
//
// This is the plain version. The program reads tables of the first format through it, and the tests
// hold a packed page to its answers.
import ./direct_table { DirectTable }
import ./short_list { ShortList }
import ./stems { CarrierId, Entry, EntryKey, Match, Stem, cut, key_count, length_of }
import ./threshold { Threshold }

pub type Page = list(ShortList) | direct(DirectTable)

pub fn Page.empty() -> Page { :list(ShortList()) }

pub fn Page.get(self, key: EntryKey) -> CarrierId? {
  match self {
    :list(list) => list.get(key)
    :direct(direct) => direct.get(key)
  }
}

pub fn Page.entry_count(self) -> Int {
  match self {
    :list(list) => list.entries.size
    :direct(direct) => direct.entry_count
  }
}

pub fn Page.entries(self) -> List<Entry> {
  match self {
    :list(list) => list.entries
    :direct(direct) => to_list(direct).entries
  }
}

// Finds the longest stored stem that begins the dialed one.
pub fn Page.longest(self, dialed: Stem) -> Match? {
  // The match is stored, with that carrier.
  claim if result is some(found) {
    found.length <= length_of(dialed) and @get(cut(dialed, found.length)) == found.carrier
  }

  // No longer one is.
  claim every length in 1..=length_of(dialed) {
    if length > (result?.length else 0) { @get(cut(dialed, length)) is none }
  }

  match self {
    :list(list) => list.longest(dialed)
    :direct(direct) => direct.longest(dialed)
  }
}

// Stores a value, or with none, removes it.
pub fn Page.set(edit self, key: EntryKey, value: CarrierId?) {
  claim @get(key) == value
  claim every other: EntryKey { other == key or @get(other) == (old self).get(other) }
  claim @entry_count()
    == (old self).entry_count() + Int(value is not none) - Int((old self).get(key) is not none)
  claim (self is :direct(_)) == (old self is :direct(_))

  match edit self {
    :list(list) => list.set(key, value)
    :direct(direct) => direct.set(key, value)
  }
}

// Gives the page the form that its entry count calls for.
pub fn Page.settle_form(edit self, threshold: Threshold) {
  claim (self is :direct(_)) == (@entry_count() > threshold)
  claim every key: EntryKey { @get(key) == (old self).get(key) }
  claim @entry_count() == (old self).entry_count()

  is_crowded = @entry_count() > threshold
  match self {
    :list(list) => if is_crowded { self = :direct(to_direct(list)) }
    :direct(direct) => if not is_crowded { self = :list(to_list(direct)) }
  }
}

fn to_direct(list: ShortList) -> DirectTable {
  claim every key: EntryKey { result.get(key) == list.get(key) }
  claim result.entry_count == list.entries.size

  var direct = DirectTable()
  for at, entry in list.entries {
    invariant every key: EntryKey {
      is_done = at == list.entries.size or key < list.entries[at].key
      direct.get(key) == if is_done { list.get(key) } else { none }
    }

    direct.set(entry.key, entry.value)
  }

  direct
}

fn to_list(direct: DirectTable) -> ShortList {
  claim every key: EntryKey { result.get(key) == direct.get(key) }
  claim result.entries.size == direct.entry_count

  var list = ShortList()
  for key in 0..key_count {
    invariant list.entries.size == range_list(0, key).count(each => direct.get(each) is not none)
    invariant every each: EntryKey {
      list.get(each) == if each < key { direct.get(each) } else { none }
    }

    if direct.get(key) is some(value) { list.set(key, value) }
  }

  proof direct_table.counts_its_entries(direct)
  list
}

// The rest says what must never happen to a caller's number, whichever form the page has.

fn Page.changed(self, key: EntryKey, value: CarrierId?, threshold: Threshold) -> Page {
  claim every each: EntryKey {
    result.get(each) == if each == key { value } else { @get(each) }
  }

  var page = self
  page.set(key, value)
  page.settle_form(threshold)
  page
}

pub proof fn a_block_never_takes_over_an_exception(
  page: Page,
  block: Stem,
  carrier: CarrierId,
  threshold: Threshold,
  dialed: Stem,
) {
  claim if page.longest(dialed) is some(exception) and exception.length > length_of(block) {
    page.changed(block, carrier, threshold).longest(dialed) == exception
  }
}

pub proof fn a_removal_uncovers_the_next_longest(page: Page, threshold: Threshold, dialed: Stem) {
  claim if page.longest(dialed) is some(owner) {
    page.changed(cut(dialed, owner.length), none, threshold).longest(dialed)
      == if owner.length == 1 { none } else { page.longest(cut(dialed, owner.length - 1)) }
  }

  if page.longest(dialed) is some(owner) and owner.length > 1 {
    rest = cut(dialed, owner.length - 1)
    prove cut(rest, 1) == cut(dialed, 1) and cut(rest, 2) == rest
  }
}

pub proof fn a_change_moves_no_other_number(
  page: Page,
  key: EntryKey,
  value: CarrierId?,
  threshold: Threshold,
  dialed: Stem,
) {
  require key != cut(dialed, 1), key != cut(dialed, 2), key != dialed
  claim page.changed(key, value, threshold).longest(dialed) == page.longest(dialed)
}

// Entries in the order of their keys. It holds the prefixes that end in an open page, and is also
// the whole of a sparse page in the first format.
import ./stems { CarrierId, Entry, EntryKey, Match, Stem, cut, length_of, shorter }

pub type ShortList { pub readonly entries: List<Entry> }
  claim every j in 0..@entries.size {
    every i in 0..j { @entries[i].key < @entries[j].key }
  }

pub fn ShortList.new() -> ShortList { ShortList { entries: [] } }

pub fn ShortList.clear(edit self) { @entries.clear() }

pub inline fn ShortList.push(edit self, entry: Entry) {
  require @entries.is_empty() or @entries[@entries.size - 1].key < entry.key
  claim @entries == old @entries + [entry]
  claim every key: EntryKey {
    @get(key) == if key == entry.key { some(entry.value) } else { (old self).get(key) }
  }

  @entries.push(entry)
}

// Returns none unless the keys rise.
pub fn ShortList.checked(take entries: List<Entry>) -> ShortList? {
  for at in 1..entries.size {
    if entries[at - 1].key >= entries[at].key { return none }
  }

  ShortList { entries }
}

// Returns where the key is, or where it would go.
fn ShortList.position(self, key: EntryKey) -> Size {
  claim result <= @entries.size
  claim every i in 0..@entries.size { (@entries[i].key < key) == (i < result) }

  @entries.partition_point(entry => entry.key < key)
}

pub fn ShortList.get(self, key: EntryKey) -> CarrierId? {
  claim if result is some(value) { @entries.has(Entry { key, value }) }
  claim every entry in @entries {
    if entry.key == key { result == entry.value }
  }

  entry = try @entries.get(@position(key))
  if entry.key == key { entry.value } else { none }
}

pub spec fn ShortList.carrier(self, stem: Stem) -> u32 { @get(stem) else 0 }

// Stores a value, or with none, removes it.
pub fn ShortList.set(edit self, key: EntryKey, value: CarrierId?) {
  claim @get(key) == value
  claim every other: EntryKey { other == key or @get(other) == (old self).get(other) }
  claim @entries.size
    == (old @entries).size + Int(value is not none) - Int((old self).get(key) is not none)

  at = @position(key)
  is_stored = at < @entries.size and @entries[at].key == key
  if value is some(new) {
    entry = Entry { key, value: new }
    if is_stored { @entries[at] = entry } else { @entries.insert(at, entry) }
  } else if is_stored {
    _ = @entries.remove(at)
  }
}

// Returns how many entries had the value.
pub fn ShortList.replace_value(edit self, from: CarrierId, to: CarrierId) -> Int {
  claim @entries.size == (old @entries).size
  claim every key: EntryKey {
    @get(key) == if (old self).get(key) == from { some(to) } else { (old self).get(key) }
  }

  claim result == (old @entries).count(entry => entry.value == from)

  var count = 0
  for edit entry in @entries {
    if entry.value == from {
      entry.value = to
      count += 1
    }
  }

  count
}

pub fn ShortList.longest(self, dialed: Stem) -> Match? {
  claim if result is some(found) {
    found.length <= length_of(dialed) and @get(cut(dialed, found.length)) == found.carrier
  }

  claim every length in 1..=length_of(dialed) {
    if length > (result?.length else 0) { @get(cut(dialed, length)) is none }
  }

  var stem = dialed
  loop {
    if @get(stem) is some(carrier) { return Match { length: length_of(stem), carrier } }
    if length_of(stem) == 1 { return none }
    stem = shorter(stem)
  }
}

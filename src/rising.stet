// What claims say about a stretch of a list whose numbers rise, such as a leaf's stems.

pub spec fn rises(keys: [u16], first: Int, end: Int) -> Bool {
  0 <= first <= end <= keys.size and every j in first..end {
    every i in first..j { keys[i] < keys[j] }
  }
}

// Returns where the key is in `first..end`, or `end` if it isn't there.
pub spec fn index_of(keys: [u16], first: Int, end: Int, key: Int) -> Int {
  opaque

  decreases end - first
  claim result == end or (first <= result < end and 0 <= result < keys.size and keys[result] == key)
  claim every i in 0..keys.size {
    if first <= i < result { keys[i] != key }
  }

  if first >= end { return end }
  if 0 <= first < keys.size and keys[first] == key {
    first
  } else {
    index_of(keys, first + 1, end, key)
  }
}

// Whether just the first `count` keys are below the limit.
pub spec fn splits(keys: [u16], limit: Int, count: Int) -> Bool {
  0 <= count <= keys.size and every i in 0..keys.size { (keys[i] < limit) == (i < count) }
}

pub proof fn next_split(keys: [u16], limit: Int, count: Int) {
  require rises(keys, 0, keys.size), splits(keys, limit, count)
  claim if any key in keys { key == limit } {
    count < keys.size and keys[count] == limit and splits(keys, limit + 1, count + 1)
  } else {
    splits(keys, limit + 1, count)
  }
}

pub spec fn never_falls(keys: [u16]) -> Bool {
  every j in 0..keys.size {
    every i in 0..j { keys[i] <= keys[j] }
  }
}

pub proof fn steps_never_fall(keys: [u16]) {
  require every i in 0..keys.size - 1 { keys[i] <= keys[i + 1] }
  claim never_falls(keys)
}

// Counts the keys before `end` that aren't above the one before them.
pub spec fn falls_before(keys: [u16], end: Int) -> Int {
  decreases end
  claim 0 <= result <= max(end, 0)

  if end <= 1 { return 0 }
  falls_before(keys, end - 1) + Int(end <= keys.size and keys[end - 2] >= keys[end - 1])
}

pub proof fn rises_between_falls(keys: [u16], first: Int, end: Int) {
  require 0 <= first < end <= keys.size
  decreases end
  claim falls_before(keys, first + 1) <= falls_before(keys, end)
  claim if falls_before(keys, first + 1) == falls_before(keys, end) { rises(keys, first, end) }

  if first + 1 < end { rises_between_falls(keys, first, end - 1) }
}

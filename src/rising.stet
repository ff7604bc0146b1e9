// What claims say about a stretch of a list whose numbers rise, such as a leaf's stems.

pub spec fn rises(keys: [u16], first: Int, end: Int) -> Bool {
  0 <= first <= end <= keys.size and every j in first..end {
    every i in first..j { keys[i] < keys[j] }
  }
}

// Returns where the key is in `first..end`, or `end` if it isn't there.
pub spec fn index_of(keys: [u16], first: Int, end: Int, key: Int) -> Int {
  opaque

  decreases end - first
  claim result == end or (first <= result < end and 0 <= result < keys.size and keys[result] == key)
  claim every i in 0..keys.size {
    if first <= i < result { keys[i] != key }
  }

  if first >= end { return end }
  if 0 <= first < keys.size and keys[first] == key {
    first
  } else {
    index_of(keys, first + 1, end, key)
  }
}

// Whether just the first `count` keys are below the limit.
pub spec fn splits(keys: [u16], limit: Int, count: Int) -> Bool {
  0 <= count <= keys.size and every i in 0..keys.size { (keys[i] < limit) == (i < count) }
}

pub proof fn next_split(keys: [u16], limit: Int, count: Int) {
  require rises(keys, 0, keys.size), splits(keys, limit, count)
  claim if any key in keys { key == limit } {
    count < keys.size and keys[count] == limit and splits(keys, limit + 1, count + 1)
  } else {
    splits(keys, limit + 1, count)
  }
}

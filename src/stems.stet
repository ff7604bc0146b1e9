// How a page names the prefixes that end in it.
//
// A page consumes three digits. A *stem* is the one, two or three digits of a prefix or a number
// that fall in one page. Stems are numbered by their length, and then by their digits:
//
//        0..10    the stems 0 to 9
//       10..110   the stems 00 to 99
//      110..1110  the *full* stems 000 to 999
//
// A *slot* is a full stem's own digits, as a number. It may have a link to a deeper page below it.

pub const stride = 3
pub const slot_count = 1000
pub const first_full_stem = 110
pub const stem_count = first_full_stem + slot_count

pub type Stem = Int where 0 <= it < stem_count
pub type Slot = Int where 0 <= it < slot_count
pub type Length = Int where 1 <= it <= stride

// A carrier's place in the table's list of names. Zero is left out, so that it can mean no carrier.
pub type CarrierId = u32 where it > 0

// An entry's key is a stem. The range is wider only because the first format keeps its links in
// entries too (first_format/keys.stet).
pub const key_count = stem_count + slot_count
pub type EntryKey = Int where 0 <= it < key_count

pub data Entry { key: EntryKey, value: CarrierId }

// A stored stem that begins the dialed one, and so is known by its length.
pub data Match { length: Length, carrier: CarrierId }

pub fn are_digits(text: [u8]) -> Bool { text.all(byte => byte is '0'..='9') }

pub spec fn is_number(text: [u8]) -> Bool {
  text.size > 0 and every byte in text { byte is '0'..='9' }
}

pub fn stem_of(digits: [u8]) -> Stem {
  require 1 <= digits.size <= stride, are_digits(digits)
  claim length_of(result) == digits.size

  first = Int(digits[0] - '0')
  if digits.size == 1 { return first }

  two = first * 10 + Int(digits[1] - '0')
  if digits.size == 2 { 10 + two } else { first_full_stem + two * 10 + Int(digits[2] - '0') }
}

pub fn digits_of(stem: Stem) -> Text {
  match length_of(stem) {
    1 => "{stem}"
    2 => (stem - 10).zero_pad(2)
    3 => (stem - first_full_stem).zero_pad(3)
  }
}

pub fn length_of(stem: Stem) -> Length {
  if stem < 10 { 1 } else if stem < first_full_stem { 2 } else { 3 }
}

// Returns the stem without its last digit.
pub fn shorter(stem: Stem) -> Stem {
  require length_of(stem) > 1

  stem / 10 - 1
}

// Drops digits until the stem is among the first `count`, which are all those up to some length.
pub inline fn shortened(stem: Stem, count: Int) -> Stem {
  require count >= 10

  if stem < count { return stem }
  if shorter(stem) < count { shorter(stem) } else { shorter(shorter(stem)) }
}

// Returns the stem's first `length` digits, or all of them if it has no more.
pub spec fn cut(stem: Stem, length: Int) -> Stem {
  extra = length_of(stem) - max(length, 1)
  if extra <= 0 { stem } else if extra == 1 { shorter(stem) } else { shorter(shorter(stem)) }
}

// Returns the stem of the first three digits in `start..end`, or of as many as there are.
pub spec fn stem_between(number: [u8], start: Int, end: Int) -> Stem {
  first = digit_at(number, start)
  two = 10 * first + digit_at(number, start + 1)
  if end <= start + 1 { return first }
  if end == start + 2 { 10 + two } else { first_full_stem + 10 * two + digit_at(number, start + 2) }
}

pub spec fn digit_at(number: [u8], at: Int) -> Int {
  claim 0 <= result <= 9

  if 0 <= at < number.size and number[at] is '0'..='9' { number[at] - '0' } else { 0 }
}

// The claims about pages speak of stems. These tie them to the digits that people dial.
pub proof fn stems_are_distinct(a: [u8], b: [u8]) {
  require 1 <= a.size <= stride, are_digits(a), 1 <= b.size <= stride, are_digits(b)
  claim if stem_of(a) == stem_of(b) { a == b }
}

pub proof fn cut_keeps_first_digits(digits: [u8], length: Length) {
  require length <= digits.size <= stride, are_digits(digits)
  claim cut(stem_of(digits), length) == stem_of(digits[..length])
}

pub proof fn cut_ends_sooner(number: [u8], start: Int) {
  spec dialed = stem_between(number, start, number.size)
  claim length_of(dialed) == max(1, min(number.size - start, stride))
  claim cut(dialed, 1) == stem_between(number, start, start + 1)
  claim cut(dialed, 2) == stem_between(number, start, min(start + 2, number.size))
}

test stem_of {
  "0"   => 0
  "9"   => 9
  "00"  => 10
  "99"  => 109
  "000" => 110
  "999" => 1109
}

test "a stem's digits give that stem" {
  for stem in 0..stem_count { expect stem_of(digits_of(stem)) == stem }
}

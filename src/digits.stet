import masks
import ./stems { Stem, are_digits, first_full_stem, stem_of, stride }

// A prefix or a dialed number.
pub data Digits { text: Str } where text.size > 0 and are_digits(text)

pub fn Digits.parse(word: Str) -> Digits? {
  text = word.trim_prefix("+")
  if text.size > 0 and are_digits(text) { Digits { text } } else { none }
}

// Returns the depth of the page that has the last digit. The root's is 0.
pub fn Digits.last_depth(self) -> Size { (@text.size - 1) / stride }

pub fn Digits.stem_at(self, depth: Size) -> Stem {
  require depth <= @last_depth()

  stem_of(@text.bytes[depth * stride..].first_items(stride))
}

// Returns how many digits the block begins with.
pub inline fn count_leading(block: [u8]) -> Int {
  require block.size == 16

  masks.bitmask_x16(k => (block[k] < '0') | (block[k] > '9')).trailing_zeros()
}

// Like `Digits.stem_at`, for bytes that `count_leading` has counted.
pub inline fn stem_at(text: [u8], depth: Int) -> Stem {
  claim if are_digits(text) {
    result == stem_of(text[depth * stride..].first_items(stride))
  }

  claim if are_digits(text) {
    result == stems.stem_between(text, depth * stride, text.size)
  }

  at = depth * stride
  first = Int(text[at]) - '0'
  if text.size == at + 1 { return first }

  two = first * 10 + Int(text[at + 1]) - '0'
  if text.size == at + 2 { 10 + two } else { first_full_stem + two * 10 + Int(text[at + 2]) - '0' }
}

test "digits fall into pages three at a time" {
  number = Digits { text: "1415555" }
  expect number.last_depth() == 2 and Digits { text: "141555" }.last_depth() == 1
  expect number.stem_at(1) == stem_of("555") and number.stem_at(2) == stem_of("5")
}

import ./stems { EntryKey, Stem, are_digits, link_below, stem_of, stride }

// A prefix or a dialed number.
pub data Digits { text: Str } where text.size > 0 and are_digits(text)

pub fn Digits.parse(word: Str) -> Digits? {
  text = word.trim_prefix("+")
  if text.size > 0 and are_digits(text) { Digits { text } } else { none }
}

// Returns the depth of the page that has the last digit. The root's is 0.
pub fn Digits.last_depth(self) -> Size { (@text.size - 1) / stride }

pub fn Digits.stem_at(self, depth: Size) -> Stem {
  require depth <= @last_depth()

  stem_of(@text.bytes[depth * stride..].first_items(stride))
}

// Returns the key of the link that leads on from the page at this depth.
pub fn Digits.link_at(self, depth: Size) -> EntryKey {
  require depth < @last_depth()

  link_below(@stem_at(depth))
}

test "digits fall into pages three at a time" {
  number = Digits { text: "1415555" }
  expect number.last_depth() == 2 and Digits { text: "141555" }.last_depth() == 1
  expect number.stem_at(1) == stem_of("555") and number.stem_at(2) == stem_of("5")
}

import ../stems { stem_of }

fn DirectTable.slots_of(self, carrier: u32) -> Int {
  @cells[first_full_stem..stem_count].count(cell => cell == carrier)
}

test "a short stem is copied into the slots that no longer one owns" {
  var direct = DirectTable()
  direct.set(stem_of("415"), 3)
  direct.set(stem_of("41"), 2)
  direct.set(stem_of("4"), 1)
  expect (direct.slots_of(1), direct.slots_of(2), direct.slots_of(3)) == (90, 9, 1)
  expect direct.entry_count == 3

  direct.set(stem_of("41"), none)
  expect (direct.slots_of(1), direct.slots_of(2), direct.slots_of(3)) == (99, 0, 1)
}

test "a stem that's hidden in every slot comes back" {
  var direct = DirectTable()
  direct.set(stem_of("41"), 1)
  for digit in 0..10 { direct.set(stem_of("41{digit}"), 2) }
  expect direct.slots_of(1) == 0
  expect direct.longest(stem_of("41")) == Match { length: 2, carrier: 1 }

  direct.set(stem_of("417"), none)
  expect direct.longest(stem_of("417")) == Match { length: 2, carrier: 1 }
}

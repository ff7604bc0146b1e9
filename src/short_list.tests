import ./stems { stem_of }

test "a list finds the longest stem, whatever order they came in" {
  var list = ShortList()
  list.set(stem_of("415"), 3)
  list.set(stem_of("4"), 1)
  list.set(stem_of("41"), 2)
  expect list.longest(stem_of("415")) == Match { length: 3, carrier: 3 }
  expect list.longest(stem_of("416")) == Match { length: 2, carrier: 2 }
  expect list.longest(stem_of("4")) == Match { length: 1, carrier: 1 }
  expect list.longest(stem_of("041")) is none

  list.set(stem_of("41"), none)
  expect list.longest(stem_of("416")) == Match { length: 1, carrier: 1 }
  expect list.entries.size == 2
}

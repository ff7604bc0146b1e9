import ../stems { stem_of }

fn page_of(entries: [Entry], is_direct: Bool) -> Page {
  var page = Page.empty()
  for entry in entries { page.set(entry.key, entry.value) }
  page.settle_form(if is_direct { 0 } else { key_count })
  page
}

test "a page reads back as it was" (entries: List<Entry>, is_direct: Bool) {
  page = page_of(entries, is_direct)
  expect decode(encode(page)) == page
}

test "a list is refused unless its keys rise and are in range" {
  expect decode(['L', 4, 0, 7, 0, 0, 0]) == page_of([Entry { key: 4, value: 7 }], false)
  expect decode(['L', 4, 0, 7, 0, 0, 0, 4, 0, 8, 0, 0, 0]) is none
  expect decode(['L', 255, 255, 7, 0, 0, 0]) is none
  expect decode(['L', 4, 0, 0, 0, 0, 0]) is none
  expect decode(['L', 4, 0, 7]) is none
  expect decode([]) is none
}

test "a direct table is refused if a slot has a stale copy" {
  var bytes = encode(page_of([Entry { key: stem_of("4"), value: 7 }], true))
  slot = 1 + 4 * stem_of("456")
  expect bytes[slot] == 7
  bytes[slot] = 8
  expect decode(bytes) is none
}

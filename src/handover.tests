import ./stems { Entry }

// The page has a prefix for each carrier, a leaf with the same, and a link to a record.
fn page_with(carriers: [CarrierId]) -> OpenPage {
  entries = List.filled_by(carriers.size, key => Entry { key, value: carriers[key] })
  var page = OpenPage {}
  page.become_leaf(entries)
  page.links.push(1, :leaf(entries))
  page.links.push(2, :record(1))
  page
}

test "just the one carrier's prefixes move, in the page and in its leaves" {
  var page = page_with([1, 2, 3, 1])
  handover = Handover { from: 1, to: 2 }
  expect handover.apply(edit page) == 4 and page == page_with([2, 2, 3, 2])
  expect handover.apply(edit page) == 0 and page == page_with([2, 2, 3, 2])
}

import ./keys { link_below }
import ../stems { stem_of }

test "a page changes form as its count crosses the threshold, and links count too" {
  var page = Page.empty()
  page = page.changed(stem_of("4"), 1, 2).changed(stem_of("415"), 2, 2)
  expect page is :list(_)

  // A new carrier isn't a new entry.
  page = page.changed(stem_of("415"), 3, 2)
  expect page is :list(_)

  page = page.changed(link_below(stem_of("415")), 99, 2)
  expect page is :direct(_) and page.entry_count() == 3

  page = page.changed(stem_of("415"), none, 2)
  expect page is :list(_)
  expect page.longest(stem_of("415")) == Match { length: 1, carrier: 1 }
  expect page.get(link_below(stem_of("415"))) == 99
}

// Shows that the tests' model is one worth matching, since it never harms a caller's number.
//
// No command changes a page this way. The proofs about real batches are in ../edit_harms.stet.
part of page

fn Page.changed(self, key: EntryKey, value: CarrierOrAddress?, threshold: Threshold) -> Page {
  claim every each: EntryKey {
    result.get(each) == if each == key { value } else { @get(each) }
  }

  var page = self
  page.set(key, value)
  page.settle_form(threshold)
  page
}

pub proof fn in_the_model_a_block_never_takes_over_an_exception(
  page: Page,
  block: Stem,
  carrier: CarrierId,
  threshold: Threshold,
  dialed: Stem,
) {
  claim if page.longest(dialed) is some(exception) and exception.length > length_of(block) {
    page.changed(block, carrier, threshold).longest(dialed) == exception
  }
}

pub proof fn in_the_model_a_removal_uncovers_the_next_longest(
  page: Page,
  threshold: Threshold,
  dialed: Stem,
) {
  claim if page.longest(dialed) is some(owner) {
    page.changed(cut(dialed, owner.length), none, threshold).longest(dialed)
      == if owner.length == 1 { none } else { page.longest(cut(dialed, owner.length - 1)) }
  }

  if page.longest(dialed) is some(owner) and owner.length > 1 {
    rest = cut(dialed, owner.length - 1)
    prove cut(rest, 1) == cut(dialed, 1) and cut(rest, 2) == rest
  }
}

pub proof fn in_the_model_a_change_moves_no_other_number(
  page: Page,
  key: EntryKey,
  value: CarrierOrAddress?,
  threshold: Threshold,
  dialed: Stem,
) {
  require key != cut(dialed, 1), key != cut(dialed, 2), key != dialed
  claim page.changed(key, value, threshold).longest(dialed) == page.longest(dialed)
}

// What a batch must never do to a number, among the prefixes that end in one page. `Editor.apply`
// claims `has_replayed`, and a lookup in the packed page claims to return the `owner`.
part of page_edit

spec fn Edit.names(self, stem: Stem) -> Bool { @code == stem + 1 and @next_code == 0 }

spec fn leaves_alone(edits: [Edit], stem: Stem) -> Bool {
  every each in edits { not each.names(stem) }
}

pub proof fn blocks_never_take_over_an_exception(
  before: ShortList,
  after: ShortList,
  edits: [Edit],
  dialed: Stem,
) {
  spec length = owner(before, dialed) % 4

  require has_replayed(after, before, edits, edits.size), length > 0
  require every stem: Stem { length_of(stem) < length or leaves_alone(edits, stem) }

  claim owner(after, dialed) == owner(before, dialed)
}

pub proof fn a_removal_uncovers_the_next_longest(
  before: ShortList,
  after: ShortList,
  removal: Edit,
  dialed: Stem,
) {
  spec length = owner(before, dialed) % 4

  require has_replayed(after, before, [removal], 1), length > 0
  require removal.names(cut(dialed, length)), removal.carrier == 0

  claim owner(after, dialed) == if length == 1 { 0 } else { owner(before, cut(dialed, length - 1)) }
}

pub proof fn changes_move_no_other_number(
  before: ShortList,
  after: ShortList,
  edits: [Edit],
  dialed: Stem,
) {
  require has_replayed(after, before, edits, edits.size)
  require leaves_alone(edits, cut(dialed, 1)),
    leaves_alone(edits, cut(dialed, 2)),
    leaves_alone(edits, dialed)
  claim owner(after, dialed) == owner(before, dialed)
}

// Why adding links keeps them sound, and leaves the other slots alone.
part of open_page

pub spec fn Links.is_ready_for(self, slot: Int) -> Bool {
  @is_sound() and every each in @slots { each < slot }
}

pub spec fn Links.only_adds(self, base: Links, slot: Int) -> Bool {
  @is_ready_for(slot + 1) and every other: Slot { other == slot or @agrees_at(base, other) }
}

// Whether these are the base's links, and some entries in order for the next.
pub spec fn Links.is_adding_leaf_to(self, base: Links) -> Bool {
  first = base.leaf_stems.size
  @slots == base.slots
    and @pointers == base.pointers
    and @starts == base.starts
    and base.leaf_carriers.size == first
    and @leaf_carriers.size == @leaf_stems.size
    and rises(@leaf_stems, first, @leaf_stems.size)
    and (every at, stem in @leaf_stems {
      if at < first { stem == base.leaf_stems[at] } else { stem < stem_count }
    })
    and every at, carrier in @leaf_carriers {
      if at < first { carrier == base.leaf_carriers[at] } else { carrier != 0 }
    }
}

pub spec fn Links.carrier_since(self, base: Links, stem: Int) -> u32 {
  carrier_among(@leaf_stems, @leaf_carriers, base.leaf_stems.size, @leaf_stems.size, stem)
}

pub spec fn Links.can_push_entry(self, base: Links, stem: u16, carrier: u32) -> Bool {
  @is_adding_leaf_to(base)
    and stem < stem_count
    and carrier != 0
    and every at in base.leaf_stems.size..@leaf_stems.size { @leaf_stems[at] < stem }
}

pub spec fn Links.has_new_entry(self, before: Links, base: Links, stem: u16, carrier: u32) -> Bool {
  @is_adding_leaf_to(base) and every each: Stem {
    @carrier_since(base, each)
      == if each == stem { carrier } else { before.carrier_since(base, each) }
  }
}

pub spec fn Links.can_end_link(self, base: Links, slot: Int, pointer: u64) -> Bool {
  count = @leaf_stems.size - base.leaf_stems.size
  base.is_ready_for(slot)
    and @is_adding_leaf_to(base)
    and count <= max_leaf_entries
    and (count == 0) == (pointer != 0)
}

pub spec fn Links.has_new_link(self, base: Links, slot: Int, pointer: u64) -> Bool {
  link = base.slots.size
  @only_adds(base, slot)
    and @slots.size == link + 1
    and @link_of(slot) == link
    and @pointers[link] == pointer
    and @starts[link] == base.leaf_stems.size
}

// Whether the entries `first..end` of one page are those of another from `other_first` on.
spec fn Links.shares_entries(self, first: Int, end: Int, other: Links, other_first: Int) -> Bool {
  0 <= first <= end <= min(@leaf_stems.size, @leaf_carriers.size)
    and 0 <= other_first
    and other_first + end - first <= min(other.leaf_stems.size, other.leaf_carriers.size)
    and (every at in first..end {
      @leaf_stems[at] == other.leaf_stems[at - first + other_first]
    })
    and every at in first..end {
      @leaf_carriers[at] == other.leaf_carriers[at - first + other_first]
    }
}

proof fn shared_entries_agree(a: Links, first: Int, end: Int, b: Links, b_first: Int, stem: Int) {
  require a.shares_entries(first, end, b, b_first)

  spec b_end = b_first + end - first
  claim carrier_among(a.leaf_stems, a.leaf_carriers, first, end, stem)
    == carrier_among(b.leaf_stems, b.leaf_carriers, b_first, b_end, stem)

  at = index_of(b.leaf_stems, b_first, b_end, stem) - b_first + first
  prove at == end or a.leaf_stems[at] == stem
  prove index_of(a.leaf_stems, first, end, stem) == at
}

spec fn Links.shares_link(self, link: Int, other: Links, other_link: Int) -> Bool {
  0 <= link < min(@slots.size, min(@pointers.size, @starts.size - 1))
    and other.is_sound()
    and 0 <= other_link < other.slots.size
    and @slots[link] == other.slots[other_link]
    and @pointers[link] == other.pointers[other_link]
    and @starts[link + 1] - @starts[link] == other.starts[other_link + 1] - other.starts[other_link]
    and @shares_entries(@starts[link], @starts[link + 1], other, other.starts[other_link])
}

proof fn shared_link_agrees(a: Links, link: Int, b: Links, b_link: Int) {
  require a.shares_link(link, b, b_link), rises(a.slots, 0, a.slots.size)
  claim a.has_leaf_or_pointer(link) and rises(a.leaf_stems, a.starts[link], a.starts[link + 1])
  claim a.agrees_at(b, a.slots[link])

  prove b.has_leaf_or_pointer(b_link)
    and rises(b.leaf_stems, b.starts[b_link], b.starts[b_link + 1])
  prove a.link_of(a.slots[link]) == link and b.link_of(a.slots[link]) == b_link
  prove every stem: Stem { a.leaf_carrier(link, stem) == b.leaf_carrier(b_link, stem) } by {
    shared_entries_agree(a, a.starts[link], a.starts[link + 1], b, b.starts[b_link], stem)
  }
}

// Whether each list begins with the base's.
spec fn Links.begins_with(self, base: Links) -> Bool {
  base.slots.is_prefix_of(@slots)
    and base.pointers.is_prefix_of(@pointers)
    and base.starts.is_prefix_of(@starts)
    and base.leaf_stems.is_prefix_of(@leaf_stems)
    and base.leaf_carriers.is_prefix_of(@leaf_carriers)
}

spec fn Links.has_link_of(self, link: Int, source: Links) -> Bool {
  0 <= link < @slots.size
    and @has_leaf_or_pointer(link)
    and rises(@leaf_stems, @starts[link], @starts[link + 1])
    and @agrees_at(source, @slots[link])
}

proof fn first_links_are_kept(base: Links, after: Links) {
  require base.is_sound(), after.begins_with(base), rises(after.slots, 0, after.slots.size)
  claim every link in 0..base.slots.size { after.has_link_of(link, base) } by {
    shared_link_agrees(after, link, base, link)
  }
}

proof fn ending_adds_a_link(base: Links, before: Links, after: Links, slot: Slot, pointer: u64) {
  require before.can_end_link(base, slot, pointer), before.leaf_stems.size < 1 << 16
  require after.slots == before.slots + [u16(slot)], after.pointers == before.pointers + [pointer]
  require after.starts == before.starts + [u16(before.leaf_stems.size)]
  require after.leaf_stems == before.leaf_stems, after.leaf_carriers == before.leaf_carriers
  claim after.has_new_link(base, slot, pointer)

  first_links_are_kept(base, after)
  prove every link in 0..after.slots.size {
    after.has_leaf_or_pointer(link)
      and rises(after.leaf_stems, after.starts[link], after.starts[link + 1])
  } by {
    prove link == base.slots.size or after.has_link_of(link, base)
  }

  prove after.is_sound()
  prove every other: Slot { other == slot or after.agrees_at(base, other) } by {
    link = after.link_of(other)
    prove link >= base.slots.size or after.has_link_of(link, base)
  }
}

// Whether the other page's links from `first` on may follow these.
pub spec fn Links.can_take(self, from: Links, first: Int) -> Bool {
  from.is_sound()
    and 0 <= first <= from.slots.size
    and @is_ready_for(if first < from.slots.size { Int(from.slots[first]) } else { slot_count })
}

pub spec fn Links.has_taken(self, base: Links, from: Links, first: Int, end: Int) -> Bool {
  0 <= first <= end
    and @can_take(from, end)
    and @slots == base.slots + from.slots[first..end]
    and every slot: Slot {
      if first <= from.link_of(slot) < end {
        @agrees_at(from, slot)
      } else {
        @agrees_at(base, slot)
      }
    }
}

spec fn Links.is_join(self, base: Links, from: Links, first: Int, end: Int) -> Bool {
  base.can_take(from, first)
    and first <= end <= from.slots.size
    and @slots == base.slots + from.slots[first..end]
    and @pointers == base.pointers + from.pointers[first..end]
    and @leaf_stems == base.leaf_stems + from.leaf_stems[from.starts[first]..from.starts[end]]
    and @leaf_carriers
      == base.leaf_carriers + from.leaf_carriers[from.starts[first]..from.starts[end]]
    and @starts.size == @slots.size + 1
    and base.starts.is_prefix_of(@starts)
    and every link in base.slots.size..@starts.size {
      @starts[link]
        == from.starts[link - base.slots.size + first] - from.starts[first] + base.leaf_stems.size
    }
}

proof fn joined_link_is_kept(
  base: Links,
  after: Links,
  from: Links,
  first: Int,
  end: Int,
  link: Int,
) {
  require after.is_join(base, from, first, end), 0 <= link < after.slots.size
  claim if link < base.slots.size {
    after.has_link_of(link, base)
  } else {
    after.has_link_of(link, from)
  }

  prove rises(after.slots, 0, after.slots.size)

  if link < base.slots.size {
    first_links_are_kept(base, after)
  } else {
    shared_link_agrees(after, link, from, link - base.slots.size + first)
  }
}

proof fn joining_takes_links(base: Links, after: Links, from: Links, first: Int, end: Int) {
  require after.is_join(base, from, first, end)
  claim after.has_taken(base, from, first, end)

  prove every link in 0..after.slots.size {
    after.has_leaf_or_pointer(link)
      and rises(after.leaf_stems, after.starts[link], after.starts[link + 1])
  } by {
    joined_link_is_kept(base, after, from, first, end, link)
  }

  prove after.is_sound()
  prove every slot: Slot {
    if first <= from.link_of(slot) < end {
      after.agrees_at(from, slot)
    } else {
      after.agrees_at(base, slot)
    }
  } by {
    link = after.link_of(slot)
    prove if first <= from.link_of(slot) < end {
      after.slots[from.link_of(slot) - first + base.slots.size] == slot
    }

    prove (first <= from.link_of(slot) < end) == (base.slots.size <= link < after.slots.size)
    if link < after.slots.size { joined_link_is_kept(base, after, from, first, end, link) }
  }
}

// Whether these have the base's children below `limit`, and the other page's from there to `end`.
pub spec fn Links.has_caught_up(self, base: Links, from: Links, limit: Int, end: Int) -> Bool {
  @is_ready_for(end) and every slot: Slot {
    if slot < limit { @agrees_at(base, slot) } else { slot >= end or @agrees_at(from, slot) }
  }
}

pub proof fn taking_catches_up(
  base: Links,
  after: Links,
  from: Links,
  first: Int,
  end: Int,
  limit: Int,
  new_limit: Int,
) {
  require base.is_ready_for(limit), from.is_sound(), limit <= new_limit
  require splits(from.slots, limit, first), splits(from.slots, new_limit, end)
  require after.has_taken(base, from, first, end)
  claim after.has_caught_up(base, from, limit, new_limit)
}

pub proof fn child_has_its_carriers(links: Links, slot: Slot, child: Child) {
  require links.is_sound(), links.has_child(slot, child)
  claim links.answers_as(slot, child)

  link = links.link_of(slot)
  prove link == links.slots.size or links.has_leaf_or_pointer(link)
  if child is :leaf(entries) {
    prove every stem: Stem { links.carrier_below(slot, stem) == child.carrier(stem) } by {
      if entries.find_where(entry => entry.key == stem) is some(at) {
        prove links.leaf_stems[links.starts[link] + at] == stem
      }
    }
  }
}

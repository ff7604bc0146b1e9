// Why adding links keeps them sound, and leaves the other slots alone.
part of open_page

pub spec fn Links.is_ready_for(self, slot: Int) -> Bool {
  @is_sound() and every each in @slots { each < slot }
}

pub spec fn Links.only_adds(self, base: Links, slot: Int) -> Bool {
  @is_ready_for(slot + 1) and every other: Slot { other == slot or @agrees_at(base, other) }
}

// Whether these are the base's links, and some entries in order for the next.
pub spec fn Links.is_adding_leaf_to(self, base: Links) -> Bool {
  first = base.leaf_stems.size
  @slots == base.slots
    and @pointers == base.pointers
    and @starts == base.starts
    and base.leaf_carriers.size == first
    and @leaf_carriers.size == @leaf_stems.size
    and rises(@leaf_stems, first, @leaf_stems.size)
    and (every at, stem in @leaf_stems {
      if at < first { stem == base.leaf_stems[at] } else { stem < stem_count }
    })
    and every at, carrier in @leaf_carriers {
      if at < first { carrier == base.leaf_carriers[at] } else { carrier != 0 }
    }
}

pub spec fn Links.carrier_since(self, base: Links, stem: Int) -> u32 {
  carrier_among(@leaf_stems, @leaf_carriers, base.leaf_stems.size, @leaf_stems.size, stem)
}

pub spec fn Links.can_push_entry(self, base: Links, stem: u16, carrier: u32) -> Bool {
  @is_adding_leaf_to(base)
    and stem < stem_count
    and carrier != 0
    and every at in base.leaf_stems.size..@leaf_stems.size { @leaf_stems[at] < stem }
}

pub spec fn Links.has_new_entry(self, before: Links, base: Links, stem: u16, carrier: u32) -> Bool {
  @is_adding_leaf_to(base) and every each: Stem {
    @carrier_since(base, each)
      == if each == stem { carrier } else { before.carrier_since(base, each) }
  }
}

pub spec fn Links.can_end_link(self, base: Links, slot: Int, pointer: u64) -> Bool {
  count = @leaf_stems.size - base.leaf_stems.size
  base.is_ready_for(slot)
    and @is_adding_leaf_to(base)
    and count <= max_leaf_entries
    and (count == 0) == (pointer != 0)
}

pub spec fn Links.has_new_link(self, base: Links, slot: Int, pointer: u64) -> Bool {
  link = base.slots.size
  @only_adds(base, slot)
    and @slots.size == link + 1
    and @link_of(slot) == link
    and @pointers[link] == pointer
    and @starts[link] == base.leaf_stems.size
}

// Whether the other page's links from `first` on may follow these.
pub spec fn Links.can_take(self, from: Links, first: Int) -> Bool {
  from.is_sound()
    and 0 <= first <= from.slots.size
    and @is_ready_for(if first < from.slots.size { Int(from.slots[first]) } else { slot_count })
}

pub spec fn Links.has_taken(self, base: Links, from: Links, first: Int, end: Int) -> Bool {
  0 <= first <= end
    and @can_take(from, end)
    and @slots == base.slots + from.slots[first..end]
    and every slot: Slot {
      if first <= from.link_of(slot) < end {
        @agrees_at(from, slot)
      } else {
        @agrees_at(base, slot)
      }
    }
}

spec fn Links.is_join(self, base: Links, from: Links, first: Int, end: Int) -> Bool {
  base.can_take(from, first)
    and first <= end <= from.slots.size
    and @slots == base.slots + from.slots[first..end]
    and @pointers == base.pointers + from.pointers[first..end]
    and @leaf_stems == base.leaf_stems + from.leaf_stems[from.starts[first]..from.starts[end]]
    and @leaf_carriers
      == base.leaf_carriers + from.leaf_carriers[from.starts[first]..from.starts[end]]
    and @starts.size == @slots.size + 1
    and base.starts.is_prefix_of(@starts)
    and every link in base.slots.size..@starts.size {
      @starts[link]
        == from.starts[link - base.slots.size + first] - from.starts[first] + base.leaf_stems.size
    }
}

proof fn joining_takes_links(base: Links, after: Links, from: Links, first: Int, end: Int) {
  require after.is_join(base, from, first, end)
  claim after.has_taken(base, from, first, end)

  prove every link in 0..after.slots.size {
    after.has_leaf_or_pointer(link)
      and rises(after.leaf_stems, after.starts[link], after.starts[link + 1])
  }

  prove after.is_sound()
}

// Whether these have the base's children below `limit`, and the other page's from there to `end`.
pub spec fn Links.has_caught_up(self, base: Links, from: Links, limit: Int, end: Int) -> Bool {
  @is_ready_for(end) and every slot: Slot {
    if slot < limit { @agrees_at(base, slot) } else { slot >= end or @agrees_at(from, slot) }
  }
}

pub proof fn taking_catches_up(
  base: Links,
  after: Links,
  from: Links,
  first: Int,
  end: Int,
  limit: Int,
  new_limit: Int,
) {
  require base.is_ready_for(limit), from.is_sound(), limit <= new_limit
  require splits(from.slots, limit, first), splits(from.slots, new_limit, end)
  require after.has_taken(base, from, first, end)
  claim after.has_caught_up(base, from, limit, new_limit)
}

pub proof fn child_has_its_carriers(links: Links, slot: Slot, child: Child) {
  require links.is_sound(), links.has_child(slot, child)
  claim links.answers_as(slot, child)
}

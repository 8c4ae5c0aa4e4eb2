// Lemmas for the claims in tally.stet and tally/.
part of tally

pub proof fn same_tallies<Item: Key + Ordered + Copy + Owned>(a: Tally<Item>, b: Tally<Item>) {
  require a.is_valid(), b.is_valid(), a.has_same_counts(b)
  claim a == b

  // No field stores a zero, so each is decided by its counts.
  counts.same_counts(a.named, b.named)
  counts.same_grids(a.placed, b.placed)
  counts.same_grids(a.above, b.above)
  counts.same_grids(a.level, b.level)  // The prover can find this one, but a reader would miss it.
}

pub proof fn counts_items_left<Item: Key + Ordered + Copy + Owned>(
  before: Tally<Item>,
  after: Tally<Item>,
  places: Map<Item, Size>,
  weight: Int,
) {
  require weight >= 0, before.named.is_sparse(), after.named.is_sparse()
  require every a: Item { before.named.get(a) >= 0 and after.named.get(a) >= 0 }
  require every a: Item {
    after.named.get(a) == before.named.get(a) - share(places.has(a), weight)
  }

  claim before.items_left(places, weight) == after.named.nonzero.size

  prove every a, times in before.named.nonzero {
    after.named.nonzero.has(a) == (times > weight or not places.has(a))
  }

  counts.counts_kept_keys(after.named.nonzero, before.named.nonzero)
}

// A ranking that was added is among those that omit each pair that it omits.
pub proof fn omitted_pairs_are_kept<Item: Key + Ordered + Copy + Owned>(
  after: Tally<Item>,
  before: Tally<Item>,
  places: Map<Item, Size>,
  weight: Int,
) {
  require before.is_valid(), after.is_valid(), after.is_plus(before, places, weight)
  claim after.covers_omitted_pairs_spec(places, weight)

  prove every a: Item {
    every b: Item { a == b or before.omitting_both(a, b) >= 0 }
  }
}

// A rename leaves one item fewer if it joins two, and otherwise as many.
proof fn counts_renamed_items<Item: Key + Ordered + Copy + Owned>(
  after: Counts<Item>,
  before: Counts<Item>,
  from: Item,
  to: Item,
) {
  require from != to, before.is_sparse(), after.is_sparse()
  require every a: Item {
    before.get(a) >= 0
      and after.get(a) == share(a != from, before.get(a) + share(a == to, before.get(from)))
  }

  claim after.nonzero.size
    == before.nonzero.size - share(before.get(from) > 0 and before.get(to) > 0, 1)

  if before.get(from) > 0 and before.get(to) > 0 {
    pigeonhole(after.nonzero.keys() + [from], key => key, before.nonzero.keys())
    pigeonhole(before.nonzero.keys(), key => key, after.nonzero.keys() + [from])
  } else if before.get(from) > 0 {
    pigeonhole(after.nonzero.keys() + [from], key => key, before.nonzero.keys() + [to])
    pigeonhole(before.nonzero.keys() + [to], key => key, after.nonzero.keys() + [from])
  } else {
    counts.fewer_keys(after.nonzero, before.nonzero)
    counts.fewer_keys(before.nonzero, after.nonzero)
  }
}

proof fn renamed_is_valid<Item: Key + Ordered + Copy + Owned>(
  after: Tally<Item>,
  before: Tally<Item>,
  from: Item,
  to: Item,
) {
  require before.is_valid(), before.are_apart(from, to), before.can_join_spec(from, to)
  require after.is_sparse(), after.is_renamed(before, from, to)
  require every a: Item { after.placed.row_total(a) == after.named.get(a) }
  claim after.is_valid()

  renamed_pairs(after, before, from, to)
  counts_renamed_items(after.named, before.named, from, to)
  prove every a: Item {
    every b: Item { after.naming_both_spec(a, b) <= after.named.get(a) }
  } by {
    cases a == to
    cases b == to
  }

  prove every a: Item {
    every b: Item { a == b or after.omitting_both(a, b) >= 0 }
  } by {
    cases a == to
    cases b == to
  }

  prove every a: Item {
    every place: Size {
      place <= after.named.nonzero.size or after.placed.get(a, place) == 0
    }
  }

  prove after.is_in_range()
}

// So `can_join` only refuses a rename that would leave an invalid tally.
pub proof fn renamed_can_join<Item: Key + Ordered + Copy + Owned>(
  after: Tally<Item>,
  before: Tally<Item>,
  from: Item,
  to: Item,
) {
  require before.is_valid(), before.are_apart(from, to)
  require after.is_valid(), after.is_renamed(before, from, to)
  claim before.can_join_spec(from, to)

  renamed_pairs(after, before, from, to)
  counts_renamed_items(after.named, before.named, from, to)
  prove every other: Item {
    after.naming_both_spec(other, to) <= after.named.get(other)
      and (other == to or after.omitting_both(other, to) >= 0)
  }

  prove if before.named.get(from) > 0 and before.named.get(to) > 0 {
    every other: Item { after.placed.get(other, before.named.nonzero.size) == 0 }
  }
}

proof fn renamed_pairs<Item: Key + Ordered + Copy + Owned>(
  after: Tally<Item>,
  before: Tally<Item>,
  from: Item,
  to: Item,
) {
  require before.is_in_range(), before.are_apart(from, to), after.is_renamed(before, from, to)
  claim every a: Item {
    every b: Item {
      after.naming_both_spec(a, b)
        == share(a != from and b != from, before.naming_both_spec(a, b))
          + share(a == to and b != from, before.naming_both_spec(from, b))
          + share(b == to and a != from, before.naming_both_spec(a, from))
    }
  }
}

pub proof fn Tally.places_add_up(self, item: Item, last_place: Size) {
  require @is_valid(), last_place >= @named.nonzero.size
  claim range_list(0, last_place).sum(index => @placed.get(item, index + 1)) == @named.get(item)

  if @placed.rows.get(item) is some(row) {
    prove every place, _ in row.nonzero {
      @placed.get(item, place) != 0 and 1 <= place <= last_place
    }

    counts.total_by_key(row, last_place)
  }
}

pub proof fn Tally.leads_add_up(self, item: Item, items: [Item]) {
  require @is_valid()
  require items.all_distinct(each => each), every each, _ in @named.nonzero { items.has(each) }
  claim items.sum(other => @lead(item, other)) == @net_lead(item)

  counts.lines_add_up(@above, item, items)
}

pub proof fn Tally.pairs_add_up(self, item: Item, items: [Item]) {
  require @is_valid()
  require items.all_distinct(each => each), every each, _ in @named.nonzero { items.has(each) }
  claim items.sum(other => @naming_both_spec(item, other)) == @pair_total(item)

  counts.lines_add_up(@above, item, items)
  counts.lines_add_up(@level, item, items)
}

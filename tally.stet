// What some rankings say about the items that they name. What they imply about the items that they
// omit isn't stored, so it doesn't matter when an item first turns up.
//
// Where a function `f` is checked against a plain statement of its answer, that's `f_spec`. The two
// are written separately on purpose, so that one slip can't change both.

part tally/withdrawing, tally/renaming, tally/saving, proofs/tally

import ./counts { Counts, Grid, fewer_keys, share }
import ./lists { has_no_repeat }
import ./ranking { Ranking, is_above, is_level }

// Each count is the total weight of the rankings that it describes.
pub type Tally<Item: Key + Ordered + Copy + Owned> {
  pub readonly weight: Int,
  pub readonly named: Counts<Item>,
  pub readonly placed: Grid<Item, Size>,
  pub readonly above: Grid<Item, Item>,
  pub readonly level: Grid<Item, Item>,  // Each pair is stored once, with its lesser item first.
}

Tally is Equal

pub fn Tally.new() -> Tally<Item> {
  claim result.weight == 0 and result.is_valid()

  Tally { weight: 0, named: Counts.new(), placed: Grid.new(), above: Grid.new(), level: Grid.new() }
}

// What holds of every tally that `new`, `load` and the pub methods can make.
pub spec fn Tally.is_valid(self) -> Bool { @is_sparse() and @is_in_range() and @is_consistent() }

spec fn Tally.is_sparse(self) -> Bool {
  @named.is_sparse() and @placed.is_sparse() and @above.is_sparse() and @level.is_sparse()
}

// No count is negative, and a ranking that names an item gives it one place.
spec fn Tally.is_in_range(self) -> Bool {
  @weight >= 0
    and (every a: Item {
      0 <= @named.get(a) <= @weight and @above.get(a, a) == 0 and @level.get(a, a) == 0
    })
    and (every a: Item {
      @placed.get(a, 0) == 0 and every place: Size { @placed.get(a, place) >= 0 }
    })
    and (every a: Item {
      every b: Item {
        @above.get(a, b) >= 0
          and @level.get(a, b) >= 0
          and (a < b or @level.get(a, b) == 0)
          and @above.get(a, b) + @above.get(b, a) + @level.get(a, b) + @level.get(b, a)
            <= @named.get(a)
      }
    })
    and every a: Item { @placed.row_total(a) == @named.get(a) }
}

// No two items are named, apart or together, by more than the whole weight, and there are no more
// places than items.
pub spec fn Tally.is_consistent(self) -> Bool {
  opaque
  (every a: Item {
    every b: Item { a == b or @omitting_both(a, b) >= 0 }
  })
    and every a: Item {
      every place: Size { place <= @named.nonzero.size or @placed.get(a, place) == 0 }
    }
}

// The weight that names both items and ties them.
pub fn Tally.tied(self, a: Item, b: Item) -> Int {
  if a < b { @level.get(a, b) } else { @level.get(b, a) }
}

fn lesser_first<Item: Ordered + Copy + Owned>(a: Item, b: Item) -> (Item, Item) {
  if a < b { (a, b) } else { (b, a) }
}

// Of the weight that names both items, how much more puts `a` above `b` than below it.
pub fn Tally.lead(self, a: Item, b: Item) -> Int { @above.get(a, b) - @above.get(b, a) }

// The weight that names both of two different items.
pub fn Tally.naming_both(self, a: Item, b: Item) -> Int {
  @above.get(a, b) + @above.get(b, a) + @tied(a, b)
}

// This is `naming_both`, for any counts at all.
pub spec fn Tally.naming_both_spec(self, a: Item, b: Item) -> Int {
  @above.get(a, b) + @above.get(b, a) + @level.get(a, b) + @level.get(b, a)
}

// The weight that names `a` and omits `b`, which is another item.
pub fn Tally.naming_only(self, a: Item, b: Item) -> Int { @named.get(a) - @naming_both(a, b) }

// This is `naming_only`, for any counts at all, where that might overflow.
spec fn Tally.naming_only_spec(self, a: Item, b: Item) -> Int {
  @named.get(a) - (@above.get(a, b) + @above.get(b, a) + @tied(a, b))
}

// The weight that omits an item.
pub fn Tally.omitting(self, item: Item) -> Int { @weight - @named.get(item) }

// The weight that omits both of two different items.
spec fn Tally.omitting_both(self, a: Item, b: Item) -> Int {
  @weight - @named.get(b) - @naming_only_spec(a, b)
}

pub fn Tally.add(edit self, ranking: Ranking<Item>) {
  claim @is_plus(old self, ranking.places, ranking.weight)
  claim if (old self).is_valid() { @is_valid() }

  @count(ranking.places, ranking.weight)

  // No item has left, and all of the ranking's items are here, so there's room for every place.
  proof fewer_keys((old self).named.nonzero, @named.nonzero)
  proof fewer_keys(ranking.places, @named.nonzero)
}

// This is `before` with a ranking counted `amount` more times.
pub spec fn Tally.is_plus(self, before: Tally<Item>, places: Map<Item, Size>, amount: Int) -> Bool {
  @weight == before.weight + amount
    and (every a: Item {
      @named.get(a) == before.named.get(a) + share(places.has(a), amount)
    })
    and (every a: Item {
      every place: Size {
        @placed.get(a, place) == before.placed.get(a, place) + share(places.get(a) == place, amount)
      }
    })
    and every a: Item {
      every b: Item {
        @above.get(a, b) == before.above.get(a, b) + share(is_above(places, a, b), amount)
          and @level.get(a, b)
            == before.level.get(a, b) + share(a < b and is_level(places, a, b), amount)
      }
    }
}

fn Tally.count(edit self, places: Map<Item, Size>, amount: Int) {
  claim @is_plus(old self, places, amount)
  claim if (old self).is_sparse() { @is_sparse() }
  claim every x: Item {
    @placed.row_total(x) == (old @placed).row_total(x) + share(places.has(x), amount)
  }

  @weight += amount
  for a, place in places {
    invariant every x: Item {
      @named.get(x) == (old @named).get(x) + share(places.has(x) and not _rest.has(x), amount)
    }

    invariant every x: Item {
      @placed.row_total(x)
        == (old @placed).row_total(x) + share(places.has(x) and not _rest.has(x), amount)
    }

    invariant every x: Item {
      every p: Size {
        @placed.get(x, p)
          == (old @placed).get(x, p) + share(places.get(x) == p and not _rest.has(x), amount)
      }
    }

    invariant every x: Item {
      every y: Item {
        @above.get(x, y)
          == (old @above).get(x, y) + share(is_above(places, x, y) and not _rest.has(x), amount)
      }
    }

    invariant every x: Item {
      every y: Item {
        @level.get(x, y)
          == (old @level).get(x, y)
            + share(x < y and is_level(places, x, y) and not _rest.has(x), amount)
      }
    }

    @named.add(a, amount)
    @placed.add(a, place, amount)
    spec above = @above
    spec level = @level
    for b, other_place in places {
      invariant every x: Item {
        every y: Item {
          @above.get(x, y)
            == above.get(x, y)
              + share(x == a and is_above(places, x, y) and not _rest.has(y), amount)
        }
      }

      invariant every x: Item {
        every y: Item {
          @level.get(x, y)
            == level.get(x, y)
              + share(x == a and x < y and is_level(places, x, y) and not _rest.has(y), amount)
        }
      }

      if place < other_place { @above.add(a, b, amount) }
      if place == other_place and a < b { @level.add(a, b, amount) }
    }
  }
}

pub fn Tally.merge(edit self, other: Tally<Item>) {
  claim @is_sum(old self, other)
  claim if (old self).is_valid() and other.is_valid() { @is_valid() }

  @weight += other.weight
  @named.merge(other.named)
  @placed.merge(other.placed)
  @above.merge(other.above)
  @level.merge(other.level)

  // Both tallies' items are here, so there's room for every place.
  proof fewer_keys((old self).named.nonzero, @named.nonzero)
  proof fewer_keys(other.named.nonzero, @named.nonzero)
}

// Each count is the sum of the other two tallies'.
pub spec fn Tally.is_sum(self, left: Tally<Item>, right: Tally<Item>) -> Bool {
  opaque
  @weight == left.weight + right.weight
    and (every a: Item { @named.get(a) == left.named.get(a) + right.named.get(a) })
    and (every a: Item {
      every place: Size {
        @placed.get(a, place) == left.placed.get(a, place) + right.placed.get(a, place)
      }
    })
    and every a: Item {
      every b: Item {
        @above.get(a, b) == left.above.get(a, b) + right.above.get(a, b)
          and @level.get(a, b) == left.level.get(a, b) + right.level.get(a, b)
      }
    }
}

// The rest is for claims, and is never compiled.

// An item's leads over all the others, added up.
pub spec fn Tally.net_lead(self, item: Item) -> Int {
  @above.row_total(item) - @above.column_total(item)
}

// The weight that names an item together with each other, added up.
pub spec fn Tally.pair_total(self, item: Item) -> Int {
  @above.row_total(item)
    + @above.column_total(item)
    + @level.row_total(item)
    + @level.column_total(item)
}

pub spec fn Tally.has_same_counts(self, other: Tally<Item>) -> Bool {
  @weight == other.weight
    and (every a: Item { @named.get(a) == other.named.get(a) })
    and (every a: Item {
      every place: Size { @placed.get(a, place) == other.placed.get(a, place) }
    })
    and (every a: Item {
      every b: Item { @above.get(a, b) == other.above.get(a, b) }
    })
    and every a: Item {
      every b: Item { @level.get(a, b) == other.level.get(a, b) }
    }
}

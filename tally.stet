// What some rankings say about the items that they name. What they imply about the items that they
// omit isn't stored, so it doesn't matter when an item first turns up.
//
// Where a function `f` is checked against a plain statement of its answer, that's `f_spec`. The two
// are written separately on purpose, so that one slip can't change both.

part proofs/tally

import ./counts { Counts, Grid, fewer_keys }
import ./ranking { Ranking, has_no_repeat, is_above, is_level }

// Each count is the total weight of the rankings that it describes.
pub type Tally<Item: Key + Ordered + Copy + Owned> {
  pub readonly weight: Int,
  pub readonly named: Counts<Item>,
  pub readonly placed: Grid<Item, Size>,
  pub readonly above: Grid<Item, Item>,
  pub readonly level: Grid<Item, Item>,  // Each pair is stored once, with its lesser item first.
}

Tally is Equal

pub fn Tally.new() -> Tally<Item> {
  claim result.weight == 0 and result.is_valid()

  Tally { weight: 0, named: Counts.new(), placed: Grid.new(), above: Grid.new(), level: Grid.new() }
}

// The weight that names both items and ties them.
pub fn Tally.tied(self, a: Item, b: Item) -> Int {
  if a < b { @level.get(a, b) } else { @level.get(b, a) }
}

// Of the weight that names both items, how much more puts `a` above `b` than below it.
pub fn Tally.lead(self, a: Item, b: Item) -> Int { @above.get(a, b) - @above.get(b, a) }

// The weight that names both of two different items.
pub fn Tally.naming_both(self, a: Item, b: Item) -> Int {
  @above.get(a, b) + @above.get(b, a) + @tied(a, b)
}

// The weight that names `a` and omits `b`, which is another item.
pub fn Tally.naming_only(self, a: Item, b: Item) -> Int { @named.get(a) - @naming_both(a, b) }

// The weight that omits an item.
pub fn Tally.omitting(self, item: Item) -> Int { @weight - @named.get(item) }

pub fn Tally.add(edit self, ranking: Ranking<Item>) {
  claim @is_plus(old self, ranking.places, ranking.weight)
  claim if (old self).is_valid() { @is_valid() }

  @count(ranking.places, ranking.weight)

  // No item has left, and all of the ranking's items are here, so there's room for every place.
  proof fewer_keys((old self).named.nonzero, @named.nonzero)
  proof fewer_keys(ranking.places, @named.nonzero)
}

// Returns false, and changes nothing, if the counts show that the ranking isn't among them.
pub fn Tally.withdraw(edit self, ranking: Ranking<Item>) -> Bool {
  claim if (old self).is_valid() {
    result == (old self).can_withdraw_spec(ranking.places, ranking.weight)
  }

  claim if result {
    @is_plus(old self, ranking.places, -ranking.weight)
  } else {
    identical(self, old self)
  }

  claim if (old self).is_valid() { @is_valid() }

  if not @can_withdraw(ranking.places, ranking.weight) { return false }
  @count(ranking.places, -ranking.weight)
  proof if (old self).is_valid() {
    counts_items_left(old self, self, ranking.places, ranking.weight)
  }

  true
}

fn Tally.count(edit self, places: Map<Item, Size>, amount: Int) {
  claim @is_plus(old self, places, amount)
  claim if (old self).is_sparse() { @is_sparse() }
  claim every x: Item {
    @placed.row_total(x) == (old @placed).row_total(x) + share(places.has(x), amount)
  }

  @weight += amount
  for a, place in places {
    invariant every x: Item {
      @named.get(x) == (old @named).get(x) + share(places.has(x) and not _rest.has(x), amount)
    }

    invariant every x: Item {
      @placed.row_total(x)
        == (old @placed).row_total(x) + share(places.has(x) and not _rest.has(x), amount)
    }

    invariant every x: Item {
      every p: Size {
        @placed.get(x, p)
          == (old @placed).get(x, p) + share(places.get(x) == p and not _rest.has(x), amount)
      }
    }

    invariant every x: Item {
      every y: Item {
        @above.get(x, y)
          == (old @above).get(x, y) + share(is_above(places, x, y) and not _rest.has(x), amount)
      }
    }

    invariant every x: Item {
      every y: Item {
        @level.get(x, y)
          == (old @level).get(x, y)
            + share(x < y and is_level(places, x, y) and not _rest.has(x), amount)
      }
    }

    @named.add(a, amount)
    @placed.add(a, place, amount)
    spec above = @above
    spec level = @level
    for b, other_place in places {
      invariant every x: Item {
        every y: Item {
          @above.get(x, y)
            == above.get(x, y)
              + share(x == a and is_above(places, x, y) and not _rest.has(y), amount)
        }
      }

      invariant every x: Item {
        every y: Item {
          @level.get(x, y)
            == level.get(x, y)
              + share(x == a and x < y and is_level(places, x, y) and not _rest.has(y), amount)
        }
      }

      if place < other_place { @above.add(a, b, amount) }
      if place == other_place and a < b { @level.add(a, b, amount) }
    }
  }
}

// Whether withdrawing a ranking would leave no count negative, and no place beyond the last.
fn Tally.can_withdraw(self, places: Map<Item, Size>, weight: Int) -> Bool {
  require weight >= 0
  claim if @is_valid() { result == @can_withdraw_spec(places, weight) }

  if not @covers_items(places, weight) { return false }

  // Places only run short if some item leaves.
  left = @items_left(places, weight)
  if left < @named.nonzero.size and not @has_places_within(left, places, weight) { return false }
  @covers_omitted_pairs(places, weight)
}

// Whether each count that a ranking adds to is at least its weight. That includes the counts for
// each item that it omits, which aren't stored, but mustn't go negative either.
fn Tally.covers_items(self, places: Map<Item, Size>, weight: Int) -> Bool {
  claim if @is_in_range() { result == @covers_items_spec(places, weight) }

  if @weight < weight { return false }
  for a, place in places {
    invariant every x, p in places { _rest.has(x) or @covers_named_item(places, weight, x, p) }

    if @named.get(a) < weight or @placed.get(a, place) < weight { return false }
    for b, other_place in places {
      if place < other_place and @above.get(a, b) < weight { return false }
      if place == other_place and a < b and @level.get(a, b) < weight { return false }
    }
  }

  for omitted, omitted_named in @named.nonzero {
    invariant every b, _ in @named.nonzero {
      not @is_in_range() or _rest.has(b) or places.has(b) or @covers_omitted_item(places, weight, b)
    }

    if places.has(omitted) { continue }
    if @omitting(omitted) < weight { return false }
    for a, _ in places {
      // A pair is named together no more often than either item is, which often saves the lookup.
      spare = @named.get(a) - weight
      if spare < omitted_named and spare < @naming_both(a, omitted) { return false }
    }
  }

  true
}

// How many items would still be named, if a ranking were withdrawn.
fn Tally.items_left(self, places: Map<Item, Size>, weight: Int) -> Int {
  @named.nonzero.count((item, times) => times > weight or not places.has(item))
}

// Whether no item would have a place beyond the last, if a ranking were withdrawn.
fn Tally.has_places_within(self, last_place: Int, places: Map<Item, Size>, weight: Int) -> Bool {
  require weight >= 0
  claim if @is_sparse() and @is_in_range() {
    result == @has_places_within_spec(last_place, places, weight)
  }

  for item, row in @placed.rows {
    for place, times in row.nonzero {
      if place > last_place and (times > weight or places.get(item) != place) { return false }
    }
  }

  true
}

// Whether this much weight omits both of any two items that a ranking omits.
//
// Trying every pair would be slow. But a pair can only fall short if its two items are named more
// often in all than the weight that would be left, and then one is named by over half of that.
fn Tally.covers_omitted_pairs(self, places: Map<Item, Size>, weight: Int) -> Bool {
  require 0 <= weight <= @weight
  claim if @is_in_range() { result == @covers_omitted_pairs_spec(places, weight) }

  left = @weight - weight
  for a, often in @named.nonzero {
    invariant every x, _ in @named.nonzero {
      every y, _ in @named.nonzero {
        not @is_in_range()
          or _rest.has(x)
          or @named.get(y) > @named.get(x)
          or (@named.get(y) == @named.get(x) and x < y)
          or @covers_omitted_pair(places, weight, x, y)
      }
    }

    if often <= left / 2 or places.has(a) { continue }
    for b, less_often in @named.nonzero {
      is_lesser = less_often < often or (less_often == often and b < a)
      if less_often <= left - often or not is_lesser or places.has(b) { continue }
      if @naming_both(a, b) < less_often - (left - often) { return false }
    }
  }

  true
}

pub fn Tally.merge(edit self, other: Tally<Item>) {
  claim @is_sum(old self, other)
  claim if (old self).is_valid() and other.is_valid() { @is_valid() }

  @weight += other.weight
  @named.merge(other.named)
  @placed.merge(other.placed)
  @above.merge(other.above)
  @level.merge(other.level)

  // Both tallies' items are here, so there's room for every place.
  proof fewer_keys((old self).named.nonzero, @named.nonzero)
  proof fewer_keys(other.named.nonzero, @named.nonzero)
}

// Whether making one item of two that are never named together would leave no count negative, and
// no place beyond the last. That's always so if the counts came from real rankings.
pub fn Tally.can_join(self, a: Item, b: Item) -> Bool {
  claim if @is_valid() and @are_apart(a, b) { result == @can_join_spec(a, b) }

  if @named.get(a) == 0 or @named.get(b) == 0 { return true }

  omitting_both = @omitting(a) - @named.get(b)
  for other, _ in @named.nonzero {
    // There will be one place fewer.
    if @placed.get(other, @named.nonzero.size) > 0 { return false }
    if other == a or other == b { continue }

    named_without_either = @naming_only(other, a) - @naming_both(other, b)
    if not (0 <= named_without_either <= omitting_both) { return false }
  }

  true
}

// Gives all of one item's counts to another. No ranking may name both.
pub fn Tally.rename(edit self, from: Item, to: Item) {
  spec before = old self
  spec applies = before.is_valid() and before.are_apart(from, to)
  claim if applies { @is_renamed(before, from, to) }
  claim if applies and before.can_join_spec(from, to) { @is_valid() }

  for other, _ in @named.nonzero {
    invariant if applies { @above.is_sparse() and @level.is_sparse() }
    invariant if applies {
      every x: Item {
        every y: Item {
          @above.get(x, y)
            == before.above.get(x, y)
              + share(y == to and not _rest.has(x), before.above.get(x, from))
              - share(y == from and not _rest.has(x), before.above.get(x, from))
        }
      }
    }

    invariant if applies {
      every x: Item {
        every y: Item {
          @level.get(x, y)
            == before.level.get(x, y)
              + share(x < y and y == to and not _rest.has(x), before.tied(x, from))
              + share(x < y and x == to and not _rest.has(y), before.tied(y, from))
              - share(y == from and not _rest.has(x), before.level.get(x, y))
              - share(x == from and not _rest.has(y), before.level.get(x, y))
        }
      }
    }

    @above.move((other, from), (other, to))
    @level.move(lesser_first(other, from), lesser_first(other, to))
  }

  @above.move_row(from, to)
  @placed.move_row(from, to)
  @named.move(from, to)
  proof if applies and before.can_join_spec(from, to) { renamed_is_valid(self, before, from, to) }
}

fn lesser_first<Item: Ordered + Copy + Owned>(a: Item, b: Item) -> (Item, Item) {
  if a < b { (a, b) } else { (b, a) }
}

// A tally as it's written out. Each item is given as its index in a list that's saved beside this.
pub data SavedTally {
  weight: Int,
  placed: List<(Int, Int, Int)>,  // An item, a place and a count.
  above: List<(Int, Int, Int)>,   // Two items and a count.
  level: List<(Int, Int, Int)>,
}

// The entries are sorted, so that equal tallies are written alike.
pub fn Tally.save(self, indexes: Map<Item, Int>) -> SavedTally {
  SavedTally {
    weight: @weight,
    placed: @placed.cells()
      .map(((item, place, count)) => (indexes[item], Int(place), count))
      .sorted(),
    above: @above.cells().map(((a, b, count)) => (indexes[a], indexes[b], count)).sorted(),
    level: @level.cells().map(((a, b, count)) => (indexes[a], indexes[b], count)).sorted(),
  }
}

// Returns none if any count, stored or implied, would be negative, a place is beyond the last, or
// an item's places don't match its defeats.
pub fn Tally.load(saved: SavedTally, items: [Item]) -> Tally<Item>? {
  claim if result is some(tally) { tally.is_valid() }
  claim if result is some(tally) and has_no_repeat(items) {
    every index, item in items { tally.named.get(item) == saved.naming(index) }
  }

  if saved.weight < 0 { return none }
  var tally = Tally<Item> { ..Tally<Item>.new(), weight: saved.weight }

  for done, (index, place, count) in saved.placed {
    invariant tally.is_sparse() and tally.is_in_range()
    invariant if has_no_repeat(items) {
      every at, each in items {
        tally.named.get(each) == saved.placed[..done].sum(entry => share(entry.0 == at, entry.2))
      }
    }

    item = try items.get(index)
    if place < 1 or count < 0 or count > tally.omitting(item) { return none }
    tally.placed.add(item, try Size.of(place), count)
    tally.named.add(item, count)
  }

  for (first, second, count) in saved.above {
    invariant tally.is_sparse() and tally.is_in_range()

    a = try items.get(first)
    b = try items.get(second)
    if a == b or not tally.has_room_for_pair(a, b, count) { return none }
    tally.above.add(a, b, count)
  }

  for (first, second, count) in saved.level {
    invariant tally.is_sparse() and tally.is_in_range()

    a = try items.get(first)
    b = try items.get(second)
    if a == b or not tally.has_room_for_pair(a, b, count) { return none }

    // A tie has its lesser item first, either as the items sorted when they were saved, or as they
    // do now. The two differ if, say, an item's fields have been reordered.
    if not (first < second or a < b) { return none }
    (lesser, greater) = lesser_first(a, b)
    tally.level.add(lesser, greater, count)
  }

  if not tally.places_match_defeats() { return none }

  // With no ranking to withdraw, these test the counts as they stand.
  if not tally.has_places_within(tally.named.nonzero.size, Map(), 0) { return none }
  if not tally.covers_omitted_pairs(Map(), 0) { return none }
  tally
}

// A ranking puts an item one place lower for each item above it, so the two add up alike. No add,
// merge or withdrawal can change that.
fn Tally.places_match_defeats(self) -> Bool {
  var unmatched = Map<Item, i128>()
  for item, row in @placed.rows {
    for place, times in row.nonzero { unmatched.get_or_insert(item, 0) += i128(place - 1) * times }
  }

  for _, row in @above.rows {
    for loser, times in row.nonzero { unmatched.get_or_insert(loser, 0) -= times }
  }

  unmatched.all((_, count) => count == 0)
}

// Two items can't be named together more often than either is named.
fn Tally.has_room_for_pair(self, a: Item, b: Item, count: Int) -> Bool {
  0 <= count <= min(@naming_only(a, b), @naming_only(b, a))
}

// The rest is for the claims above, and is never compiled.

pub spec fn share(applies: Bool, amount: Int) -> Int {
  if applies { amount } else { 0 }
}

// The weight that was saved as naming the item with this index.
pub spec fn SavedTally.naming(self, index: Int) -> Int {
  @placed.sum(entry => share(entry.0 == index, entry.2))
}

// An item's leads over all the others, added up.
pub spec fn Tally.net_lead(self, item: Item) -> Int {
  @above.row_total(item) - @above.column_total(item)
}

// This is `naming_both`, for any counts at all.
pub spec fn Tally.naming_both_spec(self, a: Item, b: Item) -> Int {
  @above.get(a, b) + @above.get(b, a) + @level.get(a, b) + @level.get(b, a)
}

// The weight that names an item together with each other, added up.
pub spec fn Tally.pair_total(self, item: Item) -> Int {
  @above.row_total(item)
    + @above.column_total(item)
    + @level.row_total(item)
    + @level.column_total(item)
}

// The weight that omits both of two different items.
spec fn Tally.omitting_both(self, a: Item, b: Item) -> Int {
  @weight - @named.get(b) - @naming_only_spec(a, b)
}

// This is `naming_only`, for any counts at all, where that might overflow.
spec fn Tally.naming_only_spec(self, a: Item, b: Item) -> Int {
  @named.get(a) - (@above.get(a, b) + @above.get(b, a) + @tied(a, b))
}

// What holds of every tally that `new`, `load` and the pub methods can make.
pub spec fn Tally.is_valid(self) -> Bool { @is_sparse() and @is_in_range() and @is_consistent() }

spec fn Tally.is_sparse(self) -> Bool {
  @named.is_sparse() and @placed.is_sparse() and @above.is_sparse() and @level.is_sparse()
}

// No count is negative, and a ranking that names an item gives it one place.
spec fn Tally.is_in_range(self) -> Bool {
  @weight >= 0
    and (every a: Item {
      0 <= @named.get(a) <= @weight and @above.get(a, a) == 0 and @level.get(a, a) == 0
    })
    and (every a: Item {
      @placed.get(a, 0) == 0 and every place: Size { @placed.get(a, place) >= 0 }
    })
    and (every a: Item {
      every b: Item {
        @above.get(a, b) >= 0
          and @level.get(a, b) >= 0
          and (a < b or @level.get(a, b) == 0)
          and @above.get(a, b) + @above.get(b, a) + @level.get(a, b) + @level.get(b, a)
            <= @named.get(a)
      }
    })
    and every a: Item { @placed.row_total(a) == @named.get(a) }
}

// No two items are named, apart or together, by more than the whole weight, and there are no more
// places than items.
pub spec fn Tally.is_consistent(self) -> Bool {
  opaque
  (every a: Item {
    every b: Item { a == b or @omitting_both(a, b) >= 0 }
  })
    and every a: Item {
      every place: Size { place <= @named.nonzero.size or @placed.get(a, place) == 0 }
    }
}

// This is `before` with a ranking counted `amount` more times.
pub spec fn Tally.is_plus(self, before: Tally<Item>, places: Map<Item, Size>, amount: Int) -> Bool {
  @weight == before.weight + amount
    and (every a: Item {
      @named.get(a) == before.named.get(a) + share(places.has(a), amount)
    })
    and (every a: Item {
      every place: Size {
        @placed.get(a, place) == before.placed.get(a, place) + share(places.get(a) == place, amount)
      }
    })
    and every a: Item {
      every b: Item {
        @above.get(a, b) == before.above.get(a, b) + share(is_above(places, a, b), amount)
          and @level.get(a, b)
            == before.level.get(a, b) + share(a < b and is_level(places, a, b), amount)
      }
    }
}

pub spec fn Tally.is_sum(self, left: Tally<Item>, right: Tally<Item>) -> Bool {
  opaque
  @weight == left.weight + right.weight
    and (every a: Item { @named.get(a) == left.named.get(a) + right.named.get(a) })
    and (every a: Item {
      every place: Size {
        @placed.get(a, place) == left.placed.get(a, place) + right.placed.get(a, place)
      }
    })
    and every a: Item {
      every b: Item {
        @above.get(a, b) == left.above.get(a, b) + right.above.get(a, b)
          and @level.get(a, b) == left.level.get(a, b) + right.level.get(a, b)
      }
    }
}

// Two different items, which no ranking names together.
pub spec fn Tally.are_apart(self, a: Item, b: Item) -> Bool {
  a != b and @naming_both_spec(a, b) == 0
}

// This is `before`, with all that it says of `from` said of `to`.
pub spec fn Tally.is_renamed(self, before: Tally<Item>, from: Item, to: Item) -> Bool {
  @weight == before.weight
    and (every a: Item {
      @named.get(a)
        == share(a != from, before.named.get(a) + share(a == to, before.named.get(from)))
    })
    and (every a: Item {
      every place: Size {
        @placed.get(a, place)
          == share(a != from, before.placed.get(a, place))
            + share(a == to, before.placed.get(from, place))
      }
    })
    and (every a: Item {
      every b: Item {
        @above.get(a, b) == share(
          a != from and b != from,
          before.above.get(a, b)
            + share(a == to, before.above.get(from, b))
            + share(b == to, before.above.get(a, from)),
        )
      }
    })
    and every a: Item {
      every b: Item {
        @level.get(a, b) == share(
          a < b and a != from and b != from,
          before.level.get(a, b)
            + share(a == to, before.tied(from, b))
            + share(b == to, before.tied(a, from)),
        )
      }
    }
}

pub spec fn Tally.can_join_spec(self, a: Item, b: Item) -> Bool {
  opaque
  @named.get(a) == 0 or @named.get(b) == 0 or every other, _ in @named.nonzero {
    @placed.get(other, @named.nonzero.size) == 0
      and (other == a
        or other == b
        or 0 <= @naming_only_spec(other, a) - @naming_both_spec(other, b) <= @omitting_both(a, b))
  }
}

pub spec fn Tally.can_withdraw_spec(self, places: Map<Item, Size>, weight: Int) -> Bool {
  opaque
  @covers_items_spec(places, weight)
    and @has_places_within_spec(@items_left(places, weight), places, weight)
    and @covers_omitted_pairs_spec(places, weight)
}

spec fn Tally.covers_items_spec(self, places: Map<Item, Size>, weight: Int) -> Bool {
  @weight >= weight
    and (every a, place in places { @covers_named_item(places, weight, a, place) })
    and every b, _ in @named.nonzero { places.has(b) or @covers_omitted_item(places, weight, b) }
}

spec fn Tally.covers_named_item(
  self,
  places: Map<Item, Size>,
  weight: Int,
  a: Item,
  place: Size,
) -> Bool {
  @named.get(a) >= weight and @placed.get(a, place) >= weight and every b, other_place in places {
    (place >= other_place or @above.get(a, b) >= weight)
      and (place != other_place or not (a < b) or @level.get(a, b) >= weight)
  }
}

spec fn Tally.covers_omitted_item(self, places: Map<Item, Size>, weight: Int, b: Item) -> Bool {
  @weight - @named.get(b) >= weight and every a, _ in places { @naming_only_spec(a, b) >= weight }
}

spec fn Tally.has_places_within_spec(
  self,
  last_place: Int,
  places: Map<Item, Size>,
  weight: Int,
) -> Bool {
  every a: Item {
    every place: Size {
      place <= last_place or @placed.get(a, place) <= share(places.get(a) == place, weight)
    }
  }
}

spec fn Tally.covers_omitted_pairs_spec(self, places: Map<Item, Size>, weight: Int) -> Bool {
  every a, _ in @named.nonzero {
    every b, _ in @named.nonzero { @covers_omitted_pair(places, weight, a, b) }
  }
}

spec fn Tally.covers_omitted_pair(
  self,
  places: Map<Item, Size>,
  weight: Int,
  a: Item,
  b: Item,
) -> Bool {
  a == b or places.has(a) or places.has(b) or @omitting_both(a, b) >= weight
}

pub spec fn Tally.has_same_counts(self, other: Tally<Item>) -> Bool {
  @weight == other.weight
    and (every a: Item { @named.get(a) == other.named.get(a) })
    and (every a: Item {
      every place: Size { @placed.get(a, place) == other.placed.get(a, place) }
    })
    and (every a: Item {
      every b: Item { @above.get(a, b) == other.above.get(a, b) }
    })
    and every a: Item {
      every b: Item { @level.get(a, b) == other.level.get(a, b) }
    }
}

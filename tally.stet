// What some rankings say about the items that they name. What they imply about the items that they
// omit isn't stored, so it doesn't matter when an item first turns up.

import ./counts { Counts, Grid }
import ./ranking { Ranking }

// Each count is the total weight of the rankings that it describes.
pub type Tally<Item: Key + Ordered + Copy + Owned> {
  pub readonly weight: Int,
  pub readonly named: Counts<Item>,
  pub readonly placed: Grid<Item, Size>,
  pub readonly above: Grid<Item, Item>,
  level: Grid<Item, Item>,  // Each pair is stored once, with its lesser item first.
}

Tally is Equal

pub fn Tally.new() -> Tally<Item> {
  Tally { weight: 0, named: Counts.new(), placed: Grid.new(), above: Grid.new(), level: Grid.new() }
}

// The weight that names both items and ties them.
pub fn Tally.tied(self, a: Item, b: Item) -> Int {
  if a < b { @level.get(a, b) } else { @level.get(b, a) }
}

// The weight that names `a` and omits `b`, which is another item.
pub fn Tally.named_without(self, a: Item, b: Item) -> Int {
  @named.get(a) - @above.get(a, b) - @above.get(b, a) - @tied(a, b)
}

// The weight that omits an item.
pub fn Tally.omitting(self, item: Item) -> Int { @weight - @named.get(item) }

pub fn Tally.add(edit self, ranking: Ranking<Item>) {
  @weight += ranking.weight
  for a, place in ranking.places {
    @named.add(a, ranking.weight)
    @placed.add(a, place, ranking.weight)
    for b, other_place in ranking.places {
      if place < other_place { @above.add(a, b, ranking.weight) }
      if place == other_place and a < b { @level.add(a, b, ranking.weight) }
    }
  }
}

pub fn Tally.merge(edit self, other: Tally<Item>) {
  @weight += other.weight
  @named.merge(other.named)
  @placed.merge(other.placed)
  @above.merge(other.above)
  @level.merge(other.level)
}

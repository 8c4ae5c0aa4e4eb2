// What some rankings say about the items that they name. What they imply about the items that they
// omit isn't stored, so it doesn't matter when an item first turns up.

import ./counts { Counts, Grid }
import ./ranking { Ranking }

// Each count is the total weight of the rankings that it describes.
pub type Tally<Item: Key + Ordered + Copy + Owned> {
  pub readonly weight: Int,
  pub readonly named: Counts<Item>,
  pub readonly placed: Grid<Item, Size>,
  pub readonly above: Grid<Item, Item>,
  level: Grid<Item, Item>,  // Each pair is stored once, with its lesser item first.
}

Tally is Equal

pub fn Tally.new() -> Tally<Item> {
  Tally { weight: 0, named: Counts.new(), placed: Grid.new(), above: Grid.new(), level: Grid.new() }
}

// The weight that names both items and ties them.
pub fn Tally.tied(self, a: Item, b: Item) -> Int {
  if a < b { @level.get(a, b) } else { @level.get(b, a) }
}

// Of the weight that names both items, how much more puts `a` above `b` than below it.
pub fn Tally.lead(self, a: Item, b: Item) -> Int { @above.get(a, b) - @above.get(b, a) }

// The weight that names `a` and omits `b`, which is another item.
pub fn Tally.named_without(self, a: Item, b: Item) -> Int {
  @named.get(a) - @above.get(a, b) - @above.get(b, a) - @tied(a, b)
}

// The weight that omits an item.
pub fn Tally.omitting(self, item: Item) -> Int { @weight - @named.get(item) }

pub fn Tally.add(edit self, ranking: Ranking<Item>) { @count(ranking.places, ranking.weight) }

// Returns false, and changes nothing, if the counts show that the ranking isn't among them.
pub fn Tally.withdraw(edit self, ranking: Ranking<Item>) -> Bool {
  if not @covers(ranking.places, ranking.weight) { return false }
  @count(ranking.places, -ranking.weight)
  true
}

fn Tally.count(edit self, places: Map<Item, Size>, amount: Int) {
  @weight += amount
  for a, place in places {
    @named.add(a, amount)
    @placed.add(a, place, amount)
    for b, other_place in places {
      if place < other_place { @above.add(a, b, amount) }
      if place == other_place and a < b { @level.add(a, b, amount) }
    }
  }
}

// Whether each count that a ranking adds to is at least its weight. That includes the counts of
// what it omits, which aren't stored, but mustn't go negative either.
fn Tally.covers(self, places: Map<Item, Size>, weight: Int) -> Bool {
  if @weight < weight { return false }
  for a, place in places {
    if @named.get(a) < weight or @placed.get(a, place) < weight { return false }
    for b, other_place in places {
      if place < other_place and @above.get(a, b) < weight { return false }
      if place == other_place and a < b and @level.get(a, b) < weight { return false }
    }
  }

  for omitted, _ in @named.nonzero {
    if places.has(omitted) { continue }
    if @omitting(omitted) < weight { return false }
    if places.any((a, _) => @named_without(a, omitted) < weight) { return false }
  }

  true
}

pub fn Tally.merge(edit self, other: Tally<Item>) {
  @weight += other.weight
  @named.merge(other.named)
  @placed.merge(other.placed)
  @above.merge(other.above)
  @level.merge(other.level)
}

// A tally as it's written out. Each item is given as its index in a list that's saved beside this.
pub data SavedTally {
  weight: Int,
  placed: List<(Int, Int, Int)>,  // An item, a place and a count.
  above: List<(Int, Int, Int)>,   // Two items and a count.
  level: List<(Int, Int, Int)>,
}

// The entries are sorted, so that equal tallies are written alike.
pub fn Tally.save(self, indexes: Map<Item, Int>) -> SavedTally {
  SavedTally {
    weight: @weight,
    placed: @placed.cells()
      .map(((item, place, count)) => (indexes[item], Int(place), count))
      .sorted(),
    above: @above.cells().map(((a, b, count)) => (indexes[a], indexes[b], count)).sorted(),
    level: @level.cells().map(((a, b, count)) => (indexes[a], indexes[b], count)).sorted(),
  }
}

// Returns none if any count, stored or implied, would be negative.
pub fn Tally.load(saved: SavedTally, items: [Item]) -> Tally<Item>? {
  if saved.weight < 0 { return none }
  var tally = Tally<Item> { ..Tally<Item>.new(), weight: saved.weight }

  for (index, place, count) in saved.placed {
    item = try items.get(index)
    if place < 1 or count < 0 or count > tally.omitting(item) { return none }
    tally.placed.add(item, try Size.of(place), count)
    tally.named.add(item, count)
  }

  for (first, second, count) in saved.above {
    a = try items.get(first)
    b = try items.get(second)
    if a == b or not tally.has_room_for_pair(a, b, count) { return none }
    tally.above.add(a, b, count)
  }

  for (first, second, count) in saved.level {
    a = try items.get(first)
    b = try items.get(second)
    if not (a < b) or not tally.has_room_for_pair(a, b, count) { return none }
    tally.level.add(a, b, count)
  }

  tally
}

// Two items can't be named together more often than either is named.
fn Tally.has_room_for_pair(self, a: Item, b: Item, count: Int) -> Bool {
  0 <= count <= min(@named_without(a, b), @named_without(b, a))
}

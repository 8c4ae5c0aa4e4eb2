// Writes a tally out, and checks its counts as it's read back.
part of tally

// A tally as it's written out. Each item is given as its index in a list that's saved beside this.
pub data SavedTally {
  weight: Int,
  placed: List<(Int, Int, Int)>,  // An item, a place and a count.
  above: List<(Int, Int, Int)>,   // Two items and a count.
  level: List<(Int, Int, Int)>,
}

// The weight that was saved as naming the item with this index.
pub spec fn SavedTally.naming(self, index: Int) -> Int {
  @placed.sum(entry => share(entry.0 == index, entry.2))
}

// The entries are sorted, so that equal tallies are written alike.
pub fn Tally.save(self, indexes: Map<Item, Int>) -> SavedTally {
  SavedTally {
    weight: @weight,
    placed: @placed.cells()
      .map(((item, place, count)) => (indexes[item], Int(place), count))
      .sorted(),
    above: @above.cells().map(((a, b, count)) => (indexes[a], indexes[b], count)).sorted(),
    level: @level.cells().map(((a, b, count)) => (indexes[a], indexes[b], count)).sorted(),
  }
}

// Returns none if any count, stored or implied, would be negative, a place is beyond the last, or
// an item's places don't match its defeats.
pub fn Tally.load(saved: SavedTally, items: [Item]) -> Tally<Item>? {
  claim if result is some(tally) { tally.is_valid() }
  claim if result is some(tally) and has_no_repeat(items) {
    every index, item in items { tally.named.get(item) == saved.naming(index) }
  }

  if saved.weight < 0 { return none }
  var tally = Tally<Item> { ..Tally<Item>.new(), weight: saved.weight }

  for done, (index, place, count) in saved.placed {
    invariant tally.is_sparse() and tally.is_in_range()
    invariant if has_no_repeat(items) {
      every at, each in items {
        tally.named.get(each) == saved.placed[..done].sum(entry => share(entry.0 == at, entry.2))
      }
    }

    item = try items.get(index)
    if place < 1 or count < 0 or count > tally.omitting(item) { return none }
    tally.placed.add(item, try Size.of(place), count)
    tally.named.add(item, count)
  }

  for (winner, loser, count) in saved.above {
    invariant tally.is_sparse() and tally.is_in_range()

    if not tally.has_room_for_pair(items, winner, loser, count) { return none }
    tally.above.add(items[winner], items[loser], count)
  }

  for (first, second, count) in saved.level {
    invariant tally.is_sparse() and tally.is_in_range()

    if not tally.has_room_for_pair(items, first, second, count) { return none }
    (lesser, greater) = try tied_items(items, first, second)
    tally.level.add(lesser, greater, count)
  }

  if not tally.places_match_defeats() { return none }

  // With no ranking to withdraw, these test the counts as they stand.
  if not tally.has_places_within(tally.named.nonzero.size, Map(), 0) { return none }
  if not tally.covers_omitted_pairs(Map(), 0) { return none }
  tally
}

// Whether two indexes are those of different items, which could be named together `count` more
// times. They can't be named together more often than either is named.
fn Tally.has_room_for_pair(self, items: [Item], first: Int, second: Int, count: Int) -> Bool {
  a = items.get(first) else return false
  b = items.get(second) else return false
  a != b and 0 <= count <= min(@naming_only(a, b), @naming_only(b, a))
}

// A saved tie's two items, in today's order. It has to give the lesser first, either as the items
// sorted when they were saved, or as they do now. The two differ if, say, an item's fields have
// been reordered.
fn tied_items<Item: Ordered + Copy + Owned>(
  items: [Item],
  first: Int,
  second: Int,
) -> (Item, Item)? {
  if not (first < second or items[first] < items[second]) { return none }
  lesser_first(items[first], items[second])
}

// A ranking puts an item one place lower for each item above it, so the two add up alike. No add,
// merge or withdrawal can change that.
fn Tally.places_match_defeats(self) -> Bool {
  var unmatched = Map<Item, i128>()
  for item, row in @placed.rows {
    for place, times in row.nonzero { unmatched.get_or_insert(item, 0) += i128(place - 1) * times }
  }

  for _, row in @above.rows {
    for loser, times in row.nonzero { unmatched.get_or_insert(loser, 0) -= times }
  }

  unmatched.all((_, count) => count == 0)
}

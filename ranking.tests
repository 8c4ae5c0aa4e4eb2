test "items take their places in order" {
  ranking = Ranking<Text>.of(["tea", "coffee"], :last)
  expect ranking.places == Map.of_pairs([("tea", 1), ("coffee", 2)])
  expect ranking.weight == 1
}

test "tied items share the best place that they cover, and an empty tier covers none" {
  ranking = Ranking<Int>.with_ties([[7], [], [8, 9], [5]], :unjudged, weight: 3)
  expect ranking.places == Map.of_pairs([(7, 1), (8, 2), (9, 2), (5, 4)])
}

test "an item can't be ranked twice" {
  expect Ranking<Int>.of([1, 2, 1], :last) fails Repeated { index: 2 }
  expect Ranking<Int>.with_ties([[1], [2, 2]], :last) fails Repeated { index: 2 }
}

test "a weight can't be negative" {
  expect Ranking<Int>.of([1], :last, weight: -1) fails NegativeWeight { weight: -1 }
}

type Few = Int where 0 <= it <= 9

test "a repeat is reported at its index through all the tiers" (tiers: List<List<Few>>) {
  items = tiers.flat_map(tier => tier)
  if (List.filled_by(items.size, index => items[..index].has(items[index])).find(true))
      is some(index) {
    expect Ranking<Few>.with_ties(tiers, :last) fails Repeated(error) and error.index == index
    expect Ranking<Few>.of(items, :last) fails Repeated(error) and error.index == index
  } else {
    expect Ranking<Few>.with_ties(tiers, :last).places.keys() == items
  }
}

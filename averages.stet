// The order by average, which doesn't favor the items that were judged most.
part of consensus

// An item's average is its points divided by its comparisons, or 0 if it has none.
pub data AverageOrder<Item: Key> {
  tiers: List<List<Item>>,  // Highest first. The items in a tier have exactly the same average.
  points: Map<Item, i128>,
  comparisons: Map<Item, i128>,  // Wins, losses and ties, against all the other items.
}

// The points are those of `order_by_points`.
pub fn Table.order_by_average(self) -> AverageOrder<Item> {
  claim is_permutation(flattened(result.tiers), @items()) and result.is_by_average()
  claim every item: Item {
    result.points.has(item) == @has(item) and result.comparisons.has(item) == @has(item)
  }

  claim every item, points in result.points {
    if @is_valid() { points == @items().sum(other => @net_wins(item, other)) }
  }

  claim every item, comparisons in result.comparisons {
    if @is_valid() {
      comparisons == @items().sum(other => @times_compared(item, other))
    }
  }

  items = @items()
  points = @order_by_points().points
  comparisons = @comparisons()
  averages = items.map(item => Fraction.average(points[item], comparisons[item]))
  order = AverageOrder { tiers: items_of(fractions.tiers(averages), items), points, comparisons }

  prove every a in 0..items.size {
    every b in 0..items.size {
      order.is_higher(items[a], items[b]) == averages[a].is_greater(averages[b])
    }
  }

  order
}

fn Table.comparisons(self) -> Map<Item, i128> {
  claim every item: Item { result.has(item) == @has(item) }
  claim every item, comparisons in result {
    if @is_valid() {
      comparisons == @items().sum(other => @times_compared(item, other))
    }
  }

  items = @items()
  last = pair_totals(items, @last)
  unjudged = pair_totals(items, @unjudged)

  // A ranking in `last` compares two items if it names either. So count the rankings that name each
  // of the two, and take off those that name both. The others compare them if they name both.
  all_named = items.sum(item => i128(@last.named.get(item)))
  var comparisons = Map<Item, i128>()
  for done, item in items {
    invariant every each: Item { comparisons.has(each) == items[..done].has(each) }
    invariant every each, total in comparisons {
      if @is_valid() { total == items.sum(other => @times_compared(each, other)) }
    }

    naming_either = (i128(items.size) - 2) * @last.named.get(item) + all_named - last[item]
    proof if @is_valid() { comparisons_add_up(self, item) }
    comparisons[item] = naming_either + unjudged[item]
  }

  comparisons
}

// How often each item was named together with another, added up over all the others.
fn pair_totals<Item: Key + Ordered + Copy + Owned>(
  items: [Item],
  tally: Tally<Item>,
) -> Map<Item, i128> {
  claim every item in items { result.get(item) == tally.pair_total(item) }

  var totals = Map.of(items, item => (item, i128(0)))
  total_up(edit totals, tally.above, second: :gains)
  total_up(edit totals, tally.level, second: :gains)
  totals
}

// The rest is for the claims above, and is never compiled.

// Only a valid table's counts are known to fit in an Int.
pub spec fn Table.times_compared(self, a: Item, b: Item) -> Int {
  if @is_valid() { @wins(a, b) + @wins(b, a) + @ties(a, b) } else { 0 }
}

// With no comparisons, an average is 0.
pub spec fn is_higher_average(
  points: Int,
  count: Int,
  other_points: Int,
  other_count: Int,
) -> Bool {
  share(count > 0, points) * max(other_count, 1)
    > share(other_count > 0, other_points) * max(count, 1)
}

pub spec fn AverageOrder.is_higher<Item: Key + Copy + Owned>(self, a: Item, b: Item) -> Bool {
  is_higher_average(
    @points.get(a) else 0,
    @comparisons.get(a) else 0,
    @points.get(b) else 0,
    @comparisons.get(b) else 0,
  )
}

// No tier is empty, and an item is in an earlier tier than just those with lower averages.
pub spec fn AverageOrder.is_by_average<Item: Key + Copy + Owned>(self) -> Bool {
  (every tier in @tiers { tier.size > 0 }) and every i in 0..@tiers.size {
    every j in 0..@tiers.size {
      every a in @tiers[i] {
        every b in @tiers[j] { @is_higher(a, b) == (i < j) }
      }
    }
  }
}

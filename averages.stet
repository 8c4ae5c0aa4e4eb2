// The order by average, which doesn't favor the items that were judged most.
part of consensus

// An item's average is its points divided by its comparisons, or 0 if it has none.
pub data AverageOrder<Item: Key> {
  tiers: List<List<Item>>,  // Highest first. The items in a tier have exactly the same average.
  points: Map<Item, i128>,
  comparisons: Map<Item, i128>,  // Wins, losses and ties, against all the other items.
}

// The points are those of `order_by_points`.
pub fn Table.order_by_average(self) -> AverageOrder<Item> {
  items = @items()
  points = @order_by_points().points
  comparisons = @comparisons()
  averages = items.map(item => Fraction.average(points[item], comparisons[item]))
  AverageOrder { tiers: named(fractions.tiers(averages), items), points, comparisons }
}

fn Table.comparisons(self) -> Map<Item, i128> {
  items = @items()

  // A ranking in `last` compares two items if it names either. So count the rankings that name each
  // of the two, and then take off those that were counted twice.
  all_named = items.sum(item => i128(@last.named.get(item)))
  var comparisons =
    Map.of(items, item => (item, i128(items.size - 2) * @last.named.get(item) + all_named))
  count_pairs(edit comparisons, @last.above, -1)
  count_pairs(edit comparisons, @last.level, -1)

  // The other rankings compare two items if they name both.
  count_pairs(edit comparisons, @unjudged.above, 1)
  count_pairs(edit comparisons, @unjudged.level, 1)
  comparisons
}

// Adds each pair's count to both of its items' totals, or with a sign of -1, takes it off.
fn count_pairs<Item: Key + Copy + Owned>(
  edit totals: Map<Item, i128>,
  pairs: Grid<Item, Item>,
  sign: Int,
) {
  for first, row in pairs.rows {
    for second, count in row.nonzero {
      totals[first] += i128(sign) * count
      totals[second] += i128(sign) * count
    }
  }
}

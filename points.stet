// Orders by points.
part of consensus

pub data PointsOrder<Item: Key> {
  tiers: List<List<Item>>,  // Most points first. The items in a tier have the same points.
  points: Map<Item, i128>,
}

// An item gains a point for each win over another item, and loses one for each defeat. If every
// ranking is complete, that's the order of the Borda count. Being unjudged is worth 0, as the
// middle of a ranking is.
pub fn Table.order_by_points(self) -> PointsOrder<Item> {
  items = @items()

  // Add up wins(a, b) - wins(b, a) without visiting the pairs that were never named together. For
  // such a pair, it's just the difference in how often the rankings in `last` named each item.
  all_named = items.sum(item => i128(@last.named.get(item)))
  var points = Map.of(items, item => (item, i128(items.size) * @last.named.get(item) - all_named))
  score_pairs(edit points, @last)
  score_pairs(edit points, @unjudged)
  PointsOrder.of(points)
}

fn score_pairs<Item: Key + Ordered + Copy + Owned>(
  edit points: Map<Item, i128>,
  tally: Tally<Item>,
) {
  for winner, row in tally.above.rows {
    for loser, count in row.nonzero {
      points[winner] += count
      points[loser] -= count
    }
  }
}

// An item gets scale[0] for each first place, scale[1] for each second, and so on, as `places`
// counts them. A place beyond the end of the scale gets nothing.
pub fn Table.order_by_scale(self, scale: [Int]) -> PointsOrder<Item> {
  items = @items()
  paid_places = scale.first_items(items.size)
  PointsOrder.of(Map.of(items, item => {
    var points: i128 = 0
    for index, worth in paid_places {
      points += i128(worth) * @times_placed(item, index + 1, last_place: items.size)
    }

    (item, points)
  }))
}

// Tied items stay in the order that the map has them.
fn PointsOrder.of<Item: Key + Copy + Owned>(take points: Map<Item, i128>) -> PointsOrder<Item> {
  var items = points.keys()
  items.sort_by(item => -points[item])
  tiers = items.chunks_by(item => points[item]).map(tier => copy tier)
  PointsOrder { tiers, points }
}

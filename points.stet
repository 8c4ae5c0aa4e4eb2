// Orders by points.
part of consensus

pub data PointsOrder<Item: Key> {
  tiers: List<List<Item>>,  // Most points first. The items in a tier have the same points.
  points: Map<Item, i128>,
}

// An item gains a point for each win over another item, and loses one for each defeat. If every
// ranking is complete, that's the order of the Borda count. Being unjudged is worth 0, as the
// middle of a ranking is.
pub fn Table.order_by_points(self) -> PointsOrder<Item> {
  claim result.is_by_points() and every item: Item { result.points.has(item) == @has(item) }
  claim every item, points in result.points {
    if @is_valid() { points == @items().sum(other => @net_wins(item, other)) }
  }

  items = @items()

  // Add up wins(a, b) - wins(b, a) without visiting the pairs that were never named together. For
  // such a pair, it's just the difference in how often the rankings in `last` named each item.
  all_named = items.sum(item => i128(@last.named.get(item)))
  var points = Map.of(items, item => (item, i128(items.size) * @last.named.get(item) - all_named))
  prove every item: Item { points.has(item) == items.has(item) }
  prove every item in items {
    points[item] == items.size * @last.named.get(item) - all_named
  }

  spec unpaired = points
  total_up(edit points, @last.above, second: :loses)
  total_up(edit points, @unjudged.above, second: :loses)
  prove every item in items {
    points[item] == unpaired[item] + @last.net_lead(item) + @unjudged.net_lead(item)
  }

  prove every item in items {
    if @is_valid() { points[item] == items.sum(other => @net_wins(item, other)) }
  } by {
    margins_add_up(self, item)
  }

  PointsOrder.of(points)
}

// An item gets scale[0] for each first place, scale[1] for each second, and so on, as `places`
// counts them. A place beyond the end of the scale gets nothing.
pub fn Table.order_by_scale(self, scale: [Int]) -> PointsOrder<Item> {
  claim result.is_by_points() and every item: Item { result.points.has(item) == @has(item) }
  claim every item, points in result.points { points == @pay(item, scale, @items().size) }

  items = @items()
  points = Map.of(items, item => (item, @paid(item, scale, last_place: items.size)))
  PointsOrder.of(points)
}

fn Table.paid(self, item: Item, scale: [Int], last_place: Size) -> i128 {
  claim result == @pay(item, scale, last_place)

  var points: i128 = 0
  for index, worth in scale.first_items(last_place) {
    invariant points == range_list(0, index).sum(at => scale[at] * @took(item, at + 1, last_place))

    points += i128(worth) * @times_placed(item, index + 1, last_place)
  }

  points
}

// Tied items stay in the order that the map has them.
fn PointsOrder.of<Item: Key + Copy + Owned>(take points: Map<Item, i128>) -> PointsOrder<Item> {
  claim identical(result.points, old points) and result.is_by_points()

  var items = points.keys()
  items.sort_by(item => -points[item])
  tiers = items.chunks_by(item => points[item]).map(tier => copy tier)
  proof runs_descend(items, points)
  prove tiers == items.chunks_by(item => points[item])
  PointsOrder { tiers, points }
}

// The rest is for the claims above, and is never compiled.

// Only a valid table's wins are known to fit in an Int.
pub spec fn Table.net_wins(self, a: Item, b: Item) -> Int {
  if @is_valid() { @wins(a, b) - @wins(b, a) } else { 0 }
}

pub spec fn Table.pay(self, item: Item, scale: [Int], last_place: Size) -> Int {
  range_list(0, min(scale.size, last_place)).sum(at => scale[at] * @took(item, at + 1, last_place))
}

// Each item is listed once. Two share a tier if they have the same points, and otherwise the one
// with more comes first.
pub spec fn PointsOrder.is_by_points<Item: Key + Copy + Owned>(self) -> Bool {
  is_permutation(flattened(@tiers), @points.keys())
    and (every tier in @tiers {
      tier.size > 0 and every item in tier { @points.get(item) == @points.get(tier[0]) }
    })
    and every j in 0..@tiers.size {
      every i in 0..j {
        (@points.get(@tiers[i][0]) else 0) > (@points.get(@tiers[j][0]) else 0)
      }
    }
}

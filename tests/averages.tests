import big { Integer }
import consensus { AverageOrder, Ranking, Table }
import ./model { Ballot, table_of }
import ./notation { table_from, tiers }

// Each item's points and comparisons, in the order's order.
fn figures(order: AverageOrder<Text>) -> List<(i128, i128)> {
  order.tiers.flat_map(tier => tier).map(item => (order.points[item], order.comparisons[item]))
}

test "an average is points divided by wins, losses and ties" (ballots: List<Ballot>) {
  order = table_of(ballots).order_by_average()
  items = model.items(ballots)
  expect order.points == Map.of(items, item => (item, i128(model.points(ballots, item))))
  expect order.comparisons == Map.of(items, item => (item, i128(model.comparisons(ballots, item))))

  lower = model.all_items.map(item => model.lower_averages(ballots, item))
  levels = [5, 4, 3, 2, 1, 0].map(level => items.filter(item => lower[item] == level))
  expect order.tiers == levels.filter(tier => not tier.is_empty())
}

test "an item that was never compared has an average of 0" {
  order = table_from(:unjudged, [("a > b > c", 9), ("z", 1)]).order_by_average()
  expect order.tiers == tiers("a > b = z > c")
  expect figures(order) == [(18, 18), (0, 18), (0, 0), (-18, 18)]
}

test "an item that was seldom judged can come first by average" {
  table = table_from(:unjudged, [("n > a", 1), ("a > b", 5), ("b > a", 1), ("a = b", 2)])
  expect table.order_by_points().tiers == tiers("a > n > b")
  expect table.order_by_average().tiers == tiers("n > a > b")
  expect figures(table.order_by_average()) == [(1, 1), (3, 9), (-4, 8)]
}

test "a list doesn't compare two items that it omits, even as last" {
  order = table_from(:last, [("a", 2), ("b > c", 1)]).order_by_average()
  expect order.tiers == tiers("a > b > c")
  expect figures(order) == [(2, 6), (0, 4), (-2, 4)]
}

test "averages that a float would call equal are told apart" {
  heavy = 1 << 61
  table =
    table_from(:unjudged, [("a > x", heavy), ("b > y", heavy + 1), ("x > a", 1), ("y > b", 1)])
  expect table.order_by_average().tiers == tiers("b > a > x > y")
}

test "averages are exact at the largest weight" {
  list = "a > b > c > d > e > f"
  order = table_from(each(:last, :unjudged), [(list, Int.max_value())]).order_by_average()
  expect order.tiers == tiers(list)
  expect order.comparisons["f"] == i128(Int.max_value()) * 5
}

test "nearly equal averages of huge weights are ordered as big integers order them" (
  ballots: [Ballot; 4],
) {
  var table = Table<Int>.new()
  for ballot in ballots {
    table.add(Ranking.with_ties(ballot.tiers(), ballot.omitted, (1 << 61) - 1 - ballot.weight))
  }

  order = table.order_by_average()
  for i, early in order.tiers {
    for j, late in order.tiers {
      for a in early {
        for b in late {
          expect cross_product(order, a, b).compare(cross_product(order, b, a)) == (j - i).sign()
        }
      }
    }
  }
}

fn cross_product(order: AverageOrder<Int>, a: Int, b: Int) -> Integer {
  Integer.from_i128(order.points[a]).mul(Integer.from_i128(max(order.comparisons[b], 1)))
}

test "an empty table has no tiers by average" {
  expect Table<Int>.new().order_by_average().tiers.is_empty()
}

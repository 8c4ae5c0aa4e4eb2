import consensus { PointsOrder, Ranking }
import ./model { Ballot, table_of }
import ./notation { ranking, table_from, tiers }

fn expect_order(order: PointsOrder<Int>, items: [Int], points_of: fn(Int) -> Int) {
  expect order.points == Map.of(items, item => (item, i128(points_of(item))))

  var levels = items.map(points_of).sorted().reversed()
  levels.dedup()
  expect order.tiers == levels.map(level => items.filter(item => points_of(item) == level))
}

test "points are wins less defeats" (ballots: List<Ballot>) {
  items = model.items(ballots)
  expect_order(table_of(ballots).order_by_points(), items, a => {
    items.sum(b => model.margin(ballots, a, b))
  })
}

test "a scale pays for each place" (ballots: List<Ballot>, scale: List<i8>) {
  order = table_of(ballots).order_by_scale(scale.map(worth => Int(worth)))
  expect_order(order, model.items(ballots), item => {
    var points = 0
    for index, count in model.places(ballots, item) { points += count * (scale.get(index) else 0) }
    points
  })
}

test "on complete lists, the order by points is the Borda count's" {
  table = table_from(:last, [
    ("Memphis > Nashville > Chattanooga > Knoxville", 42),
    ("Nashville > Chattanooga > Knoxville > Memphis", 26),
    ("Chattanooga > Knoxville > Nashville > Memphis", 15),
    ("Knoxville > Chattanooga > Nashville > Memphis", 17),
  ])

  borda = table.order_by_scale([3, 2, 1, 0])
  expect borda.tiers == tiers("Nashville > Chattanooga > Memphis > Knoxville")
  expect borda.points["Nashville"] == 194 and borda.points["Knoxville"] == 107
  expect table.order_by_points().tiers == borda.tiers
}

test "points are exact at the largest weight and scale" {
  most = Int.max_value()
  table = table_from(each(:last, :unjudged), [("a > b > c", most)])
  expect table.order_by_points().points["a"] == i128(most) * 2

  scaled = table.order_by_scale([Int.min_value(), most])
  expect scaled.tiers == tiers("b > c > a")
  expect scaled.points["a"] == i128(most) * Int.min_value()
}

test "ties, an empty list and both kinds of omission count in the places and the orders" {
  var table = table_from(:last, [("a = b > c", 2)])
  table.add(Ranking.of([], :last))
  table.add(ranking("d > a", :unjudged, weight: 4))

  expect table.weight() == 7
  expect table.places("a") == [2, 4, 0, 1] and table.places("b") == [2, 0, 0, 1]
  expect table.places("c") == [0, 0, 2, 1] and table.places("d") == [4, 0, 0, 3]

  scaled = table.order_by_scale([5, 3, 2, 1, 9])
  expect scaled.tiers == tiers("a = d > b > c")
  expect scaled.points == Map.of_pairs([("a", 23), ("d", 23), ("b", 11), ("c", 5)])
  expect table.order_by_points().tiers == tiers("b > a > c = d")
  expect table.order_by_average().tiers == tiers("b > a > d > c")
}

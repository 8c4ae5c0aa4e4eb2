import consensus { Standing, Table }
import ./model { Ballot, table_of }
import ./notation { table_from, tiers }

test "the majority order follows the strongest chains" (ballots: List<Ballot>) {
  order = table_of(ballots).order_by_majority()
  items = model.items(ballots)
  margins = model.margins(ballots)
  strengths = model.all_items.map(a => model.all_items.map(b => model.strength(margins, a, b)))

  for a in model.all_items {
    for b in model.all_items {
      expect order.strength(a, b) == strengths[a][b]
      expect order.is_ahead(a, b) == (strengths[a][b] > strengths[b][a])
    }
  }

  // Items share a tier exactly when a series of unseparated pairs joins them.
  joins = model.all_items.map(a => model.all_items.map(b => {
    Int(items.has(a) and items.has(b) and strengths[a][b] == strengths[b][a])
  }))

  in_order = order.tiers.flat_map(tier => tier)
  expect in_order.sorted() == items
  for index, tier in order.tiers {
    expect tier.sorted() == items.filter(item => model.has_chain(joins, tier[0], item, 1))
    expect tier == tier.sorted_by(
      item => (items.count(other => strengths[other][item] > strengths[item][other]), item)
    )
    for later in order.tiers[index + 1..] {
      expect tier.all(a => later.all(b => strengths[a][b] > strengths[b][a]))
    }
  }

  expect order.standings == in_order.map(item => Standing {
    item,
    best_place: 1 + items.count(other => strengths[other][item] > strengths[item][other]),
    worst_place: items.count(other => strengths[item][other] <= strengths[other][item]),
  })
}

test "an item that beats every other comes first, alone" (ballots: List<Ballot>) {
  items = model.items(ballots)
  for item in items {
    if items.all(other => other == item or model.margin(ballots, item, other) > 0) {
      expect table_of(ballots).order_by_majority().tiers[0] == [item]
    }
  }
}

test "the textbook election of 45 voters, which has no head-to-head winner" {
  table = table_from(:last, [
    ("A > C > B > E > D", 5),
    ("A > D > E > C > B", 5),
    ("B > E > D > A > C", 8),
    ("C > A > B > E > D", 3),
    ("C > A > E > B > D", 7),
    ("C > B > A > D > E", 2),
    ("D > C > E > B > A", 7),
    ("E > B > A > D > C", 8),
  ])

  order = table.order_by_majority()
  expect order.tiers == tiers("E > A > C > B > D")
  expect order.strength("E", "D") == 31 - 14 and order.strength("D", "E") == 24 - 21
}

test "the head-to-head winner comes first even when another has more points" {
  table = table_from(:last, [("a > b > c", 3), ("b > c > a", 2)])
  expect table.order_by_points().tiers == tiers("b > a > c")
  expect table.order_by_majority().tiers == tiers("a > b > c")
}

test "an even circle is a tie" {
  table = table_from(:last, [("a > b > c", 1), ("b > c > a", 1), ("c > a > b", 1)])
  expect table.order_by_majority().tiers == tiers("a = b = c")
}

test "an item that was never compared ties with all, and the standings keep what's known" {
  order = table_from(:unjudged, [("a > b", 1), ("c", 1)]).order_by_majority()
  expect order.tiers == tiers("a = c = b")
  expect order.standings.map(it => (it.best_place, it.worst_place)) == [(1, 2), (1, 3), (2, 3)]
}

test "an empty table has an empty order" {
  expect Table<Int>.new().order_by_majority().tiers.is_empty()
}

test "a margin may be as large as an Int" {
  table = table_from(:last, [("b > a", Int.max_value())])
  expect table.order_by_majority().strength("b", "a") == Int.max_value()
}

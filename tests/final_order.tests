import consensus { FinalOrder, Repeated, Table }
import ./model { Ballot, Rule, table_of, with_names }
import ./notation { table_from, tiers }

// For each tier, such as "a 0, b 1" if the first tie-breaker dropped a and the second dropped b.
fn passed_over(order: FinalOrder<Text>) -> List<Text> {
  List.filled_by(order.tiers.size, index => {
    order.passed_over(index).map(each => "{each.item} {each.tie_breaker}").join(", ")
  })
}

test "tiers are filled from the top, by each tie-breaker in turn" (
  ballots: List<Ballot>,
  rules: List<Rule>,
) {
  // Fewer lists leave more ties to break.
  some_ballots = ballots.first_items(each(1, 2, ballots.size))
  order = table_of(some_ballots).final_order(rules.map(rule => rule.tie_breaker()))
  expected = model.final_order(some_ballots, rules)
  expect order.tiers == expected.map(tier => tier.0)
  for index, tier in expected { expect order.passed_over(index) == tier.1 }
}

test "no tie-breaker overrules the majorities, and a tier holds only what nothing separates" (
  ballots: List<Ballot>,
  rules: List<Rule>,
) {
  order = table_of(ballots).final_order(rules.map(rule => rule.tie_breaker()))
  is_ahead = model.ahead(ballots)
  expect order.tiers.flat_map(tier => tier).sorted() == model.items(ballots)
  for index, tier in order.tiers {
    for item in tier {
      expect order.tiers[index..].all(later => not later.any(other => is_ahead[other][item]))
      expect rules.all(
        rule => model.score(ballots, rule, item) == model.score(ballots, rule, tier[0])
      )
    }
  }
}

test "an item's name never wins it a place" (ballots: [Ballot; 2], rules: List<Rule>, seed: u32) {
  names = model.shuffled_names(seed)
  var renamed = Table<Int>.new()
  for ballot in ballots { renamed.add(ballot.ranking_with(names)) }

  tie_breakers = rules.map(rule => rule.tie_breaker())
  order = renamed.final_order(tie_breakers.map(tie_breaker => {
    if tie_breaker is :casting(list) { :casting(with_names(list, names)) } else { tie_breaker }
  }))

  expected = with_names(table_of(ballots).final_order(tie_breakers).tiers, names)
  expect order.tiers == expected.map(tier => tier.sorted())
}

test "an item that was never compared doesn't tie the whole final order" {
  table = table_from(:unjudged, [("a > b > c", 9), ("z", 1)])
  expect table.order_by_majority().tiers.size == 1

  unbroken = table.final_order([])
  expect unbroken.tiers == tiers("a = z > b > c") and passed_over(unbroken) == ["", "", ""]
  expect unbroken.majority.standings == table.order_by_majority().standings

  order = table.final_order([:points])
  expect order.tiers == tiers("a > b = z > c") and passed_over(order) == ["z 0", "", ""]
}

test "more points don't help an item that another is ahead of" {
  table = table_from(:unjudged, [("n > a", 1), ("a > b", 5), ("b > a", 1), ("a = b", 2)])
  order = table.final_order([:points])
  expect order.tiers == tiers("n > a > b") and passed_over(order) == ["", "", ""]
}

test "a casting list breaks an even circle" {
  table = table_from(:last, [("a > b > c", 1), ("b > c > a", 1), ("c > a > b", 1)])
  expect table.final_order([:points]).tiers == tiers("a = b = c")

  order = table.final_order([:points, :casting(tiers("c > a"))])
  expect order.tiers == tiers("c > a > b") and passed_over(order) == ["a 1, b 1", "b 1", ""]
  expect table.final_order([:casting(tiers("z > b"))]).tiers == tiers("b > a = c")
  expect table.final_order([:casting(tiers("a > b > a"))]) fails Repeated { index: 2 }
}

test "an item that was passed over contends again, against those that the last tier held back" {
  table = table_from(:last, [("a > b > c > d", 1), ("b > c > d > a", 1)])
  expect table.final_order([:points]).tiers == tiers("b > a = c > d")
  expect table.final_order([:scale([1])]).tiers == tiers("a = b > c > d")
  expect table.final_order([:casting(tiers("d > a"))]).tiers == tiers("a > b > c > d")

  order = table.final_order([:points, :scale([1])])
  expect order.tiers == tiers("b > a > c > d") and passed_over(order) == ["a 0", "c 1", "", ""]
}

test "the average breaks a tie exactly, and differently from points" {
  heavy = 1 << 61
  table =
    table_from(:unjudged, [("a > x", heavy + 1), ("x > a", 1), ("b > y", heavy - 1), ("c", 1)])
  expect table.final_order([:points]).tiers == tiers("a > b > c > y > x")
  expect table.final_order([:average]).tiers == tiers("b > a > c > x > y")
}

test "a casting list that repeats an item is refused, even if it's never needed" {
  table = table_from(:last, [("a > b", 1)])
  expect table.final_order([:points, :casting(tiers(each("a > a", "z = z")))]) fails Repeated {
    index: 1,
  }
}

test "an empty table has an empty final order" {
  table = Table<Text>.new()
  order = table.final_order([:points, :average, :scale([1]), :casting(tiers("a"))])
  expect order.tiers.is_empty()
  expect table.final_order([:casting(tiers("a > a"))]) fails Repeated { index: 1 }
}

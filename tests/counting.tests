import consensus { Ranking, Table, TooHeavy }
import ./model { Ballot, table_of }
import ./notation { ranking, table_from }

test "a table's counts are those of its lists" (ballots: List<Ballot>) {
  table = table_of(ballots)
  items = model.items(ballots)
  expect table.items() == items
  expect table.weight() == ballots.sum(ballot => Int(ballot.weight))

  for a in model.all_items {
    expect table.has(a) == items.has(a)
    expect table.places(a) == if items.has(a) { model.places(ballots, a) } else { none }
    for b in model.all_items {
      expect table.wins(a, b) == model.wins(ballots, a, b)
      expect table.margin(a, b) == model.margin(ballots, a, b)
      expect table.ties(a, b) == model.ties(ballots, a, b)
    }
  }
}

test "an item that turns up later is last or unjudged in the earlier lists" {
  var table = table_from(:last, [("tea", 2)])
  table.add(ranking("coffee", :unjudged, weight: 5))
  table.add(ranking("cocoa", :unjudged))

  expect table.wins("tea", "cocoa") == 2
  expect table.wins("coffee", "cocoa") == 0
  expect table.ties("coffee", "cocoa") == 0
  expect table.places("cocoa") == [1, 0, 2]
}

test "a list with no weight changes nothing" {
  expect table_from(:last, [("tea > coffee = cocoa", 0)]) == Table<Text>.new()
}

test "the weights may fill an Int, and a list that would overflow it changes nothing" {
  var table = table_from(:unjudged, [("a > b", Int.max_value() - 1)])
  table.add(ranking("a", :last))
  expect table.wins("a", "b") == Int.max_value()

  before = table
  expect table.add(ranking("c", each(:last, :unjudged))) fails TooHeavy {}
  expect table == before
}

data Page { site: Text, number: Int }
Page is Ordered

fn winners() -> (Page, Int) {
  var pages = Table<Page>.new(), numbers = Table<Int>.new()
  pages.add(Ranking.of([Page { site: "b", number: 1 }, Page { site: "a", number: 2 }], :last))
  numbers.add(Ranking.of([7, 5], :last))
  (pages.order_by_majority().tiers[0][0], numbers.order_by_points().tiers[0][0])
}

test "items may be the user's own records, and one function may rank several types" {
  expect winners() == (Page { site: "b", number: 1 }, 7)
}

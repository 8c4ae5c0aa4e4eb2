import consensus { HeadToHead, Repeated, Table }
import ./model { Ballot, table_of }
import ./notation { ranking, table_from, tiers }

type Few = Int where 0 <= it <= 16

// Each pair of these items, both ways round.
fn all_pairs(ballots: [Ballot], items: [Int]) -> List<HeadToHead<Int>> {
  items.flat_map(a => items.filter(b => b != a).map(b => model.head_to_head(ballots, a, b)))
}

fn compared(pair: HeadToHead<Int>) -> Int { pair.wins + pair.losses + pair.ties }

test "rarely compared pairs are all found, rarest first" (
  ballots: List<Ballot>,
  fewer_than: Few,
  limit: Few,
) {
  expected = all_pairs(ballots, model.items(ballots))
    .filter(pair => pair.first < pair.second and compared(pair) < fewer_than)
    .sorted_by(pair => compared(pair))

  table = table_of(ballots)
  expect table.rarely_compared(fewer_than) == expected
  expect table.rarely_compared(fewer_than, limit) == expected.first_items(limit)
}

test "a tie is a comparison, and being omitted together isn't" {
  var table = table_from(:unjudged, [("c", 1), ("d", 1)])
  table.add(ranking("a = b", :last))
  expect table.rarely_compared(1).map(pair => (pair.first, pair.second)) == [("c", "d")]
}

test "disagreements are all found, strongest first" (
  ballots: List<Ballot>,
  order: Ballot,
  limit: Few,
) {
  grades = order.grades
  items = order.tiers().flat_map(tier => tier)
  expected = all_pairs(ballots, items)
    .filter(pair => pair.losses > 0)
    .filter(
      pair => (grades[pair.first], pair.wins, -pair.first)
        > (grades[pair.second], pair.losses, -pair.second)
    )
    .sorted_by(pair => (-max(pair.losses - pair.wins, 0), -pair.losses, pair.wins))

  table = table_of(ballots)
  expect table.disagreements(order.tiers()) == expected
  expect table.disagreements(order.tiers(), limit) == expected.first_items(limit)
}

test "the strongest disagreement is the majority that the order overrules" {
  table = table_from(:unjudged, [("a > b", 30), ("b > a", 20), ("b > c", 5), ("c > a", 2)])
  expect table.disagreements(table.order_by_majority().tiers) == [
    HeadToHead { first: "a", second: "c", wins: 0, losses: 2, ties: 0 },
    HeadToHead { first: "a", second: "b", wins: 30, losses: 20, ties: 0 },
  ]
}

test "an order that repeats an item is refused" {
  expect Table<Int>.new().disagreements([[1], [2, 1]]) fails Repeated { index: 2 }
}

test "a limit may be as large as a Size" {
  table = table_from(:last, [("a > b", 1)])
  expect table.rarely_compared(Int.max_value(), limit: 1 << 56).size == 1
}

test "any order can be opposed, even on an item that the table lacks" {
  table = table_from(:last, [("a > b > c", 5), ("b > c > a", 4), ("c > a > b", 2)])
  majority = table.order_by_majority()
  expect majority.tiers == tiers("a > b > c")
  expect table.items().all(item => majority.strength(item, item) == 1)  // By way of the circle.

  expect table.disagreements(tiers("c > z > a")) == [
    HeadToHead { first: "z", second: "a", wins: 0, losses: 11, ties: 0 },
    HeadToHead { first: "c", second: "a", wins: 6, losses: 5, ties: 0 },
  ]

  expect table.disagreements(tiers("c > z > a"), limit: 0).is_empty()
}

import consensus { Ranking, Table, TooHeavy }
import random
import ./model { Ballot, table_of }

test "however lists are split, shuffled and merged, the table is the same" (
  ballots: List<Ballot>,
  seed: u32,
) {
  var rng = random.new(seed), shuffled = copy ballots
  rng.shuffle(edit shuffled)

  var tables = shuffled.chunks(1 + rng.below(3)).map(chunk => table_of(chunk))
  tables.push(Table.new())
  while tables.size > 1 {
    merged = tables.swap_remove(rng.below(tables.size))
    into = rng.below(tables.size)
    tables[into].merge(merged)
  }

  expect tables[0] == table_of(ballots)
}

test "one table's items count as last in the other's lists" {
  var north = Table<Text>.new(), south = Table<Text>.new()
  north.add(Ranking.of(["tea"], :last, weight: 3))
  south.add(Ranking.of(["coffee"], :last, weight: 2))
  north.merge(south)
  expect north.wins("tea", "coffee") == 3 and north.wins("coffee", "tea") == 2
}

test "a merge that would overflow changes nothing" {
  var table = Table<Int>.new()
  table.add(Ranking.of([1, 2], :last, weight: Int.max_value() / 2 + 1))
  before = table
  expect table.merge(before) fails TooHeavy {}
  expect table == before
}

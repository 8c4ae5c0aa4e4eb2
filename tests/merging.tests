import consensus { Table, TooHeavy }
import random
import ./model { Ballot, table_of }
import ./notation { table_from }

test "however lists are split, shuffled and merged, the table is the same" (
  ballots: List<Ballot>,
  seed: u32,
) {
  var rng = random.new(seed), shuffled = copy ballots
  rng.shuffle(edit shuffled)

  var tables = shuffled.chunks(1 + rng.below(3)).map(chunk => table_of(chunk))
  tables.push(Table.new())
  while tables.size > 1 {
    merged = tables.swap_remove(rng.below(tables.size))
    into = rng.below(tables.size)
    tables[into].merge(merged)
  }

  expect tables[0] == table_of(ballots)
}

test "one table's items count as last in the other's lists" {
  var north = table_from(:last, [("tea", 3)])
  north.merge(table_from(:last, [("coffee", 2)]))
  expect north.wins("tea", "coffee") == 3 and north.wins("coffee", "tea") == 2
}

test "a merge that would overflow changes nothing" {
  var table = table_from(:last, [("a > b", Int.max_value() / 2 + 1)])
  before = table
  expect table.merge(before) fails TooHeavy {}
  expect table == before
}

#!/bin/sh
# Proves a user's own claim on a function that uses all of the package, for many types of item. The
# claim doesn't rely on the package's, so Stet mustn't go on to try those. That would be done anew
# for each type, and fails or takes many minutes for some.
set -eu

. test/support/user_project.sh
enter_user_project tool

cat > src/main.stet <<'PROGRAM'
import me/consensus { Ranking, Table }

type Id = Int where 1 <= it <= 99
type Name = Text where 1 <= it.size <= 100
type Price = Decimal(2)

data Seat { row: Char, number: Int } where number > 0
Seat is Ordered

fn report_lines<Item: Key + Ordered + Copy + Owned>(a: Item, b: Item) -> Int {
  claim if succeeds { result >= 1 }

  var table = Table<Item>.new()
  table.add(Ranking<Item>.of([a, b], :last, weight: 2))
  table.add(Ranking<Item>.with_ties([[a, b]], :unjudged))
  table.merge(copy table)
  table.withdraw(Ranking<Item>.of([a, b], :last))
  table.rename(a, a)

  majority = table.order_by_majority()
  final = table.final_order([:points, :average, :scale([1]), :casting([[b], [a]])])
  1
    + table.items().size
    + (table.places(a) else []).size
    + majority.tiers.size
    + (if majority.is_ahead(a, b) { 1 } else { 0 })
    + table.order_by_points().tiers.size
    + table.order_by_scale([1]).tiers.size
    + table.order_by_average().tiers.size
    + final.tiers.size
    + final.majority.standings.size
    + final.passed_over(0).size
    + final.shortlist(1).seated.size
    + table.circles().size
    + table.disagreements([[b], [a]]).size
    + table.rarely_compared(6).size
    + (Table<Item>.from_stand_in(table.stand_in()) else Table.new()).items().size
}

fn main() {
  lines = [
    report_lines<u64>(1, 2),
    report_lines<Moment>(Moment.from_ms(1), Moment.from_ms(2)),
    report_lines<Char>('A', 'B'),
    report_lines<[u8; 2]>([1, 2], [3, 4]),
    report_lines<Id>(1, 2),
    report_lines<Name>("a", "b"),
    report_lines<Price>(1, 2),
    report_lines<(Id, Char)>((1, 'A'), (1, 'B')),
    report_lines<Seat>(Seat { row: 'A', number: 1 }, Seat { row: 'A', number: 2 }),
  ]

  Console.print("{lines}")
}
PROGRAM

stet prove --thorough

# Stet keeps a file here for each long search, and the user's own claim needs none.
if [ -e proofs/found ]; then
  ls proofs/found
  echo "The user had to prove the package's claims."
  exit 1
fi

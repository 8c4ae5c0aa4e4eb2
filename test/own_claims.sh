#!/bin/sh
# Proves a user's own claim on a function that uses a table. That brings in every claim on the
# package's types, to be proved for the user's type of item, and these two types are hard ones.
#
# An argument is one more count for the function to add, as slow/own_claims.sh gives.
set -eu

package=$PWD
user=$(mktemp -d)
trap 'rm -rf "$user"' EXIT
cd "$user"

stet new . tool empty > /dev/null
stet add "$package" me/consensus > /dev/null
cat > src/main.stet <<PROGRAM
import me/consensus { Ranking, Table }

fn report_lines<Item: Key + Ordered + Copy + Owned>(items: [Item]) -> Int {
  claim if succeeds { result >= 1 }

  var table = Table<Item>.new()
  table.add(Ranking<Item>.of(items, :last, weight: 2))
  table.withdraw(Ranking<Item>.of(items, :last))
  table.rename(items[0], items[items.size - 1])
  1 + table.items().size + ${1:-0}
}

fn main() {
  Console.print("{report_lines<u64>([1])} {report_lines<Moment>([Moment.from_ms(1)])}")
}
PROGRAM

stet prove --thorough

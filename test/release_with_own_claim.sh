#!/bin/sh
# Releases a program whose function asks for a final order, and has a claim that doesn't rely on the
# package's. Trying the package's claims fails for two of these types, and is very slow for the third.
set -eu

. test/support/user_project.sh
enter_user_project tool

# Takes the type of item, and two of them.
try_items() {
  cat > src/main.stet <<PROGRAM
import me/consensus { Ranking, Table }

type Item = $1

fn report_lines(a: Item, b: Item) -> Int {
  claim if succeeds { result >= 1 }

  var table = Table<Item>.new()
  table.add(Ranking<Item>.of([a, b], :last))
  1 + table.final_order([:points]).tiers.size
}

fn main() { Console.print("{report_lines($2)}") }
PROGRAM

  # It takes seconds, so this leaves room for a busy machine.
  timeout 300 stet release
  test "$(out/main)" = 3
}

try_items Char "'A', 'B'"
try_items '[u8; 2]' '[1, 2], [3, 4]'
try_items 'Int where 1 <= it <= 99' '1, 2'

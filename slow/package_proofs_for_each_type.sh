#!/bin/sh
# Proves a user's claim that relies on those of a final order, and so on most of the package's. Stet
# proves them anew for each type of item, in a minute or two. Run this from the package's folder.
set -eu

. test/support/user_project.sh
enter_user_project tool

for item in Int 'Int where 1 <= it <= 99' Text Char '[u8; 2]' u64 Moment; do
  cat > src/main.stet <<PROGRAM
import me/consensus { Table }

type Item = $item

fn tiers_of(table: Table<Item>) -> List<List<Item>> {
  claim if succeeds {
    every tier in result { tier.size > 0 }
  }

  table.final_order([:points]).tiers
}

fn main() { Console.print("{tiers_of(Table.new()).size}") }
PROGRAM

  echo "With $item for items:"
  timeout 300 stet prove --thorough
done

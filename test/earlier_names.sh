#!/bin/sh
# Proves a user's claims that have the names in earlier_names.stet.
set -eu

. test/support/user_project.sh
enter_user_project tool

cat > src/main.stet <<'PROGRAM'
import me/consensus { FinalOrder, Shortlist }

pub fn is_seated(shortlist: Shortlist<Text>, item: Text) -> Bool {
  claim result == shortlist.seats(item)

  shortlist.seated.any(seat => seat.item == item)
}

pub fn is_first(order: FinalOrder<Text>, item: Text) -> Bool {
  claim result == order.is_placed(item, 1)

  order.tiers.size > 0 and order.tiers[0].has(item)
}

fn main() {}
PROGRAM

stet prove --thorough

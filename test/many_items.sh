#!/bin/sh
# Builds a program that asks for a final order and a shortlist of 3,000 items.
set -eu

. test/support/user_project.sh
enter_user_project tool

cat > src/main.stet <<'PROGRAM'
import me/consensus { Ranking, Table }

fn main() {
  // Each even item beats the next, and that's all. So chains are quick to find, and the casting
  // list has to choose each tier from up to 1,500 contenders.
  var table = Table<Int>.new()
  for pair in 0..1500 { table.add(Ranking.of([2 * pair, 2 * pair + 1], :unjudged)) }
  highest_first = List.filled_by(3000, index => List.filled(1, 2999 - index))

  start = Clock.monotonic()
  Console.print("{table.order_by_majority().tiers.size} tier by majority")
  middle = Clock.monotonic()
  order = table.final_order([:scale([]), :casting(highest_first), :average, :points])

  // This leaves room for a busy machine. Work that grew as n^3 would take many seconds.
  Console.print("in time: {Clock.monotonic() - middle < (middle - start) * 3 + 2s}")
  Console.print("{order.tiers.size} final tiers, ending {order.tiers[2998..]}")
  Console.print("{order.passed_over(0).count(each => each.tie_breaker == 1)} passed over")
  Console.print("seated {order.shortlist(4).seated.map(seat => seat.item)}")
  Console.print("{order.shortlist(2999).seated.count(seat => seat.is_safe)} safe")
}
PROGRAM

stet build -o main > /dev/null
./main > report.txt
diff - report.txt <<'REPORT'
1 tier by majority
in time: true
3000 final tiers, ending [[0], [1]]
1499 passed over
seated [2998, 2999, 2996, 2997]
1500 safe
REPORT

#!/bin/sh
# Releases a program that uses all of the package, on many types of item. It must have none of the
# package's claims to prove: that would be done anew for each type, and fails for some.
set -eu

. test/support/user_project.sh
enter_user_project tool

cat > src/main.stet <<'PROGRAM'
import bytes { Anywhere, Bytes }
import json { Json }
import me/consensus { Ranking, Table }

data Page { site: Text, number: u32 }
Page is Ordered
Page is Json, Bytes

fn is_usable<Item: Key + Ordered + Copy + Owned + Json + Bytes<Anywhere>>(a: Item, b: Item) -> Bool {
  var table = Table<Item>.new()
  table.add(Ranking<Item>.of([a, b], :last, weight: 2))
  table.add(Ranking<Item>.with_ties([[a, b]], :unjudged))
  table.merge(json.decode<Table<Item>>(json.encode(table)))
  table.withdraw(Ranking<Item>.of([a, b], :last))

  var renamed = Table<Item>.new()
  renamed.add(Ranking<Item>.of([a], :last))
  renamed.rename(a, b)

  order = table.order_by_majority()
  final = table.final_order([:points, :average, :scale([1]), :casting([[b], [a]])])
  order.tiers == [[a], [b]]
    and order.is_ahead(a, b)
    and table.order_by_points().tiers == order.tiers
    and table.order_by_scale([1]).tiers == order.tiers
    and table.order_by_average().tiers == order.tiers
    and final.tiers == order.tiers
    and final.passed_over(0).is_empty()
    and final.shortlist(1).seated.map(seat => (seat.item, seat.is_safe)) == [(a, true)]
    and table.places(b) == [2, 3]
    and renamed.items() == [b]
    and table.circles().is_empty()
    and table.disagreements([[b], [a]]) == [table.head_to_head(b, a)]
    and table.rarely_compared(6).size == 1
    and bytes.try_decode<Table<Item>>(bytes.encode(table)) == table
}

fn main() {
  are_usable = [
    is_usable<Text>("tea", ""),
    is_usable<Int>(Int.max_value(), Int.min_value()),
    is_usable<u64>(u64.max_value(), 0),
    is_usable<Moment>(Moment.from_ms(2), Moment.from_ms(1)),
    is_usable<Page>(Page { site: "a", number: 2 }, Page { site: "a", number: 1 }),
    is_usable<List<u8>>([255], []),
    is_usable<List<Text>>(["a", "b"], ["a"]),
  ]

  Console.print("{are_usable.all(it => it)}")
}
PROGRAM

stet accept > /dev/null
if ! stet release > release.txt 2>&1 || grep -q '^Proved' release.txt; then
  cat release.txt
  echo "The user's release failed, or had claims to prove."
  exit 1
fi

test "$(out/main)" = true

// What has to hold of any table at all, even one whose counts no lists could have given.
import consensus { Table }
import json

pub fn expect_every_report_works(table: Table<Int>) {
  for tiers in [
    table.order_by_majority().tiers,
    table.order_by_points().tiers,
    table.order_by_scale([2, 1]).tiers,
  ] {
    expect tiers.flat_map(tier => tier).sorted() == table.items()
    expect table.disagreements(tiers)
      .all(pair => pair.wins >= 0 and pair.losses > 0 and pair.ties >= 0)
  }

  for pair in table.rarely_compared(Int.max_value()) {
    expect pair.wins + pair.losses + pair.ties <= table.weight()
  }

  expect table.rarely_compared(1).all(pair => pair.wins == 0 and pair.losses == 0)
  expect table.circles().all(circle => 3 <= circle.example.size <= table.items().size)
  expect json.decode<Table<Int>>(json.encode(table)) == table
}

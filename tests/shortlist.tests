import consensus { Seat, Shortlist, Table }
import sim
import tasks
import ./model { Ballot, Rule, table_of }
import ./notation { table_from }

test "a shortlist seats the tiers that end within its seats" (
  ballots: [Ballot; 3],
  rules: List<Rule>,
) {
  order = table_of(ballots).final_order(rules.map(rule => rule.tie_breaker()))
  items = model.items(ballots)
  is_ahead = model.ahead(ballots)
  for seats in 0..=7 {
    var expected = Shortlist<Int> { seated: [], tied: [], open_seats: 0 }
    for index, tier in order.tiers {
      start = order.tiers[..index].sum(earlier => earlier.size)
      if start + tier.size <= seats {
        expected.seated += tier.map(item => {
          Seat { item, is_safe: items.count(other => not is_ahead[item][other]) <= seats }
        })
      } else if start < seats {
        expected.tied = tier
        expected.open_seats = seats - start
      }
    }

    expect order.shortlist(seats) == expected
  }
}

test "no choice of tie-breakers unseats a safe item" (
  ballots: [Ballot; 2],
  rules: List<Rule>,
  other_rules: List<Rule>,
) {
  table = table_of(ballots)
  order = table.final_order(rules.map(rule => rule.tie_breaker()))
  other = table.final_order(other_rules.map(rule => rule.tie_breaker()))
  for seats in 0..=6 {
    for seat in order.shortlist(seats).seated {
      expect not seat.is_safe or other.shortlist(seats).seated.has(seat)
    }
  }
}

fn summary(shortlist: Shortlist<Text>) -> Text {
  seated =
    shortlist.seated.map(seat => "{seat.item} {if seat.is_safe { "safe" } else { "unsafe" }}")
  "[{seated.join(", ")}], [{shortlist.tied.join(", ")}] for {shortlist.open_seats}"
}

test "a tier that doesn't fit is tied for the seats that remain" {
  order = table_from(:last, [("a > b > c > d", 1), ("b > c > d > a", 1)]).final_order([:points])
  expect summary(order.shortlist(0)) == "[], [] for 0"
  expect summary(order.shortlist(1)) == "[b unsafe], [] for 0"
  expect summary(order.shortlist(2)) == "[b safe], [a, c] for 1"
  expect summary(order.shortlist(3)) == "[b safe, a unsafe, c safe], [] for 0"
  expect summary(order.shortlist(each(9, Int.max_value())))
    == "[b safe, a safe, c safe, d safe], [] for 0"
}

test "nobody below a tier that doesn't fit is seated, even if they would fit" {
  order = table_from(:last, [("a = b = c > d", 1)]).final_order([])
  expect summary(order.shortlist(2)) == "[], [a, b, c] for 2"
}

test "an empty table's shortlist has nothing seated, tied or open" {
  expect summary(Table<Text>.new().final_order([]).shortlist(3)) == "[], [] for 0"
}

test "asking for a negative number of seats panics" {
  sim.allow_panics(1)
  order = table_from(:last, [("a > b", 1)]).final_order([])
  expect tasks.isolated(() => order.shortlist(-1)) fails tasks.StopReport(report)
    and report.reason is :panic
}

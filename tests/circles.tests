import ./model { Ballot, table_of }
import ./notation { table_from }

fn expect_circles(ballots: [Ballot]) {
  margins = model.margins(ballots)
  groups = model.all_items.map(a => model.all_items.filter(b => {
    model.has_chain(margins, a, b, 1) and model.has_chain(margins, b, a, 1)
  }))

  var distinct = groups.filter(group => not group.is_empty()).sorted()
  distinct.dedup()

  circles = table_of(ballots).circles()
  expect circles.map(circle => circle.items) == distinct
  for circle in circles {
    var at = circle.items[0], reached = List.filled(1, at)
    for step, pair in circle.example {
      expect pair == model.head_to_head(ballots, at, pair.second) and pair.wins > pair.losses
      at = pair.second

      // No shorter way leads back.
      reached = model.all_items.filter(next => reached.any(item => margins[item][next] > 0))
      expect reached.has(circle.items[0]) == (step == circle.example.size - 1)
    }

    expect at == circle.items[0] and circle.example.size >= 3
  }
}

test "circles are the groups that chains of majorities join both ways" (ballots: List<Ballot>) {
  expect_circles(ballots)
}

test "the same, when each list is one duel" (duels: List<(model.Grade, model.Grade)>) {
  expect_circles(duels.map(((winner, loser)) => {
    var grades: [model.Grade; 6] = [0; 6]
    grades[winner] = 2
    grades[loser] = 1
    Ballot { grades, omitted: :unjudged, weight: 1 }
  }))
}

test "two circles are reported apart, though one beats the other" {
  table = table_from(:last, [
    ("rock > scissors > paper > x > y > z", 1),
    ("scissors > paper > rock > y > z > x", 1),
    ("paper > rock > scissors > z > x > y", 1),
  ])

  circles = table.circles()
  expect circles.map(circle => circle.items) == [["paper", "rock", "scissors"], ["x", "y", "z"]]
  expect circles[0].example.map(pair => pair.second) == ["rock", "scissors", "paper"]
}

test "an even split isn't a circle" {
  expect table_from(:last, [("a > b > c", 1), ("c > b > a", 1)]).circles().is_empty()
}

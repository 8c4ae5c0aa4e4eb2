type Small = Int where 0 <= it <= 2

test "a grid adds up each pair's amounts" (changes: List<(Small, Small, i8)>) {
  var grid = Grid<Int, Int>.new()
  for (a, b, amount) in changes { grid.add(a, b, amount) }

  for a in 0..3 {
    for b in 0..3 {
      amounts = changes.filter(change => change.0 == a and change.1 == b)
      expect grid.get(a, b) == amounts.sum(change => Int(change.2))
    }
  }
}

test "what's taken away leaves no trace" (changes: List<(Small, Small, u8)>) {
  var grid = Grid<Int, Int>.new()
  for (a, b, amount) in changes { grid.add(a, b, amount) }
  for (a, b, amount) in changes { grid.add(a, b, -Int(amount)) }
  expect grid == Grid<Int, Int>.new()
}

test "moving a count, or a row, is as if it had been added where it goes" (
  changes: List<(Small, Small, i8)>,
  from: (Small, Small),
  to: (Small, Small),
) {
  is_whole_row = each(false, true)
  var grid = Grid<Int, Int>.new(), expected = Grid<Int, Int>.new()
  for (a, b, amount) in changes {
    grid.add(a, b, amount)
    if is_whole_row and a == from.0 {
      expected.add(to.0, b, amount)
    } else if (a, b) == from {
      expected.add(to.0, to.1, amount)
    } else {
      expected.add(a, b, amount)
    }
  }

  if is_whole_row { grid.move_row(from.0, to.0) } else { grid.move((from.0, from.1), (to.0, to.1)) }
  expect grid == expected
}

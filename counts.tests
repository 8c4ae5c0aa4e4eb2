type Small = Int where 0 <= it <= 2

test "a grid adds up each pair's amounts" (changes: List<(Small, Small, i8)>) {
  var grid = Grid<Int, Int>.new()
  for (a, b, amount) in changes { grid.add(a, b, amount) }

  for a in 0..3 {
    for b in 0..3 {
      amounts = changes.filter(change => change.0 == a and change.1 == b)
      expect grid.get(a, b) == amounts.sum(change => Int(change.2))
    }
  }
}

test "what's taken away leaves no trace" (changes: List<(Small, Small, u8)>) {
  var grid = Grid<Int, Int>.new()
  for (a, b, amount) in changes { grid.add(a, b, amount) }
  for (a, b, amount) in changes { grid.add(a, b, -Int(amount)) }
  expect grid == Grid<Int, Int>.new()
}

// Tables with more items than the model has, and than the search for chains takes in one batch.
import consensus { Omitted, Ranking, Table }
import random

type ItemCount = Int where 7 <= it <= 40

// A few noisy views of one true order, some with gaps and ties. Their majorities form many small
// circles and ties, with clear gaps between them.
fn noisy_table(count: ItemCount, seed: u32) -> Table<Int> {
  var rng = random.new(seed), table = Table<Int>.new()
  var truth = List.filled_by(count, item => Int(item))
  rng.shuffle(edit truth)

  noise = 1 + rng.below(count)
  for _ in 0..2 + rng.below(5) {
    scores = List.filled_by(count, rank => (rank + rng.below(noise), truth[rank]))
    named = if rng.below(3) == 0 { scores.filter(_ => rng.below(4) > 0) } else { scores }
    in_order = named.sorted()
    tiers = in_order.chunks_by(score => score.0).map(tier => tier.map(score => score.1))
    table.add(Ranking.with_ties(tiers, Omitted.all[rng.below(2)], 1 + rng.below(2)))
  }

  table
}

// The numbers below `count` that one or more steps lead to, in ascending order.
fn reached(from: Int, count: Size, is_step: fn(Int, Int) -> Bool) -> List<Int> {
  var found = Set<Int>(), waiting: List<Int> = [from]
  while waiting.pop() is some(at) {
    for next in 0..count {
      if is_step(at, next) and not found.has(next) {
        found.add(next)
        waiting.push(next)
      }
    }
  }

  found.keys().sorted()
}

test "with many items, a tier is just those that a series of unseparated pairs joins" (
  count: ItemCount,
  seed: u32,
) {
  table = noisy_table(count, seed)
  items = table.items()
  margins = items.map(a => items.map(b => table.wins(a, b) - table.wins(b, a)))
  var strengths = List.filled(items.size, List.filled(items.size, 0))
  for least in 1..=table.weight() {
    for from in 0..items.size {
      for to in reached(from, items.size, (a, b) => margins[a][b] >= least) {
        strengths[from][to] = least
      }
    }
  }

  order = table.order_by_majority()
  expect items.map(a => items.map(b => order.strength(a, b))) == strengths

  var groups = List.filled_by(items.size, from => {
    reached(from, items.size, (a, b) => strengths[a][b] == strengths[b][a])
  })

  groups.sort_with((early, late) => {
    early != late and strengths[early[0]][late[0]] > strengths[late[0]][early[0]]
  })

  groups.dedup()
  expect order.tiers.map(tier => tier.sorted()) == groups.map(group => group.map(at => items[at]))
}

test "with many items, circles are the groups that majorities join both ways" (
  count: ItemCount,
  seed: u32,
) {
  table = noisy_table(count, seed)
  items = table.items()
  beats = items.map(a => items.map(b => table.wins(a, b) > table.wins(b, a)))
  onward = List.filled_by(items.size, from => reached(from, items.size, (a, b) => beats[a][b]))
  var groups = List.filled_by(items.size, from => {
    onward[from].filter(to => onward[to].has(from)).map(to => items[to])
  })

  groups.retain(group => not group.is_empty())
  groups.sort()
  groups.dedup()

  circles = table.circles()
  expect circles.map(circle => circle.items) == groups
  for circle in circles {
    var at = circle.items[0]
    for pair in circle.example {
      expect pair == table.head_to_head(at, pair.second) and pair.wins > pair.losses
      at = pair.second
    }

    expect at == circle.items[0] and circle.example.size >= 3
  }
}

test "thirty even circles, each beating the next, are thirty tiers, with no head-to-head winner" {
  trios = List.filled_by(30, rank => List.filled_by(3, at => (29 - rank) + 30 * at))
  var table = Table<Int>.new()
  for turn in 0..3 {
    table.add(Ranking.of(trios.flat_map(trio => trio[turn..] + trio[..turn]), :last))
  }

  expect table.order_by_majority().tiers == trios
  expect table.circles().map(circle => circle.items) == trios.reversed()
}

import random

fn plain_strongest(links: [List<Int>]) -> List<List<Int>> {
  var chains = copy links
  for via in 0..links.size {
    for from in 0..links.size {
      for to in 0..links.size {
        chains[from][to] = max(chains[from][to], min(chains[from][via], chains[via][to]))
      }
    }
  }

  chains
}

type Count = Int where 0 <= it <= 40

test "batches of any size find the same chains" (size: Count, batch: Count, seed: u32) {
  var rng = random.new(seed)
  links = List.filled_by(size, _ => {
    List.filled_by(size, _ => if rng.below(size) < 3 { rng.below(100) } else { 0 })
  })

  expected = plain_strongest(links)
  expect strongest(links) == expected
  expect strongest(links, batch + 1) == expected
}

import random

fn plain_strongest(links: [List<Int>]) -> List<List<Int>> {
  var strengths = copy links
  for via in 0..links.size {
    for from in 0..links.size {
      for to in 0..links.size {
        strengths[from][to] =
          max(strengths[from][to], min(strengths[from][via], strengths[via][to]))
      }
    }
  }

  strengths
}

type Count = Int where 0 <= it <= 40

test "batches of any size find the same chains" (size: Count, batch: Count, seed: u32) {
  var rng = random.new(seed)
  links = List.filled_by(size, _ => {
    List.filled_by(size, _ => if rng.below(size) < 3 { rng.below(100) } else { 0 })
  })

  expected = plain_strongest(links)
  expect strongest(links) == expected
  expect strongest(links, batch + 1) == expected
}

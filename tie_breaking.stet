// Fills an order's tiers from the top, on items that are numbered from 0.

import ./chains

// How one tier was filled. Both lists are in ascending order.
pub data Round {
  tier: List<Int>,
  // The other contenders, each with the position of the tie-breaker that dropped it.
  passed_over: List<(Int, Size)>,
}

// Each item's marks are its places by each tie-breaker in turn, so lower is better.
pub fn rounds(strengths: [List<Int>], marks: [List<Int>]) -> List<Round> {
  var unplaced = List.filled_by(strengths.size, item => Int(item))

  // How many unplaced items are ahead of each. Counting them anew in each round would take n^3.
  var waiting_for = unplaced.map(item => Int(chains.count_ahead_of(strengths, item)))
  var rounds = List<Round>()
  while not unplaced.is_empty() {
    round = contest(unplaced.filter(item => waiting_for[item] == 0), marks)
    for placed in round.tier {
      unplaced.retain(item => item != placed)
      for item in unplaced {
        if chains.outranks(strengths, placed, item) { waiting_for[item] -= 1 }
      }
    }

    rounds.push(round)
  }

  rounds
}

// A contender stays in for as long as its marks match the best ones.
fn contest(contenders: [Int], marks: [List<Int>]) -> Round {
  require contenders.size > 0

  var best = contenders[0]
  for item in contenders {
    if first_difference(marks[item], marks[best]) is some(at)
        and marks[item][at] < marks[best][at] {
      best = item
    }
  }

  var round = Round { tier: [], passed_over: [] }
  for item in contenders {
    match first_difference(marks[item], marks[best]) {
      none => round.tier.push(item)
      some(position) => round.passed_over.push((item, position))
    }
  }

  round
}

fn first_difference(a: [Int], b: [Int]) -> Size? {
  for at in 0..a.size {
    if a[at] != b[at] { return at }
  }

  none
}

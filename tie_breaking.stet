// Fills an order's tiers from the top, on items that are numbered from 0.

part proofs/tie_breaking

import ./chains
import ./lists { flattened }

// How one tier was filled. Both lists are in ascending order.
pub data Round {
  tier: List<Int>,
  // The other contenders, each with the position of the tie-breaker that dropped it.
  passed_over: List<(Int, Size)>,
}

// Each item's marks are its places by each tie-breaker in turn, so lower is better.
pub fn rounds(strengths: [List<Int>], marks: [List<Int>]) -> List<Round> {
  require marks.size == strengths.size and marks.all(row => row.size == marks[0].size)
  claim is_permutation(chosen(result), range_list(0, strengths.size))
  claim are_rounds(result, strengths, marks)

  var remaining = List.filled_by(strengths.size, item => Int(item))

  // How many remaining items are ahead of each. Counting them anew in each round would take n^3.
  var waiting_for =
    List.filled_by(strengths.size, item => Int(chains.count_ahead_of(strengths, item)))
  var rounds = List<Round>()
  while not remaining.is_empty() {
    invariant is_ascending(remaining) and every item in remaining { 0 <= item < strengths.size }
    invariant is_permutation(chosen(rounds) + remaining, range_list(0, strengths.size))
    invariant waiting_for.size == strengths.size
      and every item in remaining { waiting_for[item] == count_ahead(strengths, remaining, item) }
    invariant are_rounds(rounds, strengths, marks)

    contenders = remaining.filter(item => waiting_for[item] == 0)
    round = contest(contenders, marks)
    proof round_is_added(rounds, round, strengths, marks, remaining)
    spec before = remaining
    remaining.retain(item => not round.tier.has(item))
    proof tier_is_moved(strengths, chosen(rounds), round.tier, before, remaining)
    stop_waiting(edit waiting_for, remaining, round.tier, strengths)
    prove chosen(rounds + [round]) == chosen(rounds) + round.tier
    rounds.push(round)
  }

  rounds
}

// A tier has been chosen, so the items that are left no longer wait for it.
fn stop_waiting(edit waiting_for: [Int], remaining: [Int], tier: [Int], strengths: [List<Int>]) {
  claim if is_ascending(remaining) {
    every item in remaining {
      0 <= item < waiting_for.size
        and waiting_for[item] == (old waiting_for)[item] - count_ahead(strengths, tier, item)
    }
  }

  for done, item in remaining {
    invariant if is_ascending(remaining) {
      every other in 0..waiting_for.size {
        waiting_for[other]
          == (old waiting_for)[other]
            - if remaining[..done].has(other) { count_ahead(strengths, tier, other) } else { 0 }
      }
    }

    waiting_for[item] -= tier.count(other => chains.outranks(strengths, other, item))
  }
}

// A contender stays in for as long as its marks match the best ones.
fn contest(contenders: [Int], marks: [List<Int>]) -> Round {
  require contenders.size > 0
  spec is_ready = is_ascending(contenders)
    and (every item in contenders { 0 <= item < marks.size })
    and every row in marks { row.size == marks[0].size }
  claim if is_ready { result.is_fair(marks) }
  claim every item: Int { result.has_contender(item) == contenders.has(item) }

  var best = contenders[0]
  for done, item in contenders {
    invariant contenders.has(best)
    invariant if is_ready {
      every at in 0..done { not is_better(marks[contenders[at]], marks[best]) }
    }

    if first_difference(marks[item], marks[best]) is some(at)
        and marks[item][at] < marks[best][at] {
      best = item
    }
  }

  var round = Round { tier: [], passed_over: [] }
  for done, item in contenders {
    invariant every each: Int { round.has_contender(each) == contenders[..done].has(each) }
    invariant if is_ready and contenders[..done].has(best) { round.tier.size > 0 }
    invariant if is_ready {
      is_ascending(round.tier)
        and every each in round.tier { contenders[..done].has(each) and marks[each] == marks[best] }
    }

    invariant if is_ready {
      is_ascending(round.passed_over.map(each => each.0)) and every each in round.passed_over {
        contenders[..done].has(each.0) and is_better_at(marks[best], marks[each.0], each.1)
      }
    }

    match first_difference(marks[item], marks[best]) {
      none => round.tier.push(item)
      some(position) => round.passed_over.push((item, position))
    }
  }

  round
}

fn first_difference(a: [Int], b: [Int]) -> Size? {
  claim if a.size == b.size { (result is none) == (a == b) }
  claim if result is some(at) { is_better_at(a, b, at) or is_better_at(b, a, at) }

  for at in 0..a.size {
    if a[at] != b[at] { return at }
  }

  none
}

// The rest is for the claims above, and is never compiled.

// The items that these rounds have given a tier.
pub spec fn chosen(rounds: [Round]) -> [Int] { rounds.flat_map(round => round.tier) }

// Each round has the right contenders, and chooses fairly among them.
pub spec fn are_rounds(rounds: [Round], strengths: [List<Int>], marks: [List<Int>]) -> Bool {
  opaque
  every index, round in rounds {
    round.is_fair(marks) and every item in 0..strengths.size {
      round.has_contender(item) == contends(strengths, chosen(rounds[..index]), item)
    }
  }
}

// An item remains, and no remaining item is ahead of it.
pub spec fn contends(strengths: [List<Int>], chosen: [Int], item: Int) -> Bool {
  not chosen.has(item) and every other in 0..strengths.size {
    chosen.has(other) or not chains.is_ahead(strengths, other, item)
  }
}

pub spec fn Round.has_contender(self, item: Int) -> Bool {
  @tier.has(item) or any each in @passed_over { each.0 == item }
}

// The tier's items have the same marks, and each other contender is dropped where it first has a
// worse one.
pub spec fn Round.is_fair(self, marks: [List<Int>]) -> Bool {
  opaque
  @tier.size > 0
    and is_ascending(@tier)
    and is_ascending(@passed_over.map(each => each.0))
    and (every item in @tier { 0 <= item < marks.size })
    and (every item in @tier { marks[item] == marks[@tier[0]] })
    and every each in @passed_over {
      0 <= each.0 < marks.size and is_better_at(marks[@tier[0]], marks[each.0], each.1)
    }
}

pub spec fn is_better_at(a: [Int], b: [Int], at: Int) -> Bool {
  0 <= at < min(a.size, b.size)
    and a[at] < b[at]
    and every earlier in 0..at { a[earlier] == b[earlier] }
}

spec fn is_better(a: [Int], b: [Int]) -> Bool {
  any at in 0..a.size { is_better_at(a, b, at) }
}

spec fn count_ahead(strengths: [List<Int>], others: [Int], item: Int) -> Int {
  others.count(other => chains.is_ahead(strengths, other, item))
}

pub spec fn is_ascending(items: [Int]) -> Bool {
  every j in 0..items.size {
    every i in 0..j { items[i] < items[j] }
  }
}

// The Schulze method, on items that are numbered from 0. A chain is as strong as its weakest link.

part proofs/chains

import ./lists { flattened }

// Given the strength of the link from each item to each other, or 0 where there's none, returns the
// strength of the strongest chain.
//
// This is the Floyd-Warshall algorithm. It takes the items that a chain may pass through a batch at
// a time, so that a large matrix is read from memory once for each batch, and not for each item.
pub fn strongest(links: [List<Int>], batch_size: Size = 16) -> List<List<Int>> {
  require batch_size > 0
  claim if is_square(links) {
    result.size == links.size
      and is_square(result)
      and every from in 0..links.size { are_chains(links, from, result[from], links.size) }
  }

  var strengths = copy links, start = 0
  while start < links.size {
    invariant if is_square(links) {
      every from in 0..links.size { are_chains(links, from, strengths[from], start) }
    }

    end = min(start + batch_size, links.size)
    var batch = List<List<Int>>()
    for via in start..end {
      // Each item's chains have to pass through all the earlier items before others can use them.
      invariant batch.size == via - start and if is_square(links) { is_batch(links, start, batch) }

      var onward = copy strengths[via]
      pass_through(edit onward, start, batch, proof_only(links), proof_only(via))
      batch.push(onward)
    }

    for from in 0..links.size {
      pass_through(edit strengths[from], start, batch, proof_only(links), proof_only(from))
    }

    start = end
  }

  strengths
}

// Lets one item's chains pass through each item of a batch. The batch has those items' own chains,
// and its first item is `start`. The last two parameters are only for the proof.
fn pass_through(
  edit row: [Int],
  start: Size,
  batch: [List<Int>],
  links: ProofOnly<List<List<Int>>>,
  from: ProofOnly<Int>,
) {
  spec is_ready = is_batch(links, start, batch) and are_chains(links, from, old row, start)
  claim if is_ready { are_chains(links, from, row, start + batch.size) }

  for offset, onward in batch {
    strength = row[start + offset]
    if strength > 0 { extend(edit row, strength, onward) }
  }
}

simd fn extend(edit row: [Int], strength: Int, onward: [Int]) {
  require row.size == onward.size
  claim every to in 0..row.size { row[to] == max((old row)[to], min(strength, onward[to])) }

  for to in 0..row.size { row[to] = max(row[to], min(strength, onward[to])) }
}

pub fn outranks(strengths: [List<Int>], a: Int, b: Int) -> Bool {
  strengths[a][b] > strengths[b][a]
}

pub fn count_ahead_of(strengths: [List<Int>], item: Int) -> Size {
  claim (result == 0) == every other in 0..strengths.size { not is_ahead(strengths, other, item) }
  claim result == range_list(0, strengths.size).count(other => is_ahead(strengths, other, item))

  var count: Size = 0
  for other in 0..strengths.size {
    if outranks(strengths, other, item) { count += 1 }
  }

  count
}

pub fn count_behind(strengths: [List<Int>], item: Int) -> Size {
  claim result == range_list(0, strengths.size).count(other => is_ahead(strengths, item, other))

  var count: Size = 0
  for other in 0..strengths.size {
    if outranks(strengths, item, other) { count += 1 }
  }

  count
}

// Lines the items up, and cuts the line wherever all that come before are ahead of all that follow.
pub fn tiers(strengths: [List<Int>]) -> List<List<Int>> {
  claim is_permutation(flattened(result), range_list(0, strengths.size))
  claim every tier in result {
    every item in tier { 0 <= item < strengths.size }
  }

  claim are_separated(strengths, result)
  claim every tier in result { tier.size > 0 }
  claim if is_transitive(strengths) {
    every tier in result { is_inseparable(strengths, tier) }
  }

  claim every winner in 0..strengths.size {
    if is_transitive(strengths) and leads_all(strengths, winner) {
      result.size > 0 and result[0] == [winner]
    }
  }

  order = line_up(strengths)
  var tiers = List<List<Int>>(), start = 0
  while start < order.size {
    invariant 0 <= start <= order.size and flattened(tiers) == order[..start]
    invariant every tier in tiers {
      every item in tier {
        every later in start..order.size { is_ahead(strengths, item, order[later]) }
      }
    }

    invariant if start > 0 and leads_all(strengths, order[0]) { tiers[0] == [order[0]] }

    end = tier_end(strengths, order, start)
    proof if is_transitive(strengths) { uncut_is_inseparable(strengths, order, start, end) }
    tiers.push(copy order[start..end])
    start = end
  }

  tiers
}

// An item has fewer ahead of it than any item that it's ahead of, so this order follows the chains.
fn line_up(strengths: [List<Int>]) -> List<Int> {
  claim if is_transitive(strengths) { follows_chains(strengths, result) }
  claim is_permutation(result, range_list(0, strengths.size)) and result.size == strengths.size
  claim every j in 0..result.size {
    0 <= result[j] < strengths.size and every i in 0..j { result[i] != result[j] }
  }

  claim every winner in 0..strengths.size {
    if is_transitive(strengths) and leads_all(strengths, winner) { result[0] == winner }
  }

  ahead = List.filled_by(strengths.size, item => count_ahead_of(strengths, item))
  var order = List.filled_by(strengths.size, item => Int(item))
  order.sort_by(item => ahead[item])
  prove every a in 0..strengths.size {
    every b in 0..strengths.size {
      if is_transitive(strengths) and is_ahead(strengths, a, b) { ahead[a] < ahead[b] }
    }
  } by {
    if is_transitive(strengths) { fewer_are_ahead(strengths, a, b) }
  }

  order
}

// A tier takes in everything up to the last item that one of its members isn't ahead of.
fn tier_end(strengths: [List<Int>], order: [Int], start: Size) -> Size {
  require start < order.size
  claim start < result <= order.size
  claim every i in start..result {
    every j in result..order.size { is_ahead(strengths, order[i], order[j]) }
  }

  claim every cut in start + 1..result { is_bridged(strengths, order, start, cut, result) }
  claim if every j in start + 1..order.size { is_ahead(strengths, order[start], order[j]) } {
    result == start + 1
  }

  var member = start, end = start + 1
  while member < end {
    // This is why the loop ends.
    invariant start <= member <= end <= order.size
    invariant every i in start..member {
      every j in end..order.size { is_ahead(strengths, order[i], order[j]) }
    }

    // The tier only grows to keep a pair together, so it can't be cut anywhere.
    invariant every cut in start + 1..end { is_bridged(strengths, order, start, cut, end) }
    decreases order.size - member

    for later in end..order.size {
      if not outranks(strengths, order[member], order[later]) { end = later + 1 }
    }

    member += 1
  }

  end
}

// The rest is for the claims above, and is never compiled.

pub spec fn is_square(links: [List<Int>]) -> Bool {
  every from in 0..links.size {
    links[from].size == links.size and every to in 0..links.size { links[from][to] >= 0 }
  }
}

// A row has the strongest chains from one item, at least of those that pass only through the items
// below `done`.
pub spec fn are_chains(links: [List<Int>], from: Int, row: [Int], done: Int) -> Bool {
  opaque
  is_square(links)
    and 0 <= from < links.size
    and 0 <= done <= links.size
    and row.size == links.size
    and misses_no_chain(links, from, row, done)
    and invents_no_chain(links, from, row)
}

// Each link is a chain, and so is a chain with a link added to its end.
pub spec fn misses_no_chain(links: [List<Int>], from: Int, row: [Int], done: Int) -> Bool {
  (every to in 0..row.size { row[to] >= links[from][to] }) and every via in 0..done {
    every to in 0..row.size { row[to] >= min(row[via], links[via][to]) }
  }
}

// A chain that leaves a group of items is no stronger than the strongest link that does.
pub spec fn invents_no_chain(links: [List<Int>], from: Int, row: [Int]) -> Bool {
  every fence: Fence {
    if fence.holds(links) and fence.inside[from] {
      every to in 0..row.size { fence.inside[to] or row[to] <= fence.strength }
    }
  }
}

pub spec data Fence { inside: List<Bool>, strength: Int }

// No link that leaves the group is stronger than the fence.
pub spec fn Fence.holds(self, links: [List<Int>]) -> Bool {
  @inside.size == links.size and every from in 0..links.size {
    every to in 0..links.size {
      not @inside[from] or @inside[to] or links[from][to] <= @strength
    }
  }
}

spec fn is_batch(links: [List<Int>], start: Int, batch: [List<Int>]) -> Bool {
  every offset in 0..batch.size {
    are_chains(links, start + offset, batch[offset], start + offset)
  }
}

pub spec fn is_ahead(strengths: [List<Int>], a: Int, b: Int) -> Bool {
  0 <= a < strengths.size
    and 0 <= b < strengths.size
    and b < strengths[a].size
    and a < strengths[b].size
    and strengths[a][b] > strengths[b][a]
}

pub spec fn leads_all(strengths: [List<Int>], winner: Int) -> Bool {
  every other in 0..strengths.size { other == winner or is_ahead(strengths, winner, other) }
}

pub spec fn are_separated(strengths: [List<Int>], tiers: [List<Int>]) -> Bool {
  every j in 0..tiers.size {
    every i in 0..j {
      every a in tiers[i] {
        every b in tiers[j] { is_ahead(strengths, a, b) }
      }
    }
  }
}

// Being ahead carries over, so it never goes round in a circle.
pub spec fn is_transitive(strengths: [List<Int>]) -> Bool {
  opaque
  is_square(strengths) and every a in 0..strengths.size {
    every b in 0..strengths.size {
      every c in 0..strengths.size {
        if is_ahead(strengths, a, b) and is_ahead(strengths, b, c) { is_ahead(strengths, a, c) }
      }
    }
  }
}

spec fn follows_chains(strengths: [List<Int>], order: [Int]) -> Bool {
  every j in 0..order.size {
    every i in 0..j { not is_ahead(strengths, order[j], order[i]) }
  }
}

// In order[start..end], some item before the cut isn't ahead of one after it.
spec fn is_bridged(strengths: [List<Int>], order: [Int], start: Int, cut: Int, end: Int) -> Bool {
  any i in start..cut {
    any j in cut..end { not is_ahead(strengths, order[i], order[j]) }
  }
}

// Some of the items, as a flag for each.
pub spec data Group { inside: List<Bool> }

// The chains separate each of a tier's items in the group from each of the tier's others.
pub spec fn Group.splits(self, strengths: [List<Int>], tier: [Int]) -> Bool {
  @inside.size == strengths.size and every a in tier {
    every b in tier {
      @inside[a] == @inside[b] or strengths[a][b] != strengths[b][a]
    }
  }
}

// However a tier is divided in two, the chains leave some pair across the divide unseparated.
pub spec fn is_inseparable(strengths: [List<Int>], tier: [Int]) -> Bool {
  opaque
  every group: Group {
    if group.splits(strengths, tier) {
      every item in tier { group.inside[item] == group.inside[tier[0]] }
    }
  }
}

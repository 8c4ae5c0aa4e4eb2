// The Schulze method, on items that are numbered from 0. A chain is as strong as its weakest link.

// Given the strength of the link from each item to each other, or 0 where there's none, returns the
// strength of the strongest chain. This is the Floyd-Warshall algorithm.
pub fn strongest(take links: List<List<Int>>) -> List<List<Int>> {
  var chains = take links
  for via in 0..chains.size {
    onward = copy chains[via]
    for from in 0..chains.size {
      strength = chains[from][via]
      if strength > 0 { extend(edit chains[from], strength, onward) }
    }
  }

  chains
}

// Strengthens one item's chains with those that reach another item and go on from there.
simd fn extend(edit row: [Int], strength: Int, onward: [Int]) {
  require row.size == onward.size

  for to in 0..row.size { row[to] = max(row[to], min(strength, onward[to])) }
}

pub fn is_ahead(chains: [List<Int>], a: Int, b: Int) -> Bool { chains[a][b] > chains[b][a] }

// Cuts a list of items wherever all that come before are ahead of all that come after.
pub fn tiers(chains: [List<Int>], order: [Int]) -> List<List<Int>> {
  var tiers = List<List<Int>>(), start = 0
  while start < order.size {
    end = tier_end(chains, order, start)
    tiers.push(copy order[start..end])
    start = end
  }

  tiers
}

// A tier takes in everything up to the last item that one of its members isn't ahead of.
fn tier_end(chains: [List<Int>], order: [Int], start: Size) -> Size {
  var member = start, end = start + 1
  while member < end {
    for later in end..order.size {
      if not is_ahead(chains, order[member], order[later]) { end = later + 1 }
    }

    member += 1
  }

  end
}

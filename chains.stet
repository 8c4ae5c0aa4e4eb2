// The Schulze method, on items that are numbered from 0. A chain is as strong as its weakest link.

// Given the strength of the link from each item to each other, or 0 where there's none, returns the
// strength of the strongest chain.
//
// This is the Floyd-Warshall algorithm. It takes the items that a chain may pass through a batch at
// a time, so that a large matrix is read from memory once for each batch, and not for each item.
pub fn strongest(links: [List<Int>], batch_size: Size = 16) -> List<List<Int>> {
  require batch_size > 0

  var chains = copy links, start = 0
  while start < links.size {
    end = min(start + batch_size, links.size)
    var batch = List<List<Int>>()
    for via in start..end {
      var onward = copy chains[via]
      pass_through(edit onward, start, batch)
      batch.push(onward)
    }

    for from in 0..links.size { pass_through(edit chains[from], start, batch) }
    start = end
  }

  chains
}

// Lets one item's chains pass through each item of a batch. The batch has those items' own chains,
// and its first item is `start`.
fn pass_through(edit row: [Int], start: Size, batch: [List<Int>]) {
  for offset, onward in batch {
    strength = row[start + offset]
    if strength > 0 { extend(edit row, strength, onward) }
  }
}

simd fn extend(edit row: [Int], strength: Int, onward: [Int]) {
  require row.size == onward.size

  for to in 0..row.size { row[to] = max(row[to], min(strength, onward[to])) }
}

pub fn is_ahead(chains: [List<Int>], a: Int, b: Int) -> Bool { chains[a][b] > chains[b][a] }

// Cuts a list of items wherever all that come before are ahead of all that come after.
pub fn tiers(chains: [List<Int>], order: [Int]) -> List<List<Int>> {
  var tiers = List<List<Int>>(), start = 0
  while start < order.size {
    end = tier_end(chains, order, start)
    tiers.push(copy order[start..end])
    start = end
  }

  tiers
}

// A tier takes in everything up to the last item that one of its members isn't ahead of.
fn tier_end(chains: [List<Int>], order: [Int], start: Size) -> Size {
  var member = start, end = start + 1
  while member < end {
    for later in end..order.size {
      if not is_ahead(chains, order[member], order[later]) { end = later + 1 }
    }

    member += 1
  }

  end
}

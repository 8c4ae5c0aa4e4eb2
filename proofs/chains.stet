// Lemmas for the claims in chains.stet.
part of chains

// Whatever is ahead of `a` is ahead of `b` too, and so is `a` itself.
proof fn fewer_are_ahead(strengths: [List<Int>], a: Int, b: Int) {
  require is_square(strengths),
    is_transitive(strengths),
    0 <= a < strengths.size,
    0 <= b < strengths.size
  claim if is_ahead(strengths, a, b) {
    range_list(0, strengths.size).count(other => is_ahead(strengths, other, a))
      < range_list(0, strengths.size).count(other => is_ahead(strengths, other, b))
  }
}

proof fn uncut_is_inseparable(strengths: [List<Int>], order: [Int], start: Int, end: Int) {
  require is_square(strengths),
    is_transitive(strengths),
    every item in order { 0 <= item < strengths.size }
  require follows_chains(strengths, order), 0 <= start < end <= order.size
  require every cut in start + 1..end { is_bridged(strengths, order, start, cut, end) }
  claim is_inseparable(strengths, order[start..end])

  // The first item on the other side would lie between the two that bridge the cut before it, and
  // one of those would then be ahead of the other after all.
  prove every group: Group {
    if group.splits(strengths, order[start..end]) {
      every i in start..end { group.inside[order[i]] == group.inside[order[start]] }
    }
  }
}

// Two chains that meet make a chain, and that's why being ahead carries over.
pub proof fn strongest_is_transitive(links: [List<Int>], strengths: [List<Int>]) {
  require is_square(links), is_square(strengths), strengths.size == links.size
  require every from in 0..links.size { are_chains(links, from, strengths[from], links.size) }
  claim is_transitive(strengths)

  prove every a in 0..strengths.size {
    every b in 0..strengths.size {
      every c in 0..strengths.size { strengths[a][c] >= min(strengths[a][b], strengths[b][c]) }
    }
  } by {
    chains_join(links, strengths[a], strengths[b], a, b, c)
  }
}

// The items that `a` reaches more strongly than it reaches `c` are fenced in.
proof fn chains_join(links: [List<Int>], from_a: [Int], from_b: [Int], a: Int, b: Int, c: Int) {
  require are_chains(links, a, from_a, links.size),
    are_chains(links, b, from_b, links.size),
    0 <= c < links.size
  claim from_a[c] >= min(from_a[b], from_b[c])

  fence = Fence { inside: from_a.map(strength => strength > from_a[c]), strength: from_a[c] }
  prove misses_no_chain(links, a, from_a, links.size)
  prove fence.holds(links)
  prove invents_no_chain(links, b, from_b)
}

// No chain leads to an item that no link leads to, so its own links put it ahead.
pub proof fn unbeaten_leads_all(links: [List<Int>], strengths: [List<Int>], winner: Int) {
  require is_square(links), strengths.size == links.size, 0 <= winner < links.size
  require every from in 0..links.size { are_chains(links, from, strengths[from], links.size) }
  require every other in 0..links.size {
    other == winner or (links[winner][other] > 0 and links[other][winner] == 0)
  }

  claim leads_all(strengths, winner)

  fence = Fence { inside: range_list(0, links.size).map(item => item != winner), strength: 0 }
  prove fence.holds(links)
  prove every other in 0..links.size { other == winner or is_ahead(strengths, winner, other) } by {
    prove invents_no_chain(links, other, strengths[other])
    prove misses_no_chain(links, winner, strengths[winner], links.size)
  }
}

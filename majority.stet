// The order by strongest chains of majorities.
part of consensus

import ./chains

// One item is ahead of another if its strongest chain of majorities to the other is stronger than
// any chain back. That never goes round in a circle, but it may leave a pair unseparated.
pub type MajorityOrder<Item: Key + Copy + Owned> {
  // Best first. Each item is ahead of all those in later tiers, so a pair that can't be separated
  // always shares a tier. The tiers are as small as that allows.
  pub readonly tiers: List<List<Item>>,
  // The items in the same order, with the detail that a large tier hides.
  pub readonly standings: List<Standing<Item>>,
  numbers: Map<Item, Int>,
  strengths: List<List<Int>>,
}

// The range of places that an item could take, depending on how ties were broken.
pub data Standing<Item> { item: Item, best_place: Int, worst_place: Int }

// The Schulze order, with each majority as strong as its margin. For n items, it takes time in
// proportion to n^3 and memory in proportion to n^2.
pub fn Table.order_by_majority(self) -> MajorityOrder<Item> {
  items = @items()
  strengths = chains.strongest(items.map(a => items.map(b => max(@margin(a, b), 0))))

  // An item has fewer ahead of it than any item that it's ahead of, so this order follows the
  // chains.
  all = List.filled_by(items.size, number => number)
  ahead = all.map(a => all.count(b => chains.is_ahead(strengths, b, a)))
  order = all.sorted_by(a => ahead[a])

  standings = order.map(a => {
    behind = all.count(b => chains.is_ahead(strengths, a, b))
    Standing { item: items[a], best_place: ahead[a] + 1, worst_place: items.size - behind }
  })

  tiers = chains.tiers(strengths, order).map(tier => tier.map(a => items[a]))
  MajorityOrder { tiers, standings, numbers: Map.of(all, a => (items[a], a)), strengths }
}

// The smallest margin in the strongest chain of majorities from one item to another. It's 0 if no
// chain leads there, as for an item that isn't in the order.
pub fn MajorityOrder.strength(self, from: Item, to: Item) -> Int {
  if @numbers.get(from) is some(a) and @numbers.get(to) is some(b) { @strengths[a][b] } else { 0 }
}

pub fn MajorityOrder.is_ahead(self, a: Item, b: Item) -> Bool { @strength(a, b) > @strength(b, a) }

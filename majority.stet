// The order by strongest chains of majorities.
part of consensus

import ./chains

// One item is ahead of another if its strongest chain of majorities to the other is stronger than
// any chain back. That never goes round in a circle, but it may leave a pair unseparated.
pub type MajorityOrder<Item: Key + Copy + Owned> {
  // Best first. Each item is ahead of all those in later tiers, so a pair that can't be separated
  // always shares a tier. The tiers are as small as that allows.
  pub readonly tiers: List<List<Item>>,
  // The items in the same order, with the detail that a large tier hides.
  pub readonly standings: List<Standing<Item>>,
  numbers: Map<Item, Int>,
  strengths: List<List<Int>>,
}

// The range of places that an item could take, depending on how ties were broken.
pub data Standing<Item> { item: Item, best_place: Int, worst_place: Int }

// The Schulze order, with each majority as strong as its margin. For n items, it takes time in
// proportion to n^3 and memory in proportion to n^2.
pub fn Table.order_by_majority(self) -> MajorityOrder<Item> {
  claim result.is_well_formed()

  // An item that beats every other head to head comes first, alone.
  claim every winner: Item {
    if @is_valid() and @beats_all(winner) { result.tiers.size > 0 and result.tiers[0] == [winner] }
  }

  // An item is only put in an earlier tier than another if the chains separate them.
  claim every j in 0..result.tiers.size {
    every i in 0..j {
      every a in result.tiers[i] {
        every b in result.tiers[j] { result.is_ahead(a, b) }
      }
    }
  }

  // And items are reported apart wherever they can be: no tier is empty, or could be split in two
  // without parting a pair that the chains don't separate.
  claim every tier in result.tiers { tier.size > 0 }
  claim every tier in result.tiers {
    every side: List<Item> {
      if tier.any(item => side.has(item)) and not tier.all(item => side.has(item)) {
        result.has_tie_across(tier, side)
      }
    }
  }

  // The strengths are those of the strongest chains of the table's majorities.
  spec all = @items()
  claim every a in 0..all.size {
    chains.are_chains(@majorities(all), a, result.strengths[a], all.size)
  }

  claim every a in 0..all.size {
    every b in 0..all.size { result.strength(all[a], all[b]) == result.strengths[a][b] }
  }

  // Each item appears once.
  claim is_permutation(flattened(result.tiers), @items())

  // Its standing leaves room for just the items that are ahead of it, and those that are behind.
  claim result.standings.map(each => each.item) == flattened(result.tiers)
  claim every each in result.standings {
    each.best_place == 1 + all.count(other => result.is_ahead(other, each.item))
      and each.worst_place == all.size - all.count(other => result.is_ahead(each.item, other))
  }

  items = @items()
  links = @majorities(items)
  strengths = chains.strongest(links)
  proof chains.strongest_is_transitive(links, strengths)
  tiers = chains.tiers(strengths)

  prove every winner in 0..items.size {
    if @is_valid() and @beats_all(items[winner]) { chains.leads_all(strengths, winner) }
  } by {
    prove every other in 0..items.size {
      other == winner or @wins(items[winner], items[other]) > @wins(items[other], items[winner])
    }

    chains.unbeaten_leads_all(links, strengths, winner)
  }

  in_order = tiers.flat_map(tier => tier)
  proof permutation_all(in_order, range_list(0, items.size), number => 0 <= number < items.size)
  order = MajorityOrder {
    tiers: items_of(tiers, items),
    standings: in_order.map(number => standing(strengths, number, items[number])),
    numbers: numbers_of(items),
    strengths,
  }

  prove every index in 0..tiers.size {
    every side: List<Item> {
      if order.tiers[index].any(item => side.has(item))
          and not order.tiers[index].all(item => side.has(item)) {
        order.has_tie_across(order.tiers[index], side)
      }
    }
  } by {
    tie_carries_over(order, items, tiers[index], order.tiers[index], side)
  }

  prove every number in 0..items.size {
    items.count(other => order.is_ahead(other, items[number]))
        == chains.count_ahead_of(order.strengths, number)
      and items.count(other => order.is_ahead(items[number], other))
        == chains.count_behind(order.strengths, number)
  } by {
    counts_carry_over(order, items, number)
  }

  order
}

// The margin of each item over each other, or 0 where it has no majority.
fn Table.majorities(self, items: [Item]) -> List<List<Int>> {
  claim result.size == items.size and chains.is_square(result)
  claim every a in 0..items.size {
    every b in 0..items.size {
      result[a][b] == max(@wins(items[a], items[b]) - @wins(items[b], items[a]), 0)
    }
  }

  items.map(a => items.map(b => max(@margin(a, b), 0)))
}

fn standing<Item: Owned>(strengths: [List<Int>], number: Int, take item: Item) -> Standing<Item> {
  Standing {
    item,
    best_place: 1 + chains.count_ahead_of(strengths, number),
    worst_place: strengths.size - chains.count_behind(strengths, number),
  }
}

// The smallest margin in the strongest chain of majorities from one item to another. It's 0 if no
// chain leads there, as for an item that isn't in the order.
pub fn MajorityOrder.strength(self, from: Item, to: Item) -> Int {
  if @numbers.get(from) is some(a) and @numbers.get(to) is some(b) { @strengths[a][b] } else { 0 }
}

pub fn MajorityOrder.is_ahead(self, a: Item, b: Item) -> Bool { @strength(a, b) > @strength(b, a) }

// An order has a strength for every pair of its items.
//
// This isn't a `where` on the type. With one, any claim of a user's on code that gets an order
// would make Stet try all the claims behind that order again, for their type of item.
pub spec fn MajorityOrder.is_well_formed(self) -> Bool {
  (every row in @strengths { row.size == @strengths.size })
    and every _, number in @numbers { 0 <= number < @strengths.size }
}

pub spec fn Table.beats_all(self, winner: Item) -> Bool {
  @has(winner) and every other: Item {
    other == winner or not @has(other) or @wins(winner, other) > @wins(other, winner)
  }
}

// The chains leave some item of a tier that's on this side unseparated from one that isn't.
pub spec fn MajorityOrder.has_tie_across(self, tier: [Item], side: [Item]) -> Bool {
  any a in tier {
    any b in tier {
      side.has(a) and not side.has(b) and @strength(a, b) == @strength(b, a)
    }
  }
}

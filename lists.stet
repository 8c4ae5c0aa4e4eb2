// Terms for claims about lists and tiers. They're never compiled.

// All the tiers' items, in order.
pub spec fn flattened<Item: Exact>(tiers: [List<Item>]) -> [Item] { tiers.flat_map(tier => tier) }

pub spec fn has_no_repeat<Item: Exact>(items: [Item]) -> Bool {
  every j in 0..items.size {
    every i in 0..j { items[i] != items[j] }
  }
}

// The orders are worked out on numbers, and a saved table uses them too. An item's number is its
// index in a list of all the items. These go from items to numbers, and back.

import ./lists { flattened, has_no_repeat }

// Each item's number.
pub fn numbers_of<Item: Key + Copy + Owned>(items: [Item]) -> Map<Item, Int> {
  claim if has_no_repeat(items) {
    every number in 0..items.size { result.get(items[number]) == number }
  }

  claim every item, number in result { 0 <= number < items.size and items[number] == item }

  var numbers = Map<Item, Int>()
  for number, item in items { numbers[item] = number }
  numbers
}

// Puts each number's item in its place.
pub fn items_of<Item: Key + Copy + Owned>(tiers: [List<Int>], items: [Item]) -> List<List<Item>> {
  claim result.size == tiers.size
  claim every i in 0..tiers.size {
    result[i].size == tiers[i].size
      and every at in 0..tiers[i].size { result[i][at] == items[tiers[i][at]] }
  }

  claim if is_permutation(flattened(tiers), range_list(0, items.size)) {
    is_permutation(flattened(result), items)
  }

  claim flattened(result) == flattened(tiers).map(number => items[number])

  var item_tiers = List<List<Item>>()
  for done, tier in tiers {
    invariant flattened(item_tiers) == flattened(tiers[..done]).map(number => items[number])

    item_tiers.push(tier.map(number => items[number]))
  }

  prove range_list(0, items.size).map(number => items[number]) == items
  item_tiers
}

// Lemmas for the claims in consensus.stet, majority.stet, points.stet and averages.stet.
part of consensus

proof fn places_add_up<Item: Key + Ordered + Copy + Owned>(table: Table<Item>, item: Item) {
  require table.is_valid(), table.has(item)

  spec count = table.items().size
  claim range_list(0, count).sum(index => table.took(item, index + 1, count))
    == table.naming(item) + table.omitted_as_last(item)

  pigeonhole(table.last.named.nonzero.keys(), key => key, table.items())
  pigeonhole(table.unjudged.named.nonzero.keys(), key => key, table.items())
  table.last.places_add_up(item, count)
  table.unjudged.places_add_up(item, count)
  prove count > 0
  prove range_list(0, count).sum(index => table.put_in(item, index + 1)) == table.naming(item) by {
    // This takes the sum one kind of ranking at a time.
    sum_same(
      range_list(0, count),
      index => table.put_in(item, index + 1),
      index => table.last.placed.get(item, index + 1) + table.unjudged.placed.get(item, index + 1),
    )
  }

  sum_differs_at(
    range_list(0, count),
    count - 1,
    index => table.took(item, index + 1, count),
    index => table.put_in(item, index + 1),
  )
}

// This carries `is_inseparable` over from a tier's numbers to its items.
proof fn tie_carries_over<Item: Key + Copy + Owned>(
  order: MajorityOrder<Item>,
  items: [Item],
  numbers: [Int],
  tier: [Item],
  side: [Item],
) {
  require chains.is_square(order.strengths), order.strengths.size == items.size
  require every number in 0..items.size { order.numbers.get(items[number]) == number }
  require tier.size == numbers.size,
    every at in 0..tier.size {
      0 <= numbers[at] < items.size and tier[at] == items[numbers[at]]
    }

  require chains.is_inseparable(order.strengths, numbers)
  claim if tier.any(item => side.has(item)) and not tier.all(item => side.has(item)) {
    order.has_tie_across(tier, side)
  }

  group = chains.Group { inside: items.map(item => side.has(item)) }
  prove every at in 0..tier.size { group.inside[numbers[at]] == side.has(tier[at]) }
  if not order.has_tie_across(tier, side) {
    prove every i in 0..tier.size {
      every j in 0..tier.size {
        side.has(tier[i]) == side.has(tier[j])
          or order.strength(tier[i], tier[j]) != order.strength(tier[j], tier[i])
      }
    }

    prove group.splits(order.strengths, numbers)
    prove every at in 0..tier.size { group.inside[numbers[at]] == group.inside[numbers[0]] }
  }
}

// This does the same for the counts of those that are ahead of an item, and behind it.
proof fn counts_carry_over<Item: Key + Copy + Owned>(
  order: MajorityOrder<Item>,
  items: [Item],
  number: Int,
) {
  require chains.is_square(order.strengths),
    order.strengths.size == items.size,
    0 <= number < items.size
  require every each in 0..items.size { order.numbers.get(items[each]) == each }
  claim items.count(other => order.is_ahead(other, items[number]))
    == range_list(0, items.size).count(other => chains.is_ahead(order.strengths, other, number))
  claim items.count(other => order.is_ahead(items[number], other))
    == range_list(0, items.size).count(other => chains.is_ahead(order.strengths, number, other))

  prove range_list(0, items.size).map(each => items[each]) == items
}

proof fn runs_descend<Item: Key + Copy + Owned>(items: [Item], points: Map<Item, i128>) {
  require every item in items { points.has(item) }
  require every j in 0..items.size {
    every i in 0..j { points[items[i]] >= points[items[j]] }
  }

  spec runs = items.chunks_by(item => points[item])
  claim flattened(runs) == items
  claim every run in runs {
    every item in run { items.has(item) and points.get(item) == points.get(run[0]) }
  }

  claim every j in 0..runs.size {
    every i in 0..j {
      (points.get(runs[i][0]) else 0) > (points.get(runs[j][0]) else 0)
    }
  }

  decreases items.size

  if items.size > 0 {
    end = runs[0].size
    prove runs == [items[..end]] + items[end..].chunks_by(item => points[item])
    prove every item in items[end..] { points[item] < points[items[0]] }
    runs_descend(items[end..], points)
  }
}

proof fn margins_add_up<Item: Key + Ordered + Copy + Owned>(table: Table<Item>, item: Item) {
  require table.is_valid()

  spec items = table.items()
  claim items.sum(other => table.net_wins(item, other))
    == items.size * table.last.named.get(item)
      - items.sum(other => table.last.named.get(other))
      + table.last.net_lead(item)
      + table.unjudged.net_lead(item)

  table.last.leads_add_up(item, items)
  table.unjudged.leads_add_up(item, items)
  sum_same(
    items,
    other => table.net_wins(item, other),
    other => table.last.named.get(item)
      - table.last.named.get(other)
      + table.last.lead(item, other)
      + table.unjudged.lead(item, other),
  )
}

proof fn comparisons_add_up<Item: Key + Ordered + Copy + Owned>(table: Table<Item>, item: Item) {
  require table.is_valid(), table.has(item)

  spec items = table.items()
  claim items.sum(other => table.times_compared(item, other))
    == (items.size - 2) * table.last.named.get(item)
      + items.sum(other => table.last.named.get(other))
      - table.last.pair_total(item)
      + table.unjudged.pair_total(item)

  table.last.pairs_add_up(item, items)
  table.unjudged.pairs_add_up(item, items)

  // The formula for a pair counts an item twice against itself. This doesn't use `sum_differs_at`,
  // which takes a user many minutes to prove for a ranged Int.
  if items.find(item) is some(at) {
    sum_without(items, at, other => table.times_compared(item, other))
    sum_without(items, at, other => table.pair_formula(item, other))
    sum_same(
      items.without(at),
      other => table.times_compared(item, other),
      other => table.pair_formula(item, other),
    )
    prove table.times_compared(item, item) == 0
    prove table.pair_formula(item, item) == 2 * table.last.named.get(item)
    prove items.sum(other => table.times_compared(item, other))
      == items.sum(other => table.pair_formula(item, other)) - 2 * table.last.named.get(item)
  }

  // The formula adds up a term at a time.
  prove items.sum(other => table.pair_formula(item, other))
    == items.size * table.last.named.get(item)
      + items.sum(other => table.last.named.get(other))
      - items.sum(other => table.last.naming_both_spec(item, other))
      + items.sum(other => table.unjudged.naming_both_spec(item, other))
}

// How often two different items were compared.
spec fn Table.pair_formula(self, a: Item, b: Item) -> Int {
  @last.named.get(a)
    + @last.named.get(b)
    - @last.naming_both_spec(a, b)
    + @unjudged.naming_both_spec(a, b)
}

// Lemmas for the claims on final orders and shortlists.
part of consensus

proof fn tiers_are_apart<Item: Key + Copy + Owned>(tiers: [List<Item>]) {
  require has_no_repeat(flattened(tiers))
  claim every j in 0..tiers.size {
    every i in 0..j {
      every item in tiers[i] { not tiers[j].has(item) }
    }
  }
}

proof fn places_follow_tiers<Item: Key + Copy + Owned>(
  places: Map<Item, Size>,
  tiers: [List<Item>],
  a: Item,
  b: Item,
) {
  require rankings.are_places_of(places, tiers), every _, place in places { place <= places.size }
  claim ((places.get(a) else (places.size + 1)) < (places.get(b) else (places.size + 1)))
    == lists_above(tiers, a, b)

  if tiers.find_where(tier => tier.has(a)) is some(i) {
    // A user's proof needs these steps for some types of item
    // (slow/package_proofs_for_each_type.sh).
    if tiers.find_where(tier => tier.has(b)) is some(j) {
      later_tier_starts_later(tiers, i, j)
      later_tier_starts_later(tiers, j, i)
      prove places[a] == 1 + flattened(tiers[..i]).size
      prove places[b] == 1 + flattened(tiers[..j]).size
      prove (places[a] < places[b]) == (i < j)
    }
  }
}

proof fn later_tier_starts_later<Item: Key + Copy + Owned>(tiers: [List<Item>], i: Int, j: Int) {
  require 0 <= i < tiers.size, 0 <= j < tiers.size
  claim if i < j {
    flattened(tiers[..i]).size + tiers[i].size <= flattened(tiers[..j]).size
  }

  // All of tier i comes before tier j.
  if i < j {
    prove tiers[..j] == tiers[..i] + [tiers[i]] + tiers[i + 1..j]
  }
}

proof fn points_are_listed<Item: Key + Copy + Owned>(order: PointsOrder<Item>) {
  require order.is_by_points()
  claim has_no_repeat(flattened(order.tiers))
  claim every a, points in order.points {
    every b, other_points in order.points {
      lists_above(order.tiers, a, b) == (points > other_points)
    }
  }

  prove every a, _ in order.points {
    any tier in order.tiers { tier.has(a) }
  }
}

proof fn averages_are_listed<Item: Key + Copy + Owned>(order: AverageOrder<Item>, items: [Item]) {
  require order.is_by_average(), is_permutation(flattened(order.tiers), items), has_no_repeat(items)
  claim has_no_repeat(flattened(order.tiers))
  claim every a in items {
    every b in items { lists_above(order.tiers, a, b) == order.is_higher(a, b) }
  }

  prove every a in items {
    any tier in order.tiers { tier.has(a) }
  }
}

// A final order is its rounds, with items for numbers.
spec fn matches_rounds<Item: Key + Copy + Owned>(
  order: FinalOrder<Item>,
  marks: [List<Int>],
) -> Bool {
  marks.size == order.items.size
    and order.majority.strengths.size == order.items.size
    and has_no_repeat(order.items)
    and tie_breaking.are_rounds(order.rounds, order.majority.strengths, marks)
    and order.tiers.size == order.rounds.size
    and (every index, tier in order.tiers {
      tier.size == order.rounds[index].tier.size
        and every at, number in order.rounds[index].tier { order.items.get(number) == tier[at] }
    })
    and every a in 0..order.items.size {
      every b in 0..order.items.size {
        order.majority.is_ahead(order.items[a], order.items[b])
          == chains.is_ahead(order.majority.strengths, a, b)
      }
    }
}

proof fn contenders_carry_over<Item: Key + Copy + Owned>(
  order: FinalOrder<Item>,
  marks: [List<Int>],
) {
  require matches_rounds(order, marks)
  claim order.has_right_contenders()

  prove every index, tier in order.tiers {
    every number, item in order.items { tier.has(item) == order.rounds[index].tier.has(number) }
  }

  prove every index in 0..order.tiers.size {
    every number, item in order.items {
      order.is_chosen(item, index) == tie_breaking.chosen(order.rounds[..index]).has(number)
    }
  }

  prove every index in 0..order.tiers.size {
    every number, item in order.items {
      order.contends(item, index) == order.rounds[index].has_contender(number)
    }
  }

  prove every index, round in order.rounds {
    every each in round.passed_over {
      0 <= each.0 < order.items.size and order.drops(index, order.items[each.0], each.1)
    }
  }
}

// An item contends for its own tier, so all that are ahead of it were chosen earlier.
proof fn chains_are_followed<Item: Key + Copy + Owned>(order: FinalOrder<Item>) {
  require order.has_right_contenders(), has_no_repeat(order.items)
  require is_permutation(flattened(order.tiers), order.items)
  claim order.follows_chains()
}

proof fn leader_is_first<Item: Key + Copy + Owned>(order: FinalOrder<Item>, winner: Item) {
  require order.follows_chains(), has_no_repeat(order.items), order.items.has(winner)
  require is_permutation(flattened(order.tiers), order.items),
    every tier in order.tiers { tier.size > 0 }
  require every other in order.items { other == winner or order.majority.is_ahead(winner, other) }
  claim order.tiers.size > 0 and order.tiers[0] == [winner]

  prove flattened(order.tiers) == order.tiers[0] + flattened(order.tiers[1..])
  prove order.tiers[0].size < 2 or flattened(order.tiers)[0] != flattened(order.tiers)[1]
}

proof fn marks_settle<Item: Key + Ordered + Copy + Owned>(
  order: FinalOrder<Item>,
  table: Table<Item>,
  marks: [List<Int>],
  tie_breakers: [TieBreaker<Item>],
) {
  require matches_rounds(order, marks), table.are_marks(marks, order.items, tie_breakers)
  claim order.is_settled_by(table, order.items, tie_breakers)

  prove every round in order.rounds { round.is_fair(marks) }
  prove every round in order.rounds {
    every a in round.tier {
      every b in round.tier {
        table.is_level_by(order.items, tie_breakers, order.items[a], order.items[b])
      }
    }
  }

  prove every round in order.rounds {
    every a in round.tier {
      every each in round.passed_over {
        0 <= each.0 < order.items.size
          and each.1 < tie_breakers.size
          and table.is_level_by(
            order.items,
            tie_breakers[..each.1],
            order.items[a],
            order.items[each.0],
          )
          and table.does_better(
            order.items,
            tie_breakers[each.1],
            order.items[a],
            order.items[each.0],
          )
      }
    }
  }
}

proof fn majority_leader_is_ahead<Item: Key + Copy + Owned>(
  order: MajorityOrder<Item>,
  items: [Item],
  winner: Item,
) {
  require order.tiers.size > 0,
    order.tiers[0] == [winner],
    is_permutation(flattened(order.tiers), items)
  require every j in 1..order.tiers.size {
    every other in order.tiers[j] { order.is_ahead(winner, other) }
  }

  claim every other in items { other == winner or order.is_ahead(winner, other) }
}

internal proof fn whole_tiers_are_seated<Item: Key + Copy + Owned>(
  order: FinalOrder<Item>,
  shortlist: Shortlist<Item>,
  items: [Item],
  seats: Int,
) {
  require is_permutation(flattened(order.tiers), items), has_no_repeat(items)
  require any count in 0..=order.tiers.size { shortlist.stops_after(order.tiers, count, seats) }
  claim every j in 0..order.tiers.size {
    every i in 0..=j {
      every early in order.tiers[i] {
        every late in order.tiers[j] {
          shortlist.has_seat_for(early) or not shortlist.has_seat_for(late)
        }
      }
    }
  }

  permutation_distinct(flattened(order.tiers), items, item => item)
  tiers_are_apart(order.tiers)
  if range_list(0, order.tiers.size + 1)
        .first_where(count => shortlist.stops_after(order.tiers, count, seats))
      is some(count) {
    prove every item: Item {
      shortlist.has_seat_for(item) == shortlist.seated.map(seat => seat.item).has(item)
    }

    prove every index, tier in order.tiers {
      every item in tier { shortlist.has_seat_for(item) == (index < count) }
    }
  }
}

// An item isn't ahead of any in its own tier or an earlier one, so its worst place has room for
// all of those.
internal proof fn safe_is_seated<Item: Key + Copy + Owned>(
  order: FinalOrder<Item>,
  shortlist: Shortlist<Item>,
  items: [Item],
  seats: Int,
  item: Item,
) {
  require is_permutation(flattened(order.tiers), items),
    order.majority.is_well_formed(),
    order.follows_chains(),
    items.has(item)
  require any count in 0..=order.tiers.size { shortlist.stops_after(order.tiers, count, seats) }
  claim if items.size - items.count(other => order.majority.is_ahead(item, other)) <= seats {
    shortlist.has_seat_for(item)
  }

  prove any tier in order.tiers { tier.has(item) }

  if order.tiers.find_where(tier => tier.has(item)) is some(index)
      and range_list(0, order.tiers.size + 1)
          .first_where(count => shortlist.stops_after(order.tiers, count, seats))
        is some(count) {
    if index < count {
      prove shortlist.seated.map(seat => seat.item).has(item)
    } else {
      early = flattened(order.tiers[..count + 1])
      late = flattened(order.tiers[count + 1..])
      prove flattened(order.tiers) == early + late
      prove every other in early { not order.majority.is_ahead(item, other) }
      prove early.count(other => order.majority.is_ahead(item, other)) == 0
      prove items.count(other => order.majority.is_ahead(item, other)) <= late.size
    }
  }
}

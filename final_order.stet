// The majority order, with its ties broken by the user's rules.
part of consensus

import ./tie_breaking

// Points, averages and scales are always those of the whole table.
pub type TieBreaker<Item: Owned> =
  | points
  | average
  | scale(List<Int>)  // As for `order_by_scale`.
  // Someone's own tiers, best first. Items that it omits tie below all that it names, and items
  // that the table lacks are ignored.
  | casting(List<List<Item>>)

pub type FinalOrder<Item: Key + Copy + Owned> {
  // Best first. The items in a tier are in ascending order.
  pub readonly tiers: List<List<Item>>,
  // The order whose ties were broken.
  pub readonly majority: MajorityOrder<Item>,
  items: List<Item>,
  rounds: List<tie_breaking.Round>,
}

// `tie_breaker` is the position of the one that dropped the item, counting from 0.
pub data PassedOver<Item> { item: Item, tie_breaker: Size }

// Fills the tiers from the top. The contenders for each are the remaining items that no remaining
// item is ahead of, by chains of majorities. Each tie-breaker in turn drops all but those that do
// best by it, and the rest are the tier. Those that were dropped contend again for the next.
//
// It fails if a casting list repeats an item, even if that list is never needed.
pub fn Table.final_order(self, tie_breakers: [TieBreaker<Item>]) -> FinalOrder<Item>
    fails Repeated {
  claim fails == any tie_breaker in tie_breakers { has_repeat(tie_breaker) }

  // Each item appears once, and each tier has some, in ascending order.
  spec all = @items()
  claim if succeeds { is_permutation(flattened(result.tiers), all) }
  claim if succeeds {
    every tier in result.tiers { tier.size > 0 and tier.strictly_sorted((a, b) => a < b) }
  }

  // No tie-breaker overrules the majorities.
  claim if succeeds { identical(result.majority, @order_by_majority()) }
  claim if succeeds { result.majority.is_well_formed() and result.follows_chains() }
  claim if succeeds {
    every winner: Item {
      if @is_valid() and @beats_all(winner) {
        result.tiers.size > 0 and result.tiers[0] == [winner]
      }
    }
  }

  // Each tier and those that it passed over are just the contenders for it. Nothing separates the
  // tier's items, and each of the others was dropped by the first tie-breaker that it did worse by.
  claim if succeeds { result.items == all and result.has_right_contenders() }
  claim if succeeds and @is_valid() { result.is_settled_by(self, all, tie_breakers) }

  items = @items()
  marks = @marks(items, tie_breakers)
  majority = @order_by_majority()
  rounds = tie_breaking.rounds(majority.strengths, marks)
  order = FinalOrder {
    tiers: items_of(rounds.map(round => round.tier), items),
    majority,
    items,
    rounds,
  }

  proof tie_breaking.tiers_are_chosen(order.rounds, order.majority.strengths, marks)
  proof contenders_carry_over(order, marks)
  proof chains_are_followed(order)
  proof if @is_valid() { marks_settle(order, self, marks, tie_breakers) }
  prove every winner: Item {
    if @is_valid() and @beats_all(winner) { order.tiers.size > 0 and order.tiers[0] == [winner] }
  } by {
    majority_leader_is_ahead(order.majority, order.items, winner)
    leader_is_first(order, winner)
  }

  order
}

// The contenders that were passed over for `tiers[index]`, in ascending order.
//
// They're kept as numbers until they're asked for, since n items can be passed over n^2 / 2 times
// in all.
pub fn FinalOrder.passed_over(self, index: Int) -> List<PassedOver<Item>> {
  require 0 <= index < @tiers.size
  claim every each in result { @drops(index, each.item, each.tie_breaker) }
  claim every item: Item {
    every at: Size {
      if @drops(index, item, at) {
        any each in result { each.item == item and each.tie_breaker == at }
      }
    }
  }

  @rounds[index].passed_over.map(((number, tie_breaker)) => PassedOver {
    item: @items[number],
    tie_breaker,
  })
}

// Each item's place by each tie-breaker.
fn Table.marks(self, items: [Item], tie_breakers: [TieBreaker<Item>]) -> List<List<Int>> {
  claim fails == any tie_breaker in tie_breakers { has_repeat(tie_breaker) }
  claim if succeeds { result.size == items.size }
  claim if succeeds and @is_valid() and items == @items() {
    @are_marks(result, items, tie_breakers)
  }

  var columns = List<List<Int>>()
  for done, tie_breaker in tie_breakers {
    invariant columns.size == done and every at in 0..done {
      not has_repeat(tie_breakers[at]) and columns[at].size == items.size
    }

    invariant if @is_valid() and items == @items() {
      every at in 0..done {
        every a in 0..items.size {
          every b in 0..items.size {
            (columns[at][a] < columns[at][b])
              == @does_better(items, tie_breakers[at], items[a], items[b])
          }
        }
      }
    }

    columns.push(places_among(items, @tiers_by(tie_breaker)))
  }

  List.filled_by(items.size, number => columns.map(column => column[number]))
}

fn Table.tiers_by(self, tie_breaker: TieBreaker<Item>) -> List<List<Item>> {
  spec all = @items()
  claim has_no_repeat(flattened(result)) == not has_repeat(tie_breaker)
  claim if @is_valid() {
    every a in all {
      every b in all {
        lists_above(result, a, b) == @does_better(all, tie_breaker, a, b)
      }
    }
  }

  match tie_breaker {
    :points => {
      order = @order_by_points()
      proof points_are_listed(order)
      order.tiers
    }
    :average => {
      order = @order_by_average()
      proof averages_are_listed(order, @items())
      order.tiers
    }
    :scale(scale) => {
      order = @order_by_scale(scale)
      proof points_are_listed(order)
      order.tiers
    }
    :casting(tiers) => tiers
  }
}

// Each item's place in some tiers. Those that they omit share the place after the last.
fn places_among<Item: Key + Copy + Owned>(items: [Item], tiers: [List<Item>]) -> List<Int> {
  claim succeeds == has_no_repeat(flattened(tiers))
  claim if succeeds { result.size == items.size }
  claim if succeeds {
    every a in 0..items.size {
      every b in 0..items.size {
        (result[a] < result[b]) == lists_above(tiers, items[a], items[b])
      }
    }
  }

  places = rankings.places_in(tiers)
  prove every a in items {
    every b in items {
      ((places.get(a) else (places.size + 1)) < (places.get(b) else (places.size + 1)))
        == lists_above(tiers, a, b)
    }
  } by {
    places_follow_tiers(places, tiers, a, b)
  }

  items.map(item => Int(places.get(item) else (places.size + 1)))
}

// The rest is for the claims above, and is never compiled.

pub spec fn has_repeat<Item: Key + Copy + Owned>(tie_breaker: TieBreaker<Item>) -> Bool {
  tie_breaker is :casting(tiers) and not has_no_repeat(flattened(tiers))
}

// Whether `a` does better than `b` by a tie-breaker. `all` is the table's items.
pub spec fn Table.does_better(
  self,
  all: [Item],
  tie_breaker: TieBreaker<Item>,
  a: Item,
  b: Item,
) -> Bool {
  opaque
  match tie_breaker {
    :points => @points_against(all, a) > @points_against(all, b)
    :average => is_higher_average(
      @points_against(all, a),
      @comparisons_with(all, a),
      @points_against(all, b),
      @comparisons_with(all, b),
    )
    :scale(scale) => Size.of(all.size) is some(last) and @pay(a, scale, last) > @pay(b, scale, last)
    :casting(tiers) => lists_above(tiers, a, b)
  }
}

pub spec fn Table.points_against(self, all: [Item], item: Item) -> Int {
  all.sum(other => @net_wins(item, other))
}

pub spec fn Table.comparisons_with(self, all: [Item], item: Item) -> Int {
  all.sum(other => @times_compared(item, other))
}

// Some tier has `a`, and `b` is in a later one or none.
pub spec fn lists_above<Item: Key + Copy + Owned>(tiers: [List<Item>], a: Item, b: Item) -> Bool {
  opaque
  any index in 0..tiers.size {
    tiers[index].has(a) and every earlier in 0..=index { not tiers[earlier].has(b) }
  }
}

spec fn Table.are_marks(
  self,
  marks: [List<Int>],
  items: [Item],
  tie_breakers: [TieBreaker<Item>],
) -> Bool {
  opaque
  marks.size == items.size
    and (every row in marks { row.size == tie_breakers.size })
    and every at in 0..tie_breakers.size {
      every a in 0..items.size {
        every b in 0..items.size {
          (marks[a][at] < marks[b][at]) == @does_better(items, tie_breakers[at], items[a], items[b])
        }
      }
    }
}

// An item that's ahead of another is in an earlier tier.
pub spec fn FinalOrder.follows_chains(self) -> Bool {
  opaque
  every i in 0..@tiers.size {
    every j in 0..=i {
      every a in @tiers[i] {
        every b in @tiers[j] { not @majority.is_ahead(a, b) }
      }
    }
  }
}

pub spec fn FinalOrder.has_right_contenders(self) -> Bool {
  opaque
  every index, tier in @tiers {
    every item in @items {
      @contends(item, index) == (tier.has(item) or any at: Size { @drops(index, item, at) })
    }
  }
}

// Before a tier is filled, an item remains, and no remaining item is ahead of it.
pub spec fn FinalOrder.contends(self, item: Item, index: Int) -> Bool {
  not @is_chosen(item, index) and every other in @items {
    @is_chosen(other, index) or not @majority.is_ahead(other, item)
  }
}

// Some tier before this one has the item.
pub spec fn FinalOrder.is_chosen(self, item: Item, index: Int) -> Bool {
  any earlier in 0..min(index, @tiers.size) { @tiers[earlier].has(item) }
}

// A tier passed over an item, because of the tie-breaker at this position.
pub spec fn FinalOrder.drops(self, index: Int, item: Item, position: Int) -> Bool {
  0 <= index < @rounds.size
    and any each in @rounds[index].passed_over { @items.get(each.0) == item and each.1 == position }
}

pub spec fn FinalOrder.is_settled_by<Item: Key + Ordered + Copy + Owned>(
  self,
  table: Table<Item>,
  all: [Item],
  tie_breakers: [TieBreaker<Item>],
) -> Bool {
  opaque
  every index, tier in @tiers {
    every a in tier {
      (every b in tier { table.is_level_by(all, tie_breakers, a, b) }) and every b: Item {
        every at: Size {
          if @drops(index, b, at) {
            at < tie_breakers.size
              and table.is_level_by(all, tie_breakers[..at], a, b)
              and table.does_better(all, tie_breakers[at], a, b)
          }
        }
      }
    }
  }
}

// None of these tie-breakers separates two items.
pub spec fn Table.is_level_by(
  self,
  all: [Item],
  tie_breakers: [TieBreaker<Item>],
  a: Item,
  b: Item,
) -> Bool {
  every tie_breaker in tie_breakers {
    not @does_better(all, tie_breaker, a, b) and not @does_better(all, tie_breaker, b, a)
  }
}

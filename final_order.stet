// The majority order, with its ties broken by the user's rules.
part of consensus

import ./tie_breaking

// Points, averages and scales are always those of the whole table.
pub type TieBreaker<Item: Owned> =
  | points
  | average
  | scale(List<Int>)  // As for `order_by_scale`.
  // Someone's own tiers, best first. Items that it omits tie below all that it names, and items
  // that the table lacks are ignored.
  | casting(List<List<Item>>)

pub type FinalOrder<Item: Key + Copy + Owned> {
  // Best first. The items in a tier are in ascending order.
  pub readonly tiers: List<List<Item>>,
  // The order whose ties were broken.
  pub readonly majority: MajorityOrder<Item>,
  items: List<Item>,
  rounds: List<tie_breaking.Round>,
}

// `tie_breaker` is the position of the one that dropped the item, counting from 0.
pub data PassedOver<Item> { item: Item, tie_breaker: Size }

// Fills the tiers from the top. The contenders for each are the unplaced items that no unplaced
// item is ahead of, by chains of majorities. Each tie-breaker in turn drops all but those that do
// best by it, and the rest are the tier. Those that were dropped contend again for the next.
//
// It fails if a casting list repeats an item, even if that list is never needed.
pub fn Table.final_order(self, tie_breakers: [TieBreaker<Item>]) -> FinalOrder<Item>
    fails Repeated {
  items = @items()
  marks = @marks(items, tie_breakers)
  majority = @order_by_majority()
  rounds = tie_breaking.rounds(majority.strengths, marks)
  FinalOrder { tiers: named(rounds.map(round => round.tier), items), majority, items, rounds }
}

// The contenders that were passed over for `tiers[index]`, in ascending order.
//
// They're named only when asked for, since n items can be passed over n^2 / 2 times in all.
pub fn FinalOrder.passed_over(self, index: Int) -> List<PassedOver<Item>> {
  require 0 <= index < @tiers.size

  @rounds[index].passed_over.map(((number, tie_breaker)) => PassedOver {
    item: @items[number],
    tie_breaker,
  })
}

// Each item's place by each tie-breaker.
fn Table.marks(self, items: [Item], tie_breakers: [TieBreaker<Item>]) -> List<List<Int>> {
  all_places = tie_breakers.map(tie_breaker => rankings.places_in(@tiers_by(tie_breaker)))
  items.map(item => all_places.map(places => Int(places.get(item) else (places.size + 1))))
}

fn Table.tiers_by(self, tie_breaker: TieBreaker<Item>) -> List<List<Item>> {
  match tie_breaker {
    :points => @order_by_points().tiers
    :average => @order_by_average().tiers
    :scale(scale) => @order_by_scale(scale).tiers
    :casting(tiers) => tiers
  }
}

// The top of a final order, for a fixed number of seats.
part of consensus

pub data Shortlist<Item> {
  seated: List<Seat<Item>>,  // Whole tiers, in the final order's order.
  // The next tier, if some seats remain but not enough for it. Otherwise these are empty and 0.
  tied: List<Item>,
  open_seats: Int,
}

// A seat is safe if no choice of tie-breakers could unseat its item, because the item's worst
// possible place in the majority order is within the seats.
pub data Seat<Item> { item: Item, is_safe: Bool }

// Seats whole tiers from the top while they fit, and nobody below one that doesn't.
pub fn FinalOrder.shortlist(self, seats: Int) -> Shortlist<Item> {
  require seats >= 0

  safe =
    Set.of(@majority.standings.filter(each => each.worst_place <= seats).map(each => each.item))
  var seated = List<Seat<Item>>()
  for tier in @tiers {
    open_seats = seats - seated.size
    if open_seats == 0 { break }
    if tier.size > open_seats { return Shortlist { seated, tied: tier, open_seats } }
    seated.append(tier.map(item => Seat { item, is_safe: safe.has(item) }))
  }

  Shortlist { seated, tied: [], open_seats: 0 }
}

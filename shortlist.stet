// The top of a final order, for a fixed number of seats.
part of consensus

pub data Shortlist<Item> {
  seated: List<Seat<Item>>,  // Whole tiers, in the final order's order.
  // The next tier, if some seats remain but not enough for it. Otherwise these are empty and 0.
  tied: List<Item>,
  open_seats: Int,
}

// A seat is safe if no choice of tie-breakers could unseat its item, because the item's worst
// possible place in the majority order is within the seats.
pub data Seat<Item> { item: Item, is_safe: Bool }

// Seats whole tiers from the top while they fit, and nobody below one that doesn't.
pub fn FinalOrder.shortlist(self, seats: Int) -> Shortlist<Item> {
  require seats >= 0
  claim result.seated.size <= seats
  claim any count in 0..=@tiers.size { result.stops_after(@tiers, count, seats) }
  claim every seat in result.seated {
    seat.is_safe
      == any each in @majority.standings { each.item == seat.item and each.worst_place <= seats }
  }

  safe =
    Set.of(@majority.standings.filter(each => each.worst_place <= seats).map(each => each.item))
  count = tiers_within(@tiers, seats)
  seated =
    @tiers[..count].flat_map(tier => tier).map(item => Seat { item, is_safe: safe.has(item) })
  open_seats = seats - seated.size
  shortlist = if count < @tiers.size and open_seats > 0 {
    Shortlist { seated, tied: @tiers[count], open_seats }
  } else {
    Shortlist { seated, tied: [], open_seats: 0 }
  }

  prove shortlist.stops_after(@tiers, count, seats)
  shortlist
}

// How many whole tiers fit, from the top.
fn tiers_within<Item: Key + Copy + Owned>(tiers: [List<Item>], seats: Int) -> Size {
  require seats >= 0
  claim result <= tiers.size and flattened(tiers[..result]).size <= seats
  claim result == tiers.size or flattened(tiers[..result]).size + tiers[result].size > seats

  var open_seats = seats
  for count, tier in tiers {
    invariant 0 <= open_seats == seats - flattened(tiers[..count]).size

    if tier.size > open_seats { return count }
    open_seats -= tier.size
  }

  tiers.size
}

// The rest is for claims, and is never compiled.

// The first `count` tiers are seated, and the next doesn't fit. It's tied for any seats that
// remain.
pub spec fn Shortlist.stops_after<Item: Key + Copy + Owned>(
  self,
  tiers: [List<Item>],
  count: Int,
  seats: Int,
) -> Bool {
  0 <= count <= tiers.size
    and @seated.map(seat => seat.item) == flattened(tiers[..count])
    and (count == tiers.size or @seated.size + tiers[count].size > seats)
    and if count < tiers.size and @seated.size < seats {
      @tied == tiers[count] and @open_seats == seats - @seated.size
    } else {
      @tied.size == 0 and @open_seats == 0
    }
}

pub spec fn Shortlist.has_seat_for<Item: Key + Copy + Owned>(self, item: Item) -> Bool {
  any seat in @seated { seat.item == item }
}

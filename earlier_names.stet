// Users' claims may have these names, so they still work. The package itself doesn't use them.
part of consensus

pub spec fn Shortlist.seats<Item: Key + Copy + Owned>(self, item: Item) -> Bool {
  @has_seat_for(item)
}

pub spec fn FinalOrder.is_placed(self, item: Item, index: Int) -> Bool { @is_chosen(item, index) }

// Takes a ranking out of a tally, unless the counts show that it isn't there. Each test of the
// counts is followed by its spec.
part of tally

// Returns false, and changes nothing, if the counts show that the ranking isn't among them.
pub fn Tally.withdraw(edit self, ranking: Ranking<Item>) -> Bool {
  claim if (old self).is_valid() {
    result == (old self).can_withdraw_spec(ranking.places, ranking.weight)
  }

  claim if result {
    @is_plus(old self, ranking.places, -ranking.weight)
  } else {
    identical(self, old self)
  }

  claim if (old self).is_valid() { @is_valid() }

  if not @can_withdraw(ranking.places, ranking.weight) { return false }
  @count(ranking.places, -ranking.weight)
  proof if (old self).is_valid() {
    counts_items_left(old self, self, ranking.places, ranking.weight)
  }

  true
}

// Whether withdrawing a ranking would leave no count negative, and no place beyond the last.
fn Tally.can_withdraw(self, places: Map<Item, Size>, weight: Int) -> Bool {
  require weight >= 0
  claim if @is_valid() { result == @can_withdraw_spec(places, weight) }

  if not @covers_items(places, weight) { return false }

  // Places only run short if some item leaves.
  left = @items_left(places, weight)
  if left < @named.nonzero.size and not @has_places_within(left, places, weight) { return false }
  @covers_omitted_pairs(places, weight)
}

pub spec fn Tally.can_withdraw_spec(self, places: Map<Item, Size>, weight: Int) -> Bool {
  opaque
  @covers_items_spec(places, weight)
    and @has_places_within_spec(@items_left(places, weight), places, weight)
    and @covers_omitted_pairs_spec(places, weight)
}

// Whether each count that a ranking adds to is at least its weight. That includes the counts for
// each item that it omits, which aren't stored, but mustn't go negative either.
fn Tally.covers_items(self, places: Map<Item, Size>, weight: Int) -> Bool {
  claim if @is_in_range() { result == @covers_items_spec(places, weight) }

  if @weight < weight { return false }
  for a, place in places {
    invariant every x, p in places { _rest.has(x) or @covers_named_item(places, weight, x, p) }

    if @named.get(a) < weight or @placed.get(a, place) < weight { return false }
    for b, other_place in places {
      if place < other_place and @above.get(a, b) < weight { return false }
      if place == other_place and a < b and @level.get(a, b) < weight { return false }
    }
  }

  for omitted, omitted_named in @named.nonzero {
    invariant every b, _ in @named.nonzero {
      not @is_in_range() or _rest.has(b) or places.has(b) or @covers_omitted_item(places, weight, b)
    }

    if places.has(omitted) { continue }
    if @omitting(omitted) < weight { return false }
    for a, _ in places {
      // A pair is named together no more often than either item is, which often saves the lookup.
      spare = @named.get(a) - weight
      if spare < omitted_named and spare < @naming_both(a, omitted) { return false }
    }
  }

  true
}

spec fn Tally.covers_items_spec(self, places: Map<Item, Size>, weight: Int) -> Bool {
  @weight >= weight
    and (every a, place in places { @covers_named_item(places, weight, a, place) })
    and every b, _ in @named.nonzero { places.has(b) or @covers_omitted_item(places, weight, b) }
}

// The counts that a ranking adds to for `a`, which it names in this place.
spec fn Tally.covers_named_item(
  self,
  places: Map<Item, Size>,
  weight: Int,
  a: Item,
  place: Size,
) -> Bool {
  @named.get(a) >= weight and @placed.get(a, place) >= weight and every b, other_place in places {
    (place >= other_place or @above.get(a, b) >= weight)
      and (place != other_place or not (a < b) or @level.get(a, b) >= weight)
  }
}

// The counts that a ranking implies for `b`, which it omits.
spec fn Tally.covers_omitted_item(self, places: Map<Item, Size>, weight: Int, b: Item) -> Bool {
  @weight - @named.get(b) >= weight and every a, _ in places { @naming_only_spec(a, b) >= weight }
}

// How many items would still be named, if a ranking were withdrawn.
fn Tally.items_left(self, places: Map<Item, Size>, weight: Int) -> Int {
  @named.nonzero.count((item, times) => times > weight or not places.has(item))
}

// Whether no item would have a place beyond the last, if a ranking were withdrawn.
fn Tally.has_places_within(self, last_place: Int, places: Map<Item, Size>, weight: Int) -> Bool {
  require weight >= 0
  claim if @is_sparse() and @is_in_range() {
    result == @has_places_within_spec(last_place, places, weight)
  }

  for item, row in @placed.rows {
    for place, times in row.nonzero {
      if place > last_place and (times > weight or places.get(item) != place) { return false }
    }
  }

  true
}

spec fn Tally.has_places_within_spec(
  self,
  last_place: Int,
  places: Map<Item, Size>,
  weight: Int,
) -> Bool {
  every a: Item {
    every place: Size {
      place <= last_place or @placed.get(a, place) <= share(places.get(a) == place, weight)
    }
  }
}

// Whether this much weight omits both of any two items that a ranking omits.
//
// Trying every pair would be slow. But a pair can only fall short if its two items are named more
// often in all than the weight that would be left, and then one is named by over half of that.
fn Tally.covers_omitted_pairs(self, places: Map<Item, Size>, weight: Int) -> Bool {
  require 0 <= weight <= @weight
  claim if @is_in_range() { result == @covers_omitted_pairs_spec(places, weight) }

  left = @weight - weight
  for a, often in @named.nonzero {
    invariant every x, _ in @named.nonzero {
      every y, _ in @named.nonzero {
        not @is_in_range()
          or _rest.has(x)
          or @named.get(y) > @named.get(x)
          or (@named.get(y) == @named.get(x) and x < y)
          or @covers_omitted_pair(places, weight, x, y)
      }
    }

    if often <= left / 2 or places.has(a) { continue }
    for b, less_often in @named.nonzero {
      is_lesser = less_often < often or (less_often == often and b < a)
      if less_often <= left - often or not is_lesser or places.has(b) { continue }
      if @naming_both(a, b) < less_often - (left - often) { return false }
    }
  }

  true
}

spec fn Tally.covers_omitted_pairs_spec(self, places: Map<Item, Size>, weight: Int) -> Bool {
  every a, _ in @named.nonzero {
    every b, _ in @named.nonzero { @covers_omitted_pair(places, weight, a, b) }
  }
}

spec fn Tally.covers_omitted_pair(
  self,
  places: Map<Item, Size>,
  weight: Int,
  a: Item,
  b: Item,
) -> Bool {
  a == b or places.has(a) or places.has(b) or @omitting_both(a, b) >= weight
}

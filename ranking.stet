// One judge's list, checked and ready to be counted.

// How a list treats the items that it leaves out.
pub type Omitted =
  | last      // They lose to every item that it names.
  | unjudged  // It says nothing about them.

// A list names an item twice, so the item has no one place in it. The index is that of the second
// mention, counting from 0 through all the tiers. This doesn't hold the item, since a function
// couldn't then make rankings of two types and pass their failures on.
pub data Repeated { index: Size }

pub Repeated is Shown {
  fn text(self) -> Text { "the item at index {@index} of a ranking is already in it" }
}

pub data NegativeWeight { weight: Int }

pub NegativeWeight is Shown {
  fn text(self) -> Text { "a ranking's weight can't be negative, but it's {@weight}" }
}

// Places start at 1. Tied items share the best of the places that they cover, as in 1, 2, 2, 4.
pub type Ranking<Item: Key + Copy + Owned> {
  pub readonly places: Map<Item, Size>,
  pub readonly omitted: Omitted,
  pub readonly weight: Int,
} where weight >= 0

// Makes a ranking that has no ties, from its items, best first.
pub fn Ranking.of(items: [Item], omitted: Omitted, weight: Int = 1) -> Ranking<Item>
    fails Repeated | NegativeWeight {
  Ranking.with_ties(items.map(item => List.filled(1, item)), omitted, weight)
}

// Makes a ranking from its tiers, best first. The items in a tier are tied.
pub fn Ranking.with_ties(tiers: [List<Item>], omitted: Omitted, weight: Int = 1) -> Ranking<Item>
    fails Repeated | NegativeWeight {
  if weight < 0 { fail NegativeWeight { weight } }
  Ranking { places: places_in(tiers), omitted, weight }
}

pub fn places_in<Item: Key + Copy + Owned>(tiers: [List<Item>]) -> Map<Item, Size> {
  var places = Map<Item, Size>()
  for tier in tiers {
    place = places.size + 1
    for item in tier {
      if places.put(item, place) is not none { fail Repeated { index: places.size } }
    }
  }

  places
}

// Whether a ranking names both items, and gives `a` the better place.
pub spec fn is_above<Item: Key + Copy + Owned>(places: Map<Item, Size>, a: Item, b: Item) -> Bool {
  places.has(a) and places.has(b) and places[a] < places[b]
}

pub spec fn is_level<Item: Key + Copy + Owned>(places: Map<Item, Size>, a: Item, b: Item) -> Bool {
  a != b and places.has(a) and places.has(b) and places[a] == places[b]
}

pub spec fn Ranking.prefers(self, a: Item, b: Item) -> Bool {
  if @places.has(b) { is_above(@places, a, b) } else { @places.has(a) and @omitted == :last }
}

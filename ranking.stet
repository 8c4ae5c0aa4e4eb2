// One judge's list, checked and ready to be counted.

import ./lists { flattened, has_no_repeat }

// How a list treats the items that it leaves out.
pub type Omitted =
  | last      // They lose to every item that it names.
  | unjudged  // It says nothing about them.

// A list names an item twice, so the item has no one place in it. The index is that of the second
// mention, counting from 0 through all the tiers. This doesn't hold the item, since a function
// couldn't then make rankings of two types and pass their failures on.
pub data Repeated { index: Size }

pub Repeated is Shown {
  fn text(self) -> Text { "the item at index {@index} of a ranking is already in it" }
}

pub data NegativeWeight { weight: Int }

pub NegativeWeight is Shown {
  fn text(self) -> Text { "a ranking's weight can't be negative, but it's {@weight}" }
}

// Places start at 1. Tied items share the best of the places that they cover, as in 1, 2, 2, 4.
pub type Ranking<Item: Key + Copy + Owned> {
  pub readonly places: Map<Item, Size>,
  pub readonly omitted: Omitted,
  pub readonly weight: Int,
} where weight >= 0 and places.all((_, place) => 1 <= place <= places.size)

// Makes a ranking that has no ties, from its items, best first.
pub fn Ranking.of(items: [Item], omitted: Omitted, weight: Int = 1) -> Ranking<Item>
    fails Repeated | NegativeWeight {
  claim succeeds == (weight >= 0 and has_no_repeat(items))
  claim (fails NegativeWeight) == (weight < 0)
  claim if succeeds {
    result.omitted == omitted
      and result.weight == weight
      and (every item: Item { result.places.has(item) == items.has(item) })
      and every index, item in items { result.places.get(item) == index + 1 }
  }

  tiers = items.map(item => List.filled(1, item))
  prove every count in 0..=items.size { flattened(tiers[..count]) == items[..count] }
  Ranking.with_ties(tiers, omitted, weight)
}

// Makes a ranking from its tiers, best first. The items in a tier are tied.
pub fn Ranking.with_ties(tiers: [List<Item>], omitted: Omitted, weight: Int = 1) -> Ranking<Item>
    fails Repeated | NegativeWeight {
  // So the places are in range: Ranking's `where` is checked here, and never fails.
  claim never panics
  claim succeeds == (weight >= 0 and has_no_repeat(flattened(tiers)))
  claim (fails NegativeWeight) == (weight < 0)
  claim if succeeds {
    result.omitted == omitted and result.weight == weight and are_places_of(result.places, tiers)
  }

  if weight < 0 { fail NegativeWeight { weight } }
  Ranking { places: places_in(tiers), omitted, weight }
}

pub fn places_in<Item: Key + Copy + Owned>(tiers: [List<Item>]) -> Map<Item, Size> {
  claim succeeds == has_no_repeat(flattened(tiers))
  claim if succeeds { are_places_of(result, tiers) }
  claim if succeeds {
    every _, place in result { 1 <= place <= result.size }
  }

  var places = Map<Item, Size>()
  for done, tier in tiers {
    invariant places.keys() == flattened(tiers[..done])
    invariant every index in 0..done {
      every item in tiers[index] { places.get(item) == 1 + flattened(tiers[..index]).size }
    }

    place = places.size + 1
    for at, item in tier {
      invariant places.keys() == flattened(tiers[..done]) + tier[..at]
      invariant every earlier in tier[..at] { places.get(earlier) == place }

      if places.put(item, place) is not none { fail Repeated { index: places.size } }
    }
  }

  places
}

// The rest is for claims, and is never compiled.

// Just the tiers' items have places, and each comes straight after all those in earlier tiers.
pub spec fn are_places_of<Item: Key + Copy + Owned>(
  places: Map<Item, Size>,
  tiers: [List<Item>],
) -> Bool {
  (every item: Item { places.has(item) == flattened(tiers).has(item) })
    and every index, tier in tiers {
      every item in tier { places.get(item) == 1 + flattened(tiers[..index]).size }
    }
}

// Whether a ranking names both items, and gives `a` the better place.
pub spec fn is_above<Item: Key + Copy + Owned>(places: Map<Item, Size>, a: Item, b: Item) -> Bool {
  places.has(a) and places.has(b) and places[a] < places[b]
}

pub spec fn is_level<Item: Key + Copy + Owned>(places: Map<Item, Size>, a: Item, b: Item) -> Bool {
  a != b and places.has(a) and places.has(b) and places[a] == places[b]
}

pub spec fn Ranking.prefers(self, a: Item, b: Item) -> Bool {
  if @places.has(b) { is_above(@places, a, b) } else { @places.has(a) and @omitted == :last }
}

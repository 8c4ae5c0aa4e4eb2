// Reports on pairs of items.
part of consensus

import sorted

// How often `first` beat `second`, lost to it and tied with it.
pub data HeadToHead<Item> { first: Item, second: Item, wins: Int, losses: Int, ties: Int }

pub fn Table.head_to_head(self, first: Item, second: Item) -> HeadToHead<Item> {
  claim result.first == first and result.second == second and result.ties == @ties(first, second)
  claim result.wins == @wins(first, second) and result.losses == @wins(second, first)

  // No list counts more than once for a pair, whatever was withdrawn or read from a file.
  claim if @is_valid() { result.wins >= 0 and result.losses >= 0 and result.ties >= 0 }
  claim if @is_valid() { result.wins + result.losses + result.ties <= @weight() }

  HeadToHead {
    first,
    second,
    wins: @wins(first, second),
    losses: @wins(second, first),
    ties: @ties(first, second),
  }
}

// The pairs whose wins, losses and ties add up to less than `fewer_than`, least compared first. Two
// items that a ranking omits aren't compared by it, even if they count as last.
pub fn Table.rarely_compared(self, fewer_than: Int, limit: Size? = none) -> List<HeadToHead<Item>> {
  items = @items()
  var found = List<(Int, Size, Size)>()
  for a in 0..items.size {
    for b in a + 1..items.size {
      compared =
        i128(@wins(items[a], items[b])) + @wins(items[b], items[a]) + @ties(items[a], items[b])
      if compared < fewer_than { offer(edit found, (Int(compared), a, b), limit, is_rarer) }
    }
  }

  foremost(found, limit, is_rarer).map(((_, a, b)) => @head_to_head(items[a], items[b]))
}

// Each is how often a pair was compared, and then its two items' numbers.
fn is_rarer(a: (Int, Size, Size), b: (Int, Size, Size)) -> Bool { a < b }

// Where the rankings most oppose an order, which is given as its tiers. In each pair, `first` is
// the item that the order prefers, or in a tie, the one that won more often, so `losses` is the
// dissent.
//
// Majorities that the order overrules come first, by their margin. The rest are by most dissent,
// and then by least support. Pairs with no dissent are left out.
pub fn Table.disagreements(self, tiers: [List<Item>], limit: Size? = none) -> List<HeadToHead<Item>>
    fails Repeated {
  places = rankings.places_in(tiers)
  items = places.keys()
  var found = List<Disagreement>()
  for a in 0..items.size {
    for b in a + 1..items.size {
      wins = @wins(items[a], items[b])
      losses = @wins(items[b], items[a])
      is_flipped = places.value_at(a) == places.value_at(b) and losses > wins
      pair = if is_flipped {
        Disagreement { first: b, second: a, support: losses, dissent: wins }
      } else {
        Disagreement { first: a, second: b, support: wins, dissent: losses }
      }

      if pair.dissent > 0 { offer(edit found, pair, limit, is_stronger) }
    }
  }

  foremost(found, limit, is_stronger)
    .map(pair => @head_to_head(items[pair.first], items[pair.second]))
}

// `first` and `second` are indexes among the order's items.
data Disagreement { first: Size, second: Size, support: Int, dissent: Int }

// The margin of the majority that the order overrules, or 0 if it overrules none.
fn Disagreement.overruled(self) -> Int { max(@dissent - @support, 0) }

fn is_stronger(a: Disagreement, b: Disagreement) -> Bool {
  if a.overruled() != b.overruled() { return a.overruled() > b.overruled() }
  if a.dissent != b.dissent { return a.dissent > b.dissent }
  if a.support != b.support { return a.support < b.support }
  (a.first, a.second) < (b.first, b.second)
}

// Drops hopeless candidates as it goes, so that a short report on many items needs little memory.
fn offer<T: Copy + Owned>(
  edit found: List<T>,
  take candidate: T,
  limit: Size?,
  is_before: fn(T, T) -> Bool,
) {
  found.push(candidate)
  if limit is some(most) and found.size / 2 > most { found = foremost(found, most, is_before) }
}

fn foremost<T: Copy + Owned>(found: [T], limit: Size?, is_before: fn(T, T) -> Bool) -> List<T> {
  sorted.smallest(found, limit else found.size, is_before)
}

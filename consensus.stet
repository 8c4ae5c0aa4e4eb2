// Combines many rankings, which may be partial or tied, into one.

pub module

part points, averages, majority, final_order, shortlist, pairs, circles, saving, earlier_names
part proofs/consensus, proofs/final_order

import ./counts { share, total_up }
import ./fractions { Fraction }
import ./lists { flattened, has_no_repeat }
import ./numbering { items_of, numbers_of }
import ./ranking as rankings
import ./tally { Tally }

pub type Ranking<Item: Key + Copy + Owned> = rankings.Ranking<Item>
pub type Omitted = rankings.Omitted
pub type Repeated = rankings.Repeated
pub type NegativeWeight = rankings.NegativeWeight

// Counts how often each item beat or tied each other item, and how often it took each place. "How
// often" is always a total of weights. The rankings themselves aren't kept.
pub type Table<Item: Key + Ordered + Copy + Owned> {
  internal readonly last: Tally<Item>,      // The rankings whose omitted items count as last.
  internal readonly unjudged: Tally<Item>,  // The rest.
}
  // `merge` claims the same, if the other table is valid too.
  claim every pub method except [merge] {
    if (old self).is_valid() { @is_valid() }
  }

Table is Equal

// The table's total weight wouldn't fit in an Int.
pub data TooHeavy {}

pub TooHeavy is Shown {
  fn text(self) -> Text {
    "a table's weights can't add up to more than {Int.max_value()}"
  }
}

// The table's counts show that a ranking isn't in it, or not with so much weight.
pub data NotInTable {}

pub NotInTable is Shown {
  fn text(self) -> Text {
    "the table doesn't hold the ranking that was to be withdrawn"
  }
}

// No ranking in the table names the item that was to be renamed.
pub data NoSuchItem {}

pub NoSuchItem is Shown {
  fn text(self) -> Text { "the table doesn't have the item that was to be renamed" }
}

// Some ranking names both the old name and the new. As one item, they'd make it count twice.
pub data NamedTogether {}

pub NamedTogether is Shown {
  fn text(self) -> Text {
    "two items can't become one while a ranking in the table names both"
  }
}

// As one item, the two would have counts that no rankings could give. That only happens if a
// ranking that was never added has been withdrawn, or a saved table was damaged.
pub data ImpossibleCounts {}

pub ImpossibleCounts is Shown {
  fn text(self) -> Text {
    "two items can't become one, since the table's counts would contradict each other"
  }
}

pub fn Table.new() -> Table<Item> {
  claim result.is_valid() and result.weight() == 0
  claim every item: Item {
    result.omitted_as_last(item) == 0 and every place: Size { result.put_in(item, place) == 0 }
  }

  claim every a: Item {
    every b: Item {
      result.wins(a, b) == 0 and result.ties(a, b) == 0 and not result.has(a)
    }
  }

  Table { last: Tally.new(), unjudged: Tally.new() }
}

pub fn Table.add(edit self, ranking: Ranking<Item>) fails TooHeavy {
  claim fails == ((old self).weight() + ranking.weight > Int.max_value())
  claim if fails { identical(self, old self) }
  claim if succeeds and (old self).is_valid() { @is_plus(old self, ranking, ranking.weight) }
  claim if succeeds and (old self).is_valid() {
    every item: Item {
      @has(item) == ((old self).has(item) or (ranking.places.has(item) and ranking.weight > 0))
    }
  }

  if ranking.weight > Int.max_value() - @weight() { fail TooHeavy {} }
  match ranking.omitted {
    :last => @last.add(ranking)
    :unjudged => @unjudged.add(ranking)
  }
}

// Undoes `add`. An item that no remaining ranking names leaves the table.
//
// The table has only counts, so a ranking that was never added is refused only if they rule it out.
pub fn Table.withdraw(edit self, ranking: Ranking<Item>) fails NotInTable {
  claim if fails { identical(self, old self) }
  claim if succeeds and (old self).is_valid() { @is_plus(old self, ranking, -ranking.weight) }
  claim if succeeds and (old self).is_valid() {
    every item: Item {
      @has(item) == ((old self).naming(item) > share(ranking.places.has(item), ranking.weight))
    }
  }

  is_withdrawn = match ranking.omitted {
    :last => @last.withdraw(ranking)
    :unjudged => @unjudged.withdraw(ranking)
  }

  if not is_withdrawn { fail NotInTable {} }
}

// Adds all that another table has counted. The two needn't have the same items.
pub fn Table.merge(edit self, other: Table<Item>) fails TooHeavy {
  claim fails == ((old self).weight() + other.weight() > Int.max_value())
  claim if fails { identical(self, old self) }
  claim if succeeds and (old self).is_valid() and other.is_valid() {
    @is_valid() and @is_sum(old self, other)
  }

  claim if succeeds and (old self).is_valid() and other.is_valid() {
    every item: Item { @has(item) == ((old self).has(item) or other.has(item)) }
  }

  if other.weight() > Int.max_value() - @weight() { fail TooHeavy {} }
  @last.merge(other.last)
  @unjudged.merge(other.unjudged)
}

// Makes the table what it would be if its rankings had used the new name from the start. If it
// already has that name, the two become one item. The old name is forgotten.
pub fn Table.rename(edit self, old_name: Item, new_name: Item)
    fails NoSuchItem | NamedTogether | ImpossibleCounts {
  spec before = old self
  claim (fails NoSuchItem) == not before.has(old_name)
  claim if before.has(old_name) and old_name == new_name { succeeds }
  claim if fails or old_name == new_name { identical(self, before) }
  claim if before.is_valid() and before.has(old_name) and old_name != new_name {
    (fails NamedTogether) == (before.naming_both(old_name, new_name) > 0)
  }

  claim if before.is_valid() and before.has(old_name) and not before.has(new_name) { succeeds }
  claim if succeeds and before.is_valid() and old_name != new_name {
    @is_renamed(before, old_name, new_name) and @weight() == before.weight()
  }

  claim if succeeds and before.is_valid() {
    every item: Item {
      @has(item) == (item == new_name or (before.has(item) and item != old_name))
    }
  }

  if not @has(old_name) { fail NoSuchItem {} }
  if old_name == new_name { return }
  if @last.naming_both(old_name, new_name) > 0 or @unjudged.naming_both(old_name, new_name) > 0 {
    fail NamedTogether {}
  }

  if not @last.can_join(old_name, new_name) or not @unjudged.can_join(old_name, new_name) {
    fail ImpossibleCounts {}
  }

  @last.rename(old_name, new_name)
  @unjudged.rename(old_name, new_name)
}

// The total weight of the table's rankings.
pub fn Table.weight(self) -> Int { @last.weight + @unjudged.weight }

// Whether some ranking in the table names this item.
pub fn Table.has(self, item: Item) -> Bool {
  claim if @is_valid() { result == (@naming(item) > 0) }

  @last.named.nonzero.has(item) or @unjudged.named.nonzero.has(item)
}

// The items that the table's rankings name, in ascending order.
pub fn Table.items(self) -> List<Item> {
  claim every item: Item { result.has(item) == @has(item) }
  claim result.size == @item_count()
  claim every j in 0..result.size {
    every i in 0..j { result[i] < result[j] }
  }

  var items = @last.named.nonzero.keys()
  for item, _ in @unjudged.named.nonzero {
    invariant items.all_distinct(each => each)
    invariant every each: Item {
      items.has(each)
        == (@last.named.nonzero.has(each)
          or (@unjudged.named.nonzero.has(each) and not _rest.has(each)))
    }

    if not @last.named.nonzero.has(item) { items.push(item) }
  }

  items.sort()
  items
}

// How often `a` beat `b`. An item that no ranking names has been omitted by all of them.
pub fn Table.wins(self, a: Item, b: Item) -> Int {
  claim if @is_valid() { 0 <= result <= @weight() }

  if a == b { return 0 }
  @unjudged.above.get(a, b) + @last.above.get(a, b) + @last.naming_only(a, b)
}

// How much more often `a` beat `b` than lost to it. If that's above 0, `a` has a majority over `b`.
pub fn Table.margin(self, a: Item, b: Item) -> Int {
  claim result == @wins(a, b) - @wins(b, a)

  // The orders ask this of every pair, and it takes half the lookups of subtracting the wins.
  @unjudged.lead(a, b) + (@last.lead(a, b) + (@last.named.get(a) - @last.named.get(b)))
}

// How often a ranking named both items and tied them.
pub fn Table.ties(self, a: Item, b: Item) -> Int { @last.tied(a, b) + @unjudged.tied(a, b) }

// How often an item took each place, with first place at index 0. There are as many places as the
// table has items, and an item that's omitted as last takes the last of them.
pub fn Table.places(self, item: Item) -> List<Int>? {
  claim (result is not none) == @has(item)
  claim if result is some(counts) {
    counts.size == @items().size
      and every index, times in counts { times == @took(item, index + 1, counts.size) }
  }

  // No place is dropped: each ranking that names the item, or omits it as last, is counted once.
  claim if @is_valid() and result is some(counts) {
    counts.sum() == @naming(item) + @omitted_as_last(item) and counts.all(times => times >= 0)
  }

  if not @has(item) { return none }
  count = @item_count()
  proof if @is_valid() { places_add_up(self, item) }
  List.filled_by(count, index => @times_placed(item, index + 1, last_place: count))
}

fn Table.times_placed(self, item: Item, place: Size, last_place: Size) -> Int {
  times = @last.placed.get(item, place) + @unjudged.placed.get(item, place)
  if place == last_place { times + @last.omitting(item) } else { times }
}

fn Table.item_count(self) -> Size {
  @last.named.nonzero.size
    + @unjudged.named.nonzero.count((item, _) => not @last.named.nonzero.has(item))
}

// The rest is for the claims above, and is never compiled.

// Every table is valid: it starts so, from `new` or from a file, and each method keeps it so.
//
// It isn't a claim on the type, since a user who has claims of their own would have to prove that
// again for their type of item. Nothing that users call has a `proved require`, which every user
// would have to prove.
pub spec fn Table.is_valid(self) -> Bool {
  @last.is_valid() and @unjudged.is_valid() and @last.weight + @unjudged.weight <= Int.max_value()
}

// The weight of the rankings that name an item.
pub spec fn Table.naming(self, item: Item) -> Int {
  @last.named.get(item) + @unjudged.named.get(item)
}

// The weight of the rankings that name both of two different items.
pub spec fn Table.naming_both(self, a: Item, b: Item) -> Int {
  @last.naming_both_spec(a, b) + @unjudged.naming_both_spec(a, b)
}

// The weight of the rankings that name an item in this place.
pub spec fn Table.put_in(self, item: Item, place: Size) -> Int {
  @last.placed.get(item, place) + @unjudged.placed.get(item, place)
}

// The weight of the rankings that omit an item, and count it as last.
pub spec fn Table.omitted_as_last(self, item: Item) -> Int { @last.weight - @last.named.get(item) }

// How often an item took a place, by being put there or by being omitted as last.
pub spec fn Table.took(self, item: Item, place: Size, last_place: Size) -> Int {
  @put_in(item, place) + share(place == last_place, @omitted_as_last(item))
}

// This table has the counts of `before`, with a ranking counted `amount` more times. It's
// about all items, including those that the table hasn't met.
pub spec fn Table.is_plus(self, before: Table<Item>, ranking: Ranking<Item>, amount: Int) -> Bool {
  @weight() == before.weight() + amount
    and (every item: Item {
      @naming(item) == before.naming(item) + share(ranking.places.has(item), amount)
        and @omitted_as_last(item)
          == before.omitted_as_last(item)
            + share(not ranking.places.has(item) and ranking.omitted == :last, amount)
        and every place: Size {
          @put_in(item, place)
            == before.put_in(item, place) + share(ranking.places.get(item) == place, amount)
        }
    })
    and every a: Item {
      every b: Item {
        @wins(a, b) == before.wins(a, b) + share(ranking.prefers(a, b), amount)
          and @ties(a, b)
            == before.ties(a, b) + share(rankings.is_level(ranking.places, a, b), amount)
      }
    }
}

pub spec fn Table.is_sum(self, left: Table<Item>, right: Table<Item>) -> Bool {
  @weight() == left.weight() + right.weight()
    and (every item: Item {
      @naming(item) == left.naming(item) + right.naming(item)
        and @omitted_as_last(item) == left.omitted_as_last(item) + right.omitted_as_last(item)
        and every place: Size {
          @put_in(item, place) == left.put_in(item, place) + right.put_in(item, place)
        }
    })
    and every a: Item {
      every b: Item {
        @wins(a, b) == left.wins(a, b) + right.wins(a, b)
          and @ties(a, b) == left.ties(a, b) + right.ties(a, b)
      }
    }
}

// This table has the counts of `before`, with all that they say of `from` said of `to`.
pub spec fn Table.is_renamed(self, before: Table<Item>, from: Item, to: Item) -> Bool {
  @last.is_renamed(before.last, from, to) and @unjudged.is_renamed(before.unjudged, from, to)
}

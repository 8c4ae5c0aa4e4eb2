// Gives an item in a tally another name, which may make it one with another item.
part of tally

// Gives all of one item's counts to another. No ranking may name both.
pub fn Tally.rename(edit self, from: Item, to: Item) {
  spec before = old self
  spec applies = before.is_valid() and before.are_apart(from, to)
  claim if applies { @is_renamed(before, from, to) }
  claim if applies and before.can_join_spec(from, to) { @is_valid() }

  for other, _ in @named.nonzero {
    invariant if applies { @above.is_sparse() and @level.is_sparse() }
    invariant if applies {
      every x: Item {
        every y: Item {
          @above.get(x, y)
            == before.above.get(x, y)
              + share(y == to and not _rest.has(x), before.above.get(x, from))
              - share(y == from and not _rest.has(x), before.above.get(x, from))
        }
      }
    }

    invariant if applies {
      every x: Item {
        every y: Item {
          @level.get(x, y)
            == before.level.get(x, y)
              + share(x < y and y == to and not _rest.has(x), before.tied(x, from))
              + share(x < y and x == to and not _rest.has(y), before.tied(y, from))
              - share(y == from and not _rest.has(x), before.level.get(x, y))
              - share(x == from and not _rest.has(y), before.level.get(x, y))
        }
      }
    }

    @above.move((other, from), (other, to))
    @level.move(lesser_first(other, from), lesser_first(other, to))
  }

  @above.move_row(from, to)
  @placed.move_row(from, to)
  @named.move(from, to)
  proof if applies and before.can_join_spec(from, to) { renamed_is_valid(self, before, from, to) }
}

// This is `before`, with all that it says of `from` said of `to`.
pub spec fn Tally.is_renamed(self, before: Tally<Item>, from: Item, to: Item) -> Bool {
  @weight == before.weight
    and (every a: Item {
      @named.get(a)
        == share(a != from, before.named.get(a) + share(a == to, before.named.get(from)))
    })
    and (every a: Item {
      every place: Size {
        @placed.get(a, place)
          == share(a != from, before.placed.get(a, place))
            + share(a == to, before.placed.get(from, place))
      }
    })
    and (every a: Item {
      every b: Item {
        @above.get(a, b) == share(
          a != from and b != from,
          before.above.get(a, b)
            + share(a == to, before.above.get(from, b))
            + share(b == to, before.above.get(a, from)),
        )
      }
    })
    and every a: Item {
      every b: Item {
        @level.get(a, b) == share(
          a < b and a != from and b != from,
          before.level.get(a, b)
            + share(a == to, before.tied(from, b))
            + share(b == to, before.tied(a, from)),
        )
      }
    }
}

// Two different items, which no ranking names together.
pub spec fn Tally.are_apart(self, a: Item, b: Item) -> Bool {
  a != b and @naming_both_spec(a, b) == 0
}

// Whether making one item of two that are never named together would leave no count negative, and
// no place beyond the last. That's always so if the counts came from real rankings.
pub fn Tally.can_join(self, a: Item, b: Item) -> Bool {
  claim if @is_valid() and @are_apart(a, b) { result == @can_join_spec(a, b) }

  if @named.get(a) == 0 or @named.get(b) == 0 { return true }

  omitting_both = @omitting(a) - @named.get(b)
  for other, _ in @named.nonzero {
    // There will be one place fewer.
    if @placed.get(other, @named.nonzero.size) > 0 { return false }
    if other == a or other == b { continue }

    named_without_either = @naming_only(other, a) - @naming_both(other, b)
    if not (0 <= named_without_either <= omitting_both) { return false }
  }

  true
}

pub spec fn Tally.can_join_spec(self, a: Item, b: Item) -> Bool {
  opaque
  @named.get(a) == 0 or @named.get(b) == 0 or every other, _ in @named.nonzero {
    @placed.get(other, @named.nonzero.size) == 0
      and (other == a
        or other == b
        or 0 <= @naming_only_spec(other, a) - @naming_both_spec(other, b) <= @omitting_both(a, b))
  }
}

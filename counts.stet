// Sparse counts. They never store a zero, so two that count the same things are `==`, whatever was
// added and taken away to make them.

part proofs/counts

// A count for each key.
pub type Counts<K: Key + Copy + Owned> { pub readonly nonzero: Map<K, Int> }
  claim every pub method {
    if (old self).is_sparse() { @is_sparse() }
  }

pub fn Counts.new() -> Counts<K> {
  claim result.nonzero.is_empty()

  Counts { nonzero: Map() }
}

pub fn Counts.get(self, key: K) -> Int { @nonzero.get(key) else 0 }

// A negative amount takes away.
pub fn Counts.add(edit self, key: K, amount: Int) {
  claim every k: K {
    @get(k) == (old self).get(k) + if k == key { amount } else { 0 }
  }

  claim @total() == (old self).total() + amount

  edit count = @nonzero.get_or_insert(key, 0)
  count += amount
  if count == 0 { @nonzero.swap_remove(key) }
}

pub fn Counts.merge(edit self, other: Counts<K>) {
  claim every k: K { @get(k) == (old self).get(k) + other.get(k) }
  claim @total() == (old self).total() + other.total()

  for key, count in other.nonzero { @add(key, count) }
}

// Adds one key's count to another's, and leaves it with none.
pub fn Counts.move(edit self, from: K, to: K) {
  claim every k: K {
    @get(k)
      == (if k == from { 0 } else { (old self).get(k) })
        + if k == to { (old self).get(from) } else { 0 }
  }

  if @nonzero.swap_remove(from) is some(count) { @add(to, count) }
}

pub spec fn Counts.is_sparse(self) -> Bool {
  every _, count in @nonzero { count != 0 }
}

pub spec fn Counts.total(self) -> Int { @nonzero.values().sum() }

// A count for each pair of keys.
pub type Grid<A: Key + Copy + Owned, B: Key + Copy + Owned> { pub readonly rows: Map<A, Counts<B>> }
  claim every pub method {
    if (old self).is_sparse() { @is_sparse() }
  }

pub fn Grid.new() -> Grid<A, B> { Grid { rows: Map() } }

pub fn Grid.get(self, a: A, b: B) -> Int {
  if @rows.get(a) is some(row) { row.get(b) } else { 0 }
}

// A negative amount takes away.
pub fn Grid.add(edit self, a: A, b: B, amount: Int) {
  claim every x: A {
    every y: B {
      @get(x, y) == (old self).get(x, y) + if x == a and y == b { amount } else { 0 }
    }
  }

  claim every x: A {
    @row_total(x) == (old self).row_total(x) + if x == a { amount } else { 0 }
  }

  edit row = @rows.get_or_insert(a, Counts.new())
  row.add(b, amount)
  if row.nonzero.is_empty() { @rows.swap_remove(a) }
}

pub fn Grid.merge(edit self, other: Grid<A, B>) {
  claim every x: A {
    every y: B { @get(x, y) == (old self).get(x, y) + other.get(x, y) }
  }

  claim every x: A {
    @row_total(x) == (old self).row_total(x) + other.row_total(x)
  }

  for a, other_row in other.rows {
    invariant every x: A {
      @row_total(x) == (old self).row_total(x) + if _rest.has(x) { 0 } else { other.row_total(x) }
    }

    invariant every x: A {
      every y: B {
        @get(x, y) == (old self).get(x, y) + if _rest.has(x) { 0 } else { other.get(x, y) }
      }
    }

    edit row = @rows.get_or_insert(a, Counts.new())
    row.merge(other_row)
    if row.nonzero.is_empty() { @rows.swap_remove(a) }
  }
}

// Adds one pair's count to another's, and leaves it with none.
pub fn Grid.move(edit self, from: (A, B), to: (A, B)) {
  claim every x: A {
    every y: B {
      @get(x, y)
        == (if x == from.0 and y == from.1 { 0 } else { (old self).get(x, y) })
          + if x == to.0 and y == to.1 { (old self).get(from.0, from.1) } else { 0 }
    }
  }

  count = @get(from.0, from.1)
  if count == 0 { return }
  @add(from.0, from.1, -count)
  @add(to.0, to.1, count)
}

// Does the same for all of a row.
pub fn Grid.move_row(edit self, from: A, to: A) {
  claim every x: A {
    every y: B {
      @get(x, y)
        == (if x == from { 0 } else { (old self).get(x, y) })
          + if x == to { (old self).get(from, y) } else { 0 }
    }
  }

  claim every x: A {
    @row_total(x)
      == (if x == from { 0 } else { (old self).row_total(x) })
        + if x == to { (old self).row_total(from) } else { 0 }
  }

  moved = @rows.swap_remove(from) else return
  edit row = @rows.get_or_insert(to, Counts.new())
  row.merge(moved)
  if row.nonzero.is_empty() { @rows.swap_remove(to) }
}

// The counts that aren't zero, in no particular order.
pub fn Grid.cells(self) -> List<(A, B, Int)> {
  var cells = List<(A, B, Int)>()
  for a, row in @rows {
    for b, count in row.nonzero { cells.push((a, b, count)) }
  }

  cells
}

pub spec fn Grid.is_sparse(self) -> Bool {
  every _, row in @rows { row.is_sparse() and not row.nonzero.is_empty() }
}

pub spec fn Grid.row_total(self, a: A) -> Int {
  if @rows.get(a) is some(row) { row.total() } else { 0 }
}

pub spec fn Grid.column_total(self, b: B) -> Int { @rows.values().sum(row => row.get(b)) }

pub type Effect = gains | loses

// The first key of each pair gains the pair's count, and the second gains or loses it. `totals` has
// to have all the keys already.
pub fn total_up<K: Key + Copy + Owned>(
  edit totals: Map<K, i128>,
  pairs: Grid<K, K>,
  second: Effect,
) {
  claim every key: K { totals.has(key) == (old totals).has(key) }
  claim every key, before in old totals {
    totals[key] == before + pairs.row_total(key) + second.on(pairs.column_total(key))
  }

  for a, row in pairs.rows {
    invariant every key: K { totals.has(key) == (old totals).has(key) }
    invariant every key, before in old totals {
      totals[key]
        == before
          + share(not _rest.has(key), pairs.row_total(key))
          + second.on(
            pairs.column_total(key) - _rest.entry_list().sum(entry => entry.value.get(key))
          )
    }

    spec start = totals
    for b, count in row.nonzero {
      invariant every key: K { totals.has(key) == (old totals).has(key) }
      invariant every key, before in start {
        totals[key]
          == before
            + share(key == a, row.total() - _rest.entry_list().sum(entry => entry.value))
            + second.on(share(not _rest.has(key), row.get(key)))
      }

      totals[a] += count
      match second {
        :gains => totals[b] += count
        :loses => totals[b] -= count
      }
    }
  }
}

pub spec fn Effect.on(self, amount: Int) -> Int {
  if self == :gains { amount } else { -amount }
}

pub spec fn share(applies: Bool, amount: Int) -> Int {
  if applies { amount } else { 0 }
}

// Sparse counts. They never store a zero, so two that count the same things are `==`, whatever was
// added and taken away to make them.

// A count for each key.
pub type Counts<K: Key + Copy + Owned> { pub readonly nonzero: Map<K, Int> }

pub fn Counts.new() -> Counts<K> { Counts { nonzero: Map() } }

pub fn Counts.get(self, key: K) -> Int { @nonzero.get(key) else 0 }

// A negative amount takes away.
pub fn Counts.add(edit self, key: K, amount: Int) {
  edit count = @nonzero.get_or_insert(key, 0)
  count += amount
  if count == 0 { @nonzero.swap_remove(key) }
}

pub fn Counts.merge(edit self, other: Counts<K>) {
  for key, count in other.nonzero { @add(key, count) }
}

// A count for each pair of keys.
pub type Grid<A: Key + Copy + Owned, B: Key + Copy + Owned> { pub readonly rows: Map<A, Counts<B>> }

pub fn Grid.new() -> Grid<A, B> { Grid { rows: Map() } }

pub fn Grid.get(self, a: A, b: B) -> Int {
  if @rows.get(a) is some(row) { row.get(b) } else { 0 }
}

// A negative amount takes away.
pub fn Grid.add(edit self, a: A, b: B, amount: Int) {
  edit row = @rows.get_or_insert(a, Counts.new())
  row.add(b, amount)
  if row.nonzero.is_empty() { @rows.swap_remove(a) }
}

pub fn Grid.merge(edit self, other: Grid<A, B>) {
  for a, other_row in other.rows {
    edit row = @rows.get_or_insert(a, Counts.new())
    row.merge(other_row)
    if row.nonzero.is_empty() { @rows.swap_remove(a) }
  }
}

// The counts that aren't zero, in no particular order.
pub fn Grid.cells(self) -> List<(A, B, Int)> {
  var cells = List<(A, B, Int)>()
  for a, row in @rows {
    for b, count in row.nonzero { cells.push((a, b, count)) }
  }

  cells
}

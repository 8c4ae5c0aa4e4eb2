// Lemmas for the claims in counts.stet.
part of counts

pub proof fn same_counts<K: Key + Copy + Owned>(a: Counts<K>, b: Counts<K>) {
  require a.is_sparse(), b.is_sparse(), every k: K { a.get(k) == b.get(k) }
  claim a == b
}

pub proof fn same_grids<A: Key + Copy + Owned, B: Key + Copy + Owned>(
  a: Grid<A, B>,
  b: Grid<A, B>,
) {
  require a.is_sparse(), b.is_sparse()
  require every x: A {
    every y: B { a.get(x, y) == b.get(x, y) }
  }

  claim a == b

  prove every x: A {
    if a.rows.has(x) { b.rows.has(x) }
  } by {
    if a.rows.get(x) is some(row) { prove a.get(x, row.nonzero.key_at(0)) != 0 }
  }

  prove every x: A {
    if b.rows.has(x) { a.rows.has(x) }
  } by {
    if b.rows.get(x) is some(row) { prove b.get(x, row.nonzero.key_at(0)) != 0 }
  }

  prove every x: A {
    if a.rows.has(x) { a.rows[x] == b.rows[x] }
  } by {
    prove every y: B {
      a.rows[x].get(y) == a.get(x, y) and b.rows[x].get(y) == b.get(x, y)
    }

    same_counts(a.rows[x], b.rows[x])
  }
}

pub proof fn fewer_keys<K: Key + Copy + Owned, V: Owned>(part: Map<K, V>, whole: Map<K, Int>) {
  claim if every key, _ in part { whole.has(key) } { part.size <= whole.size }

  if every key, _ in part { whole.has(key) } { pigeonhole(part.keys(), key => key, whole.keys()) }
}

pub proof fn counts_kept_keys<K: Key + Copy + Owned>(part: Map<K, Int>, whole: Map<K, Int>) {
  require every key, _ in part { whole.has(key) }
  claim whole.entry_list().count(entry => part.has(entry.key)) == part.size

  kept = whole.keys().filter(key => part.has(key))
  pigeonhole(kept, key => key, part.keys())
  pigeonhole(part.keys(), key => key, kept)
}

// Looking up each key from 1 to `last` finds all the counts whose keys are in that range.
pub proof fn total_by_key(counts: Counts<Size>, last: Size) {
  claim range_list(0, last).sum(index => counts.get(index + 1))
    == counts.nonzero.entry_list()
      .sum(entry => if 1 <= entry.key <= last { entry.value } else { 0 })

  if last > 0 { total_by_key(counts, last - 1) }
}

// Looking up each of some keys finds each of those keys' values once.
pub proof fn sum_by_keys<K: Key + Copy + Owned, V: Owned + Copy>(
  map: Map<K, V>,
  keys: [K],
  f: fn(V) -> Int,
) {
  require keys.all_distinct(key => key)
  claim keys.sum(key => if map.get(key) is some(value) { f(value) } else { 0 })
    == map.entry_list().sum(entry => if keys.has(entry.key) { f(entry.value) } else { 0 })
  decreases keys.size

  if keys.last() is some(last) {
    rest = keys[..keys.size - 1]
    sum_by_keys(map, rest, f)
    entries = map.entry_list()
    if entries.find_where(entry => entry.key == last) is some(at) {
      sum_differs_at(
        entries,
        at,
        entry => if keys.has(entry.key) { f(entry.value) } else { 0 },
        entry => if rest.has(entry.key) { f(entry.value) } else { 0 },
      )
    }
  }
}

// Looking up a key with each of all the keys finds its whole row, and its whole column.
pub proof fn lines_add_up<K: Key + Copy + Owned>(grid: Grid<K, K>, key: K, keys: [K]) {
  require grid.is_sparse(), keys.all_distinct(each => each)
  require every a: K {
    every b: K { grid.get(a, b) == 0 or (keys.has(a) and keys.has(b)) }
  }

  claim keys.sum(other => grid.get(key, other)) == grid.row_total(key)
  claim keys.sum(other => grid.get(other, key)) == grid.column_total(key)

  prove keys.sum(other => grid.get(key, other)) == grid.row_total(key) by {
    if grid.rows.get(key) is some(row) {
      prove every other, _ in row.nonzero { grid.get(key, other) != 0 and keys.has(other) }
      sum_by_keys(row.nonzero, keys, count => count)
    }
  }

  prove every other, row in grid.rows { keys.has(other) } by {
    prove grid.get(other, row.nonzero.key_at(0)) != 0
  }

  sum_by_keys(grid.rows, keys, row => row.get(key))
  sum_same(
    keys,
    other => grid.get(other, key),
    other => if grid.rows.get(other) is some(row) { row.get(key) } else { 0 },
  )
}

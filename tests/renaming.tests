import bytes
import consensus {
  ImpossibleCounts, NamedTogether, NoSuchItem, NotInTable, Omitted, Ranking, Table,
}
import json
import random
import ./model { Ballot, table_of }
import ./notation { ranking, saved_as, table_from, tiers }
import ./signed_model { Entry, is_possible }

test "a code becomes a name" {
  var table = table_from(:unjudged, [("K7 > Assam", 2), ("Assam > Ceylon", 1)])
  table.rename("K7", "Darjeeling")
  expect table.items() == ["Assam", "Ceylon", "Darjeeling"]
  expect table.order_by_majority().tiers == tiers("Darjeeling > Assam > Ceylon")

  expected = table_from(:unjudged, [("Darjeeling > Assam", 2), ("Assam > Ceylon", 1)])
  expect table == expected
  expect json.encode(table) == json.encode(expected)
  expect bytes.encode(table) == bytes.encode(expected)
}

fn two_spellings() -> Table<Text> {
  table_from(:last, [
    ("tea > coffee", 3),
    ("Tea > coffee", 3),
    ("coffee > tea", 2),
    ("coffee > Tea", 2),
  ])
}

test "two spellings become one item, and the last place moves up" {
  var table = two_spellings()
  expect table.order_by_majority().tiers == tiers("coffee > Tea = tea")

  table.rename("Tea", "tea")
  expect table.order_by_majority().tiers == tiers("tea > coffee")
  expect table.wins("tea", "coffee") == 6 and table.wins("coffee", "tea") == 4
  expect table.places("tea") == [6, 4]
  expect table.weight() == 10
}

test "an earlier list is withdrawn with the new name in it" {
  var table = two_spellings()
  table.rename("Tea", "tea")
  expect table.withdraw(ranking("Tea > coffee", :last, weight: 3)) fails NotInTable {}
  table.withdraw(ranking("tea > coffee", :last, weight: 6))
  expect table == table_from(:last, [("coffee > tea", 4)])
}

test "in a later list or a merged table, the old name is another item" {
  var table = two_spellings()
  table.rename("Tea", "tea")
  if each(false, true) {
    table.merge(table_from(:last, [("Tea", 1)]))
  } else {
    table.add(ranking("Tea", :last))
  }

  expect table.items().size == 3
  expect table.order_by_majority().tiers == tiers("tea > coffee > Tea")
  expect table.wins("tea", "Tea") == 10 and table.wins("Tea", "tea") == 1
}

test "two names may come from different kinds of list" {
  var table = table_from(:last, [("a > b", 1), ("c", 2)])
  table.add(ranking("x = b > a", :unjudged, weight: 3))
  table.rename("x", "c")

  expect table.wins("c", "a") == 5 and table.wins("a", "c") == 1
  expect table.wins("c", "b") == 2 and table.wins("b", "c") == 1 and table.ties("c", "b") == 3
  expect table.places("a") == [1, 0, 5]
  expect table.places("b") == [3, 1, 2]
  expect table.places("c") == [5, 0, 1]
}

test "two names can be swapped at the largest weight" {
  var table = table_from(:last, [("a > b > c", Int.max_value())])
  table.rename("a", "t")
  table.rename("b", "a")
  table.rename("t", "b")
  expect table == table_from(:last, [("b > a > c", Int.max_value())])
}

test "two names can be joined at the largest weight" {
  omitted = each(Omitted.all)
  var table = table_from(omitted, [("a = b > d", Int.max_value() - 1), ("c = b > d", 1)])
  table.rename("a", "c")
  expect table == table_from(omitted, [("c = b > d", Int.max_value())])
}

test "an item's own name changes nothing, and a name that the table lacks is refused" {
  before = table_from(:unjudged, [("a > b", 1)])
  var table = copy before, empty = Table<Text>.new()
  table.rename("a", "a")
  expect table == before

  new_name = each("a", "z")
  expect table.rename("z", new_name) fails NoSuchItem {}
  expect table == before
  expect empty.rename("z", new_name) fails NoSuchItem {}
  expect empty == Table<Text>.new()
}

test "two names can't be joined until the list that has both is withdrawn" {
  both = ranking(each("a > b > c", "b > c > a", "a = b"), each(Omitted.all))
  var table = table_from(:last, [("a > c", 1)])
  table.add(ranking("c > a", :unjudged))
  table.add(both)
  before = table
  expect table.rename("a", "b") fails NamedTogether {}
  expect table == before

  table.withdraw(both)
  expect table.rename("a", "b") succeeds
}

test "a list with no weight can always be withdrawn, and doesn't stop a join" {
  var table = table_from(:unjudged, [("a > c", 2), ("c = b", 1), ("a > b", 0)])
  before = table
  table.withdraw(ranking("z > y", :last, weight: 0))
  expect table == before

  table.rename("a", "b")
  expect table.wins("b", "c") == 2 and table.wins("c", "b") == 0 and table.ties("b", "c") == 1
  table.withdraw(ranking("b = c", :unjudged))
  expect table.ties("b", "c") == 0
}

test "after a wrong withdrawal, a join is refused if a pair would outweigh the table" {
  omitted = each(Omitted.all)
  var table = table_from(omitted, [("a", 1), ("b", 1), ("c", 1)])

  // This leaves three items that were never named together, and the weight for only two lists.
  table.withdraw(Ranking.of([], omitted))
  before = table
  expect table.rename("a", "b") fails ImpossibleCounts {}
  expect table == before
}

test "a saved table's items can't be joined if that would leave impossible counts" {
  counts = each(
    // Just one list names c, but it's tied with a in one, and with b in another.
    `{"weight":9,"placed":[[0,1,1],[1,1,1],[2,1,1]],"above":[],"level":[[0,2,1],[1,2,1]]}`,
    // The two items that would be left have no third place for c.
    `{"weight":9,"placed":[[0,1,1],[1,1,1],[2,1,1],[2,3,1]],"above":[[0,2,1],[1,2,1]],"level":[]}`,
  )

  sound = `{"weight":1,"placed":[[0,1,1]],"above":[],"level":[]}`
  (last, unjudged) = each((counts, sound), (sound, counts))
  before = json.decode<Table<Text>>(saved_as(`["a","b","c"]`, last, unjudged))

  var table = copy before
  expect table.rename("a", "b") fails ImpossibleCounts {}
  expect table == before
  expect table.rename("a", "z") succeeds
}

// Most generated lists have both names, which makes a join rare in histories.tests.
test "any two names that no list has together can be joined" (ballots: List<Ballot>) {
  for old_name in model.all_items {
    for new_name in model.all_items {
      apart = ballots.filter(ballot => ballot.renamed(old_name, new_name) is not none)
      var table = table_of(apart)
      if not table.has(old_name) { continue }
      table.rename(old_name, new_name)

      expected = table_of(apart.filter_map(ballot => ballot.renamed(old_name, new_name)))
      expect table == expected
      expect json.encode(table) == json.encode(expected)
    }
  }
}

test "whatever was withdrawn, just the joins that would leave impossible counts are refused" (
  seed: u32,
  omitted: Omitted,
) {
  var rng = random.new(seed), table = Table<Int>.new(), entries = List<Entry>()
  for step in 0..60 {
    // No list names both 0 and 1. Those after the first few are withdrawn, if they fit.
    var grades = [0; 4]
    for _ in 0..rng.below(4) { grades[rng.below(4)] = 1 + rng.below(4) }
    if grades[0] > 0 { grades[1] = 0 }
    entry = Entry { grades, times: 1 }
    if step < 8 {
      table.add(entry.ranking(omitted))
      entries.push(entry)
      continue
    }

    table.withdraw(entry.ranking(omitted)) catch _ { continue }
    entries.push(Entry { grades, times: -1 })
    if not table.has(0) { return }

    var joined = copy table
    after = entries.map(Entry.joined)
    if is_possible(after) {
      expect joined.rename(0, 1) succeeds
      expect json.decode<Table<Int>>(json.encode(joined)) == joined
    } else {
      expect joined.rename(0, 1) fails ImpossibleCounts {}
      expect joined == table
    }
  }
}

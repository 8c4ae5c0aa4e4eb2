import consensus { NotInTable, Omitted, Ranking, Table }
import json
import random
import ./model { Ballot, table_of }
import ./notation { ranking, table_from }
import ./signed_model { Entry, is_possible }
import ./soundness { expect_every_report_works }

test "an item leaves with the last list that names it" {
  var table = table_from(:last, [("tea > coffee", 1), ("cocoa > tea", 3)])
  table.withdraw(ranking("cocoa > tea", :last, weight: 2))
  expect table.items() == ["cocoa", "coffee", "tea"]
  table.withdraw(ranking("cocoa > tea", :last))
  expect table.items() == ["coffee", "tea"]
}

test "a list that the counts rule out is refused, and changes nothing" {
  var table = table_from(:last, [("a > b > c", 1)])
  before = table

  stranger = each(
    ranking("a > c > b", :last),
    ranking("a > b", :last),
    Ranking<Text>.of([], :last),
    ranking("a > b > c > d", :last),
    ranking("a > b > c", :unjudged),
    ranking("a > b > c", :last, weight: 2),
    ranking("a > b = c", :last),
  )

  expect table.withdraw(stranger) fails NotInTable {}
  expect table == before
}

test "a list is refused if its item was never named without some other" {
  var table = table_from(:last, [("a > b", 1), ("c", 1)])
  expect table.withdraw(ranking("a", :last)) fails NotInTable {}
}

test "a list is refused if no list left out two of the items that it omits" {
  omitted = each(Omitted.all)
  var table = table_from(omitted, [("c > a", 1), ("c > b", 1)])
  before = table
  expect table.withdraw(ranking("c", omitted)) fails NotInTable {}
  expect table == before

  table.add(ranking("c", omitted))
  table.withdraw(ranking("c", omitted))
  expect table == before
}

test "a list is refused if it would leave an item with a place that no longer exists" {
  omitted = each(Omitted.all)
  var table = table_from(omitted, [("a > b > y", 1), ("a > y", 1), ("a", 1), ("b", 1), ("y", 1)])
  table.withdraw(ranking("b > y", omitted))
  before = table

  // This would take b away, and leave y in third place of two.
  expect table.withdraw(ranking("a > b", omitted)) fails NotInTable {}
  expect table == before
}

test "withdrawing any list at all either changes nothing or can be undone" (
  ballots: List<Ballot>,
  stranger: Ballot,
) {
  before = table_of(ballots)
  var table = copy before
  table.withdraw(stranger.ranking()) catch _ {
    expect table == before
    return
  }

  for a in model.all_items {
    for b in model.all_items { expect table.wins(a, b) >= 0 and table.ties(a, b) >= 0 }
    if table.places(a) is some(places) { expect places.all(count => count >= 0) }
  }

  table.add(stranger.ranking())
  expect table == before
}

// Generated lists are seldom close enough to get past `withdraw`, so this tries every list of
// three.
test "every report still works after lists that were never added are withdrawn" (
  grades: List<[model.Grade; 3]>,
  omitted: Omitted,
) {
  var table =
    table_of(grades.map(([a, b, c]) => Ballot { grades: [a, b, c, 0, 0, 0], omitted, weight: 1 }))
  for code in reverse 0..64 {
    stranger = Ballot { grades: [code / 16, code / 4 % 4, code % 4, 0, 0, 0], omitted, weight: 1 }
    table.withdraw(stranger.ranking()) catch _ { continue }

    expect_every_report_works(table)
    for item in table.items() {
      places = table.places(item) else panic("each of a table's items has places")
      expect if omitted == :last { places.sum() == table.weight() } else { places.sum() > 0 }
    }
  }
}

test "of all lists of four items, just those that would leave impossible counts are refused" (
  seed: u32,
  omitted: Omitted,
) {
  // Short lists with few ties are the likeliest to fit counts that they had no part in.
  var rng = random.new(seed), table = Table<Int>.new(), entries = List<Entry>()
  for _ in 0..rng.below(12) {
    var grades = [0; 4]
    for _ in 0..1 + rng.below(4) { grades[rng.below(4)] = 1 + rng.below(4) }
    entries.push(Entry { grades, times: 1 + rng.below(2) })
  }

  for entry in entries { table.add(entry.ranking(omitted)) }

  var codes = List.filled_by(256, code => Int(code))
  rng.shuffle(edit codes)
  for code in codes {
    stranger = Entry { grades: [code / 64, code / 16 % 4, code / 4 % 4, code % 4], times: 1 }
    after = entries + [Entry { ..stranger, times: -1 }]
    if is_possible(after) {
      expect table.withdraw(stranger.ranking(omitted)) succeeds
      entries = after
      expect json.decode<Table<Int>>(json.encode(table)) == table
    } else {
      expect table.withdraw(stranger.ranking(omitted)) fails NotInTable {}
    }
  }
}

import bytes { Bytes }
import codec
import consensus { Ranking, SavedTable, SavedTally, Table }
import json { Json }
import random
import ./model { Ballot, Rule, all_items, table_of }
import ./notation { no_counts, saved_as, table_from }
import ./soundness { expect_every_report_works }

test "a table reads back as it was written" (ballots: List<Ballot>) {
  table = table_of(ballots)
  expect json.decode<Table<Int>>(json.encode(table)) == table
  expect bytes.try_decode<Table<Int>>(bytes.encode(table)) == table
}

test "a table reads back at the largest weight" {
  table = table_from(each(:last, :unjudged), [("a > b = c > d", Int.max_value())])
  expect json.decode<Table<Text>>(json.encode(table)) == table
}

test "equal tables are written alike" (ballots: List<Ballot>) {
  expect json.encode(table_of(ballots)) == json.encode(table_of(ballots.reversed()))
}

// slow/server.sh tries a real store.
test "a store compares tables by what's saved of them" { expect Table<Int>.is_lossless }

// A store takes the package's word for this.
test "no report tells a table from its saved copy" (ballots: List<Ballot>, rules: [Rule; 2]) {
  table = table_of(ballots)
  copied = json.decode<Table<Int>>(json.encode(table))
  expect reports(copied, rules) == reports(table, rules)
}

// As text, since `==` would ignore the order of a Map's entries.
fn reports(table: Table<Int>, rules: [Rule]) -> List<Text> {
  final = table.final_order(rules.map(rule => rule.tie_breaker()))
  [
    "{table.items().map(item => (item, table.places(item) else []))}",
    "{table.order_by_points()} {table.order_by_scale([2, 1])} {table.order_by_average()}",
    "{final.majority.tiers} {final.majority.standings}",
    "{final.tiers} {List.filled_by(final.tiers.size, index => final.passed_over(index))}",
    "{table.disagreements(final.tiers)} {table.circles()} {table.rarely_compared(Int.max_value())}",
  ]
}

const sample = saved_as(
  `["a","b","c"]`,
  `{"weight":2,"placed":[[0,2,2],[1,2,2],[2,1,2]],"above":[[2,0,2],[2,1,2]],"level":[[0,1,2]]}`,
)

test "the format stays as it is, since users have saved tables in it" {
  expect json.encode(table_from(:last, [("c > b = a", 2)])) == sample
}

// README.md tells users that they can vouch for this when they update the package.
test "what an earlier version saved is read as it was, in JSON or in a store's bytes" {
  saved = codec.from_hex(
    "83f6099b30f8bb63416141624163847964447c2b9819ce60606000847964447c"
      + "2b9819ce63630002026301020263020102616300010262630200026302010202"
  ) else panic("it's hex")
  table = table_from(:last, [("c > a = b", 2)])
  expect json.try_decode<Table<Text>>(sample) == table
  expect bytes.try_decode<Table<Text>>(saved) == table and bytes.encode(table) == saved
}

data ByName is Ordered, Json, Bytes { name: Text, year: Int }
data ByYear is Ordered, Json, Bytes { year: Int, name: Text }

test "a table with a tie is read after its item's fields are reordered" {
  (first, second) = (ByName { name: "Barolo", year: 2019 }, ByName { name: "Chianti", year: 2016 })
  var saved = Table<ByName>.new()
  saved.add(Ranking.of([first, second], :last, weight: 500))
  saved.add(Ranking.with_ties([[first, second]], :last))

  var table = json.decode<Table<ByYear>>(json.encode(saved))
  expect bytes.try_decode<Table<ByYear>>(bytes.encode(saved)) == table

  barolo = ByYear { name: "Barolo", year: 2019 }
  chianti = ByYear { name: "Chianti", year: 2016 }
  expect table.weight() == 501 and table.items() == [chianti, barolo]
  pair = table.head_to_head(barolo, chianti)
  expect (pair.wins, pair.losses, pair.ties) == (500, 0, 1)

  lists = [
    Ranking<ByYear>.of([barolo, chianti], :last, weight: 500),
    Ranking<ByYear>.with_ties([[barolo, chianti]], :last),
  ]

  var made_here = Table<ByYear>.new()
  for list in lists { made_here.add(list) }
  expect table == made_here

  for list in lists { table.withdraw(list) }
  expect table == Table<ByYear>.new()
}

test "a table whose items were saved in another order is saved again in today's" {
  table = json.decode<Table<Text>>(
    saved_as(
      `["b","a"]`,
      `{"weight":501,"placed":[[0,1,501],[1,1,1],[1,2,500]],"above":[[0,1,500]],"level":[[0,1,1]]}`,
    )
  )

  expect table == table_from(:last, [("b > a", 500), ("a = b", 1)])
  expect json.encode(table) == saved_as(
    `["a","b"]`,
    `{"weight":501,"placed":[[0,1,1],[0,2,500],[1,1,501]],"above":[[1,0,500]],"level":[[0,1,1]]}`,
  )
}

test "a tie may be in the order that its items were saved in, or in today's" {
  tie = each("[0,1,1]", "[1,0,1]")
  counts = `{"weight":1,"placed":[[0,1,1],[1,1,1]],"above":[],"level":[` + tie + "]}"
  table = json.decode<Table<Text>>(saved_as(`["b","a"]`, counts))
  expect table == table_from(:last, [("a = b", 1)])
}

// The table of some ballots, with names[i] for item i. It includes any wrong withdrawals that fit.
fn table_after(added: [Ballot], withdrawn: [Ballot], names: [Int]) -> Table<Int> {
  var table = Table<Int>.new()
  for ballot in added { table.add(ballot.ranking_with(names)) }
  for ballot in withdrawn {
    table.withdraw(ballot.ranking_with(names)) catch _ {}
  }

  table
}

test "however a saved table's items now sort, it's read as the table of the same lists" (
  added: List<Ballot>,
  withdrawn: List<Ballot>,
  seed: u32,
) {
  names = model.shuffled_names(seed)
  saved = json.decode<SavedTable<Int>>(json.encode(table_after(added, withdrawn, all_items)))
  reordered = SavedTable { ..saved, items: saved.items.map(item => names[item]) }
  expected = table_after(added, withdrawn, names)
  expect json.try_decode<Table<Int>>(json.encode(reordered)) == expected
  expect bytes.try_decode<Table<Int>>(bytes.encode(reordered)) == expected
}

test "counts that contradict each other are refused" {
  (good, bad) = each(
    (`"weight":2`, `"weight":1`),
    (`"weight":0`, `"weight":-1`),
    (`"weight":0`, `"weight":9223372036854775806`),
    ("[0,2,2]", "[3,2,2]"),
    ("[0,2,2]", "[0,0,2]"),
    ("[0,2,2]", "[0,4,2]"),
    ("[0,2,2]", "[0,99,2]"),
    ("[0,2,2]", "[0,2,1]"),
    ("[2,0,2]", "[2,0,3]"),
    ("[2,0,2]", "[2,0,-1]"),
    ("[2,0,2]", "[2,2,1]"),
    ("[2,0,2]", "[2,0,2],[0,2,1]"),
    ("[0,1,2]", "[1,0,2]"),
  )

  expect json.try_decode<Table<Text>>(sample) is not none
  expect json.try_decode<Table<Text>>(sample.replace(good, bad)) is none
}

test "a pair that's compared more often than there are lists is refused" {
  // These are the counts of "c, a" and "c, b" with "c" taken away. They need one more list.
  counts = `{"weight":1,"placed":[[0,2,1],[1,2,1],[2,1,1]],"above":[[2,0,1],[2,1,1]],"level":[]}`
  (last, unjudged) = each((counts, no_counts), (no_counts, counts))
  saved = saved_as(`["a","b","c"]`, last, unjudged)
  expect json.try_decode<Table<Text>>(saved) is none
  expect json.try_decode<Table<Text>>(saved.replace(`"weight":1`, `"weight":2`)) is not none
}

test "only the items that a list could have named make room for a place" {
  // Nothing names "c", and "b" is only named by the other kind of list.
  last = `{"weight":1,"placed":[[0,2,1]],"above":[],"level":[]}`
  unjudged = `{"weight":1,"placed":[[1,1,1]],"above":[],"level":[]}`
  saved = saved_as(`["a","b","c"]`, last, unjudged)
  expect json.try_decode<Table<Text>>(saved) is none
  expect json.try_decode<Table<Text>>(saved.replace("[0,2,1]", "[0,1,1]")) is not none
}

test "with a digit changed, a table is refused, or else it adds up and gives every report" (
  ballots: List<Ballot>,
  seed: u32,
) {
  saved = json.encode(table_of(ballots.first_items(4)))
  digits = List.filled_by(saved.size, at => at).filter(at => saved[at].is_digit())
  var rng = random.new(seed)
  for _ in 0..10 {
    at = digits[rng.below(digits.size)]
    changed = "{saved[..at]}{rng.below(10)}{saved[at + 1..]}"
    table = json.try_decode<Table<Int>>(changed) else continue
    expect_every_report_works(table)
  }
}

test "a saved table is refused if an item always came first and always lost" {
  table = table_from(each(:last, :unjudged), [("a > b", 9)])
  damaged = json.encode(table).replace(`"above":[[0,1,9]]`, `"above":[[1,0,9]]`)
  expect json.try_decode<Table<Text>>(damaged) is none
}

// Each way to get one place or one defeat wrong, or to lose a defeat.
fn misprints(saved: SavedTally) -> List<SavedTally> {
  var wrong = List<SavedTally>()
  for number in 0..=6 {
    for at, (item, place, count) in saved.placed {
      var changed = copy saved
      changed.placed[at] = (item, number, count)
      if number != place { wrong.push(changed) }
    }

    for at, (winner, loser, count) in saved.above {
      for entry in [(winner, number, count), (winner, loser, number)] {
        var changed = copy saved
        changed.above[at] = entry
        if entry != saved.above[at] { wrong.push(changed) }
      }
    }
  }

  wrong
}

test "a saved table is refused if any one place or defeat is wrong" (ballots: List<Ballot>) {
  saved = json.decode<SavedTable<Int>>(json.encode(table_of(ballots.first_items(4))))
  damaged = misprints(saved.last).map(last => SavedTable { ..saved, last })
    + misprints(saved.unjudged).map(unjudged => SavedTable { ..saved, unjudged })
  for table in damaged {
    expect json.try_decode<Table<Int>>(json.encode(table)) is none
  }
}

test "a saved table that lists an item twice is refused" {
  counts = `{"weight":9,"placed":[[0,1,4],[1,1,5]],"above":[],"level":[]}`
  expect json.try_decode<Table<Text>>(saved_as(`["a","a"]`, counts)) is none

  table = json.decode<Table<Text>>(saved_as(`["a","b"]`, counts))
  expect table.order_by_majority().tiers == [["b"], ["a"]]
}

test "an item that's listed twice is refused even if each kind of list only counts one" {
  last = `{"weight":1,"placed":[[0,1,1],[1,2,1]],"above":[[0,1,1]],"level":[]}`
  unjudged = `{"weight":1,"placed":[[1,1,1],[2,2,1]],"above":[[1,2,1]],"level":[]}`
  expect json.try_decode<Table<Text>>(saved_as(`["a","b","a"]`, last, unjudged)) is none

  table = json.decode<Table<Text>>(saved_as(`["a","b","c"]`, last, unjudged))
  expect table.items().size == 3 and table.weight() == 2
}

test "a saved table is refused if any item has another's name" (ballots: List<Ballot>) {
  saved = json.decode<SavedTable<Int>>(json.encode(table_of(ballots.first_items(3))))
  for at in 0..saved.items.size {
    for name in saved.items.filter(item => item != saved.items[at]) {
      var damaged = copy saved
      damaged.items[at] = name
      expect json.try_decode<Table<Int>>(json.encode(damaged)) is none
      expect bytes.try_decode<Table<Int>>(bytes.encode(damaged)) is none
    }
  }
}

test "a saved item with no counts is dropped, but may not repeat another" {
  counts = `{"weight":3,"placed":[[0,1,3],[1,2,3]],"above":[[0,1,3]],"level":[]}`
  expect json.decode<Table<Text>>(saved_as(`["a","b","c"]`, counts)).items() == ["a", "b"]
  expect json.try_decode<Table<Text>>(saved_as(`["a","b","a"]`, counts)) is none
}

test "a saved table's entries may be out of order, split up or 0" {
  saved = saved_as(
    `["a","b"]`,
    `{"weight":3,"placed":[[1,2,3],[0,1,1],[0,2,0],[0,1,2]],"above":[[0,1,2],[0,1,1]],"level":[]}`,
  )

  expect json.try_decode<Table<Text>>(saved) == table_from(:last, [("a > b", 3)])
}

data NameOnly is Ordered, Json { name: Text }

fn saved_with_barolo(other: ByName) -> Text {
  var table = Table<ByName>.new()
  table.add(Ranking.of([ByName { name: "Barolo", year: 2019 }], :last, weight: 4))
  table.add(Ranking.of([other], :last, weight: 5))
  json.encode(table)
}

test "once its items have lost a field, a table is read only if they still differ" {
  two_barolos = saved_with_barolo(ByName { name: "Barolo", year: 2016 })
  expect json.try_decode<Table<NameOnly>>(two_barolos) is none

  table = json.decode<Table<NameOnly>>(saved_with_barolo(ByName { name: "Chianti", year: 2016 }))
  expect table.order_by_majority().tiers
    == [[NameOnly { name: "Chianti" }], [NameOnly { name: "Barolo" }]]
}

# consensus
This Stet package combines many ranked lists into one order. It's for surveys, taste panels and competing search methods, whose lists may leave items out or tie them. It can also pick a shortlist, and show where the lists disagree with an order, where their majorities go round in a circle, and which pairs were rarely compared.

## Getting an order
Add the package to your project with `stet add PATH_TO_THIS_FOLDER me/consensus`. Then add each list to a table, best first, and ask the table for an order.

```stet
import me/consensus { Ranking, Table }

fn main() {
  var table = Table<Text>.new()
  table.add(Ranking.of(["tea", "coffee"], :last, weight: 3))
  table.add(Ranking.with_ties([["coffee", "cocoa"], ["tea"]], :last))
  table.add(Ranking.of(["cocoa", "coffee"], :unjudged, weight: 3))

  // This prints "tea", and then "cocoa = coffee".
  for tier in table.order_by_majority().tiers { Console.print(tier.join(" = ")) }
}
```

Each list says what to make of the items that it omits. With `:last`, they lose to all that it names, even if the table only meets them later. With `:unjudged`, it says nothing about them. A list with a weight of 3 counts three times.

An order is a list of tiers, best first, and the items in a tier are tied. One item has a majority over another if it wins against it more often than it loses. The majority order puts an item ahead of another if its strongest chain of majorities to the other is stronger than any chain back, which is the Schulze method.

For a longer example, run `stet run demo/main.stet`.

## What's proved
- A list is accepted just when it repeats no item and its weight isn't negative. Adding or withdrawing it changes the wins, ties and places by exactly what it says, times its weight.
- You get the same table however you order, split up and merge your lists, as long as their total weight fits in an Int.
- Withdrawing a list that you added gives the table that you'd have had without it, as long as you've never withdrawn one that you didn't add.
- If none of a table's lists has both names, renaming one of its items gives the table that you'd have had with the new name from the start. If the table has counted a list with both, the rename is refused.
- An add, a merge, a withdrawal or a rename that's refused changes nothing.
- Whatever was withdrawn, renamed or read from a file, no count is negative, a pair's wins, losses and ties add up to no more than the table's weight, and none of an item's places is dropped.
- Reading a saved table never adds one item's lists to another's.
- Every order has each item exactly once.
- An item that beats every other head to head comes first, alone, in the majority order and in any final order.
- The majority order follows the strongest chains. Each item is ahead of all those in later tiers, no tier could be split without parting two items that the chains don't separate, and the best and worst places in `standings` are right.
- The orders by points, by scale and by average go by exactly the figures that are described below, and tie just the items whose figures are equal.
- A final order's tiers are filled by the steps below, and it reports just the contenders that each passed over. So no tie-breaker overrules the majorities, and names decide nothing.
- A shortlist seats just the whole tiers that fit from the top, and reports any tie for the seats that remain. A seat is marked safe just when its item's worst place is within the seats, and that item is seated whatever the tie-breakers are.

The proofs are for `Text` items, though the same code runs for any type, and they take the claims of Stet's own libraries as given. Most say what a call does if it returns, and don't rule out a panic. Indexes and sums that aren't proved safe are checked as the code runs, as is that each tier of a final order has a contender. Nothing proves that a table's counts could have come from real lists, once it's been read from a file or a list that was never added has been withdrawn.

## What's only tested
- Circles, disagreements, rarely compared pairs, and the order of the items within a tier or a `passed_over` list are compared with a plain model that keeps every list, on six items. Circles are also tested on up to 90.
- Tests show that a saved table reads back the same, from a file or a server's store, that equal tables are saved alike, and that one with a wrong place number, a wrong count of defeats or a repeated item is refused.
- Tests show just which wrong withdrawals are refused, just which joins then fail with `ImpossibleCounts`, and the index that `Repeated` reports.
- Scripts check that you can release a program that uses the package, and prove claims of your own, with seven to nine types of item. They also time a final order of 3,000 items, and renames among 100,000.

## Lists and tables
An item can be any value that has `==` and `<` and can be a Map's key. It's in a table for as long as some list with a weight above 0 names it.

Weights are whole numbers, so that sums are exact. For 0.7 and 0.3, use 7 and 3. A list fails with `NegativeWeight` if its weight is negative, and with `Repeated` if it names an item twice.

| Call | What it does |
|-|-|
| `add(ranking)`, `merge(other)` | These count a list, or all of another table. They fail with `TooHeavy` if the total weight wouldn't fit in an Int. |
| `withdraw(ranking)` | This undoes `add`. It fails with `NotInTable` if the counts rule the list out. |
| `order_by_majority()` | The result has `tiers`, `standings`, `is_ahead(a, b)` and `strength(a, b)`. |
| `order_by_points()` | An item gains a point for each win and loses one for each defeat. On complete lists, that's the Borda order. |
| `order_by_scale([12, 10, 8])` | An item gets your own points for each place that it took. |
| `order_by_average()` | An item's points are divided exactly by all its wins, losses and ties, so being judged often is no advantage. With none, its average is 0. |
| `disagreements(tiers, limit: 10)` | This lists the pairs on which the lists most oppose an order. Majorities that it overrules come first. |
| `circles()` | This lists each group of items whose majorities go round in a circle, with an example. |
| `rarely_compared(fewer_than: 5, limit: 10)` | This lists the pairs with the fewest wins, losses and ties. In both reports, `limit` is optional. |
| `items()`, `has(a)`, `weight()`, `places(a)`, `wins(a, b)`, `ties(a, b)`, `margin(a, b)`, `head_to_head(a, b)` | These give the counts themselves, which are totals of weights. |

**Withdraw only what you added.** The table doesn't keep the lists, so it can't always tell. A list that fits the counts is subtracted, and adding it again repairs that. Until then, withdrawing a list that you did add may be refused.

**A tier can be wide.** Two items that the chains can't separate share a tier, and so does all that's between them, so an item that was never compared ties the whole majority order. `standings` then gives each item's best and worst possible place, and `rarely_compared` shows what to ask about next. `disagreements` counts only the smaller side of a tied pair, so it shows no overruled majority within a tier.

## Breaking ties, and picking a shortlist
A final order is the majority order, with its ties broken by your own rules.

```stet
import me/consensus { Ranking, Table }

fn main() {
  var table = Table<Text>.new()
  table.add(Ranking.of(["Assam", "Bancha", "Ceylon", "Darjeeling"], :last))
  table.add(Ranking.of(["Bancha", "Ceylon", "Darjeeling", "Assam"], :last))

  // The majority order ties all four. By points, it's Bancha > Assam = Ceylon > Darjeeling.
  shortlist = table.final_order([:points]).shortlist(2)

  // This prints "Bancha, safe: true", and then "Assam and Ceylon tie for 1".
  for seat in shortlist.seated { Console.print("{seat.item}, safe: {seat.is_safe}") }
  Console.print("{shortlist.tied.join(" and ")} tie for {shortlist.open_seats}")

  // The chair's list settles that. This prints "Ceylon passed over Assam by tie-breaker 1".
  order = table.final_order([:points, :casting([["Ceylon"], ["Assam"]])])
  for each in order.passed_over(1) {
    Console.print("{order.tiers[1][0]} passed over {each.item} by tie-breaker {each.tie_breaker}")
  }
}
```

A tie-breaker is `:points`, `:average`, `:scale([12, 10, 8])` or `:casting(tiers)`, and you can give any number of them. The first three go by the whole table. Items that a casting list omits tie below all that it names, and items that the table lacks are ignored. If it repeats any item, `final_order` fails with `Repeated`, even if that list is never needed.

Tiers are filled from the top:
1. The contenders are the remaining items that no remaining item is ahead of, by chains of majorities.
2. Each tie-breaker in turn drops all but the contenders that do best by it.
3. Those left form the next tier, in ascending order. The dropped ones contend again for the tier after it.

`passed_over(index)` lists the contenders that were dropped for `tiers[index]`, in ascending order, each with the position of the tie-breaker that dropped it. Both count from 0. An item may also come later just because it wasn't yet a contender.

`shortlist(seats)` fills `seated` with whole tiers from the top while they fit, and panics if `seats` is negative. If seats remain and the next tier doesn't fit, it's `tied` for those `open_seats`, and nobody below is seated. Otherwise nothing is tied or open. A seat `is_safe` if its item's worst possible place in the majority order is within the seats.

## Correcting a name
```stet
import me/consensus { Ranking, Table }

fn main() {
  var table = Table<Text>.new()
  table.add(Ranking.of(["tea", "K7"], :last, weight: 3))
  table.add(Ranking.of(["Tea", "K7"], :last, weight: 3))
  table.add(Ranking.of(["K7", "tea"], :last, weight: 4))

  table.rename("K7", "coffee")  // A sample's code becomes its name.
  table.rename("Tea", "tea")    // Two spellings become one item.

  // This prints "tea beats coffee by 6 to 4".
  pair = table.head_to_head("tea", "coffee")
  Console.print("{pair.first} beats {pair.second} by {pair.wins} to {pair.losses}")
}
```

After a rename, withdraw an earlier list with the new name in it. The old name is forgotten, and is another item if a later list or a merged table uses it. If the table already has the new name, the two items are joined, and **that can't be undone.** To swap two names, go by way of a third. Giving an item its own name changes nothing.

A rename fails with:
- `NoSuchItem` if the table doesn't have the old name, whatever the new one is.
- `NamedTogether` if a list in the table names both items, even as a tie. Withdraw such lists first, and add them again with the item named once.
- `ImpossibleCounts` if the joined counts would contradict each other, which takes a wrong withdrawal or a damaged file.

## Keeping a table
`json` and `bytes` write and read any table, and a server can keep one in its store. It's still read if its items have come to sort another way, as when you reorder a record's fields.

**A saved table has no checksum.** Its counts are checked against each other as it's read, which catches any one wrong place number or count of defeats, and an item that's listed twice. Other damage, such as a changed name, weight, count of first places or count of ties, may go unnoticed and change the winner.

**When you update the package,** a program that saves a table may have to run `stet accept` before its next release. If Stet stops with `old-bytes`, it's safe to run the `stet accept … consensus.Table:same` command that it prints, because the saved form is the same. That's also safe after you reorder your item's fields. For any other change to its type, you're vouching that each item is read as it was. If two become equal, as they could if you drop a field, the table is refused.

## Size and speed
A table grows with the pairs that have been named together, and not with the number of lists. These times are from bench/main.stet, on one core, with text items.

| Lists | Items | Adding all | By points | By majority | Each other report | Withdrawing one |
|-|-|-|-|-|-|-|
| 1,000,000 of 10 | 20 | 2 s | under 1 ms | under 1 ms | under 1 ms | 10 µs |
| 10,000 of 5 | 1,000 | 25 ms | 3 ms | 0.5 s | 0.2 s | 0.4 ms |
| 10 of 1,000 | 3,000 | 1 s | 0.1 s | 14 s | 3 to 5 s | 0.5 s |

- For n items, the majority order's time grows as n³, and the other reports' at most as n². The last row peaks at 700 MB.
- A final order takes little longer than the majority order, and has it as `majority`, so you needn't ask for both.
- A withdrawal or a rename visits every item. With 100,000 items, a withdrawal takes 0.1 s and a rename up to 25 ms. Withdrawing a short list from among lists of 1,000 takes 0.15 s.
- A server's store writes the whole table at each change, which takes 0.1 s for 100,000 pairs and 4 s for 2 million. So a large table needs more than a request's default `cpu` and `memory`, and one of 9 million pairs is over the store's default `max_change_bytes`.

## Writing claims of your own
Your release only proves the package's claims if your own rely on them. Stet then proves them for your type of item, which can take a minute or two the first time. Many start with `if @is_valid()`, which is proved of a new table, of one that's read, and after each change. To show that `strength` or `is_ahead` never panics, use the order's `is_well_formed()`, which both calls that return a majority order claim.

## Working on the package
- consensus.stet and its parts are what users call. The counts behind a table are in tally.stet and tally/.
- Each claim is on its function, apart from the laws about several calls, which are in proved.stet. Lemmas are in proofs/.
- tests/ has the tests of the interface and their models. test/ and slow/ have scripts that try the package from a user's project, and test/README.md says what each catches.

Run `stet prove --thorough` and `stet test --thorough --scripts` before you land a change, and the scripts in slow/ by hand.

# consensus
A Stet package that combines many ranked lists, which may be partial or tied, as surveys, taste panels and competing search methods produce. It folds them into a table of how often each item beat each other item and took each place. From that it gives an overall order, that order's strongest disagreements, any circular majorities, and the pairs that were rarely compared.

Add it to your project with `stet add PATH_TO_THIS_FOLDER me/consensus`.

```stet
import me/consensus { Ranking, Table }

fn main() {
  var table = Table<Text>.new()
  table.add(Ranking.of(["tea", "coffee"], :last, weight: 3))
  table.add(Ranking.with_ties([["coffee", "cocoa"], ["tea"]], :last))
  table.add(Ranking.of(["cocoa", "coffee"], :unjudged, weight: 3))

  // This prints "tea", and then "cocoa = coffee".
  for tier in table.order_by_majority().tiers { Console.print(tier.join(" = ")) }
}
```

demo/main.stet goes on to merge, withdraw and print the reports. Build it with `stet build demo/main.stet -o tmp/demo`, and run `tmp/demo`.

## Lists
A list is given best first. Its items can be any values that have `==` and `<` and can be a Map's keys, and they needn't be declared in advance.

- With `:last`, the items that it omits lose to all that it names, even items that the table only meets later. With `:unjudged`, it says nothing about them.
- A weight is a whole number, so that the sums are exact. For weights such as 0.7 and 0.3, use 7 and 3. "How often" always means a total of weights.
- A list that names an item twice fails with `Repeated`, and one with a negative weight fails with `NegativeWeight`.

## Tables
| Call | What it does |
|-|-|
| `add(ranking)`, `merge(other)` | Count a list, or all of another table. They fail with `TooHeavy` if the total weight wouldn't fit in an Int. |
| `withdraw(ranking)` | Undoes `add`. It fails with `NotInTable` if the counts rule the list out. |
| `order_by_majority()` | The Schulze order, by strongest chains of majorities. It has `tiers`, `standings`, `is_ahead(a, b)` and `strength(a, b)`. |
| `order_by_points()` | `tiers` and `points`, with +1 for each win and -1 for each defeat. On complete lists, that's the Borda order. |
| `order_by_scale([12, 10, 8])` | The same, with your own points for each place. |
| `disagreements(tiers, limit: 10)` | The pairs on which the lists most oppose an order. Majorities that it overrules come first. |
| `circles()` | Each group of items whose majorities go round in a circle, with an example. |
| `rarely_compared(fewer_than: 5, limit: 10)` | The pairs with the fewest wins, losses and ties. In both reports, `limit` is optional. |
| `items()`, `has(a)`, `weight()`, `places(a)`, `wins(a, b)`, `ties(a, b)`, `margin(a, b)`, `head_to_head(a, b)` | The counts themselves. |

Tables can be compared with `==`, and written and read by `json` and `bytes`, so one can be kept, or merged on another machine.

**Withdraw only what you added.** The table doesn't keep the lists, so it can't always tell. A list that fits the counts is subtracted, and adding it again repairs that.

**A tier can be wide.** Two items that the chains can't separate always share a tier, and so does all that's between them. An item that was never compared therefore ties the whole order. `standings` then gives each item's best and worst possible place, and `rarely_compared` shows what to ask about next.

## Size
A table grows with the pairs that have been named together, and not with the number of lists. These times are from bench/main.stet, on one core, with text items.

| Lists | Items | Adding all | By points | By majority | Each other report | Withdrawing one |
|-|-|-|-|-|-|-|
| 1,000,000 of 10 | 20 | 2 s | under 1 ms | under 1 ms | under 1 ms | 10 µs |
| 10,000 of 5 | 1,000 | 25 ms | 3 ms | 0.5 s | 0.2 s | 0.5 ms |
| 10 of 1,000 | 3,000 | 1 s | 0.1 s | 14 s | 3 to 5 s | 0.7 s |

The last peaks at 700 MB. For n items, the majority order's time grows as n³, and the other reports' at most as n².

## What's proved
The proofs are for tables of `Text`, and for calls that return. The same code runs for other types, and most tests use `Int`.

- Adding or withdrawing a `Ranking` changes the wins and ties of every pair by exactly what it says, times its weight. Merging adds up the two tables' wins and ties.
- Tables come out `==` however lists are ordered, split up and merged, as long as the total weight fits.
- Withdrawing a list that was just added succeeds, and restores the table. Since order doesn't matter, that holds for one added earlier too, if all that was withdrawn meanwhile had been added.
- An add, a merge or a withdrawal that's refused changes nothing. No table has a negative number of wins or ties, even one that was read from a file.
- An item that beats every other head to head is alone in the first tier of the majority order.
- The majority order has each item exactly once, and its strengths are those of the strongest chains. Two items are in different tiers only if the chains separate them.

## What's only tested
These are compared with a plain model that keeps every list: turning a list into a `Ranking`, which items a table has, places, both orders by points, that the majority order's tiers are as small as they can be, standings, circles, disagreements and rarely compared pairs. That a saved table reads back is tested too. Indexes and sums that aren't proved are checked at run time.

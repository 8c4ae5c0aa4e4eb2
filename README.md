# consensus
A Stet package that combines many ranked lists, which may be partial or tied, as surveys, taste panels and competing search methods produce. It folds them into a table of how often each item beat each other item and took each place. From that it gives an overall order, a shortlist with its ties broken by your own rules, an order's strongest disagreements, any circular majorities, and the pairs that were rarely compared.

Add it to your project with `stet add PATH_TO_THIS_FOLDER me/consensus`.

```stet
import me/consensus { Ranking, Table }

fn main() {
  var table = Table<Text>.new()
  table.add(Ranking.of(["tea", "coffee"], :last, weight: 3))
  table.add(Ranking.with_ties([["coffee", "cocoa"], ["tea"]], :last))
  table.add(Ranking.of(["cocoa", "coffee"], :unjudged, weight: 3))

  // This prints "tea", and then "cocoa = coffee".
  for tier in table.order_by_majority().tiers { Console.print(tier.join(" = ")) }
}
```

demo/main.stet goes on to merge, withdraw and print the reports. Build it with `stet build demo/main.stet -o tmp/demo`, and run `tmp/demo`.

## Lists
A list is given best first. Its items can be any values that have `==` and `<` and can be a Map's keys, and they needn't be declared in advance.

- With `:last`, the items that it omits lose to all that it names, even items that the table only meets later. With `:unjudged`, it says nothing about them.
- A weight is a whole number, so that the sums are exact. For weights such as 0.7 and 0.3, use 7 and 3. "How often" always means a total of weights.
- A list that names an item twice fails with `Repeated`, and one with a negative weight fails with `NegativeWeight`.

## Tables
| Call | What it does |
|-|-|
| `add(ranking)`, `merge(other)` | Count a list, or all of another table. They fail with `TooHeavy` if the total weight wouldn't fit in an Int. |
| `withdraw(ranking)` | Undoes `add`. It fails with `NotInTable` if that would leave a count negative, or a place beyond the last. |
| `rename(old_name, new_name)` | Corrects an item's name, or makes it one with another item. See "Correcting a name" for when it fails. |
| `order_by_majority()` | The Schulze order, by strongest chains of majorities. It has `tiers`, `standings`, `is_ahead(a, b)` and `strength(a, b)`. |
| `order_by_points()` | `tiers` and `points`, with +1 for each win and -1 for each defeat. On complete lists, that's the Borda order. |
| `order_by_scale([12, 10, 8])` | The same, with your own points for each place. |
| `order_by_average()` | `tiers`, `points` and `comparisons`. An item's average is its points divided by its wins, losses and ties, or 0 if it has none, so being judged often is no advantage. |
| `final_order([:average, :points])` | The majority order, with its ties broken by your tie-breakers. It has `tiers`, `passed_over(index)`, `shortlist(seats)` and the `majority` order itself. |
| `disagreements(tiers, limit: 10)` | The pairs on which the lists most oppose an order. Majorities that it overrules come first. |
| `circles()` | Each group of items whose majorities go round in a circle, with an example. |
| `rarely_compared(fewer_than: 5, limit: 10)` | The pairs with the fewest wins, losses and ties. In both reports, `limit` is optional. |
| `items()`, `has(a)`, `weight()`, `places(a)`, `wins(a, b)`, `ties(a, b)`, `margin(a, b)`, `head_to_head(a, b)` | The counts themselves. |

Tables can be compared with `==`, and saved, so one can be kept, or merged on another machine. See "Keeping a table".

**Withdraw only what you added.** The table doesn't keep the lists, so it can't always tell. A list that fits the counts is subtracted, and adding it again repairs that. Until then, withdrawing a list that you did add may be refused.

**A tier can be wide.** Two items that the chains can't separate always share a tier, and so does all that's between them. An item that was never compared therefore ties the whole order. `standings` then gives each item's best and worst possible place, and `rarely_compared` shows what to ask about next. `disagreements` counts only the smaller side of a tied pair, so it shows no overruled majority within a tier.

## Breaking ties, and picking a shortlist
```stet
import me/consensus { Ranking, Table }

fn main() {
  var table = Table<Text>.new()
  table.add(Ranking.of(["Assam", "Bancha", "Ceylon", "Darjeeling"], :last))
  table.add(Ranking.of(["Bancha", "Ceylon", "Darjeeling", "Assam"], :last))

  // The majority order ties all four. By points, it's Bancha > Assam = Ceylon > Darjeeling.
  shortlist = table.final_order([:points]).shortlist(2)

  // This prints "Bancha, safe: true", and then "Assam and Ceylon tie for 1".
  for seat in shortlist.seated { Console.print("{seat.item}, safe: {seat.is_safe}") }
  Console.print("{shortlist.tied.join(" and ")} tie for {shortlist.open_seats}")

  // The chair's list settles that. This prints "Ceylon passed over Assam by tie-breaker 1".
  order = table.final_order([:points, :casting([["Ceylon"], ["Assam"]])])
  for each in order.passed_over(1) {
    Console.print("{order.tiers[1][0]} passed over {each.item} by tie-breaker {each.tie_breaker}")
  }
}
```

A tie-breaker is `:points`, `:average`, `:scale([12, 10, 8])` or `:casting(tiers)`, and you can give any number of them. The first three go by the whole table. Items that a casting list omits tie below all that it names, and items that the table lacks are ignored. If one repeats an item, `final_order` fails with `Repeated`, even if that list is never needed.

Tiers are filled from the top:
1. The contenders are the remaining items that no remaining item is ahead of, by chains of majorities.
2. Each tie-breaker in turn drops all but the contenders that do best by it.
3. Those left form the next tier, in ascending order. The dropped ones contend again for the tier after it.

`passed_over(index)` lists the contenders that were dropped for `tiers[index]`, each with the position of the tie-breaker that dropped it. Both count from 0. An item may also come later just because it wasn't yet a contender, so an earlier tier needn't be ahead of a later one by the chains.

`shortlist(seats)` panics if `seats` is negative. Otherwise it fills `seated` with whole tiers from the top while they fit. If seats remain and the next tier doesn't fit, it's `tied` for those `open_seats`, and nobody below is seated. Otherwise nothing is tied or open. A seat `is_safe` if its item's worst possible place in the majority order is within the seats, so that no choice of tie-breakers could unseat it.

## Correcting a name
```stet
import me/consensus { Ranking, Table }

fn main() {
  var table = Table<Text>.new()
  table.add(Ranking.of(["tea", "K7"], :last, weight: 3))
  table.add(Ranking.of(["Tea", "K7"], :last, weight: 3))
  table.add(Ranking.of(["K7", "tea"], :last, weight: 4))

  table.rename("K7", "coffee")  // A sample's code becomes its name.
  table.rename("Tea", "tea")    // Two spellings become one item.

  // This prints "tea beats coffee by 6 to 4".
  pair = table.head_to_head("tea", "coffee")
  Console.print("{pair.first} beats {pair.second} by {pair.wins} to {pair.losses}")
}
```

After `rename`, the table is the one that you'd have had if the lists had used the new name from the start. So withdraw an earlier list with the new name in it. The old name is forgotten, and is another item if a later list or a merged table uses it. If the table already has the new name, the two become one item, and the last place moves up. That can't be undone. To swap two names, go by way of a third that the table lacks.

A rename that fails changes nothing. It fails with:
- `NoSuchItem` if the table doesn't have the old name.
- `NamedTogether` if some list names both items, even as a tie, since it would then name one item twice. Withdraw such lists first, and add them again with the item named once.
- `ImpossibleCounts` if joining the two would leave a count negative, or a place beyond the last. That only happens if you withdrew a list that you never added, or read a damaged table.

## Keeping a table
`json` and `bytes` write and read any table. A server can keep one in its store, in a row or as a field of its state, with no extra step. A saved table is still read if its items have come to sort another way, as when you reorder a record's fields.

**A saved table has no checksum.** As it's read, its counts are checked against each other, which catches any one wrong place number or count of defeats. One that lists an item twice is refused too. Other damage may go unnoticed, and can change the winner, such as a name that's changed to a new one, or a changed weight, count of first places or count of ties.

**When you update the package, you can safely vouch for it.** If your program saves a table, Stet may stop with `old-bytes`, and ask you to vouch that old data is read as it was. Run the `stet accept … consensus.Table:same` command that it prints. The saved form hasn't changed, and a table that an earlier version saved is read with the same counts. Stet's example, which has the same item twice, is a damaged table that the package doesn't write. The only other tables to be refused are those that a wrong withdrawal left with impossible counts, which just the earliest versions allowed.

Stet asks the same if you reorder your item's fields, and that's safe too. For any other change to its type, you're vouching for your own items: each has to be read as it was, and no two may become equal, as they could if you drop a field. If they do, the table is refused.

## Size
A table grows with the pairs that have been named together, and not with the number of lists. These times are from bench/main.stet, on one core, with text items.

| Lists | Items | Adding all | By points | By majority | Each other report | Withdrawing one |
|-|-|-|-|-|-|-|
| 1,000,000 of 10 | 20 | 2 s | under 1 ms | under 1 ms | under 1 ms | 10 µs |
| 10,000 of 5 | 1,000 | 25 ms | 3 ms | 0.5 s | 0.2 s | 0.4 ms |
| 10 of 1,000 | 3,000 | 1 s | 0.1 s | 14 s | 3 to 5 s | 0.5 s |

The last peaks at 700 MB. For n items, the majority order's time grows as n³, and the other reports' at most as n².

The order by average takes about twice as long as the order by points, and 0.3 s on 100,000 items. A final order finds the majority order, and then takes time in proportion to n² for each tie-breaker. With four on 3,000 items, that adds 0.1 to 0.3 s. If you want both orders, use the final order's `majority`.

Withdrawing a list checks it against every item in the table, so with 100,000 items a list of 10 takes 0.1 s to withdraw, though only 20 µs to add. It also checks the pairs of often-named items that it omits, so a short list takes longer in a table of long ones: 0.15 s for a list of 5 among lists of 1,000.

A rename also visits every item, whatever the lists are. It takes 1.5 ms in the last table above. With 100,000 items it takes 7 ms, or 25 ms if it joins two.

A server's store writes and checks the whole table at each change. That takes 0.1 s for 100,000 pairs that were named together, 0.2 s for 100,000 items, and 4 s for 2 million pairs. So a large table needs more than a request's default `cpu` of 250 ms, and then more `memory`. One of 9 million pairs is also over the store's default `max_change_bytes`.

## What's proved
The proofs are for tables of `Text`, and take the claims of Stet's own libraries as given. Most say what a call does if it returns, and don't rule out a panic. The same code runs for other types, and most tests use `Int`. The laws about several calls are in proved.stet, and the lemmas are in proofs/.

Your release doesn't prove the claims about tables and orders again, unless claims of your own rely on them. If yours do:
- Many of the package's claims start with `if @is_valid()`, which yours may need to show. It's proved of a new table, of one that's read, and after each change.
- To show that `strength` or `is_ahead` never panics, you need the order's `is_well_formed()`, which both calls that return a majority order claim.
- Stet proves the ones that you rely on for your type of item. For a final order, that takes a minute or two the first time.

**Lists and tables**
- `Ranking.of` and `Ranking.with_ties` accept just the lists that repeat no item and whose weight isn't negative. The ranking has the items, places, weight and treatment of omitted items that you gave. Its places are always between 1 and its number of items.
- Adding or withdrawing a list changes each pair's wins and ties, and each item's places, by exactly what the list says, times its weight. That includes the items that it omits, and those that the table hasn't met. Merging adds up all of two tables' counts.
- A table has just the items that its lists name, apart from lists with a weight of 0. `items` gives each once, in ascending order.
- Tables come out `==` however lists are ordered, split up and merged, as long as the total weight fits.
- Withdrawing a list that was added succeeds, and gives the table that there would have been without it. That holds whatever was added, merged or withdrawn since, as long as you've never withdrawn a list that wasn't in the table.
- If none of a table's lists has both names, renaming an item succeeds, and gives the table of the same lists with the new name in the old one's place. That holds even if the table came from merges, withdrawals or other renames.
- In any table, a rename that succeeds gives all of the old name's counts to the new one, removes the old name, and keeps the table's weight. Giving an item its own name changes nothing, and giving it one that the table lacks always succeeds.
- A rename fails with `NoSuchItem` just when the table lacks the old name, and with `NamedTogether` just when it has counted a list that names both.
- An add, a merge, a withdrawal or a rename that's refused changes nothing.
- In every table, whatever was withdrawn, renamed or read from a file, no count is negative, and a pair's wins, losses and ties add up to no more than the table's weight. An item's `places` add up to the total weight of the lists that name it or omit it as last, so none is dropped.
- Reading a saved table never adds one item's lists to another's. Each item is named by just the weight that was saved for it.

**Orders**
- An item that beats every other head to head is alone in the first tier of the majority order.
- The majority order has each item exactly once, and its strengths are those of the strongest chains. Each item is ahead of all those in later tiers.
- It has a strength for every pair of items, and asking for one never panics.
- Its tiers are as small as they can be: none is empty, and any way of splitting one would part two items that the chains don't separate.
- In `standings`, an item's best place is just below all the items that are ahead of it, and its worst is just above all that are behind it.
- The orders by points and by scale have each item exactly once, with most points first, and tie just the items whose points are equal. The points are exactly the wins less the defeats, or what the scale pays for the item's places.
- The order by average has each item exactly once, with the highest first, and ties just the items whose averages are exactly equal. Its points are the wins less the defeats, and its comparisons are the wins, losses and ties.

**Final orders and shortlists**
- `final_order` fails just when a casting list repeats an item. Otherwise it has each item exactly once, and each tier has some, in ascending order.
- No tie-breaker overrules the majorities. An item that the chains put ahead of another is in an earlier tier, and one that beats every other is first, alone.
- Each contender for a tier is either in it or listed as passed over, and no other item is. The tier's items are equal by every tie-breaker. A passed-over item does worse than they do by the tie-breaker that's listed with it, and is equal by all the earlier ones. So names decide nothing.
- A shortlist seats just the whole tiers that fit from the top, in order, and reports the next as tied just when seats remain. It never seats more items than it has seats, or an item while leaving out one from the same or an earlier tier.
- A seat is marked safe just when its item's worst place is within the seats, and such an item is seated whatever the tie-breakers are.

The proofs don't say that a table's counts could have come from real lists, if it was read from a file or a list that was never added was withdrawn from it.

## What's only tested
- Circles, disagreements, rarely compared pairs, the order of the items within a tier of the other orders, and that `passed_over` lists each item once, in ascending order. These are compared with a plain model that keeps every list, on six items. Circles and the majority order are also tested on up to 90.
- That a final order of 3,000 items takes little longer than the majority order.
- That a saved table is accepted and reads back the same, however its items now sort, that equal tables are saved alike, and that one with a wrong place number or count of defeats, or an item that's listed twice, is refused.
- That a server's store saves a table after any change, and has it after a restart, which slow/server.sh tries, and that no report tells a table from its saved copy.
- That a program which imports the package can be released, with seven types of item. That it can prove a claim of its own without the package's is tested with nine, among them characters, arrays and ranged Ints. slow/package_proofs_for_each_type.sh proves one that relies on a final order's, with seven. Run the scripts in slow/ by hand, since `stet test --scripts` doesn't.
- That a rename stays quick with 100,000 items.
- Just which lists that were never added `withdraw` refuses, just which joins then fail with `ImpossibleCounts`, and the index that `Repeated` reports.

## What's checked at run time
Indexes and sums that aren't proved safe are checked as the code runs, as is that each tier of a final order has a contender, so a slip there would panic, and not give a wrong answer. The range of a ranking's places is still checked too, but that check is proved never to fail.

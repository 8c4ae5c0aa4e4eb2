# Notes

## Open questions
None.

## Rules that must always hold
1. Every list counts for exactly its weight, and its omitted items count as I said they should, even
   those that the table only meets later.
2. Tables merge exactly: I get the same table however I split up, order and merge my lists.
3. Withdrawing a list that I added undoes it completely. If I've renamed one of its items since, I
   withdraw it with the new name.
4. An item that beats every other head to head comes first, alone, in the majority order.
5. In the majority order and the orders by points and by average, items that the method can't
   separate are reported as tied, a tier is no wider than that needs, and no item is lost or repeated.
6. A change that's refused leaves my table as it was.
7. A pair's wins, losses and ties are never negative, and never add up to more than the table's
   weight, whatever I withdraw, rename or read from a file.
8. No item has a place beyond the table's last, so its places account for every list that placed it.
9. I can release a program that uses the package, whatever its items are. I only have to prove the
   package's claims where my own rely on them.
10. No tie-breaker overrules the majorities. If the chains put one item ahead of another, it's in an
    earlier tier of the final order, so an item that beats every other comes first, alone.
11. The final order has each item once. Items share a tier only if neither the chains nor any of my
    tie-breakers separate them, and an item's name never wins it a place or a seat.
12. A shortlist never seats more items than it has seats, or seats an item while leaving out one from
    the same or an earlier tier.
13. Once an item is renamed, my table is the one that I'd have had if the lists had used the new name
    from the start.
14. Any table can be kept, in a file or a server's store, and comes back with the same counts, whatever
    order its items arrived in or now sort in.
15. Reading a saved table never makes two of its items into one.

## Other rules
- Besides wins and places, the table keeps how often each pair was tied, and how often each item was
  named. It keeps no lists, and no fingerprints of them.
- An item is in a table only while some list with a weight above 0 names it. A list with a weight of
  0 is accepted, and changes nothing.
- Part of a list's weight can be withdrawn, by withdrawing the same list with a smaller weight.
- Tied items each take the best place that they cover, as in 1, 2, 2, 4, and a scale pays each of
  them in full for it.
- An item that's omitted as last takes the table's last place, which moves as items come and go.
- Two items that a list omits are neither tied nor compared by it, even if they count as last.
- A majority is more wins than losses. Its strength is the difference, and ties don't affect it.
- Items with equal points or averages are listed in ascending order. Within a tier of the majority
  order, they're by best possible place, and then in ascending order.
- An item's average is its points divided by its comparisons, which are its wins, losses and ties
  against all the table's other items. With no comparisons it's 0. Averages are compared exactly.
- A final order fills its tiers from the top. The contenders are the unplaced items that no unplaced
  item is ahead of. Each tie-breaker in turn drops all but those that do best by it, and the rest are
  the next tier. Those dropped contend again. Points, averages and scales are the whole table's.
- A tier of a final order, and the contenders that it passed over, are each in ascending order. A
  tie-breaker's position counts from 0.
- Items that a casting list omits tie below all that it names, and items that the table lacks are
  ignored. One that repeats any item is refused, even if it's never needed or the table lacks the item.
- A shortlist seats whole tiers from the top while they fit. If seats remain, the next tier is tied
  for them, and nobody below is seated. If the items run out, nothing is tied or open.
- A seated item is safe if its worst possible place in the majority order is within the seats.
- Asking for a negative number of seats is the caller's mistake, and panics.
- For a pair that an order ties, the dissent is the smaller side. Items that the order leaves out
  aren't in its disagreements.
- Reports never depend on the order in which lists arrived, and equal tables are saved alike.
- A rename to a name that the table has makes the two one item, unless some list names both, even as
  a tie. Lists that were withdrawn, or have a weight of 0, don't count.
- A rename is refused if the table lacks the old name, even if the new name is the same. Otherwise,
  giving an item the name that it has changes nothing.
- The table doesn't remember an old name. In a later list or a merged table, it's another item.
- A withdrawal, a rename or a saved table is refused if any count, stored or implied, would be
  negative, or if an item would have a place beyond the number of items that lists of that kind
  (`:last` or `:unjudged`) name.
- A saved table is also refused if an item's places don't match its defeats: a list puts an item one
  place lower for each item that it names above it.
- A saved table that lists an item twice is refused, even if one mention has no counts. That includes
  two items that have become equal since they were saved, as when their type has lost a field.

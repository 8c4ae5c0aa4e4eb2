# Notes

## Open questions
None.

## Rules that must always hold
1. Every list counts for exactly its weight, and its omitted items count as I said they should, even
   those that the table only meets later.
2. Tables merge exactly: I get the same table however I split up, order and merge my lists. No report
   depends on the order in which they arrived.
3. Withdrawing a list that I added undoes it completely. If I've renamed one of its items since, I
   withdraw it with the new name.
4. Once an item is renamed, my table is the one that I'd have had if the lists had used the new name
   from the start.
5. A change that's refused leaves my table as it was.
6. A pair's wins, losses and ties are never negative, and never add up to more than the table's
   weight, whatever I withdraw, rename or read from a file.
7. No item has a place beyond the table's last, so its places account for every list that placed it.
8. Every order has each item once. Items that its method can't separate are reported as tied, and a
   tier is no wider than that needs. In a final order, the method is the chains and then my
   tie-breakers, so an item's name never wins it a place or a seat.
9. An item that beats every other head to head comes first, alone, in the majority order and in any
   final order.
10. No tie-breaker overrules the majorities. If the chains put one item ahead of another, it's in an
    earlier tier of the final order.
11. A shortlist never seats more items than it has seats, or seats an item while leaving out one from
    the same or an earlier tier.
12. Any table can be kept, in a file or a server's store, and comes back with the same counts, whatever
    order its items arrived in or now sort in. Reading it never makes two of its items into one.
13. I can release a program that uses the package, whatever its items are. I only have to prove the
    package's claims where my own rely on them.

## Other rules
- Besides wins and places, the table keeps how often each pair was tied, and how often each item was
  named. It keeps no fingerprints of its lists.
- A list with a weight of 0 is accepted and changes nothing, so it never stops two items being joined.
- Part of a list's weight can be withdrawn, by withdrawing the same list with a smaller weight.
- Tied items each take the best place that they cover, as in 1, 2, 2, 4, and a scale pays each of
  them in full for it.
- An item that's omitted as last takes the table's last place, which moves as items come and go.
- Two items that a list omits are neither tied nor compared by it, even if they count as last.
- A majority's strength is its wins less its losses, and ties don't affect it.
- Items with equal points or averages are listed in ascending order. Within a tier of the majority
  order, they're by best possible place, and then in ascending order.
- Items that an order leaves out aren't in its disagreements.
- Impossible counts are refused. A withdrawal, a rename or a saved table may not leave any count
  negative, whether it's stored or implied, or give an item a place beyond the number of items that
  lists of that kind (`:last` or `:unjudged`) name. A saved table also has to list each item once, even
  if a mention has no counts, and its places have to match its defeats: a list puts an item one place
  lower for each item that it names above it.

# Notes

## Open questions
- **What is a tie, when "can't separate" doesn't carry over?** Chains of majorities may put A ahead
  of B, and yet separate neither from C. No list of tiers can say all of that. SPEC.md promises that
  unseparated items are reported as tied, so all three share a tier, and the order's `is_ahead` and
  `standings` still show that A leads B. The cost is that one item which was never compared with
  anything puts every item in one tier, and `disagreements` then shows no overruled majority. The
  alternative is to tier items by best possible place, which can part a pair that isn't separated.
- **May the table keep ties?** SPEC.md says that it keeps only wins and places. It also keeps how
  often each pair was tied, or a pair that every judge called equal would look never compared, and
  how much weight named each item, so that an item which turns up later can count as last in earlier
  lists. It never keeps the lists.
- **Whose are the "strongest disagreements"?** They're taken to be the order's: the pairs on which
  the lists most oppose it.
- **Should `withdraw` be sure that a list was added?** Counts can't always tell. After adding "c, a",
  "c, b" and "d", withdrawing "c" succeeds, and withdrawing "d" is then refused. Being sure would take
  a fingerprint of each list, which SPEC.md's "keeps only" rules out.
- **Should a saved table have a checksum?** About 4% of one-digit changes to a small one still read,
  and some change the winner. A checksum would catch those, but would change the format.
- **Must withdrawing be quick in a table of very many items?** Its checks take time in proportion to
  all the items. Avoiding that needs more indexes, or a withdrawal that trusts its caller.

## Rules that must always hold
1. Every list counts for exactly its weight, and its omitted items count as I said they should, even
   those that the table only meets later.
2. Tables merge exactly: I get the same table however I split up, order and merge my lists.
3. Withdrawing a list that I added undoes it completely.
4. An item that beats every other head to head comes first, alone, in the majority order.
5. Items that the method can't separate are reported as tied, a tier is no wider than that needs,
   and no item is lost or repeated.
6. A change that's refused leaves my table as it was.
7. A pair's wins, losses and ties are never negative, and never add up to more than the table's
   weight, whatever I withdraw or read from a file.
8. No item has a place beyond the table's last, so its places account for every list that placed it.
9. I can release a program that uses the package, whatever its items are. I only have to prove the
   package's claims where my own rely on them.

## Other rules
- An item is in a table only while some list with a weight above 0 names it. A list with a weight of
  0 is accepted, and changes nothing.
- Part of a list's weight can be withdrawn, by withdrawing the same list with a smaller weight.
- Tied items each take the best place that they cover, as in 1, 2, 2, 4, and a scale pays each of
  them in full for it.
- An item that's omitted as last takes the table's last place, which moves as items come and go.
- Two items that a list omits are neither tied nor compared by it, even if they count as last.
- A majority is more wins than losses. Its strength is the difference, and ties don't affect it.
- Items with equal points are listed in ascending order. Within a tier of the majority order, they're
  by best possible place, and then in ascending order.
- For a pair that an order ties, the dissent is the smaller side. Items that the order leaves out
  aren't in its disagreements.
- Reports never depend on the order in which lists arrived, and equal tables are saved alike.
- A withdrawal or a saved table is refused if any count, stored or implied, would be negative, or if
  an item would have a place beyond the number of items that lists of that kind (`:last` or
  `:unjudged`) name.
- A saved table is also refused if an item's places don't match its defeats: a list puts an item one
  place lower for each item that it names above it.

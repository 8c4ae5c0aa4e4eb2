# Reviews

## 2027-01-09, at d69736d
I found two bugs, both in releasing a program that has a claim of its own and asks for a final
order. I found no wrong count, order or report.

### Bugs
**1. With `Char` or array items, a program that has its own claim can't be released.** In a new
project that has added the package, run `stet release` on this:

```stet
import me/consensus { Ranking, Table }

fn report_lines(table: Table<Char>) -> Int {
  claim if succeeds { result >= 1 }
  1 + table.final_order([:points]).tiers.size
}

fn main() {
  var table = Table<Char>.new()
  table.add(Ranking<Char>.of(['A', 'B'], :last))
  Console.print("{report_lines(table)}")
}
```

- Right answer: it's released, and prints 3. The claim only needs a size to be 0 or more, and rule 9
  in NOTES.md says that I can release whatever my items are, and only prove the package's claims
  where my own rely on them. Letters are natural codes for a blind tasting.
- What happened: `release: FAILED`, with "not proved: its proof doesn't get past `Table.wins`, and
  Stet can't say why". It fails again on each try, with `[]` for the tie-breakers too, and with
  `[u8; 2]` items. It's released if the claim is removed. Such a claim is also proved if the function
  asks for the majority order instead, or the items are Text, Int, u8, u32, Bool, a Decimal, a Uuid,
  a tuple, a List or a record.

**2. With a ranged Int for its items, such a release takes 11 minutes.** Run `stet release` on this:

```stet
import me/consensus { Ranking, Table }
type Id = Int where 1 <= it <= 99

fn count(a: Id, b: Id) -> Int {
  claim if succeeds { result >= 1 }

  var table = Table<Id>.new()
  table.add(Ranking<Id>.of([a, b], :last, weight: 2))
  1 + table.final_order([:points]).tiers.size
}

fn main() {
  Console.print("{count(1, 2)}")
}
```

- Right answer: it's released in seconds, by rule 9, or at worst in the "minute or two" that
  README.md gave. A like program takes 33 s with a plain Int, and this one takes 1 s if it asks for
  all four other orders instead.
- What happened: it passed after 667 s, nearly all "proving claims ... in `sum_differs_at`, for
  `Table.final_order`". I had stopped an earlier try at 500 s, in the same place. Other releases
  shared the four cores for part of both runs, and none of those took over 90 s.

### For the owner to decide
README.md or NOTES.md names each of these gaps. I tried them, and they could hurt a user.
- **One list can block a join for good.** Add "tea, coffee" and "Tea, coffee" with weight 300 each,
  and "tea = Tea" with weight 1. Renaming Tea to tea fails with `NamedTogether`. The way round needs
  that list, but the ticket is about lists that are "counted and gone". This is NOTES.md's open question.
- **One damaged digit can change the winner.** Add "a" with weight 4 and "b" with weight 5, omitted as
  last, and save it as JSON. Change b's count of first places from `[1,1,5]` to `[1,1,3]`. It's read
  without complaint, and a now wins. Without that entry, b vanishes. And if a damaged file lists one
  name twice, the two items are silently joined. Should a saved table have a checksum?
- **A mistaken withdrawal can succeed.** Add "a, b, c, d" and "b, a, d, c". Withdrawing "a, b, d, c",
  which was never added, succeeds, and withdrawing the first list is then refused.
- **One stray answer ties the whole majority order.** Add "a, b, c" with weight 9, and "d" alone,
  both unjudged. The order is a = d = b = c. With no tie-breaker, the final order is a = d > b > c.
- **Withdrawals and renames are slow in bulk on a very large table.** With 20,000 lists of 5 that name
  100,000 items, 100 withdrawals took 3 s and 1,000 renames took 6 s. At that rate, withdrawing every
  list or renaming every item takes ten minutes. Renaming all of 10,000 items took under 2 s.

### What I tried
- 6,000 random runs of 60 adds, withdrawals, merges, renames and reloads, against a separate model in
  Python that keeps every list. They had up to 25 items, odd names (empty, NUL, quotes, emoji), many
  ties, empty lists and tiers, and weights and scales up to the ends of an Int. All 29,000 sets of
  reports agreed, after 4,300 joins, and equal tables were saved alike.
- 2,001 items as one list, one tie, two opposite lists, one long circle, 667 small circles and three
  shuffles. No report took over 4 s, and each table read back from JSON (up to 52 MB) and bytes, as
  did one of 100,000 items.
- A saved table cut short at each byte, which was always refused, and a few with one thing changed.
- Releases of a user's program with a claim of its own, on 16 types of item.

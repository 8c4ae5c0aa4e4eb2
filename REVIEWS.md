# Reviews

## 2027-01-09, at d69736d
I found two bugs, both in releasing a program that has a claim of its own and asks for a final
order. I found no wrong count, order or report.

### Bugs
**1. With `Char` or array items, a program that has its own claim can't be released.** In a new
project that has added the package, run `stet release` on this:

```stet
import me/consensus { Ranking, Table }

fn report_lines(table: Table<Char>) -> Int {
  claim if succeeds { result >= 1 }
  1 + table.final_order([:points]).tiers.size
}

fn main() {
  var table = Table<Char>.new()
  table.add(Ranking<Char>.of(['A', 'B'], :last))
  Console.print("{report_lines(table)}")
}
```

- Right answer: it's released, and prints 3. The claim only needs a size to be 0 or more, and rule 9
  in NOTES.md says that I can release whatever my items are, and only prove the package's claims
  where my own rely on them. Letters are natural codes for a blind tasting.
- What happened: `release: FAILED`, with "not proved: its proof doesn't get past `Table.wins`, and
  Stet can't say why". It fails again on each try, with `[]` for the tie-breakers too, and with
  `[u8; 2]` items. It's released if the claim is removed. Such a claim is also proved if the function
  asks for the majority order instead, or the items are Text, Int, u8, u32, Bool, a Decimal, a Uuid,
  a tuple, a List or a record.

**2. With a ranged Int for its items, such a release takes 11 minutes.** Run `stet release` on this:

```stet
import me/consensus { Ranking, Table }
type Id = Int where 1 <= it <= 99

fn count(a: Id, b: Id) -> Int {
  claim if succeeds { result >= 1 }

  var table = Table<Id>.new()
  table.add(Ranking<Id>.of([a, b], :last, weight: 2))
  1 + table.final_order([:points]).tiers.size
}

fn main() {
  Console.print("{count(1, 2)}")
}
```

- Right answer: it's released in seconds, by rule 9, or at worst in the "minute or two" that
  README.md gave. A like program takes 33 s with a plain Int, and this one takes 1 s if it asks for
  all four other orders instead.
- What happened: it passed after 667 s, nearly all "proving claims ... in `sum_differs_at`, for
  `Table.final_order`". I had stopped an earlier try at 500 s, in the same place. Other releases
  shared the four cores for part of both runs, and none of those took over 90 s.

### For the owner to decide
README.md or NOTES.md names each of these gaps. I tried them, and they could hurt a user.
- **One list can block a join for good.** Add "tea, coffee" and "Tea, coffee" with weight 300 each,
  and "tea = Tea" with weight 1. Renaming Tea to tea fails with `NamedTogether`. The way round needs
  that list, but the ticket is about lists that are "counted and gone". This is NOTES.md's open question.
- **One damaged digit can change the winner.** Add "a" with weight 4 and "b" with weight 5, omitted as
  last, and save it as JSON. Change b's count of first places from `[1,1,5]` to `[1,1,3]`. It's read
  without complaint, and a now wins. Without that entry, b vanishes. And if a damaged file lists one
  name twice, the two items are silently joined. Should a saved table have a checksum?
- **A mistaken withdrawal can succeed.** Add "a, b, c, d" and "b, a, d, c". Withdrawing "a, b, d, c",
  which was never added, succeeds, and withdrawing the first list is then refused.
- **One stray answer ties the whole majority order.** Add "a, b, c" with weight 9, and "d" alone,
  both unjudged. The order is a = d = b = c. With no tie-breaker, the final order is a = d > b > c.
- **Withdrawals and renames are slow in bulk on a very large table.** With 20,000 lists of 5 that name
  100,000 items, 100 withdrawals took 3 s and 1,000 renames took 6 s. At that rate, withdrawing every
  list or renaming every item takes ten minutes. Renaming all of 10,000 items took under 2 s.

### What I tried
- 6,000 random runs of 60 adds, withdrawals, merges, renames and reloads, against a separate model in
  Python that keeps every list. They had up to 25 items, odd names (empty, NUL, quotes, emoji), many
  ties, empty lists and tiers, and weights and scales up to the ends of an Int. All 29,000 sets of
  reports agreed, after 4,300 joins, and equal tables were saved alike.
- 2,001 items as one list, one tie, two opposite lists, one long circle, 667 small circles and three
  shuffles. No report took over 4 s, and each table read back from JSON (up to 52 MB) and bytes, as
  did one of 100,000 items.
- A saved table cut short at each byte, which was always refused, and a few with one thing changed.
- Releases of a user's program with a claim of its own, on 16 types of item.

## 2027-01-09, at 25bd278
A second review of the same code, which looked at how other programs keep a table. I found two bugs
there. I found no wrong count, order or report. The two bugs above are still open.

### Bugs
**1. A server's store refuses nearly every table, so lists are lost.** Start from
`stet new DIR server no-accounts`, and add the package. Give `Part` the field
`votes: Table<Text> = Table.new()`, and add this as `POST /parts/:id/vote`:

```stet
data Vote is Json { tiers: List<List<Text>> }

fn vote(_: Anyone<NoLimit>, request: Request, id: Int, given: Vote) -> Response {
  database.write(request, rules.no_caller(), (state, _) => {
    var part = error.found(state.parts.get(id))
    part.votes.add(Ranking<Text>.with_ties(given.tiers, :last)) catch _ {
      fail error.conflict(code: "bad")
    }

    state.parts.put(id, part)
    http.empty(204)
  })
}
```

Release it, add a part, and post `{"tiers":[["tea"],["coffee"]]}`.

- Right answer: 204, and the stored table has the list. README.md says that a table can be kept, and
  "reads back the same". A server that collects lists is the usual way to run a survey.
- What happened: 500, and the list isn't saved. The log says "a change wasn't saved, because a value
  in parts would read back as a different one". Neither `stet check` nor the release warns of it.
- It depends on the names, so it skews the result. "coffee, tea" is saved. After 60 of "tea, coffee"
  and 40 of "coffee, tea", coffee wins. Of 1,000 random lists of five teas, 991 were refused, and the
  order came out alphabetical.
- It also fails if the table is a field of `State`. All the lists are saved if the handler replaces
  the table with its own JSON, read back, before the `put`.

**2. A saved table with a tie can't be read once its item's fields are reordered.** With
`data Wine { name: Text, year: Int }`, which is `Ordered` and `Json`, let a be Barolo 2019 and b be
Chianti 2016. Add "a, b" with weight 500 and "a = b" with weight 1, omitted as last, and save the
table as JSON. Change the type to `data Wine { year: Int, name: Text }`, so that wines are listed by
year. Release that, and read the file.

- Right answer: the same table, with a weight of 501. The file is undamaged, and gives each field by
  name. None of NOTES.md's reasons for refusing one applies, and without the tie it's read. Stet
  allows the same change to the keys of a saved Map.
- What happened: the release passes, and the file is refused with "must have counts that agree with
  each other". The new program can't read the table, and the lists are gone.
- Bytes are refused too. If the table is in one of Stet's saved types, check first asks the user to
  vouch that old data is read as it was. But it asks the same for a new field with a default.

### For the owner to decide
README.md gives the n² and n³ times behind the first two, but also speaks of 100,000 items.
- **The top ten of a report can take over 20 minutes.** Take 40,000 unjudged lists of 5 that name each
  of 100,000 items twice. The order by points takes 65 ms. I stopped `rarely_compared(1, limit: 10)`,
  and `disagreements` of that order with `limit: 10`, after 22 minutes of CPU time each. Yet at most
  400,000 pairs were compared, and nearly any ten others would be the rarest. With 10,000 items they
  take 8 s and 6 s, and `circles` takes 11 s.
- **The majority order has no limit on its memory.** With 6,000 such items it took 34 s and 560 MB.
  At that rate 100,000 need over 150 GB, as would a final order. I didn't run that.
- **Updating the package stops the release of a program that saves a table.** Going from b143fb8 to
  this commit, with a table in a saved type, fails with `old-bytes`. The user is asked to vouch for the
  package's reader, by `stet accept`, and README.md doesn't say that this is safe. From 0803894 it's the
  same, and once I'd vouched, the old JSON and bytes were read.

### What I tried
- The server above, with eight callers at once, a merge of a posted table, one that's too heavy, and
  a restart after a kill. What it had saved came back.
- A page in the simulated browser, with weights near the largest Int, and one that keeps a table in a
  `storage.slot` over a reload. Both worked. I didn't try a real browser.
- 300 random tables for each of 11 types of item, among them Char, i128, Decimal, Moment, tuples and
  arrays. Each read back `==`, merged with itself, and had the same final order as with Ints.
- Those tables' bytes, cut short at each byte, which was always refused, and with each bit flipped.
  Of 3 million flips, 8% were read. None panicked in the reports, or lost an item from the final order.
- Tables built on several cores and merged, 100,000 small merges, Int items that differ only in their
  high bits, limits from 0 to 5 million, and 1,000 tie-breakers. None took over 3 s.
- Releases of programs with `must only panic explicitly`, and with claims that rely on the package's,
  for Text items. All passed, the slowest in 69 s.

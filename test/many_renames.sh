#!/bin/sh
# Builds a program that renames and joins items in a table of 100,000, and in one of long lists.
set -eu

. test/support/user_project.sh
enter_user_project tool

cat > src/main.stet <<'PROGRAM'
import me/consensus { Ranking, Table }

// No two of the lists share a number.
fn table_of(list_count: Size, list_size: Size, name_of: fn(Int) -> Int) -> Table<Int> {
  var table = Table<Int>.new()
  for list in 0..list_count {
    table.add(Ranking.of(List.filled_by(list_size, at => name_of(list * list_size + at)), :last))
  }

  table
}

// Gives ten of the first list's items new names, and joins ten of the second's with those.
fn check(list_count: Size, list_size: Size) {
  var table = table_of(list_count, list_size, number => number)
  start = Clock.monotonic()
  for number in 0..10 {
    table.rename(number, -1 - number)
    table.rename(list_size + number, -1 - number)
  }

  // This leaves room for a busy machine. Work that grew as n^2 would take minutes.
  is_in_time = Clock.monotonic() - start < 20s
  expected = table_of(list_count, list_size, number => {
    at = number % list_size
    if number < 2 * list_size and at < 10 { -1 - at } else { number }
  })

  Console.print("{table.items().size} items, as expected: {table == expected}, in time: {is_in_time}")
}

fn main() {
  check(list_count: 10_000, list_size: 10)
  check(list_count: 3, list_size: 1000)
}
PROGRAM

stet build -o main > /dev/null
./main > report.txt
diff - report.txt <<'REPORT'
99990 items, as expected: true, in time: true
2990 items, as expected: true, in time: true
REPORT

import ./notation { ranking, table_from }

fn message_of<E: Shown>(call: fn() fails E) -> Text {
  call() catch failure { return "{failure}" }
  panic("the call should have failed")
}

test "a list that's refused says why" {
  expect message_of(() => { _ = ranking("a > b = a", :last) })
    == "the item at index 2 of a ranking is already in it"
  expect message_of(() => { _ = ranking("a > a", :last, weight: -2) })
    == "a ranking's weight can't be negative, but it's -2"
}

test "a change that's refused says why" {
  var table = table_from(:last, [("a > b", Int.max_value())])
  expect message_of(() => table.add(ranking("a", :last)))
    == "a table's weights can't add up to more than 9223372036854775807"
  expect message_of(() => table.withdraw(ranking("b > a", :last)))
    == "the table doesn't hold the ranking that was to be withdrawn"
  expect message_of(() => table.rename("z", "a"))
    == "the table doesn't have the item that was to be renamed"
  expect message_of(() => table.rename("a", "b"))
    == "two items can't become one while a ranking in the table names both"
}

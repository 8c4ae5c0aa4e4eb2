import consensus { NamedTogether, NoSuchItem, Table }
import ./model { Ballot, table_of }

type Name = Int where 0 <= it <= 5
type Step = add(Ballot) | withdraw(u8) | rename(Name, Name)

test "through any adds, withdrawals and renames, a table is that of the lists that it still has" (
  steps: List<Step>,
) {
  has_renames = each(false, true)
  var table = Table<Int>.new(), kept = List<Ballot>()
  for step in steps {
    match step {
      :add(ballot) => {
        table.add(ballot.ranking())
        kept.push(ballot)
      }
      :withdraw(pick) => if not kept.is_empty() {
        table.withdraw(kept.remove(Int(pick) % kept.size).ranking())
      }
      :rename(old_name, new_name) => if has_renames {
        rename_both(edit table, edit kept, old_name, new_name)
      }
    }

    expect table == table_of(kept)
  }

  for ballot in kept { table.withdraw(ballot.ranking()) }
  expect table == Table<Int>.new()
}

// Renames an item in a table and in its lists, or else expects the table to refuse.
fn rename_both(edit table: Table<Int>, edit kept: List<Ballot>, old_name: Int, new_name: Int) {
  if not model.items(kept).has(old_name) {
    expect table.rename(old_name, new_name) fails NoSuchItem {}
  } else if kept.any(ballot => ballot.weight > 0 and ballot.renamed(old_name, new_name) is none) {
    expect table.rename(old_name, new_name) fails NamedTogether {}
  } else {
    table.rename(old_name, new_name)
    kept = kept.filter_map(ballot => ballot.renamed(old_name, new_name))
  }
}

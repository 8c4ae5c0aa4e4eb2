// Lets a table be written as JSON or bytes, so that it can be kept, or merged somewhere else.
part of consensus

import bytes { Bytes }
import json { Json }

pub type SavedTally = tally.SavedTally

pub data SavedTable<Item> { items: List<Item>, last: SavedTally, unjudged: SavedTally }

pub SavedTable<Item: Json> is Json
pub SavedTable<Item: Bytes<For>> is Bytes

pub Table<Item> is StandIn {
  fn stand_in(self) -> SavedTable<Item> {
    items = @items()
    indexes = numbers_of(items)
    SavedTable { items, last: @last.save(indexes), unjudged: @unjudged.save(indexes) }
  }

  // A table that's read back may keep its counts in another order, but nothing shows that order.
  // Without this, a server's store would compare it too, and refuse to save the table.
  is_lossless = true

  rejection = "must have counts that agree with each other, and list each item once"

  fn from_stand_in(take saved: SavedTable<Item>) -> Table<Item>? {
    claim if result is some(table) { table.is_valid() }

    // No item is given another's counts.
    claim if result is some(table) {
      every index, item in saved.items {
        table.naming(item) == saved.last.naming(index) + saved.unjudged.naming(index)
      }
    }

    if Set.of(saved.items).size < saved.items.size { return none }
    last = try Tally.load(saved.last, saved.items)
    unjudged = try Tally.load(saved.unjudged, saved.items)
    if last.weight > Int.max_value() - unjudged.weight { return none }
    Table { last, unjudged }
  }
}

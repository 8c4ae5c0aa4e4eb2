// A short way to write out cases. In an order, ">" parts tiers and "=" joins tied items.
import consensus { Omitted, Ranking, Table }

pub fn tiers(order: Str) -> List<List<Text>> {
  order.split('>').map(tier => tier.split('=').map(item => copy item.trim()))
}

pub fn ranking(list: Str, omitted: Omitted, weight: Int = 1) -> Ranking<Text> {
  Ranking.with_ties(tiers(list), omitted, weight)
}

// Each list is given with its weight.
pub fn table_from(omitted: Omitted, lists: [(Str, Int)]) -> Table<Text> {
  var table = Table<Text>.new()
  for (list, weight) in lists { table.add(ranking(list, omitted, weight)) }
  table
}

pub const no_counts = `{"weight":0,"placed":[],"above":[],"level":[]}`

// A saved table's JSON, from that of its items and of the counts for each kind of list.
pub fn saved_as(items: Str, last: Str, unjudged: Str = no_counts) -> Text {
  `{"items":` + items + `,"last":` + last + `,"unjudged":` + unjudged + "}"
}

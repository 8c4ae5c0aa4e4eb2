// Generic code is proved for the types that it's used with. These claim nothing themselves, and
// only use with Text the calls that no law in proved.stet makes.
part of proved

pub fn points_order(table: Table<Text>) -> PointsOrder<Text> { table.order_by_points() }

pub fn scale_order(table: Table<Text>, scale: [Int]) -> PointsOrder<Text> {
  table.order_by_scale(scale)
}

pub fn average_order(table: Table<Text>) -> AverageOrder<Text> { table.order_by_average() }

pub fn passed_over(order: FinalOrder<Text>, index: Int) -> List<PassedOver<Text>> {
  order.passed_over(index)
}

pub fn head_to_head(table: Table<Text>, a: Text, b: Text) -> HeadToHead<Text> {
  table.head_to_head(a, b)
}

pub fn places(table: Table<Text>, item: Text) -> List<Int>? { table.places(item) }

// `json` and `bytes` both read a table by this call.
pub fn read_table(take saved: SavedTable<Text>) -> Table<Text>? { Table<Text>.from_stand_in(saved) }

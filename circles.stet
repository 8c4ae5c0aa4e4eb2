// Circular majorities.
part of consensus

import graph { Graph }

// A largest group of items in which a chain of majorities leads from each to every other.
pub data Circle<Item> {
  items: List<Item>,  // In ascending order.
  // A shortest way round from the first item. Each pair's `first` has a majority over its `second`,
  // which is the next pair's `first`.
  example: List<HeadToHead<Item>>,
}

// Every circle of majorities lies within one of these groups. They're in order of their first
// items.
pub fn Table.circles(self) -> List<Circle<Item>> {
  items = @items()
  majorities = Graph.of(items, (edit edges, winner) => {
    for number, loser in items {
      if @margin(winner, loser) > 0 { edges.add(number) }
    }
  })

  groups = majorities.strongly_connected_components()
  within_groups =
    majorities.filter_edges((from, edge) => groups.labels[from] == groups.labels[edge.target])

  groups.to_lists()
    .filter(group => group.size > 1)
    .map(group => group.sorted())
    .sorted()
    .map(group => {
      start = group[0]
      path = within_groups.shortest_path(start, end => @margin(items[end], items[start]) > 0)
        else panic("each item in a group is on a circle")
      Circle {
        items: group.map(number => items[number]),
        example: List.filled_by(path.size, at => {
          @head_to_head(items[path[at]], items[path[(at + 1) % path.size]])
        }),
      }
    })
}

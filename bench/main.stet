// Times the package on four kinds of load. The lists are noisy views of one true order.
import consensus { Omitted, Ranking, Table }
import random

fn noisy_list(edit rng: random.Rng, names: [Text], size: Size, omitted: Omitted) -> Ranking<Text> {
  var picked = Set<Int>()
  while picked.size < size { picked.add(rng.below(names.size)) }
  scores = picked.keys().map(number => (number + rng.below(names.size), number))
  Ranking.of(scores.sorted().map(score => names[score.1]), omitted)
}

fn time<E>(label: Str, work: fn() -> Int fails E) fails E {
  start = Clock.monotonic()
  answer = work()
  Console.print("  {label.pad_end(18)}{(Clock.monotonic() - start).ms()} ms ({answer})")
}

fn run(item_count: Size, list_count: Size, list_size: Size, omitted: Omitted) {
  Console.print(
    "{list_count} lists of {list_size} out of {item_count} items, the rest {omitted.name}"
  )
  names = List.filled_by(item_count, number => "item {number}")
  var rng = random.new(1), table = Table<Text>.new()
  lists =
    List.filled_by(min(list_count, 10_000), _ => noisy_list(edit rng, names, list_size, omitted))

  time("add", () => {
    for number in 0..list_count { table.add(lists[number % lists.size]) }
    table.weight()
  })

  time("merge", () => {
    var total = Table<Text>.new()
    total.merge(table)
    total.weight()
  })

  time("order_by_points", () => table.order_by_points().tiers.size)
  time("order_by_average", () => table.order_by_average().tiers.size)
  time("order_by_majority", () => table.order_by_majority().tiers.size)
  time("final_order", () => {
    table.final_order([
      :average,
      :points,
      :scale([3, 2, 1]),
      :casting(names.map(name => [name])),
    ]).tiers.size
  })

  time("circles", () => table.circles().size)
  tiers = table.order_by_points().tiers
  time("disagreements", () => table.disagreements(tiers, limit: 10).size)
  time("rarely_compared", () => table.rarely_compared(2, limit: 10).size)

  // This renames a copy, so that the withdrawals are timed on the table as it was built.
  var renamed = copy table
  time("rename all twice", () => {
    items = renamed.items()
    for item in items { renamed.rename(item, "code for {item}") }
    for item in items { renamed.rename("code for {item}", item) }
    items.size
  })

  time("withdraw", () => {
    for number in 0..list_count { table.withdraw(lists[number % lists.size]) }
    table.weight()
  })
}

fn main() {
  run(item_count: 20, list_count: 1_000_000, list_size: 10, omitted: :last)
  run(item_count: 1000, list_count: 10_000, list_size: 5, omitted: :unjudged)
  run(item_count: 3000, list_count: 10, list_size: 1000, omitted: :last)

  // Nothing is compared, so there are no chains to find, and each tier passes over all the rest.
  run(item_count: 3000, list_count: 30_000, list_size: 1, omitted: :unjudged)
}

import tasks
import server/scenarios { anonymous, kill, start }

with scenarios

fn post(path: Str, change: Change) -> Int { anonymous().post(path, json.encode(change)).status() }

fn stored(path: Str) -> Table<Text> { json.decode<Table<Text>>(anonymous().get(path).body) }

fn vote(items: [Str], omitted: Omitted, weight: Int = 1) -> Vote {
  Vote { tiers: items.map(item => List<Text>.filled(1, item)), omitted, weight }
}

test "every list is stored, whichever item it names first" {
  path = each("/row", "/field")
  scenarios.run(main, () => {
    for _ in 0..60 {
      expect post(path, :add(vote(["tea", "coffee"], :last))) == 204
    }

    for _ in 0..40 {
      expect post(path, :add(vote(["coffee", "tea"], :last))) == 204
    }

    table = stored(path)
    expect table.weight() == 100
    expect table.wins("tea", "coffee") == 60 and table.wins("coffee", "tea") == 40
    expect table.order_by_majority().tiers == [["tea"], ["coffee"]]

    kill()
    start([])
    expect stored(path) == table
  })
}

test "a table is stored after an add, a merge, a rename and a withdrawal" {
  path = each("/row", "/field")
  var other = Table<Text>.new()
  other.add(Ranking.with_ties([["K7", "Bancha"], ["Assam"]], :unjudged, weight: 3))

  scenarios.run(main, () => {
    expect post(path, :add(vote(["Ceylon", "K7", "Assam"], :unjudged, weight: 2))) == 204
    expect post(path, :merge(other)) == 204
    expect post(path, :rename("K7", "Darjeeling")) == 204
    expect post(path, :withdraw(vote(["Ceylon", "Darjeeling", "Assam"], :unjudged))) == 204

    table = stored(path)
    expect table.weight() == 4
    expect table.wins("Darjeeling", "Assam") == 4 and table.wins("Assam", "Darjeeling") == 0
    expect table.ties("Darjeeling", "Bancha") == 3
    expect table.order_by_majority().tiers == [["Bancha", "Ceylon", "Darjeeling"], ["Assam"]]
  })
}

type Name = Int where 0 <= it <= 3
type Small = Int where 0 <= it <= 2

// Each name goes in the tier that's given with it, unless the list already has it.
data Ballot { names: [(Name, Small); 4], omitted: Omitted, weight: Small }

// Many of these withdraw a list that was never added, and some of those succeed.
type Step = add(Ballot) | withdraw(Ballot) | merge(Ballot, Ballot) | rename(Name, Name)

fn Ballot.vote(self) -> Vote {
  var tiers = List.filled(3, List<Text>())
  for (name, tier) in @names {
    if not tiers.any(each => each.has("{name}")) { tiers[tier].push("{name}") }
  }

  Vote { tiers, omitted: @omitted, weight: @weight }
}

fn Step.change(self) -> Change {
  match self {
    :add(ballot) => :add(ballot.vote())
    :withdraw(ballot) => :withdraw(ballot.vote())
    :merge(first, second) => {
      var other = Table<Text>.new()
      for ballot in [first, second] { _ = apply(edit other, :add(ballot.vote())) }
      :merge(other)
    }
    :rename(old_name, new_name) => :rename("{old_name}", "{new_name}")
  }
}

test "after any changes, the store has the table that they make in memory" (steps: [Step; 8]) {
  scenarios.run(main, () => {
    var table = Table<Text>.new()
    for step in steps {
      status = if apply(edit table, step.change()) { 204 } else { 409 }
      expect post("/row", step.change()) == status and post("/field", step.change()) == status
    }

    kill()
    start([])
    expect stored("/row") == table and stored("/field") == table
  })
}

test "lists that arrive together are all stored" {
  path = each("/row", "/field")
  votes = [vote(["c", "b", "a"], :last), vote(["b", "c"], :unjudged), vote(["a", "c"], :last)]
  var table = Table<Text>.new()
  for each in votes { _ = apply(edit table, :add(each)) }

  scenarios.run(main, () => {
    statuses = simulate(only: [], () => tasks.map_index(3, at => post(path, :add(votes[at]))))
    expect statuses == [204, 204, 204] and stored(path) == table
  })
}

// A slow, plain model, which keeps every list and reads the answers off them. Only `ranking` and
// `table_of` call the package.
import consensus { HeadToHead, Omitted, Ranking, Table }

// With so few items, grades and weights, generated lists often overlap, tie and go round in
// circles.
pub const all_items: List<Int> = [0, 1, 2, 3, 4, 5]

pub type Grade = Int where 0 <= it <= 5
pub type Weight = Int where 0 <= it <= 4

// Item i has grades[i]. A higher grade is better, and 0 means that the item is omitted.
pub data Ballot { grades: [Grade; 6], omitted: Omitted, weight: Weight }

pub fn Ballot.tiers(self) -> List<List<Int>> {
  [5, 4, 3, 2, 1].map(grade => all_items.filter(item => @grades[item] == grade))
}

pub fn Ballot.ranking(self) -> Ranking<Int> { Ranking.with_ties(@tiers(), @omitted, @weight) }

pub fn table_of(ballots: [Ballot]) -> Table<Int> {
  var table = Table<Int>.new()
  for ballot in ballots { table.add(ballot.ranking()) }
  table
}

fn weight_where(ballots: [Ballot], holds: fn(Ballot) -> Bool) -> Int {
  ballots.sum(ballot => if holds(ballot) { Int(ballot.weight) } else { 0 })
}

pub fn items(ballots: [Ballot]) -> List<Int> {
  all_items.filter(item => weight_where(ballots, ballot => ballot.grades[item] > 0) > 0)
}

pub fn wins(ballots: [Ballot], a: Int, b: Int) -> Int {
  weight_where(ballots, ballot => {
    ballot.grades[a] > ballot.grades[b] and (ballot.grades[b] > 0 or ballot.omitted == :last)
  })
}

pub fn ties(ballots: [Ballot], a: Int, b: Int) -> Int {
  weight_where(ballots, ballot => a != b and ballot.grades[a] == ballot.grades[b] > 0)
}

pub fn places(ballots: [Ballot], item: Int) -> List<Int> {
  count = items(ballots).size
  List.filled_by(count, index => weight_where(ballots, ballot => {
    if ballot.grades[item] == 0 { return ballot.omitted == :last and index == count - 1 }
    index == ballot.grades.count(grade => grade > ballot.grades[item])
  }))
}

pub fn margin(ballots: [Ballot], a: Int, b: Int) -> Int {
  wins(ballots, a, b) - wins(ballots, b, a)
}

// Whether a chain leads from one item to another, with every margin at least `least`.
pub fn has_chain(margins: [List<Int>], from: Int, to: Int, least: Int) -> Bool {
  var reached = all_items.filter(next => margins[from][next] >= least)
  for _ in all_items {
    reached = all_items.filter(next => {
      reached.has(next) or reached.any(item => margins[item][next] >= least)
    })
  }

  reached.has(to)
}

pub fn margins(ballots: [Ballot]) -> List<List<Int>> {
  named = items(ballots)
  all_items.map(a => {
    all_items.map(b => if named.has(a) and named.has(b) { margin(ballots, a, b) } else { 0 })
  })
}

pub fn strength(margins: [List<Int>], from: Int, to: Int) -> Int {
  var strength = 0
  while has_chain(margins, from, to, strength + 1) { strength += 1 }
  strength
}

pub fn head_to_head(ballots: [Ballot], first: Int, second: Int) -> HeadToHead<Int> {
  HeadToHead {
    first,
    second,
    wins: wins(ballots, first, second),
    losses: wins(ballots, second, first),
    ties: ties(ballots, first, second),
  }
}

pub fn points(ballots: [Ballot], item: Int) -> Int {
  items(ballots).sum(other => margin(ballots, item, other))
}

pub fn comparisons(ballots: [Ballot], item: Int) -> Int {
  items(ballots).sum(other => {
    wins(ballots, item, other) + wins(ballots, other, item) + ties(ballots, item, other)
  })
}

// How many of the items have a lower average than this one.
pub fn lower_averages(ballots: [Ballot], item: Int) -> Int {
  items(ballots).count(other => {
    points(ballots, other) * max(comparisons(ballots, item), 1)
      < points(ballots, item) * max(comparisons(ballots, other), 1)
  })
}

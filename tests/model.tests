// A slow, plain model, which keeps every list and reads the answers off them. Only `ranking`,
// `ranking_with` and `table_of` call the package.
import consensus { HeadToHead, Omitted, PassedOver, Ranking, Table, TieBreaker }
import random

// With so few items, grades and weights, generated lists often overlap, tie and go round in
// circles.
pub const all_items: List<Int> = [0, 1, 2, 3, 4, 5]

pub type Grade = Int where 0 <= it <= 5
pub type Weight = Int where 0 <= it <= 4

// Item i has grades[i]. A higher grade is better, and 0 means that the item is omitted.
pub data Ballot { grades: [Grade; 6], omitted: Omitted, weight: Weight }

pub fn Ballot.tiers(self) -> List<List<Int>> {
  [5, 4, 3, 2, 1].map(grade => all_items.filter(item => @grades[item] == grade))
}

pub fn Ballot.ranking(self) -> Ranking<Int> { Ranking.with_ties(@tiers(), @omitted, @weight) }

// Another name for each item, which is one of the same six.
pub fn shuffled_names(seed: u32) -> List<Int> {
  var rng = random.new(seed), names = copy all_items
  rng.shuffle(edit names)
  names
}

// The same tiers, with names[i] for item i.
pub fn with_names(tiers: [List<Int>], names: [Int]) -> List<List<Int>> {
  tiers.map(tier => tier.map(item => names[item]))
}

pub fn Ballot.ranking_with(self, names: [Int]) -> Ranking<Int> {
  Ranking.with_ties(with_names(@tiers(), names), @omitted, @weight)
}

// The ballot as it would have been with the new name, or none if it would then repeat an item.
pub fn Ballot.renamed(self, old_name: Int, new_name: Int) -> Ballot? {
  if old_name == new_name or @grades[old_name] == 0 { return self }
  if @grades[new_name] > 0 { return none }
  var grades = @grades
  grades.swap(old_name, new_name)
  Ballot { ..self, grades }
}

pub fn table_of(ballots: [Ballot]) -> Table<Int> {
  var table = Table<Int>.new()
  for ballot in ballots { table.add(ballot.ranking()) }
  table
}

fn weight_where(ballots: [Ballot], holds: fn(Ballot) -> Bool) -> Int {
  ballots.sum(ballot => if holds(ballot) { Int(ballot.weight) } else { 0 })
}

pub fn items(ballots: [Ballot]) -> List<Int> {
  all_items.filter(item => weight_where(ballots, ballot => ballot.grades[item] > 0) > 0)
}

pub fn wins(ballots: [Ballot], a: Int, b: Int) -> Int {
  weight_where(ballots, ballot => {
    ballot.grades[a] > ballot.grades[b] and (ballot.grades[b] > 0 or ballot.omitted == :last)
  })
}

pub fn ties(ballots: [Ballot], a: Int, b: Int) -> Int {
  weight_where(ballots, ballot => a != b and ballot.grades[a] == ballot.grades[b] > 0)
}

pub fn places(ballots: [Ballot], item: Int) -> List<Int> {
  count = items(ballots).size
  List.filled_by(count, index => weight_where(ballots, ballot => {
    if ballot.grades[item] == 0 { return ballot.omitted == :last and index == count - 1 }
    index == ballot.grades.count(grade => grade > ballot.grades[item])
  }))
}

pub fn margin(ballots: [Ballot], a: Int, b: Int) -> Int {
  wins(ballots, a, b) - wins(ballots, b, a)
}

// Whether a chain leads from one item to another, with every margin at least `least`.
pub fn has_chain(margins: [List<Int>], from: Int, to: Int, least: Int) -> Bool {
  var reached = all_items.filter(next => margins[from][next] >= least)
  for _ in all_items {
    reached = all_items.filter(next => {
      reached.has(next) or reached.any(item => margins[item][next] >= least)
    })
  }

  reached.has(to)
}

pub fn margins(ballots: [Ballot]) -> List<List<Int>> {
  named = items(ballots)
  all_items.map(a => {
    all_items.map(b => if named.has(a) and named.has(b) { margin(ballots, a, b) } else { 0 })
  })
}

pub fn strength(margins: [List<Int>], from: Int, to: Int) -> Int {
  var strength = 0
  while has_chain(margins, from, to, strength + 1) { strength += 1 }
  strength
}

pub fn head_to_head(ballots: [Ballot], first: Int, second: Int) -> HeadToHead<Int> {
  HeadToHead {
    first,
    second,
    wins: wins(ballots, first, second),
    losses: wins(ballots, second, first),
    ties: ties(ballots, first, second),
  }
}

pub fn points(ballots: [Ballot], item: Int) -> Int {
  items(ballots).sum(other => margin(ballots, item, other))
}

pub fn comparisons(ballots: [Ballot], item: Int) -> Int {
  items(ballots).sum(other => {
    wins(ballots, item, other) + wins(ballots, other, item) + ties(ballots, item, other)
  })
}

// How many of the items have a lower average than this one.
pub fn lower_averages(ballots: [Ballot], item: Int) -> Int {
  items(ballots).count(other => {
    points(ballots, other) * max(comparisons(ballots, item), 1)
      < points(ballots, item) * max(comparisons(ballots, other), 1)
  })
}

// A tie-breaker. A casting list is given by its grades, as a ballot is.
pub type Rule = points | average | scale([Grade; 3]) | casting([Grade; 6])

pub fn Rule.tie_breaker(self) -> TieBreaker<Int> {
  match self {
    :points => :points
    :average => :average
    :scale(scale) => :scale(scale.map(grade => grade - 2))
    :casting(grades) => :casting(Ballot { grades, omitted: :last, weight: 1 }.tiers())
  }
}

// Higher is better.
pub fn score(ballots: [Ballot], rule: Rule, item: Int) -> Int {
  match rule {
    :points => points(ballots, item)
    :average => lower_averages(ballots, item)
    :scale(scale) => {
      var paid = 0
      for index, count in places(ballots, item).first_items(3) {
        paid += count * (scale[index] - 2)
      }

      paid
    }
    :casting(grades) => grades[item]
  }
}

// Whether the chains put each item ahead of each other.
pub fn ahead(ballots: [Ballot]) -> List<List<Bool>> {
  links = margins(ballots)
  strengths = all_items.map(a => all_items.map(b => strength(links, a, b)))
  all_items.map(a => all_items.map(b => strengths[a][b] > strengths[b][a]))
}

// Each tier, with the contenders that it passed over.
pub fn final_order(ballots: [Ballot], rules: [Rule]) -> List<(List<Int>, List<PassedOver<Int>>)> {
  is_ahead = ahead(ballots)
  var unplaced = items(ballots), tiers = List<(List<Int>, List<PassedOver<Int>>)>()
  while not unplaced.is_empty() {
    var left = unplaced.filter(item => not unplaced.any(other => is_ahead[other][item]))
    var dropped = List<PassedOver<Int>>()
    for tie_breaker, rule in rules {
      best = left.map(item => score(ballots, rule, item)).max() else panic("someone contends")
      for item in left {
        if score(ballots, rule, item) < best { dropped.push(PassedOver { item, tie_breaker }) }
      }

      left.retain(item => not dropped.any(each => each.item == item))
    }

    unplaced.retain(item => not left.has(item))
    tiers.push((left, dropped.sorted_by(each => each.item)))
  }

  tiers
}

// A second model, for tables from which a list that was never added has been withdrawn. It keeps
// every list, as model.tests does, but may count one less than never. Only `ranking` calls the
// package.
import consensus { Omitted, Ranking }

// A list of four items at most, and how many times it's counted, which may be below 0.
pub data Entry { grades: [Int; 4], times: Int }

pub fn Entry.ranking(self, omitted: Omitted) -> Ranking<Int> {
  tiers = [4, 3, 2, 1].map(grade => [0, 1, 2, 3].filter(item => @grades[item] == grade))
  Ranking.with_ties(tiers, omitted, @times)
}

// The list as it would have been if item 0 had been called 1.
pub fn Entry.joined(self) -> Entry {
  Entry { ..self, grades: [0, max(@grades[0], @grades[1]), @grades[2], @grades[3]] }
}

fn total(entries: [Entry], holds: fn([Int; 4]) -> Bool) -> Int {
  entries.sum(entry => if holds(entry.grades) { entry.times } else { 0 })
}

// Whether no way of treating an item or a pair happened less than never, and each place exists.
pub fn is_possible(entries: [Entry]) -> Bool {
  item_count = [0, 1, 2, 3].count(item => total(entries, grades => grades[item] > 0) > 0)
  for a in 0..4 {
    for ahead in 0..4 {
      times =
        total(entries, grades => grades[a] > 0 and grades.count(it => it > grades[a]) == ahead)
      if times < 0 or (times > 0 and ahead >= item_count) { return false }
    }

    for b in 0..4 {
      if total(entries, grades => grades[a] > grades[b] > 0) < 0
          or total(entries, grades => grades[a] == grades[b] > 0) < 0
          or total(entries, grades => grades[a] > grades[b] == 0) < 0
          or total(entries, grades => grades[a] == grades[b] == 0) < 0 {
        return false
      }
    }
  }

  true
}

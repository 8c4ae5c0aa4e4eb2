// Laws about several calls. This file is only here for its proofs, and users can't import it.

part proofs/proved, proofs/for_text

import ./chains
import ./consensus {
  AverageOrder, FinalOrder, HeadToHead, MajorityOrder, Omitted, PassedOver, PointsOrder, Ranking,
  SavedTable, Shortlist, Table, TieBreaker,
}
import ./counts { share }
import ./lists { flattened, has_no_repeat }
import ./numbering
import ./ranking { is_level }
import ./tally { Tally, same_tallies }

// From a list as the user wrote it to the table's answers, with no Ranking in between.
pub fn add_list(edit table: Table<Text>, items: [Text], omitted: Omitted, weight: Int) {
  proved require table.is_valid()
  spec before = old table
  claim succeeds == (has_no_repeat(items) and 0 <= weight <= Int.max_value() - before.weight())
  claim if succeeds {
    every i, a in items {
      every j, b in items {
        table.wins(a, b) == before.wins(a, b) + share(i < j, weight)
          and table.ties(a, b) == before.ties(a, b)
      }
    }
  }

  claim if succeeds { counts_omitted(table, before, items, omitted, weight) }

  table.add(Ranking.of(items, omitted, weight))
}

pub fn add_tiers(edit table: Table<Text>, tiers: [List<Text>], omitted: Omitted, weight: Int) {
  proved require table.is_valid()
  spec before = old table
  claim succeeds
    == (has_no_repeat(flattened(tiers)) and 0 <= weight <= Int.max_value() - before.weight())
  claim if succeeds {
    every i in 0..tiers.size {
      every j in 0..tiers.size {
        every a in tiers[i] {
          every b in tiers[j] {
            table.wins(a, b) == before.wins(a, b) + share(i < j, weight)
              and table.ties(a, b) == before.ties(a, b) + share(i == j and a != b, weight)
          }
        }
      }
    }
  }

  claim if succeeds {
    counts_omitted(table, before, flattened(tiers), omitted, weight)
  }

  ranking = Ranking<Text>.with_ties(tiers, omitted, weight)
  prove every i in 0..tiers.size {
    every j in 0..tiers.size {
      every a in tiers[i] {
        every b in tiers[j] {
          ranking.prefers(a, b) == (i < j) and is_level(ranking.places, a, b) == (i == j and a != b)
        }
      }
    }
  }

  table.add(ranking)
}

// An item that a list omits gains no win or tie. If it counts as last, it loses to those named.
pub spec fn counts_omitted(
  table: Table<Text>,
  before: Table<Text>,
  listed: [Text],
  omitted: Omitted,
  weight: Int,
) -> Bool {
  every a: Text {
    every b: Text {
      listed.has(b)
        or (table.wins(a, b)
            == before.wins(a, b) + share(listed.has(a) and omitted == :last, weight)
          and table.wins(b, a) == before.wins(b, a)
          and table.ties(a, b) == before.ties(a, b)
          and table.ties(b, a) == before.ties(b, a))
    }
  }
}

pub fn merges_commute(a: Table<Text>, b: Table<Text>) -> Bool {
  proved require a.is_valid() and b.is_valid()
  claim if a.weight() + b.weight() <= Int.max_value() { succeeds and result }

  var left = copy a, right = copy b
  left.merge(b)
  right.merge(a)
  proof same_tables(left, right)
  left == right
}

pub fn merges_associate(a: Table<Text>, b: Table<Text>, c: Table<Text>) -> Bool {
  proved require a.is_valid() and b.is_valid() and c.is_valid()
  claim if a.weight() + b.weight() + c.weight() <= Int.max_value() { succeeds and result }

  var left = copy a, right = copy a, rest = copy b
  left.merge(b)
  spec both = left
  left.merge(c)
  rest.merge(c)
  right.merge(rest)
  proof sums_associate(a.last, b.last, c.last, both.last, rest.last, left.last, right.last)
  proof sums_associate(
    a.unjudged, b.unjudged, c.unjudged, both.unjudged, rest.unjudged, left.unjudged, right.unjudged,
  )
  left == right
}

// With the two above, this means that it doesn't matter how rankings are ordered or split up.
pub fn adding_is_merging(table: Table<Text>, ranking: Ranking<Text>) -> Bool {
  proved require table.is_valid()
  claim if table.weight() + ranking.weight <= Int.max_value() { succeeds and result }

  var added = copy table, merged = copy table, single = Table<Text>.new()
  spec empty = single
  added.add(ranking)
  single.add(ranking)
  merged.merge(single)
  proof plus_is_sum(table.last, empty.last, single.last, added.last, merged.last, ranking)
  proof plus_is_sum(
    table.unjudged, empty.unjudged, single.unjudged, added.unjudged, merged.unjudged, ranking,
  )
  added == merged
}

// Equal tables may keep their counts in different orders. This shows that it makes no difference,
// so the laws here can be applied one after another.
pub fn equal_tables_merge_alike(a: Table<Text>, b: Table<Text>, other: Table<Text>) -> Bool {
  proved require a.is_valid() and b.is_valid() and other.is_valid()
  claim if a == b and a.weight() + other.weight() <= Int.max_value() { succeeds and result }

  if a != b { return false }
  var left = copy a, right = copy b
  left.merge(other)
  right.merge(other)
  proof equal_sums(a.last, b.last, other.last, left.last, right.last)
  proof equal_sums(a.unjudged, b.unjudged, other.unjudged, left.unjudged, right.unjudged)
  left == right
}

// `later` is any table that comes out equal to adding the ranking last. So this covers a ranking
// that was just added and, with the laws above, one that was added long ago.
pub fn withdrawing_later_undoes_adding(
  table: Table<Text>,
  ranking: Ranking<Text>,
  later: Table<Text>,
) -> Bool {
  proved require table.is_valid() and later.is_valid()
  claim if table.weight() + ranking.weight <= Int.max_value() { succeeds and result }

  var added = copy table, changed = copy later
  added.add(ranking)
  if later != added { return true }
  proof equal_tallies(later.last, added.last)
  proof equal_tallies(later.unjudged, added.unjudged)
  proof added_is_held(later.last, table.last, ranking)
  proof added_is_held(later.unjudged, table.unjudged, ranking)
  changed.withdraw(ranking)
  proof minus_undoes_plus(table.last, added.last, later.last, changed.last, ranking)
  proof minus_undoes_plus(table.unjudged, added.unjudged, later.unjudged, changed.unjudged, ranking)
  changed == table
}

// Each pair is a ranking as it was given, and as it would have been with the new name. `later` is
// any table that equals that of the given ones, however it was added, merged, withdrawn or renamed.
pub fn renaming_corrects_the_lists(
  pairs: [(Ranking<Text>, Ranking<Text>)],
  later: Table<Text>,
  old_name: Text,
  new_name: Text,
) -> Bool {
  proved require later.is_valid() and old_name != new_name
  proved require every pair in pairs { is_corrected(pair.0, pair.1, old_name, new_name) }
  claim if pairs.sum(pair => pair.0.weight) <= Int.max_value() { succeeds and result }

  (given, corrected) = tables_of(pairs, old_name, new_name)
  if later != given or not later.has(old_name) { return true }
  proof equal_rename_alike(later.last, given.last, corrected.last, old_name, new_name)

  // The prover can find this half, but a reader would miss it.
  proof equal_rename_alike(later.unjudged, given.unjudged, corrected.unjudged, old_name, new_name)
  renames_to(later, corrected, old_name, new_name)
}

fn tables_of(
  pairs: [(Ranking<Text>, Ranking<Text>)],
  old_name: Text,
  new_name: Text,
) -> (Table<Text>, Table<Text>) {
  proved require old_name != new_name
  proved require every pair in pairs { is_corrected(pair.0, pair.1, old_name, new_name) }
  claim if pairs.sum(pair => pair.0.weight) <= Int.max_value() { succeeds }
  claim if succeeds {
    result.0.is_valid()
      and result.1.is_valid()
      and result.0.last.are_apart(old_name, new_name)
      and result.0.unjudged.are_apart(old_name, new_name)
      and result.1.is_renamed(result.0, old_name, new_name)
  }

  var given = Table<Text>.new(), corrected = Table<Text>.new()
  for done, pair in pairs {
    invariant given.is_valid() and corrected.is_valid()
    invariant given.weight() == pairs[..done].sum(each => each.0.weight)
    invariant given.last.are_apart(old_name, new_name)
    invariant given.unjudged.are_apart(old_name, new_name)
    invariant corrected.is_renamed(given, old_name, new_name)

    spec given_before = given
    spec corrected_before = corrected
    given.add(pair.0)
    corrected.add(pair.1)
    proof adding_keeps_renamed(
      given_before.last, corrected_before.last, given.last, corrected.last, pair.0, pair.1,
      old_name, new_name,
    )
    proof adding_keeps_renamed(
      given_before.unjudged, corrected_before.unjudged, given.unjudged, corrected.unjudged, pair.0,
      pair.1, old_name, new_name,
    )
  }

  (given, corrected)
}

fn renames_to(table: Table<Text>, corrected: Table<Text>, old_name: Text, new_name: Text) -> Bool {
  proved require table.is_valid() and corrected.is_valid() and table.has(old_name)
  proved require table.last.are_apart(old_name, new_name)
  proved require table.unjudged.are_apart(old_name, new_name)
  proved require corrected.is_renamed(table, old_name, new_name)
  claim succeeds and result

  var renamed = copy table
  proof tally.renamed_can_join(corrected.last, table.last, old_name, new_name)
  proof tally.renamed_can_join(corrected.unjudged, table.unjudged, old_name, new_name)
  renamed.rename(old_name, new_name)
  proof same_tables(renamed, corrected)
  renamed == corrected
}

// The second ranking is the first with the new name in the old one's place. The first can't have
// both names, or the second would repeat an item.
pub spec fn is_corrected(
  given: Ranking<Text>,
  corrected: Ranking<Text>,
  old_name: Text,
  new_name: Text,
) -> Bool {
  corrected.weight == given.weight
    and corrected.omitted == given.omitted
    and not (given.places.has(old_name) and given.places.has(new_name))
    and not corrected.places.has(old_name)
    and corrected.places.get(new_name)
      == given.places.get(if given.places.has(old_name) { old_name } else { new_name })
    and every item: Text {
      item == old_name or item == new_name or corrected.places.get(item) == given.places.get(item)
    }
}

// Many claims are about these calls, and would say nothing if one of them overflowed.
pub fn counts_fit(table: Table<Text>, a: Text, b: Text) -> [Int; 4] {
  proved require table.is_valid()
  claim never panics

  [table.weight(), table.wins(a, b), table.ties(a, b), table.margin(a, b)]
}

// The exceptions are only for those helpers' own indexes and sums.
pub fn majority_order(table: Table<Text>) -> MajorityOrder<Text> {
  proved require table.is_valid()
  claim never panics except [
    numbering.items_of,
    Table.margin,
    Tally.lead,
    chains.pass_through,
    chains.outranks,
  ]

  table.order_by_majority()
}

// Both `order_by_majority` and `final_order` claim that their majority order is well formed.
pub fn strength(order: MajorityOrder<Text>, from: Text, to: Text) -> Int {
  proved require order.is_well_formed()
  claim never panics

  order.strength(from, to)
}

// What a shortlist must never do, whatever the tie-breakers are.
pub fn shortlist(
  table: Table<Text>,
  tie_breakers: [TieBreaker<Text>],
  seats: Int,
) -> (FinalOrder<Text>, Shortlist<Text>) {
  require seats >= 0

  // Nobody is seated while one from the same or an earlier tier is left out.
  claim if succeeds {
    every j in 0..result.0.tiers.size {
      every i in 0..=j {
        every early in result.0.tiers[i] {
          every late in result.0.tiers[j] {
            result.1.has_seat_for(early) or not result.1.has_seat_for(late)
          }
        }
      }
    }
  }

  // A safe item is never left out. The standings don't depend on the tie-breakers.
  claim if succeeds {
    every each in table.order_by_majority().standings {
      each.worst_place > seats or result.1.has_seat_for(each.item)
    }
  }

  order = table.final_order(tie_breakers)
  shortlist = order.shortlist(seats)
  spec all = table.items()
  proof consensus.whole_tiers_are_seated(order, shortlist, all, seats)
  prove every each in order.majority.standings {
    each.worst_place > seats or shortlist.has_seat_for(each.item)
  } by {
    prove order.majority.standings.map(it => it.item).has(each.item)
    consensus.safe_is_seated(order, shortlist, all, seats, each.item)
  }

  (order, shortlist)
}

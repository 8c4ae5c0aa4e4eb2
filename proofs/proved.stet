// Lemmas for the laws in proved.stet.
part of proved

type Counted = Tally<Text>

proof fn same_tables(a: Table<Text>, b: Table<Text>) {
  require a.is_valid(), b.is_valid()
  require a.last.has_same_counts(b.last), a.unjudged.has_same_counts(b.unjudged)
  claim a == b

  // Each half is equal, so the whole is.
  same_tallies(a.last, b.last)
  same_tallies(a.unjudged, b.unjudged)
}

proof fn equal_tallies(a: Counted, b: Counted) {
  require a == b
  claim a.has_same_counts(b)
}

proof fn equal_sums(a: Counted, b: Counted, other: Counted, left: Counted, right: Counted) {
  require left.is_valid(), right.is_valid()
  require a == b, left.is_sum(a, other), right.is_sum(b, other)
  claim left == right

  equal_tallies(a, b)
  same_tallies(left, right)
}

proof fn sums_associate(
  a: Counted,
  b: Counted,
  c: Counted,
  ab: Counted,
  bc: Counted,
  left: Counted,
  right: Counted,
) {
  require left.is_valid(), right.is_valid()
  require ab.is_sum(a, b), bc.is_sum(b, c), left.is_sum(ab, c), right.is_sum(a, bc)
  claim left == right

  same_tallies(left, right)
}

proof fn plus_is_sum(
  before: Counted,
  empty: Counted,
  single: Counted,
  added: Counted,
  merged: Counted,
  ranking: Ranking<Text>,
) {
  require empty.is_valid(), added.is_valid(), merged.is_valid()
  require empty.weight == 0, merged.is_sum(before, single)
  require every a: Text {
    every place: Size { empty.placed.get(a, place) == 0 }
  }

  require (identical(single, empty) and identical(added, before))
    or (single.is_plus(empty, ranking.places, ranking.weight)
      and added.is_plus(before, ranking.places, ranking.weight))
  claim added == merged

  prove every a: Text { empty.named.get(a) == 0 }
  prove every a: Text {
    every b: Text { empty.above.get(a, b) == 0 and empty.level.get(a, b) == 0 }
  }

  same_tallies(added, merged)
}

proof fn minus_undoes_plus(
  before: Counted,
  added: Counted,
  later: Counted,
  after: Counted,
  ranking: Ranking<Text>,
) {
  require before.is_valid(), after.is_valid(), later == added
  require (identical(added, before) and identical(after, later))
    or (added.is_plus(before, ranking.places, ranking.weight)
      and after.is_plus(later, ranking.places, -ranking.weight))
  claim after == before

  equal_tallies(later, added)
  same_tallies(after, before)
}

proof fn added_is_held(after: Counted, before: Counted, ranking: Ranking<Text>) {
  require before.is_valid(), after.is_valid()
  claim if after.is_plus(before, ranking.places, ranking.weight) {
    after.can_withdraw_spec(ranking.places, ranking.weight)
  }

  if after.is_plus(before, ranking.places, ranking.weight) {
    tally.counts_items_left(after, before, ranking.places, ranking.weight)
    tally.omitted_pairs_are_kept(after, before, ranking.places, ranking.weight)
  }
}

proof fn adding_keeps_renamed(
  before: Counted,
  renamed_before: Counted,
  after: Counted,
  renamed_after: Counted,
  given: Ranking<Text>,
  corrected: Ranking<Text>,
  from: Text,
  to: Text,
) {
  require before.are_apart(from, to), renamed_before.is_renamed(before, from, to)
  require is_corrected(given, corrected, from, to)
  require (identical(after, before) and identical(renamed_after, renamed_before))
    or (after.is_plus(before, given.places, given.weight)
      and renamed_after.is_plus(renamed_before, corrected.places, corrected.weight))
  claim after.are_apart(from, to) and renamed_after.is_renamed(after, from, to)
}

proof fn equal_rename_alike(a: Counted, b: Counted, renamed: Counted, from: Text, to: Text) {
  require a == b, b.are_apart(from, to), renamed.is_renamed(b, from, to)
  claim a.are_apart(from, to) and renamed.is_renamed(a, from, to)

  equal_tallies(a, b)
}

// Lemmas for the claims in tie_breaking.stet.
part of tie_breaking

proof fn round_is_added(
  rounds: [Round],
  round: Round,
  strengths: [List<Int>],
  marks: [List<Int>],
  remaining: [Int],
) {
  require are_rounds(rounds, strengths, marks), round.is_fair(marks)
  require is_permutation(chosen(rounds) + remaining, range_list(0, strengths.size))
  require every item in 0..strengths.size {
    round.has_contender(item)
      == (remaining.has(item) and count_ahead(strengths, remaining, item) == 0)
  }

  claim are_rounds(rounds + [round], strengths, marks)

  is_split(chosen(rounds), remaining, strengths.size)
  prove every item in 0..strengths.size {
    round.has_contender(item) == contends(strengths, chosen(rounds), item)
  } by {
    count_range(remaining, other => chains.is_ahead(strengths, other, item))
  }
}

proof fn is_split(early: [Int], late: [Int], count: Int) {
  require is_permutation(early + late, range_list(0, count))
  claim every item in 0..count { early.has(item) != late.has(item) }
}

proof fn tier_is_moved(
  strengths: [List<Int>],
  chosen: [Int],
  tier: [Int],
  before: [Int],
  after: [Int],
) {
  require is_ascending(tier), is_ascending(before), every item in tier { before.has(item) }
  require after == before.filter(item => not tier.has(item))
  require is_permutation(chosen + before, range_list(0, strengths.size))
  claim is_permutation(chosen + tier + after, range_list(0, strengths.size))
  claim is_ascending(after)
  claim every item in after {
    count_ahead(strengths, before, item)
      == count_ahead(strengths, tier, item) + count_ahead(strengths, after, item)
  }

  same_members_sorted(tier, before.filter(item => tier.has(item)), (a, b) => a < b)
}

pub proof fn tiers_are_chosen(rounds: [Round], strengths: [List<Int>], marks: [List<Int>]) {
  require are_rounds(rounds, strengths, marks)
  claim flattened(rounds.map(round => round.tier)) == chosen(rounds)
  claim every round in rounds {
    round.tier.size > 0
      and is_ascending(round.tier)
      and every item in round.tier { 0 <= item < marks.size }
  }
}

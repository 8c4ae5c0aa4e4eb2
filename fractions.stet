// Orders fractions exactly, however large their parts are.

part proofs/fractions

import big { Integer }
import ./lists { flattened }

pub data Fraction { numerator: i128, denominator: i128 } where denominator > 0

// The average of nothing is 0.
pub fn Fraction.average(total: i128, count: i128) -> Fraction {
  if count > 0 {
    Fraction { numerator: total, denominator: count }
  } else {
    Fraction { numerator: 0, denominator: 1 }
  }
}

fn Fraction.exceeds(self, other: Fraction) -> Bool {
  claim result == @is_greater(other)

  product(@numerator, other.denominator).compare(product(other.numerator, @denominator)) > 0
}

// At large weights, this doesn't fit in an i128.
fn product(a: i128, b: i128) -> Integer { Integer.from_i128(a).mul(Integer.from_i128(b)) }

// The fractions' indexes, highest first. Equal fractions share a tier, in the order given.
pub fn tiers(fractions: [Fraction]) -> List<List<Int>> {
  claim is_permutation(flattened(result), range_list(0, fractions.size))
  claim every tier in result {
    tier.size > 0 and every index in tier { 0 <= index < fractions.size }
  }

  claim every i in 0..result.size {
    every j in 0..result.size {
      every a in result[i] {
        every b in result[j] { fractions[a].is_greater(fractions[b]) == (i < j) }
      }
    }
  }

  order = highest_first(fractions)
  var tiers = List<List<Int>>(), start = 0
  while start < order.size {
    invariant 0 <= start <= order.size and flattened(tiers) == order[..start]
    invariant every tier in tiers {
      every index in tier {
        0 <= index < fractions.size and every later in start..order.size {
          fractions[index].is_greater(fractions[order[later]])
        }
      }
    }

    var end = start + 1
    while end < order.size and not fractions[order[start]].exceeds(fractions[order[end]]) {
      invariant every at in start..end {
        not fractions[order[start]].is_greater(fractions[order[at]])
      }

      end += 1
    }

    tiers.push(copy order[start..end])
    start = end
  }

  tiers
}

fn highest_first(fractions: [Fraction]) -> List<Int> {
  claim is_permutation(result, range_list(0, fractions.size))
  claim every index in result { 0 <= index < fractions.size }
  claim every j in 0..result.size {
    every i in 0..j { not fractions[result[j]].is_greater(fractions[result[i]]) }
  }

  var order = List.filled_by(fractions.size, index => Int(index))
  prove every a in order { 0 <= a < fractions.size }
  prove is_strict_weak_order(order, (a, b) => fractions[a].is_greater(fractions[b]))
  prove is_strict_weak_order(order, (a, b) => fractions[a].exceeds(fractions[b]))
  order.sort_with((a, b) => fractions[a].exceeds(fractions[b]))

  // A user's proof may not find these by itself (slow/package_proofs_for_each_type.sh).
  proof {
    prove every a in order { 0 <= a < fractions.size }
    prove every j in 0..order.size {
      every i in 0..j { not fractions[order[j]].exceeds(fractions[order[i]]) }
    }
  }

  order
}

// The rest is for the claims above, and is never compiled.

pub spec fn Fraction.is_greater(self, other: Fraction) -> Bool {
  opaque
  @numerator * other.denominator > other.numerator * @denominator
}

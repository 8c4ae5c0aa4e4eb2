// Orders fractions exactly, however large their parts are.

pub data Fraction { numerator: i128, denominator: i128 } where denominator > 0

// The average of nothing is 0.
pub fn Fraction.average(total: i128, count: i128) -> Fraction {
  if count > 0 {
    Fraction { numerator: total, denominator: count }
  } else {
    Fraction { numerator: 0, denominator: 1 }
  }
}

fn Fraction.exceeds(self, other: Fraction) -> Bool {
  // Cross-multiplying could overflow, but `mul_div` is exact. A number is less than a whole number
  // just if it still is when rounded down.
  match other.numerator.mul_div(@denominator, other.denominator, :floor) {
    some(scaled) => scaled < @numerator
    none => other.numerator < 0  // It's beyond every i128, on one side or the other.
  }
}

// The fractions' indexes, highest first. Equal fractions share a tier, in the order given.
pub fn tiers(fractions: [Fraction]) -> List<List<Int>> {
  var order = List.filled_by(fractions.size, index => Int(index))
  order.sort_with((a, b) => fractions[a].exceeds(fractions[b]))

  var tiers = List<List<Int>>(), start = 0
  for end in 1..=order.size {
    if end == order.size or fractions[order[start]].exceeds(fractions[order[end]]) {
      tiers.push(copy order[start..end])
      start = end
    }
  }

  tiers
}

// The claims say that a score never rises with its count, but not that it falls, or how near it is
// to the formula. This tries both for every count in a catalog of a hundred million items.

import ../logarithm { in_bits, max_score, worth_by_count }

const items = 100_000_000

data Wrong { what: Text, count: Int }

fn main() {
  var previous = max_score
  for count in 0..=items {
    score = worth_by_count(count, items)
    if score >= previous {
      fail Wrong { what: "one more item didn't lower the score", count }
    }

    expected = (F64(items + 1) / F64(count + 1)).log2()
    if (in_bits(score) - expected).abs() >= 5e-9 { fail Wrong { what: "the score is off", count } }
    previous = score
  }
}

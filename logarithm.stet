// Works out what a category is worth from its count, by a logarithm in whole numbers.
//
// Scores are whole numbers until they're shown. Adding floats rounds differently in each order, so
// two items with equally good matches, for different query tags, wouldn't always tie.

// A score counts in units of 2^-30 bits.
const binary_places = 30
const one = 1 << binary_places

// A Set, which holds the items' names, has no room for more.
pub type ItemCount = Int where 0 <= it < 1 << 32

pub const max_score = 32 * one

pub type Score = Int where 0 <= it <= max_score

// Returns log2((items + 1) / (count + 1)), rounded. The 1s keep a category with no items finite.
pub fn worth_by_count(count: ItemCount, items: ItemCount) -> Score {
  require count <= items
  claim result == spec_worth_by_count(count, items)

  proof rarer_is_stronger(count, items, items)
  log2(items + 1) - log2(count + 1)
}

// The claims about scores call this too, so only its own claims can tell if it's wrong.
pub fn in_bits(score: Score) -> F64 {
  claim if score == 0 { result == 0.0 }
  claim if score == one { result == 1.0 }

  F64(score) / F64(one)
}

pub spec fn is_in_bits(bits: F64, score: Int) -> Bool {
  0 <= score <= max_score and identical(bits, in_bits(score))
}

// What `worth_by_count` has to return, with the same rounding.
pub spec fn spec_worth_by_count(count: Int, items: Int) -> Int {
  opaque

  finish_log(0, (items + 1) * one, binary_places) - finish_log(0, (count + 1) * one, binary_places)
}

// A rarer category is never worth less, despite the rounding, and none is worth less than nothing.
pub proof fn rarer_is_stronger(rare: Int, common: Int, items: Int) {
  require 0 <= rare <= common <= items
  claim spec_worth_by_count(rare, items) >= spec_worth_by_count(common, items) >= 0
  claim if items < 1 << 32 { spec_worth_by_count(rare, items) <= max_score }

  log_never_falls(0, (rare + 1) * one, 0, (common + 1) * one, binary_places)
  log_never_falls(0, (common + 1) * one, 0, (items + 1) * one, binary_places)
  if items < 1 << 32 { log_is_in_range(items + 1) }
}

// Halving a number takes 1 from its logarithm, and squaring it doubles its logarithm, which brings
// the next binary place in front of the point.
fn log2(n: Int) -> Int {
  require 1 <= n <= 1 << 32
  claim result == finish_log(0, n * one, binary_places)
  claim 0 <= result <= max_score

  proof log_is_in_range(n)
  var log = 0, rest = n * one, places = binary_places
  while rest >= 2 * one or places > 0 {
    decreases (places, rest)
    invariant finish_log(log, rest, places) == finish_log(0, n * one, binary_places)

    if rest >= 2 * one {
      (log, rest) = (log + 1, rest / 2)
    } else {
      (log, rest, places) = (2 * log, rest * rest / one, places - 1)
    }
  }

  log
}

// What the loop in log2 ends with, from a given state.
spec fn finish_log(log: Int, rest: Int, places: Int) -> Int {
  decreases (max(places, 0), max(rest, 0))
  claim if log >= 0 { result >= log }

  if rest >= 2 * one { return finish_log(log + 1, rest / 2, places) }
  if places <= 0 { log } else { finish_log(2 * log, rest * rest / one, places - 1) }
}

proof fn log_is_in_range(n: Int) {
  require 1 <= n <= 1 << 32
  claim 0 <= finish_log(0, n * one, binary_places) <= max_score

  log_never_falls(0, n * one, 0, (1 << 32) * one, binary_places)
}

proof fn log_never_falls(log: Int, rest: Int, later_log: Int, later_rest: Int, places: Int) {
  require rest >= 0, later_rest >= 0, places >= 0
  require (log == later_log and rest <= later_rest)
    or (log + 1 <= later_log and rest < 2 * one)
    or (log + 2 <= later_log and rest < 4 * one)
  claim finish_log(log, rest, places) <= finish_log(later_log, later_rest, places)
  decreases (places, rest + later_rest)

  if rest >= 2 * one and log == later_log {
    log_never_falls(log + 1, rest / 2, later_log + 1, later_rest / 2, places)
  } else if rest >= 2 * one {
    log_never_falls(log + 1, rest / 2, later_log, later_rest, places)
  } else if later_rest >= 2 * one {
    log_never_falls(log, rest, later_log + 1, later_rest / 2, places)
  } else if places > 0 {
    log_never_falls(
      2 * log,
      rest * rest / one,
      2 * later_log,
      later_rest * later_rest / one,
      places - 1,
    )
  }
}

pub proof fn bits_keep_order(low: Int, high: Int) {
  claim if 0 <= low < high <= max_score { in_bits(low) < in_bits(high) }
  claim if 0 <= low <= max_score { in_bits(low) <= in_bits(low) }
}

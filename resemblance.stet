// Scores two sets of tags both ways, by how much of each one's worth the other accounts for.

part of likeness

// Scores and names each tag's best pairing with the other side's tags.
fn Taxonomy.side(self, tags: [Concept], others: [Concept], pairings: [Pairing?]) -> Side {
  proved require are_known(@hierarchy, tags) and pairings.size == tags.size
  proved require every at, tag in tags { @is_best_pairing(tag, others, pairings[at]) }
  claim @is_side(tags, others, result)

  (matches, total) = @matches_and_total(tags, others, pairings)
  proof total_is_within_worth(self, tags, others)
  Side { coverage: coverage(total, @total_worth(tags)), matches }
}

fn coverage(total: Int, worth: Int) -> F64 {
  proved require 0 <= total <= worth
  claim identical(result, share(total, worth))

  if worth == 0 { 0.0 } else { F64(total) / F64(worth) }
}

fn midway(a: F64, b: F64) -> F64 { (a + b) / 2.0 }

fn both_ways(take first: Side, take second: Side) -> Resemblance {
  Resemblance { score: midway(first.coverage, second.coverage), first, second }
}

// The rest of this file is for the claims above, and is never built.

spec fn Taxonomy.is_resemblance(
  self,
  first: [Concept],
  second: [Concept],
  shown: Resemblance,
) -> Bool {
  identical(shown.score, @spec_resemblance(first, second))
    and @is_side(first, second, shown.first)
    and @is_side(second, first, shown.second)
}

spec fn Taxonomy.is_side(self, tags: [Concept], others: [Concept], shown: Side) -> Bool {
  identical(shown.coverage, @spec_coverage(tags, others))
    and @spec_total_worth(tags) <= Int.max_value()
    and shown.matches.size == tags.size
    and every at, tag in tags { @is_best_match(tag, others, shown.matches[at]) }
}

// Like `spec_coverage`, this comes from the rounded worths, just as the number that a caller sees.
spec fn Taxonomy.spec_resemblance(self, first: [Concept], second: [Concept]) -> F64 {
  claim is_fraction(result)

  (@spec_coverage(first, second) + @spec_coverage(second, first)) / 2.0
}

spec fn Taxonomy.spec_coverage(self, tags: [Concept], others: [Concept]) -> F64 {
  share(@total_score(tags, others), @spec_total_worth(tags))
}

// No call returns a share of numbers outside this range: a tag never scores more than it's worth,
// and a total that overflows panics.
spec fn share(total: Int, worth: Int) -> F64 {
  claim is_fraction(result)

  if 0 <= total <= worth and 0 < worth <= Int.max_value() { F64(total) / F64(worth) } else { 0.0 }
}

// From 0 to 1, and never -0.0, whose bits would be out of order.
spec fn is_fraction(number: F64) -> Bool { 0.0 < number <= 1.0 or identical(number, 0.0) }

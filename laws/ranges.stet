// A resemblance is from 0 to 1, and the same either way round (rule 6 of NOTES.md). The laws on how
// low and how high a score in bits can go are here too.

part of likeness

// A resemblance is from 0 to 1, and exactly the same either way round.
pub proof fn resemblance_is_mutual(taxonomy: Taxonomy, a: List<Text>, b: List<Text>) {
  claim if taxonomy.resemblance(a, b) returns there { 0.0 <= there.score <= 1.0 }
  claim if taxonomy.resemblance(a, b) returns there and taxonomy.resemblance(b, a) returns back {
    identical(there.score, back.score)
      and identical(there.first.coverage, back.second.coverage)
      and identical(there.second.coverage, back.first.coverage)
  }
}

// A score that a caller is shown is never negative, and concepts that share nothing score just 0.
pub proof fn scores_start_at_zero(taxonomy: Taxonomy, a: Text, b: Text) {
  claim if taxonomy.information(a) returns bits { bits >= 0.0 }
  claim if taxonomy.similarity(a, b) returns score { score >= 0.0 }
  claim if taxonomy.similarity(a, b) returns score
      and taxonomy.common_ancestor(a, b) returns ancestor
      and ancestor is none {
    score == 0.0
  }

  names = taxonomy.hierarchy.names
  if names.position(a) is some(first) and names.position(b) is some(second) {
    bits_keep_order(0, taxonomy.best_score(first, [second]))
  }
}

// In a search for dog, nothing scores more than dog is worth, and anything that's tagged dog or
// spaniel scores all of that.
pub proof fn nothing_beats_what_was_asked_for(
  taxonomy: Taxonomy,
  query: List<Text>,
  tags: List<Text>,
) {
  require query.size == 1

  spec hierarchy = taxonomy.hierarchy
  spec wanted = numbered(hierarchy, query)[0]

  claim if taxonomy.compare(query, tags) returns comparison
      and taxonomy.information(query[0]) returns bits {
    comparison.score <= bits
      and if falls_under(hierarchy, numbered(hierarchy, tags), wanted) { comparison.score == bits }
  }

  if tag_set(hierarchy, query) returns asked and tag_set(hierarchy, tags) returns kept {
    prove asked.has(wanted)
    prove asked == [wanted]
    own_worth_is_best(taxonomy, wanted, kept)
    bits_keep_order(taxonomy.best_score(wanted, kept), taxonomy.spec_worth(wanted))
  }
}

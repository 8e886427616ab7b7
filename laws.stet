// The rules that compare two calls. This file is only here for its proofs.

part of likeness

// No concept is more similar to another than to itself, and the order of the two doesn't matter.
pub proof fn is_most_like_itself(taxonomy: Taxonomy, a: Text, b: Text) {
  claim if taxonomy.similarity(a, b) returns other and taxonomy.similarity(a, a) returns own {
    other <= own
  }

  claim if taxonomy.similarity(a, b) returns there and taxonomy.similarity(b, a) returns back {
    there == back
  }

  names = taxonomy.hierarchy.names
  if names.position(a) is some(first) and names.position(b) is some(second) {
    shares_most_with_itself(taxonomy, first, second)
    bits_keep_order(taxonomy.best_score(first, [second]), taxonomy.best_score(first, [first]))
  }
}

proof fn shares_most_with_itself(taxonomy: Taxonomy, a: Concept, b: Concept) {
  claim taxonomy.best_score(a, [b]) <= taxonomy.best_score(a, [a])
  claim taxonomy.best_score(a, [b]) == taxonomy.best_score(b, [a])
}

// An item's repeated or implied tags change neither whether it's accepted nor what's stored, so no
// later call can tell that they were there.
pub proof fn add_ignores_implied_tags(
  taxonomy: Taxonomy,
  item: Text,
  tags: List<Text>,
  longer: List<Text>,
) {
  require adds_nothing(taxonomy.hierarchy, tags, longer)
  claim if after_adding(taxonomy, item, tags) returns plain
      and after_adding(taxonomy, item, longer) returns padded {
    identical(plain, padded)
  }

  same_tag_set(taxonomy.hierarchy, tags, longer)
}

// A claim can't make a call that edits, so this makes it on a copy.
fn after_adding(take taxonomy: Taxonomy, item: Str, tags: [Text]) -> (Taxonomy, Problem?) {
  taxonomy.add(item, tags) catch refusal { return (taxonomy, refusal) }
  (taxonomy, none)
}

// Adding query tags that are repeated or already implied leaves the ranking as it was.
pub proof fn rank_ignores_implied_tags(
  taxonomy: Taxonomy,
  query: List<Text>,
  longer: List<Text>,
  limit: Size,
) {
  require adds_nothing(taxonomy.hierarchy, query, longer)
  claim if taxonomy.rank(query, limit) returns plain
      and taxonomy.rank(longer, limit) returns padded {
    identical(plain, padded)
  }

  same_tag_set(taxonomy.hierarchy, query, longer)
}

// Adding tags that are repeated or already implied changes neither a score nor its explanation,
// whichever side they're added to, and wherever they go in the list.
pub proof fn compare_ignores_implied_tags(
  taxonomy: Taxonomy,
  query: List<Text>,
  longer_query: List<Text>,
  tags: List<Text>,
  longer_tags: List<Text>,
) {
  require adds_nothing(taxonomy.hierarchy, query, longer_query)
  require adds_nothing(taxonomy.hierarchy, tags, longer_tags)
  claim if taxonomy.compare(query, tags) returns plain
      and taxonomy.compare(longer_query, longer_tags) returns padded {
    identical(plain, padded)
  }

  // Both calls read the same two tag sets.
  same_tag_set(taxonomy.hierarchy, query, longer_query)
  same_tag_set(taxonomy.hierarchy, tags, longer_tags)
}

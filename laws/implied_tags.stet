// Adding a tag that's already implied changes nothing (rule 4 of NOTES.md). There's a law for each
// call that takes a list of tags.

part of likeness

// An item's repeated or implied tags change neither whether it's accepted nor what's stored, so no
// later call can tell that they were there.
pub proof fn add_ignores_implied_tags(
  taxonomy: Taxonomy,
  item: Text,
  tags: List<Text>,
  longer: List<Text>,
) {
  require adds_nothing(taxonomy.hierarchy, tags, longer)
  claim if after_adding(taxonomy, item, tags) returns plain
      and after_adding(taxonomy, item, longer) returns padded {
    identical(plain, padded)
  }

  same_tag_set(taxonomy.hierarchy, tags, longer)
}

// Adding tags that are repeated or already implied changes neither a score nor its explanation,
// whichever side they're added to, and wherever they go in the list.
pub proof fn compare_ignores_implied_tags(
  taxonomy: Taxonomy,
  query: List<Text>,
  longer_query: List<Text>,
  tags: List<Text>,
  longer_tags: List<Text>,
) {
  require adds_nothing(taxonomy.hierarchy, query, longer_query)
  require adds_nothing(taxonomy.hierarchy, tags, longer_tags)
  claim if taxonomy.compare(query, tags) returns plain
      and taxonomy.compare(longer_query, longer_tags) returns padded {
    identical(plain, padded)
  }

  // Both calls read the same two tag sets.
  same_tag_set(taxonomy.hierarchy, query, longer_query)
  same_tag_set(taxonomy.hierarchy, tags, longer_tags)
}

// Adding query tags that are repeated or already implied leaves the ranking as it was.
pub proof fn rank_ignores_implied_tags(
  taxonomy: Taxonomy,
  query: List<Text>,
  longer: List<Text>,
  limit: Size,
) {
  require adds_nothing(taxonomy.hierarchy, query, longer)
  claim if taxonomy.rank(query, limit) returns plain
      and taxonomy.rank(longer, limit) returns padded {
    identical(plain, padded)
  }

  same_tag_set(taxonomy.hierarchy, query, longer)
}

// Adding tags that are repeated or already implied changes nothing in a resemblance, whichever side
// they're added to.
pub proof fn resemblance_ignores_implied_tags(
  taxonomy: Taxonomy,
  first: List<Text>,
  longer_first: List<Text>,
  second: List<Text>,
  longer_second: List<Text>,
) {
  require adds_nothing(taxonomy.hierarchy, first, longer_first)
  require adds_nothing(taxonomy.hierarchy, second, longer_second)
  claim if taxonomy.resemblance(first, second) returns plain
      and taxonomy.resemblance(longer_first, longer_second) returns padded {
    identical(plain, padded)
  }

  // Both calls read the same two tag sets.
  same_tag_set(taxonomy.hierarchy, first, longer_first)
  same_tag_set(taxonomy.hierarchy, second, longer_second)
}

// Nor do they change a ranking by resemblance. `add_ignores_implied_tags` covers the items' side.
pub proof fn lookalikes_ignore_implied_tags(
  taxonomy: Taxonomy,
  query: List<Text>,
  longer: List<Text>,
  limit: Size,
  least: F64,
) {
  require adds_nothing(taxonomy.hierarchy, query, longer)
  claim if taxonomy.rank_by_resemblance(query, limit, least) returns plain
      and taxonomy.rank_by_resemblance(longer, limit, least) returns padded {
    identical(plain, padded)
  }

  same_tag_set(taxonomy.hierarchy, query, longer)
}

// The rest of this file is for the laws above.

// A claim can't make a call that edits, so this makes it on a copy.
fn after_adding(take taxonomy: Taxonomy, item: Str, tags: [Text]) -> (Taxonomy, Problem?) {
  taxonomy.add(item, tags) catch refusal { return (taxonomy, refusal) }
  (taxonomy, none)
}

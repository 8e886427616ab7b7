// Nothing is more like another than it's like itself (rule 5 of NOTES.md).

part of likeness

// No concept is more similar to another than to itself, and the order of the two doesn't matter.
pub proof fn is_most_like_itself(taxonomy: Taxonomy, a: Text, b: Text) {
  claim if taxonomy.similarity(a, b) returns other and taxonomy.similarity(a, a) returns own {
    other <= own
  }

  claim if taxonomy.similarity(a, b) returns there and taxonomy.similarity(b, a) returns back {
    there == back
  }

  names = taxonomy.hierarchy.names
  if names.position(a) is some(first) and names.position(b) is some(second) {
    shares_most_with_itself(taxonomy, first, second)
    bits_keep_order(taxonomy.best_score(first, [second]), taxonomy.best_score(first, [first]))
  }
}

// No set resembles another more than itself.
pub proof fn resembles_itself_most(taxonomy: Taxonomy, a: List<Text>, b: List<Text>) {
  claim if taxonomy.resemblance(a, b) returns other and taxonomy.resemblance(a, a) returns own {
    other.score <= own.score
  }

  if taxonomy.resemblance(a, a) returns _
      and tag_set(taxonomy.hierarchy, a) returns ours
      and tag_set(taxonomy.hierarchy, b) returns theirs {
    if taxonomy.spec_total_worth(ours) == 0 {
      worthless_is_unlike(taxonomy, ours, theirs)
    } else {
      covers_itself(taxonomy, ours)
    }
  }
}

// A set that has any tag that's worth anything resembles itself by exactly 1.
pub proof fn resembles_itself_fully(taxonomy: Taxonomy, tags: List<Text>, at: Size) {
  require at < tags.size
  claim if taxonomy.information(tags[at]) returns bits
      and bits > 0.0
      and taxonomy.resemblance(tags, tags) returns own {
    own.score == 1.0
  }

  if taxonomy.information(tags[at]) returns bits
      and bits > 0.0
      and taxonomy.resemblance(tags, tags) returns _
      and tag_set(taxonomy.hierarchy, tags) returns kept {
    concept = numbered(taxonomy.hierarchy, tags)[at]
    prove taxonomy.spec_worth(concept) > 0
    worth_includes_ancestors(taxonomy, kept, concept)
    covers_itself(taxonomy, kept)
  }
}

// The rest of this file is for the laws above.

proof fn shares_most_with_itself(taxonomy: Taxonomy, a: Concept, b: Concept) {
  claim taxonomy.best_score(a, [b]) <= taxonomy.best_score(a, [a])
  claim taxonomy.best_score(a, [b]) == taxonomy.best_score(b, [a])
}

proof fn covers_itself(taxonomy: Taxonomy, tags: [Concept]) {
  require are_known(taxonomy.hierarchy, tags)
  require taxonomy.spec_total_worth(tags) != 0
    and taxonomy.spec_total_worth(tags) <= Int.max_value()
  claim taxonomy.spec_resemblance(tags, tags) == 1.0

  prove every tag in tags { taxonomy.best_score(tag, tags) == taxonomy.spec_worth(tag) } by {
    own_worth_is_best(taxonomy, tag, tags)
  }

  sum_same(tags, tag => taxonomy.best_score(tag, tags), tag => taxonomy.spec_worth(tag))
}

// Tags that are worth nothing have no ancestor that's worth more, so nothing scores against them.
proof fn worthless_is_unlike(taxonomy: Taxonomy, tags: [Concept], others: [Concept]) {
  require are_known(taxonomy.hierarchy, tags) and taxonomy.spec_total_worth(tags) == 0
  claim taxonomy.spec_resemblance(tags, others) == 0.0

  prove every ancestor in 0..taxonomy.counts.size {
    if falls_under(taxonomy.hierarchy, tags, ancestor) { taxonomy.spec_worth(ancestor) <= 0 }
  } by {
    worth_includes_ancestors(taxonomy, tags, ancestor)
  }

  prove taxonomy.total_score(others, tags) == 0
}

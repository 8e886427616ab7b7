// A category's worth is how much it says that two things share it. Inside the package it's a Score,
// which is a rounded whole number. The public call `information` gives the same thing in bits.
//
// A function whose name starts with `spec_` defines, for the claims, what the code of the same name
// has to return. It includes the rounding, so it isn't the formula's true value.

part of likeness

fn Taxonomy.worth(self, concept: Concept) -> Score {
  proved require 0 <= concept < @counts.size

  worth_by_count(@counts[concept], @item_count())
}

fn Taxonomy.total_worth(self, tags: [Concept]) -> Int {
  proved require are_known(@hierarchy, tags)
  claim result == @spec_total_worth(tags)

  var total = 0
  for tag in tags { total = plus(total, @worth(tag)) }

  total
}

// What each category is worth. A logarithm is slow, so categories with the same count share one.
fn Taxonomy.worths(self) -> List<Int> {
  claim @are_worths(result)

  var by_count = Map<ItemCount, Int>()
  List.filled_by(@counts.size, concept => {
    invariant every count, worth in by_count {
      worth == spec_worth_by_count(count, @item_tags.size)
    }

    by_count.get_or_insert_by(@counts[concept], () => @worth(concept))
  })
}

// The rest of this file is for claims, and is never built.

// It's 0 for a number that isn't a category's, so that a sum needs no condition.
spec fn Taxonomy.spec_worth(self, concept: Int) -> Int {
  if 0 <= concept < @counts.size {
    spec_worth_by_count(@counts[concept], @item_tags.size)
  } else {
    0
  }
}

spec fn Taxonomy.spec_total_worth(self, tags: [Concept]) -> Int {
  tags.sum(tag => @spec_worth(tag))
}

spec fn Taxonomy.are_worths(self, worths: [Int]) -> Bool {
  worths.size == @counts.size and every concept, worth in worths { worth == @spec_worth(concept) }
}

proof fn ancestor_is_worth_no_more(taxonomy: Taxonomy, concept: Concept, ancestor: Concept) {
  require is_under(taxonomy.hierarchy, concept, ancestor)
  claim 0 <= taxonomy.spec_worth(ancestor) <= taxonomy.spec_worth(concept)

  prove every tags in taxonomy.item_tags {
    if falls_under(taxonomy.hierarchy, tags, concept) {
      falls_under(taxonomy.hierarchy, tags, ancestor)
    }
  } by {
    falls_further(taxonomy.hierarchy, tags, concept, ancestor)
  }

  rarer_is_stronger(taxonomy.counts[concept], taxonomy.counts[ancestor], taxonomy.item_tags.size)
}

proof fn own_worth_is_best(taxonomy: Taxonomy, tag: Concept, tags: [Concept]) {
  require 0 <= tag < taxonomy.counts.size
  claim taxonomy.best_score(tag, tags) <= taxonomy.spec_worth(tag)
  claim if falls_under(taxonomy.hierarchy, tags, tag) {
    taxonomy.best_score(tag, tags) == taxonomy.spec_worth(tag)
  }

  ancestor_is_worth_no_more(taxonomy, tag, tag)

  // Whatever the tag shares is one of its ancestors, and each of those has all of its items.
  prove every ancestor in 0..taxonomy.counts.size {
    if is_under(taxonomy.hierarchy, tag, ancestor) {
      taxonomy.spec_worth(ancestor) <= taxonomy.spec_worth(tag)
    }
  } by {
    // The prover can find this lemma by itself, but it's the reason that the step holds.
    ancestor_is_worth_no_more(taxonomy, tag, ancestor)
  }
}

// A set is worth at least as much as any category that it falls under.
proof fn worth_includes_ancestors(taxonomy: Taxonomy, tags: [Concept], ancestor: Concept) {
  require are_known(taxonomy.hierarchy, tags) and falls_under(taxonomy.hierarchy, tags, ancestor)
  claim taxonomy.spec_worth(ancestor) <= taxonomy.spec_total_worth(tags)

  prove every tag in tags { taxonomy.spec_worth(tag) >= 0 } by {
    ancestor_is_worth_no_more(taxonomy, tag, tag)
  }

  // The prover can find this step by itself, but it's the reason that the claim holds.
  prove every tag in tags {
    if is_under(taxonomy.hierarchy, tag, ancestor) {
      taxonomy.spec_worth(ancestor) <= taxonomy.spec_worth(tag) <= taxonomy.spec_total_worth(tags)
    }
  } by {
    // The ancestor has all of the tag's items.
    ancestor_is_worth_no_more(taxonomy, tag, ancestor)
  }
}

proof fn total_is_within_worth(taxonomy: Taxonomy, tags: [Concept], others: [Concept]) {
  require are_known(taxonomy.hierarchy, tags)
  claim 0 <= taxonomy.total_score(tags, others) <= taxonomy.spec_total_worth(tags)

  prove every tag in tags { taxonomy.best_score(tag, others) <= taxonomy.spec_worth(tag) } by {
    own_worth_is_best(taxonomy, tag, others)
  }
}

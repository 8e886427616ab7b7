// Rules about what a caller sees, most of which compare two calls. This file is only here for its
// proofs.

part of likeness

// No concept is more similar to another than to itself, and the order of the two doesn't matter.
pub proof fn is_most_like_itself(taxonomy: Taxonomy, a: Text, b: Text) {
  claim if taxonomy.similarity(a, b) returns other and taxonomy.similarity(a, a) returns own {
    other <= own
  }

  claim if taxonomy.similarity(a, b) returns there and taxonomy.similarity(b, a) returns back {
    there == back
  }

  names = taxonomy.hierarchy.names
  if names.position(a) is some(first) and names.position(b) is some(second) {
    shares_most_with_itself(taxonomy, first, second)
    bits_keep_order(taxonomy.best_score(first, [second]), taxonomy.best_score(first, [first]))
  }
}

proof fn shares_most_with_itself(taxonomy: Taxonomy, a: Concept, b: Concept) {
  claim taxonomy.best_score(a, [b]) <= taxonomy.best_score(a, [a])
  claim taxonomy.best_score(a, [b]) == taxonomy.best_score(b, [a])
}

// A score that a caller is shown is never negative, and concepts that share nothing score just 0.
pub proof fn scores_start_at_zero(taxonomy: Taxonomy, a: Text, b: Text) {
  claim if taxonomy.information(a) returns bits { bits >= 0.0 }
  claim if taxonomy.similarity(a, b) returns score { score >= 0.0 }
  claim if taxonomy.similarity(a, b) returns score
      and taxonomy.common_ancestor(a, b) returns ancestor
      and ancestor is none {
    score == 0.0
  }

  names = taxonomy.hierarchy.names
  if names.position(a) is some(first) and names.position(b) is some(second) {
    bits_keep_order(0, taxonomy.best_score(first, [second]))
  }
}

// In a search for dog, nothing scores more than dog is worth, and anything that's tagged dog or
// spaniel scores all of that.
pub proof fn nothing_beats_what_was_asked_for(
  taxonomy: Taxonomy,
  query: List<Text>,
  tags: List<Text>,
) {
  require query.size == 1

  spec hierarchy = taxonomy.hierarchy
  spec wanted = numbered(hierarchy, query)[0]

  claim if taxonomy.compare(query, tags) returns comparison
      and taxonomy.information(query[0]) returns bits {
    comparison.score <= bits
      and if falls_under(hierarchy, numbered(hierarchy, tags), wanted) { comparison.score == bits }
  }

  if tag_set(hierarchy, query) returns asked and tag_set(hierarchy, tags) returns kept {
    prove asked.has(wanted)
    prove asked == [wanted]
    own_worth_is_best(taxonomy, wanted, kept)
    bits_keep_order(taxonomy.best_score(wanted, kept), taxonomy.spec_worth(wanted))
  }
}

// The scores that a caller is shown never rise down a ranking, and no item is listed twice.
pub proof fn hits_are_best_first(
  taxonomy: Taxonomy,
  query: List<Text>,
  limit: Size,
  i: Size,
  j: Size,
) {
  claim if taxonomy.rank(query, limit) returns hits and i < j < hits.size {
    hits[i].score >= hits[j].score and hits[i].item != hits[j].item
  }

  if taxonomy.rank(query, limit) returns hits
      and i < j < hits.size
      and tag_set(taxonomy.hierarchy, query) returns asked {
    bits_keep_order(
      taxonomy.item_score(asked, taxonomy.item_of(hits[j])),
      taxonomy.item_score(asked, taxonomy.item_of(hits[i])),
    )
  }
}

// An item that shares any ancestor with the query is a hit, even one that's worth nothing, unless
// the ranking is full. No other item is.
pub proof fn hits_are_the_related_items(
  taxonomy: Taxonomy,
  query: List<Text>,
  limit: Size,
  item: Size,
) {
  require item < taxonomy.item_tags.size

  spec hierarchy = taxonomy.hierarchy
  spec shares_ancestor = any ancestor in 0..taxonomy.counts.size {
    falls_under(hierarchy, numbered(hierarchy, query), ancestor)
      and falls_under(hierarchy, taxonomy.item_tags[item], ancestor)
  }

  claim if taxonomy.rank(query, limit) returns hits {
    if hits.any(hit => taxonomy.item_of(hit) == item) {
      shares_ancestor
    } else {
      hits.size == limit or not shares_ancestor
    }
  }

  prove every concept in 0..taxonomy.counts.size { taxonomy.spec_worth(concept) >= 0 } by {
    ancestor_is_worth_no_more(taxonomy, concept, concept)
  }

  if tag_set(hierarchy, query) returns asked {
    prove taxonomy.is_related(asked, item) == shares_ancestor
  }
}

// A resemblance is from 0 to 1, and exactly the same either way round.
pub proof fn resemblance_is_mutual(taxonomy: Taxonomy, a: List<Text>, b: List<Text>) {
  claim if taxonomy.resemblance(a, b) returns there { 0.0 <= there.score <= 1.0 }
  claim if taxonomy.resemblance(a, b) returns there and taxonomy.resemblance(b, a) returns back {
    identical(there.score, back.score)
      and identical(there.first.coverage, back.second.coverage)
      and identical(there.second.coverage, back.first.coverage)
  }
}

// No set resembles another more than itself.
pub proof fn resembles_itself_most(taxonomy: Taxonomy, a: List<Text>, b: List<Text>) {
  claim if taxonomy.resemblance(a, b) returns other and taxonomy.resemblance(a, a) returns own {
    other.score <= own.score
  }

  if taxonomy.resemblance(a, a) returns _
      and tag_set(taxonomy.hierarchy, a) returns ours
      and tag_set(taxonomy.hierarchy, b) returns theirs {
    if taxonomy.total_worth(ours) == 0 {
      worthless_is_unlike(taxonomy, ours, theirs)
    } else {
      covers_itself(taxonomy, ours)
    }
  }
}

// A set that has any tag that's worth anything resembles itself by exactly 1.
pub proof fn resembles_itself_fully(taxonomy: Taxonomy, tags: List<Text>, at: Size) {
  require at < tags.size
  claim if taxonomy.information(tags[at]) returns bits
      and bits > 0.0
      and taxonomy.resemblance(tags, tags) returns own {
    own.score == 1.0
  }

  if taxonomy.information(tags[at]) returns bits
      and bits > 0.0
      and taxonomy.resemblance(tags, tags) returns _
      and tag_set(taxonomy.hierarchy, tags) returns kept {
    concept = numbered(taxonomy.hierarchy, tags)[at]
    prove taxonomy.spec_worth(concept) > 0
    worth_includes_ancestors(taxonomy, kept, concept)
    covers_itself(taxonomy, kept)
  }
}

proof fn covers_itself(taxonomy: Taxonomy, tags: [Concept]) {
  require are_known(taxonomy.hierarchy, tags)
  require taxonomy.total_worth(tags) != 0 and taxonomy.total_worth(tags) <= Int.max_value()
  claim taxonomy.spec_resemblance(tags, tags) == 1.0

  prove every tag in tags { taxonomy.best_score(tag, tags) == taxonomy.spec_worth(tag) } by {
    own_worth_is_best(taxonomy, tag, tags)
  }

  sum_same(tags, tag => taxonomy.best_score(tag, tags), tag => taxonomy.spec_worth(tag))
}

// Tags that are worth nothing have no ancestor that's worth more, so nothing scores against them.
proof fn worthless_is_unlike(taxonomy: Taxonomy, tags: [Concept], others: [Concept]) {
  require are_known(taxonomy.hierarchy, tags) and taxonomy.total_worth(tags) == 0
  claim taxonomy.spec_resemblance(tags, others) == 0.0

  prove every ancestor in 0..taxonomy.counts.size {
    if falls_under(taxonomy.hierarchy, tags, ancestor) { taxonomy.spec_worth(ancestor) <= 0 }
  } by {
    worth_includes_ancestors(taxonomy, tags, ancestor)
  }

  prove taxonomy.total_score(others, tags) == 0
}

// In both rankings by resemblance, the scores that a caller is shown never rise or go below the
// least, and no item is listed twice. No item is like itself.
pub proof fn lookalikes_are_best_first(
  taxonomy: Taxonomy,
  query: List<Text>,
  item: Text,
  limit: Size,
  least: F64,
) {
  claim if taxonomy.rank_by_resemblance(query, limit, least) returns hits {
    are_best_first(hits, least)
  }

  claim if taxonomy.items_like(item, limit, least) returns hits {
    are_best_first(hits, least) and every hit in hits { hit.item != item }
  }
}

spec fn are_best_first(hits: [Lookalike], least: F64) -> Bool {
  every j, later in hits {
    later.resemblance.score >= least and every i in 0..j {
      hits[i].resemblance.score >= later.resemblance.score and hits[i].item != later.item
    }
  }
}

// Take any item that a ranking left out, and ask for its resemblance. It's no more than any hit's.
pub proof fn no_closer_item_is_left_out(
  taxonomy: Taxonomy,
  query: List<Text>,
  limit: Size,
  least: F64,
  item: Text,
  tags: List<Text>,
) {
  claim if taxonomy.item_names.position(item) is some(at)
      and tag_set(taxonomy.hierarchy, tags) returns kept
      and kept == taxonomy.item_tags[at]
      and taxonomy.resemblance(query, tags) returns missed
      and taxonomy.rank_by_resemblance(query, limit, least) returns hits
      and not hits.any(hit => hit.item == item) {
    every hit in hits { missed.score <= hit.resemblance.score }
  }

  if taxonomy.item_names.position(item) is some(at)
      and tag_set(taxonomy.hierarchy, query) returns asked
      and taxonomy.rank_by_resemblance(query, limit, least) returns hits
      and not hits.any(hit => hit.item == item) {
    left_out_is_no_closer(taxonomy, Search { query: asked, limit, least }, hits, at)
  }
}

// The same holds for the items like a given one, apart from that item.
pub proof fn no_more_alike_item_is_left_out(
  taxonomy: Taxonomy,
  asked: Text,
  limit: Size,
  least: F64,
  item: Text,
) {
  require item != asked

  claim if taxonomy.item_names.position(asked) is some(own)
      and taxonomy.item_names.position(item) is some(at)
      and taxonomy.items_like(asked, limit, least) returns hits
      and not hits.any(hit => hit.item == item) {
    every hit in hits {
      taxonomy.item_resemblance(taxonomy.item_tags[own], at) <= hit.resemblance.score
    }
  }

  if taxonomy.item_names.position(asked) is some(own)
      and taxonomy.item_names.position(item) is some(at)
      and taxonomy.items_like(asked, limit, least) returns hits
      and not hits.any(hit => hit.item == item) {
    search = Search { query: taxonomy.item_tags[own], limit, least, skipped: own }
    left_out_is_no_closer(taxonomy, search, hits, at)
  }
}

proof fn left_out_is_no_closer(taxonomy: Taxonomy, search: Search, hits: [Lookalike], item: Int) {
  require taxonomy.are_lookalikes(search, hits)
  require 0 <= item < taxonomy.item_tags.size and item != search.skipped
  require every hit in hits { taxonomy.item_named(hit.item) != item }
  claim every hit in hits {
    taxonomy.item_resemblance(search.query, item) <= hit.resemblance.score
  }

  if not taxonomy.is_related(search.query, item) {
    unrelated_is_unlike(taxonomy, search.query, item)
  }
}

// So leaving out an item that shares no ancestor never favors a worse one.
proof fn unrelated_is_unlike(taxonomy: Taxonomy, query: [Concept], item: Int) {
  require 0 <= item < taxonomy.item_tags.size and not taxonomy.is_related(query, item)
  claim taxonomy.item_resemblance(query, item) == 0.0

  tags = taxonomy.item_tags[item]
  prove every concept in 0..taxonomy.counts.size { taxonomy.spec_worth(concept) >= 0 } by {
    ancestor_is_worth_no_more(taxonomy, concept, concept)
  }

  prove every tag in query { taxonomy.best_score(tag, tags) == 0 }
  prove every tag in tags { taxonomy.best_score(tag, query) == 0 }
  prove taxonomy.total_score(query, tags) == 0 and taxonomy.total_score(tags, query) == 0
}

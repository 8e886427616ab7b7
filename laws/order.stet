// No item is ranked below, or left out in favor of, one that scores less (rule 8 of NOTES.md). The
// laws of `rank` come first, and then those of the rankings by resemblance.

part of likeness

// The scores that a caller is shown never rise down a ranking, and no item is listed twice.
pub proof fn hits_are_best_first(
  taxonomy: Taxonomy,
  query: List<Text>,
  limit: Size,
  i: Size,
  j: Size,
) {
  claim if taxonomy.rank(query, limit) returns hits and i < j < hits.size {
    hits[i].score >= hits[j].score and hits[i].item != hits[j].item
  }

  if taxonomy.rank(query, limit) returns hits
      and i < j < hits.size
      and tag_set(taxonomy.hierarchy, query) returns asked {
    bits_keep_order(
      taxonomy.item_score(asked, taxonomy.item_named(hits[j].item)),
      taxonomy.item_score(asked, taxonomy.item_named(hits[i].item)),
    )
  }
}

// An item that shares any ancestor with the query is a hit, even one that's worth nothing, unless
// the ranking is full. No other item is.
pub proof fn hits_are_the_related_items(
  taxonomy: Taxonomy,
  query: List<Text>,
  limit: Size,
  item: Size,
) {
  require item < taxonomy.item_tags.size

  spec hierarchy = taxonomy.hierarchy
  spec shares_ancestor = any ancestor in 0..taxonomy.counts.size {
    falls_under(hierarchy, numbered(hierarchy, query), ancestor)
      and falls_under(hierarchy, taxonomy.item_tags[item], ancestor)
  }

  claim if taxonomy.rank(query, limit) returns hits {
    if hits.any(hit => taxonomy.item_named(hit.item) == item) {
      shares_ancestor
    } else {
      hits.size == limit or not shares_ancestor
    }
  }

  prove every concept in 0..taxonomy.counts.size { taxonomy.spec_worth(concept) >= 0 } by {
    ancestor_is_worth_no_more(taxonomy, concept, concept)
  }

  if tag_set(hierarchy, query) returns asked {
    prove taxonomy.is_related(asked, item) == shares_ancestor
  }
}

// In both rankings by resemblance, the scores that a caller is shown never rise or go below the
// least, and no item is listed twice. No item is like itself.
pub proof fn lookalikes_are_best_first(
  taxonomy: Taxonomy,
  query: List<Text>,
  item: Text,
  limit: Size,
  least: F64,
) {
  claim if taxonomy.rank_by_resemblance(query, limit, least) returns hits {
    are_best_first(hits, least)
  }

  claim if taxonomy.items_like(item, limit, least) returns hits {
    are_best_first(hits, least) and every hit in hits { hit.item != item }
  }
}

// Take any item that a ranking left out, and ask for its resemblance. It's no more than any hit's.
pub proof fn rank_by_resemblance_leaves_out_nothing_closer(
  taxonomy: Taxonomy,
  query: List<Text>,
  limit: Size,
  least: F64,
  item: Text,
  tags: List<Text>,
) {
  claim if taxonomy.item_names.position(item) is some(at)
      and tag_set(taxonomy.hierarchy, tags) returns kept
      and kept == taxonomy.item_tags[at]
      and taxonomy.resemblance(query, tags) returns missed
      and taxonomy.rank_by_resemblance(query, limit, least) returns hits
      and not hits.any(hit => hit.item == item) {
    every hit in hits { missed.score <= hit.resemblance.score }
  }

  if taxonomy.item_names.position(item) is some(at)
      and tag_set(taxonomy.hierarchy, query) returns asked
      and taxonomy.rank_by_resemblance(query, limit, least) returns hits
      and not hits.any(hit => hit.item == item) {
    left_out_is_no_closer(taxonomy, Search { query: asked, limit, least }, hits, at)
  }
}

// The same holds for the items like a given one, apart from that item.
pub proof fn items_like_leaves_out_nothing_closer(
  taxonomy: Taxonomy,
  asked: Text,
  limit: Size,
  least: F64,
  item: Text,
) {
  require item != asked

  claim if taxonomy.item_names.position(asked) is some(own)
      and taxonomy.item_names.position(item) is some(at)
      and taxonomy.items_like(asked, limit, least) returns hits
      and not hits.any(hit => hit.item == item) {
    every hit in hits {
      taxonomy.spec_item_resemblance(taxonomy.item_tags[own], at) <= hit.resemblance.score
    }
  }

  if taxonomy.item_names.position(asked) is some(own)
      and taxonomy.item_names.position(item) is some(at)
      and taxonomy.items_like(asked, limit, least) returns hits
      and not hits.any(hit => hit.item == item) {
    search = Search { query: taxonomy.item_tags[own], limit, least, skipped: own }
    left_out_is_no_closer(taxonomy, search, hits, at)
  }
}

// The rest of this file is for the laws above.

spec fn are_best_first(hits: [Lookalike], least: F64) -> Bool {
  every j, later in hits {
    later.resemblance.score >= least and every i in 0..j {
      hits[i].resemblance.score >= later.resemblance.score and hits[i].item != later.item
    }
  }
}

proof fn left_out_is_no_closer(taxonomy: Taxonomy, search: Search, hits: [Lookalike], item: Int) {
  require taxonomy.are_hits_by_resemblance(search, hits)
  require 0 <= item < taxonomy.item_tags.size and item != search.skipped
  require every hit in hits { taxonomy.item_named(hit.item) != item }
  claim every hit in hits {
    taxonomy.spec_item_resemblance(search.query, item) <= hit.resemblance.score
  }

  if not taxonomy.is_related(search.query, item) {
    unrelated_is_unlike(taxonomy, search.query, item)
  }
}

// So leaving out an item that shares no ancestor never favors a worse one.
proof fn unrelated_is_unlike(taxonomy: Taxonomy, query: [Concept], item: Int) {
  require 0 <= item < taxonomy.item_tags.size and not taxonomy.is_related(query, item)
  claim taxonomy.spec_item_resemblance(query, item) == 0.0

  tags = taxonomy.item_tags[item]
  prove every concept in 0..taxonomy.counts.size { taxonomy.spec_worth(concept) >= 0 } by {
    ancestor_is_worth_no_more(taxonomy, concept, concept)
  }

  prove every tag in query { taxonomy.best_score(tag, tags) == 0 }
  prove every tag in tags { taxonomy.best_score(tag, query) == 0 }
  prove taxonomy.total_score(query, tags) == 0 and taxonomy.total_score(tags, query) == 0
}

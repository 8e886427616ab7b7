// Rules about what a caller sees, most of which compare two calls. This file is only here for its
// proofs.

part of likeness

// No concept is more similar to another than to itself, and the order of the two doesn't matter.
pub proof fn is_most_like_itself(taxonomy: Taxonomy, a: Text, b: Text) {
  claim if taxonomy.similarity(a, b) returns other and taxonomy.similarity(a, a) returns own {
    other <= own
  }

  claim if taxonomy.similarity(a, b) returns there and taxonomy.similarity(b, a) returns back {
    there == back
  }

  names = taxonomy.hierarchy.names
  if names.position(a) is some(first) and names.position(b) is some(second) {
    shares_most_with_itself(taxonomy, first, second)
    bits_keep_order(taxonomy.best_score(first, [second]), taxonomy.best_score(first, [first]))
  }
}

proof fn shares_most_with_itself(taxonomy: Taxonomy, a: Concept, b: Concept) {
  claim taxonomy.best_score(a, [b]) <= taxonomy.best_score(a, [a])
  claim taxonomy.best_score(a, [b]) == taxonomy.best_score(b, [a])
}

// A score that a caller is shown is never negative, and concepts that share nothing score just 0.
pub proof fn scores_start_at_zero(taxonomy: Taxonomy, a: Text, b: Text) {
  claim if taxonomy.information(a) returns bits { bits >= 0.0 }
  claim if taxonomy.similarity(a, b) returns score { score >= 0.0 }
  claim if taxonomy.similarity(a, b) returns score
      and taxonomy.common_ancestor(a, b) returns ancestor
      and ancestor is none {
    score == 0.0
  }

  names = taxonomy.hierarchy.names
  if names.position(a) is some(first) and names.position(b) is some(second) {
    bits_keep_order(0, taxonomy.best_score(first, [second]))
  }
}

// An item's repeated or implied tags change neither whether it's accepted nor what's stored, so no
// later call can tell that they were there.
pub proof fn add_ignores_implied_tags(
  taxonomy: Taxonomy,
  item: Text,
  tags: List<Text>,
  longer: List<Text>,
) {
  require adds_nothing(taxonomy.hierarchy, tags, longer)
  claim if after_adding(taxonomy, item, tags) returns plain
      and after_adding(taxonomy, item, longer) returns padded {
    identical(plain, padded)
  }

  same_tag_set(taxonomy.hierarchy, tags, longer)
}

// A claim can't make a call that edits, so this makes it on a copy.
fn after_adding(take taxonomy: Taxonomy, item: Str, tags: [Text]) -> (Taxonomy, Problem?) {
  taxonomy.add(item, tags) catch refusal { return (taxonomy, refusal) }
  (taxonomy, none)
}

// After a tag is taken off, the catalog is identical to a new one with the same items, added in the
// same order, each with the tags that it now has. So no later call can tell the two apart.
pub proof fn removing_is_like_rebuilding(
  taxonomy: Taxonomy,
  item: Text,
  tag: Text,
  empty: Taxonomy,
  items: List<Listing>,
) {
  require identical(empty.hierarchy, taxonomy.hierarchy) and empty.item_names.size == 0
  claim if after_removing(taxonomy, item, tag) returns corrected
      and corrected.has_just(items)
      and filled_with(empty, items) returns rebuilt {
    identical(corrected, rebuilt)
  }

  maps_go_by_entries()
  if after_removing(taxonomy, item, tag) returns corrected
      and corrected.has_just(items)
      and filled_with(empty, items) returns rebuilt {
    stores_the_same(corrected, rebuilt, items)
  }
}

proof fn stores_the_same(corrected: Taxonomy, rebuilt: Taxonomy, items: [Listing]) {
  require identical(corrected.hierarchy, rebuilt.hierarchy)
  require corrected.has_just(items), rebuilt.was_given(items)
  claim corrected.item_names.keys() == rebuilt.item_names.keys()
  claim corrected.item_tags == rebuilt.item_tags
  claim corrected.counts == rebuilt.counts

  prove every at, tags in corrected.item_tags { tags == rebuilt.item_tags[at] } by {
    prove has_none_implied(corrected.hierarchy, tags)
    same_members_sorted(tags, rebuilt.item_tags[at], (a, b) => a < b)
  }
}

data Listing { name: Text, tags: List<Text> }

// These are the catalog's items, in order. Each one's tags may come in any order, and be repeated.
spec fn Taxonomy.has_just(self, items: [Listing]) -> Bool {
  items.size == @item_names.size and every at, item in items {
    item.name == @item_names.key_at(at) and every tag: Concept {
      numbered(@hierarchy, item.tags).has(tag) == @item_tags[at].has(tag)
    }
  }
}

fn after_removing(take taxonomy: Taxonomy, item: Str, tag: Str) -> Taxonomy {
  taxonomy.remove_tag(item, tag)
  taxonomy
}

fn filled_with(take taxonomy: Taxonomy, items: [Listing]) -> Taxonomy {
  proved require taxonomy.item_names.size == 0
  claim if succeeds {
    identical(result.hierarchy, (old taxonomy).hierarchy) and result.was_given(items)
  }

  for done, item in items {
    invariant taxonomy.was_given(items[..done])

    taxonomy.add(item.name, item.tags)
  }

  taxonomy
}

// These are the catalog's items, in order, once their implied tags are dropped.
spec fn Taxonomy.was_given(self, items: [Listing]) -> Bool {
  items.size == @item_names.size and every at, item in items {
    item.name == @item_names.key_at(at) and every tag: Concept {
      is_most_specific(@hierarchy, numbered(@hierarchy, item.tags), tag) == @item_tags[at].has(tag)
    }
  }
}

// A correction that's accepted really stops the item counting toward that tag. Any other count that
// changes is of a category above the tag, and falls by just that one item.
pub proof fn removing_lowers_just_its_own_counts(
  taxonomy: Taxonomy,
  item: Text,
  tag: Text,
  category: Text,
) {
  spec names = taxonomy.hierarchy.names
  spec is_above = names.position(tag) is some(low)
    and names.position(category) is some(high)
    and is_under(taxonomy.hierarchy, low, high)

  claim if after_removing(taxonomy, item, tag) returns corrected
      and taxonomy.count(category) returns before
      and corrected.count(category) returns after {
    if after == before { category != tag } else { after == before - 1 and is_above }
  }
}

// Adding query tags that are repeated or already implied leaves the ranking as it was.
pub proof fn rank_ignores_implied_tags(
  taxonomy: Taxonomy,
  query: List<Text>,
  longer: List<Text>,
  limit: Size,
) {
  require adds_nothing(taxonomy.hierarchy, query, longer)
  claim if taxonomy.rank(query, limit) returns plain
      and taxonomy.rank(longer, limit) returns padded {
    identical(plain, padded)
  }

  same_tag_set(taxonomy.hierarchy, query, longer)
}

// Adding tags that are repeated or already implied changes neither a score nor its explanation,
// whichever side they're added to, and wherever they go in the list.
pub proof fn compare_ignores_implied_tags(
  taxonomy: Taxonomy,
  query: List<Text>,
  longer_query: List<Text>,
  tags: List<Text>,
  longer_tags: List<Text>,
) {
  require adds_nothing(taxonomy.hierarchy, query, longer_query)
  require adds_nothing(taxonomy.hierarchy, tags, longer_tags)
  claim if taxonomy.compare(query, tags) returns plain
      and taxonomy.compare(longer_query, longer_tags) returns padded {
    identical(plain, padded)
  }

  // Both calls read the same two tag sets.
  same_tag_set(taxonomy.hierarchy, query, longer_query)
  same_tag_set(taxonomy.hierarchy, tags, longer_tags)
}

// In a search for dog, nothing scores more than dog is worth, and anything that's tagged dog or
// spaniel scores all of that.
pub proof fn nothing_beats_what_was_asked_for(
  taxonomy: Taxonomy,
  query: List<Text>,
  tags: List<Text>,
) {
  require query.size == 1

  spec hierarchy = taxonomy.hierarchy
  spec wanted = numbered(hierarchy, query)[0]

  claim if taxonomy.compare(query, tags) returns comparison
      and taxonomy.information(query[0]) returns bits {
    comparison.score <= bits
      and if falls_under(hierarchy, numbered(hierarchy, tags), wanted) { comparison.score == bits }
  }

  if tag_set(hierarchy, query) returns asked and tag_set(hierarchy, tags) returns kept {
    prove asked.has(wanted)
    prove asked == [wanted]
    own_worth_is_best(taxonomy, wanted, kept)
    bits_keep_order(taxonomy.best_score(wanted, kept), taxonomy.spec_worth(wanted))
  }
}

// The scores that a caller is shown never rise down a ranking, and no item is listed twice.
pub proof fn hits_are_best_first(
  taxonomy: Taxonomy,
  query: List<Text>,
  limit: Size,
  i: Size,
  j: Size,
) {
  claim if taxonomy.rank(query, limit) returns hits and i < j < hits.size {
    hits[i].score >= hits[j].score and hits[i].item != hits[j].item
  }

  if taxonomy.rank(query, limit) returns hits
      and i < j < hits.size
      and tag_set(taxonomy.hierarchy, query) returns asked {
    bits_keep_order(
      taxonomy.item_score(asked, taxonomy.item_of(hits[j])),
      taxonomy.item_score(asked, taxonomy.item_of(hits[i])),
    )
  }
}

// An item that shares any ancestor with the query is a hit, even one that's worth nothing, unless
// the ranking is full. No other item is.
pub proof fn hits_are_the_related_items(
  taxonomy: Taxonomy,
  query: List<Text>,
  limit: Size,
  item: Size,
) {
  require item < taxonomy.item_tags.size

  spec hierarchy = taxonomy.hierarchy
  spec shares_ancestor = any ancestor in 0..taxonomy.counts.size {
    falls_under(hierarchy, numbered(hierarchy, query), ancestor)
      and falls_under(hierarchy, taxonomy.item_tags[item], ancestor)
  }

  claim if taxonomy.rank(query, limit) returns hits {
    if hits.any(hit => taxonomy.item_of(hit) == item) {
      shares_ancestor
    } else {
      hits.size == limit or not shares_ancestor
    }
  }

  prove every concept in 0..taxonomy.counts.size { taxonomy.spec_worth(concept) >= 0 } by {
    ancestor_is_worth_no_more(taxonomy, concept, concept)
  }

  if tag_set(hierarchy, query) returns asked {
    prove taxonomy.is_related(asked, item) == shares_ancestor
  }
}

// A resemblance is from 0 to 1, and exactly the same either way round.
pub proof fn resemblance_is_mutual(taxonomy: Taxonomy, a: List<Text>, b: List<Text>) {
  claim if taxonomy.resemblance(a, b) returns there { 0.0 <= there.score <= 1.0 }
  claim if taxonomy.resemblance(a, b) returns there and taxonomy.resemblance(b, a) returns back {
    identical(there.score, back.score)
      and identical(there.first.coverage, back.second.coverage)
      and identical(there.second.coverage, back.first.coverage)
  }
}

// No set resembles another more than itself.
pub proof fn resembles_itself_most(taxonomy: Taxonomy, a: List<Text>, b: List<Text>) {
  claim if taxonomy.resemblance(a, b) returns other and taxonomy.resemblance(a, a) returns own {
    other.score <= own.score
  }

  if taxonomy.resemblance(a, a) returns _
      and tag_set(taxonomy.hierarchy, a) returns ours
      and tag_set(taxonomy.hierarchy, b) returns theirs {
    if taxonomy.total_worth(ours) == 0 {
      worthless_is_unlike(taxonomy, ours, theirs)
    } else {
      covers_itself(taxonomy, ours)
    }
  }
}

// A set that has any tag that's worth anything resembles itself by exactly 1.
pub proof fn resembles_itself_fully(taxonomy: Taxonomy, tags: List<Text>, at: Size) {
  require at < tags.size
  claim if taxonomy.information(tags[at]) returns bits
      and bits > 0.0
      and taxonomy.resemblance(tags, tags) returns own {
    own.score == 1.0
  }

  if taxonomy.information(tags[at]) returns bits
      and bits > 0.0
      and taxonomy.resemblance(tags, tags) returns _
      and tag_set(taxonomy.hierarchy, tags) returns kept {
    concept = numbered(taxonomy.hierarchy, tags)[at]
    prove taxonomy.spec_worth(concept) > 0
    worth_includes_ancestors(taxonomy, kept, concept)
    covers_itself(taxonomy, kept)
  }
}

proof fn covers_itself(taxonomy: Taxonomy, tags: [Concept]) {
  require are_known(taxonomy.hierarchy, tags)
  require taxonomy.total_worth(tags) != 0 and taxonomy.total_worth(tags) <= Int.max_value()
  claim taxonomy.spec_resemblance(tags, tags) == 1.0

  prove every tag in tags { taxonomy.best_score(tag, tags) == taxonomy.spec_worth(tag) } by {
    own_worth_is_best(taxonomy, tag, tags)
  }

  sum_same(tags, tag => taxonomy.best_score(tag, tags), tag => taxonomy.spec_worth(tag))
}

// Tags that are worth nothing have no ancestor that's worth more, so nothing scores against them.
proof fn worthless_is_unlike(taxonomy: Taxonomy, tags: [Concept], others: [Concept]) {
  require are_known(taxonomy.hierarchy, tags) and taxonomy.total_worth(tags) == 0
  claim taxonomy.spec_resemblance(tags, others) == 0.0

  prove every ancestor in 0..taxonomy.counts.size {
    if falls_under(taxonomy.hierarchy, tags, ancestor) { taxonomy.spec_worth(ancestor) <= 0 }
  } by {
    worth_includes_ancestors(taxonomy, tags, ancestor)
  }

  prove taxonomy.total_score(others, tags) == 0
}

// Adding tags that are repeated or already implied changes nothing in a resemblance, whichever side
// they're added to.
pub proof fn resemblance_ignores_implied_tags(
  taxonomy: Taxonomy,
  first: List<Text>,
  longer_first: List<Text>,
  second: List<Text>,
  longer_second: List<Text>,
) {
  require adds_nothing(taxonomy.hierarchy, first, longer_first)
  require adds_nothing(taxonomy.hierarchy, second, longer_second)
  claim if taxonomy.resemblance(first, second) returns plain
      and taxonomy.resemblance(longer_first, longer_second) returns padded {
    identical(plain, padded)
  }

  // Both calls read the same two tag sets.
  same_tag_set(taxonomy.hierarchy, first, longer_first)
  same_tag_set(taxonomy.hierarchy, second, longer_second)
}

// Nor do they change a ranking by resemblance. `add_ignores_implied_tags` covers the items' side.
pub proof fn lookalikes_ignore_implied_tags(
  taxonomy: Taxonomy,
  query: List<Text>,
  longer: List<Text>,
  limit: Size,
  least: F64,
) {
  require adds_nothing(taxonomy.hierarchy, query, longer)
  claim if taxonomy.rank_by_resemblance(query, limit, least) returns plain
      and taxonomy.rank_by_resemblance(longer, limit, least) returns padded {
    identical(plain, padded)
  }

  same_tag_set(taxonomy.hierarchy, query, longer)
}

// In both rankings by resemblance, the scores that a caller is shown never rise or go below the
// least, and no item is listed twice. No item is like itself.
pub proof fn lookalikes_are_best_first(
  taxonomy: Taxonomy,
  query: List<Text>,
  item: Text,
  limit: Size,
  least: F64,
) {
  claim if taxonomy.rank_by_resemblance(query, limit, least) returns hits {
    are_best_first(hits, least)
  }

  claim if taxonomy.items_like(item, limit, least) returns hits {
    are_best_first(hits, least) and every hit in hits { hit.item != item }
  }
}

spec fn are_best_first(hits: [Lookalike], least: F64) -> Bool {
  every j, later in hits {
    later.resemblance.score >= least and every i in 0..j {
      hits[i].resemblance.score >= later.resemblance.score and hits[i].item != later.item
    }
  }
}

// Take any item that a ranking left out, and ask for its resemblance. It's no more than any hit's.
pub proof fn no_closer_item_is_left_out(
  taxonomy: Taxonomy,
  query: List<Text>,
  limit: Size,
  least: F64,
  item: Text,
  tags: List<Text>,
) {
  claim if taxonomy.item_names.position(item) is some(at)
      and tag_set(taxonomy.hierarchy, tags) returns kept
      and kept == taxonomy.item_tags[at]
      and taxonomy.resemblance(query, tags) returns missed
      and taxonomy.rank_by_resemblance(query, limit, least) returns hits
      and not hits.any(hit => hit.item == item) {
    every hit in hits { missed.score <= hit.resemblance.score }
  }

  if taxonomy.item_names.position(item) is some(at)
      and tag_set(taxonomy.hierarchy, query) returns asked
      and taxonomy.rank_by_resemblance(query, limit, least) returns hits
      and not hits.any(hit => hit.item == item) {
    left_out_is_no_closer(taxonomy, Search { query: asked, limit, least }, hits, at)
  }
}

// The same holds for the items like a given one, apart from that item.
pub proof fn no_more_alike_item_is_left_out(
  taxonomy: Taxonomy,
  asked: Text,
  limit: Size,
  least: F64,
  item: Text,
) {
  require item != asked

  claim if taxonomy.item_names.position(asked) is some(own)
      and taxonomy.item_names.position(item) is some(at)
      and taxonomy.items_like(asked, limit, least) returns hits
      and not hits.any(hit => hit.item == item) {
    every hit in hits {
      taxonomy.item_resemblance(taxonomy.item_tags[own], at) <= hit.resemblance.score
    }
  }

  if taxonomy.item_names.position(asked) is some(own)
      and taxonomy.item_names.position(item) is some(at)
      and taxonomy.items_like(asked, limit, least) returns hits
      and not hits.any(hit => hit.item == item) {
    search = Search { query: taxonomy.item_tags[own], limit, least, skipped: own }
    left_out_is_no_closer(taxonomy, search, hits, at)
  }
}

proof fn left_out_is_no_closer(taxonomy: Taxonomy, search: Search, hits: [Lookalike], item: Int) {
  require taxonomy.are_lookalikes(search, hits)
  require 0 <= item < taxonomy.item_tags.size and item != search.skipped
  require every hit in hits { taxonomy.item_named(hit.item) != item }
  claim every hit in hits {
    taxonomy.item_resemblance(search.query, item) <= hit.resemblance.score
  }

  if not taxonomy.is_related(search.query, item) {
    unrelated_is_unlike(taxonomy, search.query, item)
  }
}

// So leaving out an item that shares no ancestor never favors a worse one.
proof fn unrelated_is_unlike(taxonomy: Taxonomy, query: [Concept], item: Int) {
  require 0 <= item < taxonomy.item_tags.size and not taxonomy.is_related(query, item)
  claim taxonomy.item_resemblance(query, item) == 0.0

  tags = taxonomy.item_tags[item]
  prove every concept in 0..taxonomy.counts.size { taxonomy.spec_worth(concept) >= 0 } by {
    ancestor_is_worth_no_more(taxonomy, concept, concept)
  }

  prove every tag in query { taxonomy.best_score(tag, tags) == 0 }
  prove every tag in tags { taxonomy.best_score(tag, query) == 0 }
  prove taxonomy.total_score(query, tags) == 0 and taxonomy.total_score(tags, query) == 0
}

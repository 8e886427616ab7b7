// Scores concepts and tag sets by their most informative shared ancestors, in a hierarchy where a
// category may have several parents. The fewer items there are beneath a shared ancestor, the more
// it counts. Every score is in bits, apart from a resemblance and a coverage, which run from 0
// to 1.

pub module

// A claim says nothing of a call that panics, so each index and sum has to be proved safe.
must only panic explicitly

part worth, matching, resemblance, shortlist, ranking, ranking_one_way, ranking_by_resemblance

// These hold rules about what a caller sees, most of which compare two calls. They're only proofs.
part laws/implied_tags, laws/like_itself, laws/ranges, laws/order, laws/removing

import ./ancestry {
  add_ancestors, adds_nothing, ancestors, are_known, blames_first_unknown, concept_named,
  falls_further, falls_under, has_none_implied, is_closed, is_most_specific, is_tag_set, is_under,
  numbered, same_tag_set, tag_set,
}
import ./hierarchy as hierarchies { Concept, Hierarchy }
import ./logarithm {
  ItemCount, Score, bits_keep_order, in_bits, is_in_bits, max_score, rarer_is_stronger,
  spec_worth_by_count, worth_by_count,
}
import ./problem
import ./soundness { has_problem, is_sound }

// A category's name, and the names of its parents. A root has none.
pub type Category = hierarchies.Category
pub type Problem = problem.Problem

// How well some tags answer a query. The score is the mean of the matches' scores, or 0 for an
// empty query. There's a match for each query tag that no other implies, with the deepest tags
// first.
pub data Comparison { score: F64, matches: List<Match> }

// An item that answers a query, with the score and matches that `compare` gives for its tags.
pub data Hit { item: Text, score: F64, matches: List<Match> }

// The best that a query tag found. If it shares no ancestor with any tag, `via` is none and the
// score is 0.
pub data Match { tag: Text, score: F64, via: Connection? }

// The tag that's most like a query tag, and the ancestor that the two share.
pub data Connection { partner: Text, ancestor: Text }

// How alike two sets of tags are, both ways. The score is the mean of the two sides' coverages.
pub data Resemblance { score: F64, first: Side, second: Side }

// The matches are those that `compare` gives with this side as the query. The coverage is the total
// of their scores over the total worth of their tags, or 0 if the tags are worth nothing.
pub data Side { coverage: F64, matches: List<Match> }

// An item that resembles a query, with what `resemblance` gives for the query and then its tags.
pub data Lookalike { item: Text, resemblance: Resemblance }

// A hierarchy of categories, and the items that are tagged with them.
pub type Taxonomy {
  hierarchy: Hierarchy,
  item_names: Set<Text>,
  item_tags: List<List<Concept>>,
  counts: List<ItemCount>,
}
  claim @item_tags.size == @item_names.size and @counts.size == @hierarchy.parents.size
  claim every tags in @item_tags { is_tag_set(@hierarchy, tags) }
  // No implied tag is stored, so taking a tag off never uncovers another.
  claim every tags in @item_tags { has_none_implied(@hierarchy, tags) }
  // An item counts once toward each category that it falls beneath, however many routes lead there.
  claim every concept, count in @counts {
    count == @item_tags.count(tags => falls_under(@hierarchy, tags, concept))
  }

// Makes a taxonomy with no items. The categories may come in any order. It fails if they're
// circular, if one is listed twice or if a parent isn't listed.
pub fn Taxonomy.new(categories: [Category]) -> Taxonomy fails Problem {
  claim terminates
  claim succeeds == is_sound(categories)
  claim if fails refusal { has_problem(categories, refusal) }
  claim if succeeds {
    result.item_count() == 0 and identical(result.hierarchy, Hierarchy.new(categories))
  }

  hierarchy = Hierarchy.new(categories)
  counts = List.filled(hierarchy.parents.size, ItemCount(0))
  Taxonomy { hierarchy, item_names: Set(), item_tags: [], counts }
}

// Adds an item, which changes the scores of later calls. It fails if the name is in use or a tag
// isn't a category.
pub fn Taxonomy.add(edit self, item: Str, tags: [Text]) fails Problem {
  claim terminates
  claim succeeds
    == (not (old @item_names).has(item) and every tag in tags { @hierarchy.names.has(tag) })
  claim if fails { identical(self, old self) }
  claim if fails refusal {
    blames_first_unknown(@hierarchy, tags, refusal)
      or (refusal is :duplicate_item(name) and name == item and @item_names.has(item))
  }

  claim identical(@hierarchy, old @hierarchy)
  claim if succeeds { @item_names.position(item) == old @item_tags.size }
  claim (old @item_names).items().is_prefix_of(@item_names.items())
  claim if succeeds { @item_tags == old @item_tags + [tag_set(@hierarchy, tags)] }
  claim if succeeds {
    every concept, count in @counts {
      count
        == (old @counts)[concept]
          + Int(falls_under(@hierarchy, numbered(@hierarchy, tags), concept))
    }
  }

  kept = tag_set(@hierarchy, tags)
  if not @item_names.add(item) { fail :duplicate_item(item) }
  change_counts(edit @counts, ancestors(@hierarchy, kept), 1)
  @item_tags.push(kept)
}

// Takes a tag off an item, which keeps its name, its place and its other tags. Those don't include
// any that `add` dropped as implied. It fails if the tag isn't a category, if there's no such item
// or if the item isn't tagged with it.
pub fn Taxonomy.remove_tag(edit self, item: Str, tag: Str) fails Problem {
  claim terminates
  claim succeeds == (old self).is_tagged(item, tag)
  claim if fails { identical(self, old self) }
  claim if fails refusal {
    if not @hierarchy.names.has(tag) {
      blames_first_unknown(@hierarchy, [tag], refusal)
    } else if not @item_names.has(item) {
      refusal is :unknown_item(name) and name == item
    } else {
      refusal is :not_tagged(name, missing) and name == item and missing == tag
    }
  }

  claim identical(@hierarchy, old @hierarchy) and identical(@item_names, old @item_names)
  claim if succeeds {
    @item_names.position(item) is some(at)
      and @hierarchy.names.position(tag) is some(concept)
      and @item_tags
        == (old @item_tags).with_item_at(at, (old @item_tags)[at].filter(other => other != concept))
  }

  removed = concept_named(@hierarchy, tag)
  own = @item_names.position(item) else fail :unknown_item(item)
  if not @item_tags[own].has(removed) { fail :not_tagged(item, tag) }

  // The item still counts toward each category that another of its tags leads to.
  kept = @item_tags[own].filter(other => other != removed)
  lost = ancestors(@hierarchy, [removed]).difference(ancestors(@hierarchy, kept))
  change_counts(edit @counts, lost, -1)
  @item_tags[own] = kept
}

pub fn Taxonomy.item_count(self) -> Size {
  claim terminates
  claim result == @item_names.size

  @item_tags.size
}

// How many items are tagged with this category, or with one beneath it.
pub fn Taxonomy.count(self, category: Str) -> Size fails Problem {
  claim terminates
  claim succeeds == @hierarchy.names.has(category)
  claim if fails refusal { blames_first_unknown(@hierarchy, [category], refusal) }
  claim if @hierarchy.names.position(category) is some(concept) {
    succeeds and result == @item_tags.count(tags => falls_under(@hierarchy, tags, concept))
  }

  @counts[concept_named(@hierarchy, category)]
}

// What it's worth to share this category, in bits: log2((item_count + 1) / (count + 1)).
pub fn Taxonomy.information(self, category: Str) -> F64 fails Problem {
  claim terminates
  claim succeeds == @hierarchy.names.has(category)
  claim if fails refusal { blames_first_unknown(@hierarchy, [category], refusal) }
  claim if succeeds {
    is_in_bits(result, spec_worth_by_count(@count(category), @item_names.size))
  }

  in_bits(@worth(concept_named(@hierarchy, category)))
}

// The information of the rarest ancestor that two concepts share, or 0 if they share none. A
// concept counts as its own ancestor.
pub fn Taxonomy.similarity(self, a: Str, b: Str) -> F64 fails Problem {
  claim terminates
  claim succeeds == (@hierarchy.names.has(a) and @hierarchy.names.has(b))
  claim if fails refusal { blames_first_unknown(@hierarchy, [a, b], refusal) }
  claim if @hierarchy.names.position(a) is some(first)
      and @hierarchy.names.position(b) is some(second) {
    succeeds and is_in_bits(result, @best_score(first, [second]))
  }

  (first, second) = (concept_named(@hierarchy, a), concept_named(@hierarchy, b))
  pairing = @pairings([first], [second])[first]
  proof rarest_is_best(self, first, [second], pairing)
  in_bits(@score_of(pairing))
}

// The ancestor that `similarity` scores, or none if the concepts share none.
pub fn Taxonomy.common_ancestor(self, a: Str, b: Str) -> Text? fails Problem {
  claim terminates
  claim succeeds == (@hierarchy.names.has(a) and @hierarchy.names.has(b))
  claim if fails refusal { blames_first_unknown(@hierarchy, [a, b], refusal) }
  claim if @hierarchy.names.position(a) is some(first)
      and @hierarchy.names.position(b) is some(second) {
    succeeds
      and if result is some(name) {
        @hierarchy.names.position(name) is some(ancestor)
          and @is_best_pairing(first, [second], Pairing { partner: second, ancestor })
      } else {
        @is_best_pairing(first, [second], none)
      }
  }

  (first, second) = (concept_named(@hierarchy, a), concept_named(@hierarchy, b))
  pairing = try @pairings([first], [second])[first]
  @name_of(pairing.ancestor)
}

// Finds each query tag's best partner among `tags`. This runs one way: a tag that's nobody's
// partner costs nothing, but a query tag that finds none lowers the mean.
pub fn Taxonomy.compare(self, query: [Text], tags: [Text]) -> Comparison fails Problem {
  claim terminates
  claim succeeds == every name in query + tags { @hierarchy.names.has(name) }
  claim if fails refusal { blames_first_unknown(@hierarchy, query + tags, refusal) }
  claim if succeeds {
    @explains(tag_set(@hierarchy, query), tag_set(@hierarchy, tags), result)
  }

  (asked, offered) = (tag_set(@hierarchy, query), tag_set(@hierarchy, tags))
  pairings = @pairings(asked, offered)
  @explain(asked, offered, asked.map(tag => pairings[tag]))
}

// Returns the `limit` items that best answer the query, best first. Those with equal scores are in
// the order in which they were added. An item that shares no ancestor with the query is left out.
pub fn Taxonomy.rank(self, query: [Text], limit: Size) -> List<Hit> fails Problem {
  claim terminates
  claim succeeds == every name in query { @hierarchy.names.has(name) }
  claim if fails refusal { blames_first_unknown(@hierarchy, query, refusal) }
  claim if succeeds { @are_hits_one_way(tag_set(@hierarchy, query), limit, result) }

  @hits_one_way(tag_set(@hierarchy, query), limit)
}

// Compares two sets of tags both ways, so a tag on either side that finds no good partner lowers
// the score.
pub fn Taxonomy.resemblance(self, first: [Text], second: [Text]) -> Resemblance fails Problem {
  claim terminates
  claim succeeds == every name in first + second { @hierarchy.names.has(name) }
  claim if fails refusal { blames_first_unknown(@hierarchy, first + second, refusal) }
  claim if succeeds {
    @is_resemblance(tag_set(@hierarchy, first), tag_set(@hierarchy, second), result)
  }

  (ours, theirs) = (tag_set(@hierarchy, first), tag_set(@hierarchy, second))
  (there, back) = (@pairings(ours, theirs), @pairings(theirs, ours))
  both_ways(
    @side(ours, theirs, ours.map(tag => there[tag])),
    @side(theirs, ours, theirs.map(tag => back[tag])),
  )
}

// Returns the `limit` items that most resemble the query, best first. Those with equal resemblances
// are in the order in which they were added. An item is left out if it shares no ancestor with the
// query, or if its resemblance is below `least`, which has to be from 0 to 1.
pub fn Taxonomy.rank_by_resemblance(self, query: [Text], limit: Size, least: F64) -> List<Lookalike>
    fails Problem {
  spec is_known = every name in query { @hierarchy.names.has(name) }

  claim terminates
  claim succeeds == (is_known and 0.0 <= least <= 1.0)
  claim if fails refusal {
    if is_known {
      blames_least(least, refusal)
    } else {
      blames_first_unknown(@hierarchy, query, refusal)
    }
  }

  claim if succeeds {
    @are_hits_by_resemblance(Search { query: tag_set(@hierarchy, query), limit, least }, result)
  }

  asked = tag_set(@hierarchy, query)
  check_least(least)
  @hits_by_resemblance(Search { query: asked, limit, least })
}

// Ranks as `rank_by_resemblance` does, with this item's tags as the query. The item itself is left
// out, and takes up none of the limit. It fails if there's no such item.
pub fn Taxonomy.items_like(self, item: Str, limit: Size, least: F64) -> List<Lookalike>
    fails Problem {
  claim terminates
  claim succeeds == (@item_names.has(item) and 0.0 <= least <= 1.0)
  claim if fails refusal {
    if @item_names.has(item) {
      blames_least(least, refusal)
    } else {
      refusal is :unknown_item(name) and name == item
    }
  }

  claim if succeeds {
    @item_names.position(item) is some(own)
      and @are_hits_by_resemblance(
        Search { query: @item_tags[own], limit, least, skipped: own },
        result,
      )
  }

  own = @item_names.position(item) else fail :unknown_item(item)
  check_least(least)
  @hits_by_resemblance(Search { query: @item_tags[own], limit, least, skipped: own })
}

// The public calls end here.

// The concepts are a set, so each count changes just once. It's inlined to make `change` a
// constant.
inline fn change_counts(edit counts: List<ItemCount>, concepts: Set<Concept>, change: Int) {
  proved require every concept in concepts {
    0 <= concept < counts.size and 0 <= counts[concept] + change < 1 << 32
  }

  claim counts.size == old counts.size
  claim every concept, count in counts {
    count == (old counts)[concept] + if concepts.has(concept) { change } else { 0 }
  }

  for concept in concepts {
    invariant every at, count in counts {
      count == (old counts)[at] + if concepts.has(at) and not _rest.has(at) { change } else { 0 }
    }

    counts[concept] += change
  }
}

// The rest of this file is for the claims above, and is never built.

spec fn Taxonomy.is_tagged(self, item: Str, tag: Str) -> Bool {
  @item_names.position(item) is some(at)
    and @hierarchy.names.position(tag) is some(concept)
    and @item_tags[at].has(concept)
}

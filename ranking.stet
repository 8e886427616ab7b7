// What the two rankings share. ranking_one_way.stet and ranking_by_resemblance.stet each take the
// same three steps, in functions whose names end as the file's does:
// 1. `candidates_…` scores the items. Each query tag takes one pass over the hierarchy, in
//    `scores_against`, and one over the items' tags, in `add_scores`.
// 2. `best_items_…` keeps as many of the best candidates as the limit allows (shortlist.stet).
// 3. `hits_…` finds the matches of just those items. Each query tag takes one more walk, in
//    `pairings_with_items`.

part of likeness

// Stands for the score of something that shares no ancestor, which is worse than any real score.
const unrelated = -1

// For each concept, the score of the best ancestor that it shares with the tag, or `unrelated`.
fn Taxonomy.scores_against(self, tag: Concept) -> List<Int> {
  proved require 0 <= tag < @counts.size
  claim @are_scores_against(tag, result)

  above = ancestors(@hierarchy, [tag])
  var scores = List.filled(@counts.size, unrelated)
  for ancestor in above {
    invariant every concept, score in scores {
      score
        == if above.has(concept) and not _rest.has(concept) {
          @spec_worth(concept)
        } else {
          unrelated
        }
    }

    scores[ancestor] = @worth(ancestor)
  }

  // The best is the concept itself or the best of a parent, and parents have higher numbers.
  for concept in reverse 0..@counts.size {
    invariant every done in concept..@counts.size {
      scores[done] == @best_among(done, [tag], @counts.size)
    }

    inherited = highest(scores, @hierarchy.parents[concept])
    proof own_or_inherited(self, concept, [tag], scores, inherited)
    scores[concept] = max(scores[concept], inherited)
  }

  scores
}

// Adds one query tag's best score to each item's total. A total stays `unrelated` until the item
// shares an ancestor with some query tag.
fn Taxonomy.add_scores(self, tag: Concept, scores: [Int], edit totals: List<Int>) {
  proved require 0 <= tag < @counts.size and totals.size == @item_tags.size
  proved require @are_scores_against(tag, scores)
  claim totals.size == old totals.size
  claim every item, total in totals { total == @total_with(tag, item, (old totals)[item]) }

  for item, tags in @item_tags {
    best = highest(scores, tags)
    proof best_of_tags(self, tag, tags, scores, best)
    if best != unrelated { totals[item] = plus(max(totals[item], 0), best) }
  }
}

fn highest(scores: [Int], concepts: [Concept]) -> Int {
  proved require every concept in concepts { 0 <= concept < scores.size }
  claim is_highest(scores, concepts, result)

  var best = unrelated
  for concept in concepts { best = max(best, scores[concept]) }

  best
}

// Finds a query tag's best pairing with each item. Two concepts share the same ancestors either way
// round, so this asks for all of the items' tags at once, and they share one walk.
fn Taxonomy.pairings_with_items(self, tag: Concept, items: [Int]) -> List<Pairing?> {
  proved require 0 <= tag < @counts.size and every item in items { 0 <= item < @item_tags.size }
  claim result.size == items.size
  claim every at, item in items { @is_best_pairing(tag, @item_tags[item], result[at]) }

  turned = @pairings(@tags_of(items), [tag])
  items.map(item => @pair_with_item(tag, @item_tags[item], turned))
}

fn Taxonomy.tags_of(self, items: [Int]) -> List<Concept> {
  proved require every item in items { 0 <= item < @item_tags.size }
  claim are_known(@hierarchy, result)
  claim every item in items {
    every own in @item_tags[item] { result.has(own) }
  }

  var their_tags = List<Concept>()
  for item in items { their_tags.extend(@item_tags[item]) }

  their_tags
}

// `turned` has the pairing of each of the item's tags with the query tag.
fn Taxonomy.pair_with_item(self, tag: Concept, tags: [Concept], turned: Pairings) -> Pairing? {
  proved require every own in tags {
    turned.has(own) and @is_best_pairing(own, [tag], turned[own])
  }

  claim @is_best_pairing(tag, tags, result)

  @best_of(tags.filter_map(partner => Pairing { partner, ancestor: try turned[partner]?.ancestor }))
}

// The rest of this file is for claims, and is never built.

spec fn Taxonomy.item_named(self, name: Text) -> Int { @item_names.position(name) else -1 }

// The items are in order, and one that qualifies is only left out if `limit` others are above it.
spec fn Taxonomy.are_best_items(
  self,
  limit: Int,
  items: [Int],
  qualifies: fn(Int) -> Bool,
  is_above: fn(Int, Int) -> Bool,
) -> Bool {
  items.size <= limit
    and (every item in items { qualifies(item) })
    and (every j in 0..items.size {
      every i in 0..j { is_above(items[i], items[j]) }
    })
    and every other in 0..@item_tags.size {
      if qualifies(other) and not items.has(other) {
        items.size == limit and every item in items { is_above(item, other) }
      }
    }
}

// Of the first `size` items, just those that qualify are listed, in the order of their adding.
spec fn lists_in_order(size: Int, candidates: [Candidate], qualifies: fn(Int) -> Bool) -> Bool {
  (every each in candidates { each.item < size and qualifies(each.item) })
    and (every j in 0..candidates.size {
      every i in 0..j { candidates[i].item < candidates[j].item }
    })
    and every item in 0..size {
      if qualifies(item) {
        any each in candidates { each.item == item }
      }
    }
}

spec fn Taxonomy.is_related(self, query: [Concept], item: Int) -> Bool {
  0 <= item < @item_tags.size and any tag in query {
    @best_among(tag, @item_tags[item], @counts.size) != unrelated
  }
}

spec fn Taxonomy.are_totals(self, query: [Concept], totals: [Int]) -> Bool {
  totals.size == @item_tags.size and every item, total in totals {
    max(total, 0) == @total_score(query, @item_tags[item])
      and total >= unrelated
      and (total != unrelated) == @is_related(query, item)
  }
}

spec fn Taxonomy.are_scores_against(self, tag: Concept, scores: [Int]) -> Bool {
  scores.size == @counts.size
    and every concept, score in scores { score == @best_among(concept, [tag], @counts.size) }
}

spec fn Taxonomy.total_with(self, tag: Concept, item: Int, total: Int) -> Int {
  require 0 <= item < @item_tags.size

  best = @best_among(tag, @item_tags[item], @counts.size)
  if best == unrelated { total } else { max(total, 0) + best }
}

spec fn is_highest(scores: [Int], concepts: [Concept], best: Int) -> Bool {
  best >= unrelated
    and (every concept in concepts { 0 <= concept < scores.size and scores[concept] <= best })
    and (best == unrelated or any concept in concepts { scores[concept] == best })
}

// The best that a tag shares with a set is the best that it shares with one of its members.
proof fn best_of_tags(taxonomy: Taxonomy, tag: Concept, tags: [Concept], scores: [Int], best: Int) {
  require is_highest(scores, tags, best)
  require every each in tags {
    scores[each] == taxonomy.best_among(each, [tag], taxonomy.counts.size)
  }

  claim best == taxonomy.best_among(tag, tags, taxonomy.counts.size)
}

proof fn own_or_inherited(
  taxonomy: Taxonomy,
  concept: Concept,
  tags: [Concept],
  scores: [Int],
  inherited: Int,
) {
  require 0 <= concept < taxonomy.counts.size

  spec size = taxonomy.counts.size
  spec parents = taxonomy.hierarchy.parents[concept]
  spec is_above = falls_under(taxonomy.hierarchy, tags, concept)

  require is_highest(scores, parents, inherited)
  require every parent in parents { scores[parent] == taxonomy.best_among(parent, tags, size) }

  claim taxonomy.best_among(concept, tags, size)
    == max(if is_above { taxonomy.spec_worth(concept) } else { unrelated }, inherited)

  prove every ancestor in 0..size {
    taxonomy.is_shared(concept, tags, ancestor)
      == ((ancestor == concept and is_above)
        or any parent in parents { taxonomy.is_shared(parent, tags, ancestor) })
  }
}

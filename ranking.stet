// Finds the items that best answer a query. Each query tag takes one pass over the hierarchy and
// one over the items' tags, and then one more walk to explain just the items that are chosen.

part of likeness

// Stands for the score of something that shares no ancestor, which is worse than any real score.
const unrelated = -1

data Candidate { item: Int, score: Score }

fn Taxonomy.best_hits(self, query: [Concept], limit: Size) -> List<Hit> {
  proved require are_known(@hierarchy, query)
  claim @are_best_hits(query, limit, result)

  items = @best_items(query, limit)
  by_tag = query.map(tag => @pairings_with_items(tag, items))
  var hits = List<Hit>()
  for done, item in items {
    invariant hits.size == done
    invariant every at in 0..done {
      @item_of(hits[at]) == items[at] and @is_explained(query, hits[at])
    }

    pairings = by_tag.map(by_item => by_item[done])
    Comparison { score, matches } = @explain(query, @item_tags[item], pairings)
    hits.push(Hit { item: @item_names.key_at(item), score, matches })
  }

  hits
}

// Finds a query tag's best pairing with each item. Two concepts share the same ancestors either way
// round, so this asks for all of the items' tags at once, and they share one walk.
fn Taxonomy.pairings_with_items(self, tag: Concept, items: [Int]) -> List<Pairing?> {
  proved require 0 <= tag < @counts.size and every item in items { 0 <= item < @item_tags.size }
  claim result.size == items.size
  claim every at, item in items { @is_best_pairing(tag, @item_tags[item], result[at]) }

  turned = @pairings(@tags_of(items), [tag])
  items.map(item => @pair_with_item(tag, @item_tags[item], turned))
}

fn Taxonomy.tags_of(self, items: [Int]) -> List<Concept> {
  proved require every item in items { 0 <= item < @item_tags.size }
  claim are_known(@hierarchy, result)
  claim every item in items {
    every own in @item_tags[item] { result.has(own) }
  }

  var their_tags = List<Concept>()
  for item in items { their_tags.extend(@item_tags[item]) }

  their_tags
}

// `turned` has the pairing of each of the item's tags with the query tag.
fn Taxonomy.pair_with_item(self, tag: Concept, tags: [Concept], turned: Pairings) -> Pairing? {
  proved require every own in tags {
    turned.has(own) and @is_best_pairing(own, [tag], turned[own])
  }

  claim @is_best_pairing(tag, tags, result)

  @best_of(tags.filter_map(partner => Pairing { partner, ancestor: try turned[partner]?.ancestor }))
}

fn Taxonomy.best_items(self, query: [Concept], limit: Size) -> List<Int> {
  proved require are_known(@hierarchy, query)
  claim @are_best_items(query, limit, result)

  var candidates = @candidates(query)
  candidates.sort_by_int(candidate => -candidate.score)

  // The sort is stable, so items that tie stay in the order in which they were added.
  prove every j in 0..candidates.size {
    every i in 0..j { @ranks_above(query, candidates[i].item, candidates[j].item) }
  }

  candidates.first_items(limit).map(candidate => candidate.item)
}

// Returns the items that share an ancestor with some query tag, in the order they were added.
fn Taxonomy.candidates(self, query: [Concept]) -> List<Candidate> {
  proved require are_known(@hierarchy, query)
  claim @are_candidates(query, @item_tags.size, result)

  var candidates = List<Candidate>()
  totals = @totals(query)
  for item, total in totals {
    invariant @are_candidates(query, item, candidates)

    if total != unrelated {
      proof total_is_in_range(self, query, @item_tags[item])
      candidates.push(Candidate { item, score: mean(total, query.size) })
    }
  }

  candidates
}

// For each item, the sum of the query tags' best scores.
fn Taxonomy.totals(self, query: [Concept]) -> List<Int> {
  proved require are_known(@hierarchy, query)
  claim @are_totals(query, result)

  var totals = List.filled(@item_tags.size, unrelated)
  for tag in query { @add_scores(tag, edit totals) }

  totals
}

fn Taxonomy.add_scores(self, tag: Concept, edit totals: List<Int>) {
  proved require 0 <= tag < @counts.size and totals.size == @item_tags.size
  claim totals.size == old totals.size
  claim every item, total in totals { total == @total_with(tag, item, (old totals)[item]) }

  scores = @scores_against([tag])
  for item, tags in @item_tags {
    best = highest(scores, tags)
    proof best_of_tags(self, tag, tags, scores, best)
    if best != unrelated { totals[item] = plus(max(totals[item], 0), best) }
  }
}

// For each concept, the score of the best ancestor that it shares with the tags. That's either the
// concept itself or the best of a parent, and parents have higher numbers.
fn Taxonomy.scores_against(self, tags: [Concept]) -> List<Int> {
  proved require are_known(@hierarchy, tags)
  claim result.size == @counts.size
  claim every concept, score in result { score == @best_among(concept, tags, @counts.size) }

  above = ancestors(@hierarchy, tags)
  var scores = List.filled(@counts.size, unrelated)
  for concept in reverse 0..@counts.size {
    invariant every done in concept..@counts.size {
      scores[done] == @best_among(done, tags, @counts.size)
    }

    own = if above.has(concept) { @worth(concept) } else { unrelated }
    inherited = highest(scores, @hierarchy.parents[concept])
    proof own_or_inherited(self, concept, tags, scores, inherited)
    scores[concept] = max(own, inherited)
  }

  scores
}

fn highest(scores: [Int], concepts: [Concept]) -> Int {
  proved require every concept in concepts { 0 <= concept < scores.size }
  claim is_highest(scores, concepts, result)

  var best = unrelated
  for concept in concepts { best = max(best, scores[concept]) }

  best
}

// The rest of this file is for the claims above, and is never built.

spec fn Taxonomy.are_best_hits(self, query: [Concept], limit: Int, hits: [Hit]) -> Bool {
  @are_best_items(query, limit, hits.map(hit => @item_of(hit)))
    and every hit in hits { @is_explained(query, hit) }
}

spec fn Taxonomy.item_of(self, hit: Hit) -> Int { @item_names.position(hit.item) else -1 }

spec fn Taxonomy.is_explained(self, query: [Concept], hit: Hit) -> Bool {
  @item_tags.get(@item_of(hit)) is some(tags)
    and @explains(query, tags, Comparison { score: hit.score, matches: hit.matches })
}

// The items are in order, and a related one is only left out if `limit` others rank above it.
spec fn Taxonomy.are_best_items(self, query: [Concept], limit: Int, items: [Int]) -> Bool {
  items.size <= limit
    and (every item in items { @is_related(query, item) })
    and (every j in 0..items.size {
      every i in 0..j { @ranks_above(query, items[i], items[j]) }
    })
    and every other in 0..@item_tags.size {
      if @is_related(query, other) and not items.has(other) {
        items.size == limit and every item in items { @ranks_above(query, item, other) }
      }
    }
}

spec fn Taxonomy.ranks_above(self, query: [Concept], item: Int, other: Int) -> Bool {
  (score, other_score) = (@item_score(query, item), @item_score(query, other))
  score > other_score or (score == other_score and item < other)
}

spec fn Taxonomy.item_score(self, query: [Concept], item: Int) -> Int {
  if 0 <= item < @item_tags.size { @mean_score(query, @item_tags[item]) } else { unrelated }
}

spec fn Taxonomy.is_related(self, query: [Concept], item: Int) -> Bool {
  0 <= item < @item_tags.size and any tag in query {
    @best_among(tag, @item_tags[item], @counts.size) != unrelated
  }
}

spec fn Taxonomy.are_candidates(
  self,
  query: [Concept],
  size: Int,
  candidates: [Candidate],
) -> Bool {
  (every each in candidates {
    each.item < size
      and @is_related(query, each.item)
      and each.score == @item_score(query, each.item)
  })
    and (every j in 0..candidates.size {
      every i in 0..j { candidates[i].item < candidates[j].item }
    })
    and every item in 0..size {
      if @is_related(query, item) {
        any each in candidates { each.item == item }
      }
    }
}

spec fn Taxonomy.are_totals(self, query: [Concept], totals: [Int]) -> Bool {
  totals.size == @item_tags.size and every item, total in totals {
    max(total, 0) == @total_score(query, @item_tags[item])
      and total >= unrelated
      and (total != unrelated) == @is_related(query, item)
  }
}

spec fn Taxonomy.total_with(self, tag: Concept, item: Int, total: Int) -> Int {
  require 0 <= item < @item_tags.size

  best = @best_among(tag, @item_tags[item], @counts.size)
  if best == unrelated { total } else { max(total, 0) + best }
}

spec fn is_highest(scores: [Int], concepts: [Concept], best: Int) -> Bool {
  best >= unrelated
    and (every concept in concepts { 0 <= concept < scores.size and scores[concept] <= best })
    and (best == unrelated or any concept in concepts { scores[concept] == best })
}

// The best that a tag shares with a set is the best that it shares with one of its members.
proof fn best_of_tags(taxonomy: Taxonomy, tag: Concept, tags: [Concept], scores: [Int], best: Int) {
  require is_highest(scores, tags, best)
  require every each in tags {
    scores[each] == taxonomy.best_among(each, [tag], taxonomy.counts.size)
  }

  claim best == taxonomy.best_among(tag, tags, taxonomy.counts.size)
}

proof fn own_or_inherited(
  taxonomy: Taxonomy,
  concept: Concept,
  tags: [Concept],
  scores: [Int],
  inherited: Int,
) {
  require 0 <= concept < taxonomy.counts.size

  spec size = taxonomy.counts.size
  spec parents = taxonomy.hierarchy.parents[concept]
  spec is_above = falls_under(taxonomy.hierarchy, tags, concept)

  require is_highest(scores, parents, inherited)
  require every parent in parents { scores[parent] == taxonomy.best_among(parent, tags, size) }

  claim taxonomy.best_among(concept, tags, size)
    == max(if is_above { taxonomy.spec_worth(concept) } else { unrelated }, inherited)

  prove every ancestor in 0..size {
    taxonomy.is_shared(concept, tags, ancestor)
      == ((ancestor == concept and is_above)
        or any parent in parents { taxonomy.is_shared(parent, tags, ancestor) })
  }
}

proof fn total_is_in_range(taxonomy: Taxonomy, query: [Concept], tags: [Concept]) {
  claim taxonomy.total_score(query, tags) <= query.size * max_score

  prove every concept, count in taxonomy.counts { taxonomy.spec_worth(concept) <= max_score } by {
    rarer_is_stronger(count, count, taxonomy.item_tags.size)
  }
}

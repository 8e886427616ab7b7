// The one-way ranking, which is `rank`'s. It takes the steps in ranking.stet. Every related item is
// a candidate, and its score is the mean of the query tags' best matches. They're all sorted.

part of likeness

fn Taxonomy.hits_one_way(self, query: [Concept], limit: Size) -> List<Hit> {
  proved require are_known(@hierarchy, query)
  claim @are_hits_one_way(query, limit, result)

  items = @best_items_one_way(query, limit)
  by_tag = query.map(tag => @pairings_with_items(tag, items))
  var hits = List<Hit>()
  for done, item in items {
    invariant hits.size == done
    invariant every at in 0..done {
      @item_named(hits[at].item) == items[at] and @is_explained(query, hits[at])
    }

    pairings = by_tag.map(by_item => by_item[done])
    Comparison { score, matches } = @explain(query, @item_tags[item], pairings)
    hits.push(Hit { item: @item_names.key_at(item), score, matches })
  }

  hits
}

fn Taxonomy.best_items_one_way(self, query: [Concept], limit: Size) -> List<Int> {
  proved require are_known(@hierarchy, query)
  claim @are_best_one_way(query, limit, result)

  best_candidates(@candidates_one_way(query), limit).map(candidate => candidate.item)
}

// Returns the items that share an ancestor with some query tag, in the order they were added.
fn Taxonomy.candidates_one_way(self, query: [Concept]) -> List<Candidate> {
  proved require are_known(@hierarchy, query)
  claim @are_candidates_one_way(query, @item_tags.size, result)

  var candidates = List<Candidate>()
  totals = @totals(query)
  for item, total in totals {
    invariant @are_candidates_one_way(query, item, candidates)

    if total != unrelated {
      proof total_is_in_range(self, query, @item_tags[item])
      candidates.push(Candidate { item, merit: mean(total, query.size) })
    }
  }

  candidates
}

// For each item, the sum of the query tags' best scores, or `unrelated` if it has none.
fn Taxonomy.totals(self, query: [Concept]) -> List<Int> {
  proved require are_known(@hierarchy, query)
  claim @are_totals(query, result)

  var totals = List.filled(@item_tags.size, unrelated)
  for tag in query { @add_scores(tag, @scores_against(tag), edit totals) }

  totals
}

// The rest of this file is for the claims above, and is never built.

spec fn Taxonomy.are_hits_one_way(self, query: [Concept], limit: Int, hits: [Hit]) -> Bool {
  @are_best_one_way(query, limit, hits.map(hit => @item_named(hit.item)))
    and every hit in hits { @is_explained(query, hit) }
}

spec fn Taxonomy.is_explained(self, query: [Concept], hit: Hit) -> Bool {
  @item_tags.get(@item_named(hit.item)) is some(tags)
    and @explains(query, tags, Comparison { score: hit.score, matches: hit.matches })
}

spec fn Taxonomy.are_best_one_way(self, query: [Concept], limit: Int, items: [Int]) -> Bool {
  @are_best_items(
    limit,
    items,
    item => @is_related(query, item),
    (item, other) => @is_above_one_way(query, item, other),
  )
}

spec fn Taxonomy.is_above_one_way(self, query: [Concept], item: Int, other: Int) -> Bool {
  (score, other_score) = (@item_score(query, item), @item_score(query, other))
  score > other_score or (score == other_score and item < other)
}

spec fn Taxonomy.item_score(self, query: [Concept], item: Int) -> Int {
  if 0 <= item < @item_tags.size { @mean_score(query, @item_tags[item]) } else { unrelated }
}

spec fn Taxonomy.are_candidates_one_way(
  self,
  query: [Concept],
  size: Int,
  candidates: [Candidate],
) -> Bool {
  lists_in_order(size, candidates, item => @is_related(query, item))
    and every each in candidates { each.merit == @item_score(query, each.item) }
}

proof fn total_is_in_range(taxonomy: Taxonomy, query: [Concept], tags: [Concept]) {
  claim taxonomy.total_score(query, tags) <= query.size * max_score

  prove every concept, count in taxonomy.counts { taxonomy.spec_worth(concept) <= max_score } by {
    rarer_is_stronger(count, count, taxonomy.item_tags.size)
  }
}

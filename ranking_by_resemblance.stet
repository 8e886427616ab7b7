// The ranking by resemblance, which is that of `rank_by_resemblance` and `items_like`. It takes the
// steps in ranking.stet, but differs from the one-way ranking in three ways. It scores each item's
// side as well as the query's, an item has to reach the least to be a candidate, and the candidates
// go through a shortlist.

part of likeness

// What a ranking is asked for. An item that's `skipped` is never a hit.
data Search { query: List<Concept>, limit: Size, least: F64, skipped: Int? = none }

// What it takes to work out any item's resemblance to one query, without finding its partners.
data ScoreTables {
  // The query's side: its total against each item, or else `unrelated`, and its own total worth.
  totals: List<Int>,
  query_worth: Int,
  // The items' side: each category's best score against the query, and its worth.
  best_scores: List<Int>,
  worths: List<Int>,
}

fn check_least(least: F64) fails Problem {
  // A NaN fails both comparisons.
  if not (0.0 <= least <= 1.0) { fail :bad_least(least) }
}

fn Taxonomy.hits_by_resemblance(self, search: Search) -> List<Lookalike> {
  proved require is_tag_set(@hierarchy, search.query)
  claim @are_hits_by_resemblance(search, result)

  // Nothing shares an ancestor with no tags, so the passes below would find no hit.
  query = search.query
  if query.is_empty() { return [] }

  items = @best_items_by_resemblance(search)
  by_tag = query.map(tag => @pairings_with_items(tag, items))
  back = @pairings(@tags_of(items), query)
  var hits = List<Lookalike>()
  for done, item in items {
    invariant hits.size == done
    invariant every at in 0..done {
      @item_named(hits[at].item) == items[at] and @is_measured(query, hits[at])
    }

    tags = @item_tags[item]
    resemblance = both_ways(
      @side(query, tags, by_tag.map(by_item => by_item[done])),
      @side(tags, query, tags.map(tag => back[tag])),
    )

    hits.push(Lookalike { item: @item_names.key_at(item), resemblance })
  }

  hits
}

fn Taxonomy.best_items_by_resemblance(self, search: Search) -> List<Int> {
  proved require are_known(@hierarchy, search.query)
  claim @are_best_by_resemblance(search, result)

  @candidates_by_resemblance(search).best().map(candidate => candidate.item)
}

// Sorting every item would take longer than scoring it, so the candidates go through a shortlist.
fn Taxonomy.candidates_by_resemblance(self, search: Search) -> Shortlist {
  proved require are_known(@hierarchy, search.query)
  claim result.limit == search.limit
  claim @are_candidates_by_resemblance(search, @item_tags.size, result.offered)

  tables = @tables_for(search.query)
  var shortlist = Shortlist { limit: search.limit }
  for item, total in tables.totals {
    // The shortlist has been offered just those that qualify, among the items so far.
    invariant @are_candidates_by_resemblance(search, item, shortlist.offered)

    if total == unrelated or item == search.skipped { continue }
    score = @item_resemblance(item, search.query, tables)
    if score >= search.least {
      // Floats from 0 up are in the same order as their bits, which sort faster.
      shortlist.offer(Candidate { item, merit: Int(score.bits()) })
    }
  }

  shortlist
}

// Each query tag's pass over the hierarchy serves both sides.
fn Taxonomy.tables_for(self, query: [Concept]) -> ScoreTables {
  proved require are_known(@hierarchy, query)
  claim @are_tables_for(query, result)

  var totals = List.filled(@item_tags.size, unrelated)

  // These start at 0 and not `unrelated`, since they're added up for a coverage, to which a tag
  // with no partner adds nothing.
  var best_scores = List.filled(@counts.size, 0)
  for done, tag in query {
    invariant @are_totals(query[..done], totals) and @are_best_scores(query[..done], best_scores)

    scores = @scores_against(tag)
    @add_scores(tag, scores, edit totals)
    raise_to(edit best_scores, scores)
  }

  ScoreTables { totals, query_worth: @total_worth(query), best_scores, worths: @worths() }
}

fn raise_to(edit best: List<Int>, scores: [Int]) {
  proved require best.size == scores.size
  claim best.size == scores.size
  claim every at, score in best { score == max((old best)[at], scores[at]) }

  for at, score in scores { best[at] = max(best[at], score) }
}

// The same number that `resemblance` gives for the query and the item's tags.
fn Taxonomy.item_resemblance(self, item: Int, query: [Concept], tables: ScoreTables) -> F64 {
  proved require are_known(@hierarchy, query) and @are_tables_for(query, tables)
  proved require @is_related(query, item)
  claim identical(result, @spec_item_resemblance(query, item))

  tags = @item_tags[item]
  var total = 0, worth = 0
  for done, tag in tags {
    invariant total == @total_score(tags[..done], query)
      and worth == @spec_total_worth(tags[..done])

    total = plus(total, tables.best_scores[tag])
    worth = plus(worth, tables.worths[tag])
  }

  // Neither side scores more than it's worth.
  proof total_is_within_worth(self, query, tags)
  proof total_is_within_worth(self, tags, query)
  midway(coverage(tables.totals[item], tables.query_worth), coverage(total, worth))
}

// The rest of this file is for the claims above, and is never built.

spec fn blames_least(least: F64, refusal: Problem) -> Bool {
  refusal is :bad_least(culprit) and identical(culprit, least)
}

spec fn Taxonomy.are_hits_by_resemblance(self, search: Search, hits: [Lookalike]) -> Bool {
  @are_best_by_resemblance(search, hits.map(hit => @item_named(hit.item)))
    and every hit in hits { @is_measured(search.query, hit) }
}

spec fn Taxonomy.is_measured(self, query: [Concept], hit: Lookalike) -> Bool {
  @item_tags.get(@item_named(hit.item)) is some(tags)
    and @is_resemblance(query, tags, hit.resemblance)
}

spec fn Taxonomy.are_best_by_resemblance(self, search: Search, items: [Int]) -> Bool {
  @are_best_items(
    search.limit,
    items,
    item => @qualifies(search, item),
    (item, other) => @is_above_by_resemblance(search.query, item, other),
  )
}

spec fn Taxonomy.qualifies(self, search: Search, item: Int) -> Bool {
  item != search.skipped
    and @is_related(search.query, item)
    and @spec_item_resemblance(search.query, item) >= search.least
}

spec fn Taxonomy.is_above_by_resemblance(self, query: [Concept], item: Int, other: Int) -> Bool {
  (score, other_score) = (@spec_item_resemblance(query, item), @spec_item_resemblance(query, other))
  score > other_score or (score == other_score and item < other)
}

spec fn Taxonomy.spec_item_resemblance(self, query: [Concept], item: Int) -> F64 {
  if 0 <= item < @item_tags.size { @spec_resemblance(query, @item_tags[item]) } else { 0.0 }
}

spec fn Taxonomy.are_candidates_by_resemblance(
  self,
  search: Search,
  size: Int,
  candidates: [Candidate],
) -> Bool {
  lists_in_order(size, candidates, item => @qualifies(search, item)) and every each in candidates {
    each.merit == @spec_item_resemblance(search.query, each.item).bits()
  }
}

spec fn Taxonomy.are_tables_for(self, query: [Concept], tables: ScoreTables) -> Bool {
  @are_totals(query, tables.totals)
    and tables.query_worth == @spec_total_worth(query)
    and @are_best_scores(query, tables.best_scores)
    and @are_worths(tables.worths)
}

spec fn Taxonomy.are_best_scores(self, query: [Concept], scores: [Int]) -> Bool {
  scores.size == @counts.size
    and every concept, score in scores { score == @best_score(concept, query) }
}

// The ranking by resemblance, which is that of `rank_by_resemblance` and `items_like`. It takes the
// steps in ranking.stet, and the query's side costs what it does in `rank`. The items' sides all
// come from up to two more passes over the hierarchy, and one over the items' tags.

part of likeness

// What a ranking is asked for. An item that's `skipped` is never a hit.
data Search { query: List<Concept>, limit: Size, least: F64, skipped: Int? = none }

fn check_least(least: F64) fails Problem {
  // A NaN fails both comparisons.
  if not (0.0 <= least <= 1.0) { fail :bad_least(least) }
}

fn Taxonomy.hits_by_resemblance(self, search: Search) -> List<Lookalike> {
  proved require is_tag_set(@hierarchy, search.query)
  claim @are_hits_by_resemblance(search, result)

  // Nothing shares an ancestor with no tags, so the passes below would find no hit.
  query = search.query
  if query.is_empty() { return [] }

  items = @best_items_by_resemblance(search)
  by_tag = query.map(tag => @pairings_with_items(tag, items))
  back = @pairings(@tags_of(items), query)
  var hits = List<Lookalike>()
  for done, item in items {
    invariant hits.size == done
    invariant every at in 0..done {
      @item_named(hits[at].item) == items[at] and @is_measured(query, hits[at])
    }

    tags = @item_tags[item]
    resemblance = both_ways(
      @side(query, tags, by_tag.map(by_item => by_item[done])),
      @side(tags, query, tags.map(tag => back[tag])),
    )

    hits.push(Lookalike { item: @item_names.key_at(item), resemblance })
  }

  hits
}

fn Taxonomy.best_items_by_resemblance(self, search: Search) -> List<Int> {
  proved require are_known(@hierarchy, search.query)
  claim @are_best_by_resemblance(search, result)

  @candidates_by_resemblance(search).best().map(candidate => candidate.item)
}

// Sorting every item would take longer than scoring it, so the candidates go through a shortlist.
fn Taxonomy.candidates_by_resemblance(self, search: Search) -> Shortlist {
  proved require are_known(@hierarchy, search.query)
  claim result.limit == search.limit
  claim @are_candidates_by_resemblance(search, @item_tags.size, result.offered)

  (totals, scores) = @score_both_sides(search.query)
  worths = @worths()
  query_worth = total_of(worths, search.query)
  proof sums_are_the_totals(self, search.query, search.query, scores, worths)
  var shortlist = Shortlist { limit: search.limit }
  for item, total in totals {
    invariant shortlist.limit == search.limit
    invariant @are_candidates_by_resemblance(search, item, shortlist.offered)

    if total == unrelated or item == search.skipped { continue }
    tags = @item_tags[item]
    proof sums_are_the_totals(self, tags, search.query, scores, worths)

    // Neither side scores more than it's worth.
    proof total_is_within_worth(self, search.query, tags)
    proof total_is_within_worth(self, tags, search.query)
    score =
      midway(coverage(total, query_worth), coverage(total_of(scores, tags), total_of(worths, tags)))

    // Floats from 0 up are in the same order as their bits, which sort faster.
    if score >= search.least {
      shortlist.offer(Candidate { item, merit: Int(score.bits()) })
    }
  }

  shortlist
}

// Returns each item's total against the query, and each category's best score among its tags.
fn Taxonomy.score_both_sides(self, query: [Concept]) -> (List<Int>, List<Int>) {
  proved require are_known(@hierarchy, query)
  claim @are_totals(query, result.0) and @are_best_scores(query, result.1)

  // For one tag, `totals` would only repeat this pass.
  var scores = @scores_against(query)
  totals = if query.size == 1 { @totals_of_one(query, scores) } else { @totals(query) }
  for edit score in scores { score = max(score, 0) }

  (totals, scores)
}

fn Taxonomy.totals_of_one(self, query: [Concept], scores: [Int]) -> List<Int> {
  proved require query.size == 1 and scores.size == @counts.size
  proved require every concept, score in scores {
    score == @best_among(concept, query, @counts.size)
  }

  claim @are_totals(query, result)

  @item_tags.map(tags => {
    best = highest(scores, tags)
    proof best_of_tags(self, query[0], tags, scores, best)
    best
  })
}

fn total_of(scores: [Int], concepts: [Concept]) -> Int {
  proved require every concept in concepts { 0 <= concept < scores.size }
  claim result == sum_at(scores, concepts)

  var total = 0
  for concept in concepts { total = plus(total, scores[concept]) }

  total
}

// The rest of this file is for the claims above, and is never built.

spec fn blames_least(least: F64, refusal: Problem) -> Bool {
  refusal is :bad_least(culprit) and identical(culprit, least)
}

spec fn Taxonomy.are_hits_by_resemblance(self, search: Search, hits: [Lookalike]) -> Bool {
  @are_best_by_resemblance(search, hits.map(hit => @item_named(hit.item)))
    and every hit in hits { @is_measured(search.query, hit) }
}

spec fn Taxonomy.is_measured(self, query: [Concept], hit: Lookalike) -> Bool {
  @item_tags.get(@item_named(hit.item)) is some(tags)
    and @is_resemblance(query, tags, hit.resemblance)
}

spec fn Taxonomy.are_best_by_resemblance(self, search: Search, items: [Int]) -> Bool {
  @are_best_items(
    search.limit,
    items,
    item => @qualifies(search, item),
    (item, other) => @is_above_by_resemblance(search.query, item, other),
  )
}

spec fn Taxonomy.qualifies(self, search: Search, item: Int) -> Bool {
  item != search.skipped
    and @is_related(search.query, item)
    and @item_resemblance(search.query, item) >= search.least
}

spec fn Taxonomy.is_above_by_resemblance(self, query: [Concept], item: Int, other: Int) -> Bool {
  (score, other_score) = (@item_resemblance(query, item), @item_resemblance(query, other))
  score > other_score or (score == other_score and item < other)
}

spec fn Taxonomy.item_resemblance(self, query: [Concept], item: Int) -> F64 {
  if 0 <= item < @item_tags.size { @spec_resemblance(query, @item_tags[item]) } else { 0.0 }
}

spec fn Taxonomy.are_candidates_by_resemblance(
  self,
  search: Search,
  size: Int,
  candidates: [Candidate],
) -> Bool {
  lists_in_order(size, candidates, item => @qualifies(search, item)) and every each in candidates {
    each.merit == @item_resemblance(search.query, each.item).bits()
  }
}

spec fn Taxonomy.are_best_scores(self, query: [Concept], scores: [Int]) -> Bool {
  scores.size == @counts.size
    and every concept, score in scores { score == @best_score(concept, query) }
}

spec fn sum_at(scores: [Int], concepts: [Concept]) -> Int {
  concepts.sum(concept => score_at(scores, concept))
}

spec fn score_at(scores: [Int], concept: Int) -> Int { scores.get(concept) else 0 }

proof fn sums_are_the_totals(
  taxonomy: Taxonomy,
  tags: [Concept],
  query: [Concept],
  scores: [Int],
  worths: [Int],
) {
  require are_known(taxonomy.hierarchy, tags)
  require taxonomy.are_best_scores(query, scores) and taxonomy.are_worths(worths)
  claim sum_at(scores, tags) == taxonomy.total_score(tags, query)
  claim sum_at(worths, tags) == taxonomy.total_worth(tags)
}

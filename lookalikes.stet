// Finds the items that most resemble a query. The query's side costs what it does in `rank`. The
// items' sides all come from one more pass over the hierarchy, and one over the items' tags.

part of likeness

data Contender { item: Int, score: F64 }

fn check_least(least: F64) fails Problem {
  // A NaN fails both comparisons.
  if not (0.0 <= least <= 1.0) { fail :bad_least(least) }
}

fn Taxonomy.lookalikes(self, query: [Concept], limit: Size, least: F64) -> List<Lookalike> {
  proved require is_tag_set(@hierarchy, query)
  claim @are_lookalikes(query, limit, least, result)

  back = @pairings(List.filled_by(@counts.size, concept => concept), query)
  items = @closest_items(query, back, limit, least)
  by_tag = query.map(tag => @pairings_with_items(tag, items))
  var hits = List<Lookalike>()
  for done, item in items {
    invariant hits.size == done
    invariant every at in 0..done {
      @item_named(hits[at].item) == items[at] and @is_measured(query, hits[at])
    }

    tags = @item_tags[item]
    resemblance = both_ways(
      @side(query, tags, by_tag.map(by_item => by_item[done])),
      @side(tags, query, tags.map(tag => back[tag])),
    )

    hits.push(Lookalike { item: @item_names.key_at(item), resemblance })
  }

  hits
}

// `back` has every category's best pairing with the query.
fn Taxonomy.closest_items(
  self,
  query: [Concept],
  back: Pairings,
  limit: Size,
  least: F64,
) -> List<Int> {
  proved require are_known(@hierarchy, query) and @pairs_everything(query, back)
  claim @are_closest_items(query, limit, least, result)

  var contenders = @contenders(query, back, least)

  // Floats from 0 up are in the same order as their bits, which sort faster.
  contenders.sort_by_int(contender => -Int(contender.score.bits()))
  contenders.first_items(limit).map(contender => contender.item)
}

// Returns the items that may be hits, in the order in which they were added.
fn Taxonomy.contenders(self, query: [Concept], back: Pairings, least: F64) -> List<Contender> {
  proved require are_known(@hierarchy, query) and @pairs_everything(query, back)

  worths = List.filled_by(@counts.size, concept => @worth(concept))
  scores: List<Score> = List.filled_by(@counts.size, concept => {
    if back[concept] is some(found) { worths[found.ancestor] } else { 0 }
  })

  query_worth = total_of(worths, query)
  var contenders = List<Contender>()
  for item, total in @totals(query) {
    if total == unrelated { continue }
    tags = @item_tags[item]
    score =
      midway(coverage(total, query_worth), coverage(total_of(scores, tags), total_of(worths, tags)))

    if score >= least { contenders.push(Contender { item, score }) }
  }

  contenders
}

fn total_of(scores: [Score], concepts: [Concept]) -> Int {
  proved require every concept in concepts { 0 <= concept < scores.size }

  var total = 0
  for concept in concepts { total = plus(total, scores[concept]) }

  total
}

// The rest of this file is for the claims above, and is never built.

spec fn blames_least(least: F64, refusal: Problem) -> Bool {
  refusal is :bad_least(culprit) and identical(culprit, least)
}

spec fn Taxonomy.pairs_everything(self, query: [Concept], back: Pairings) -> Bool {
  every concept in 0..@counts.size {
    back.has(concept) and @is_best_pairing(concept, query, back[concept])
  }
}

spec fn Taxonomy.are_lookalikes(
  self,
  query: [Concept],
  limit: Int,
  least: F64,
  hits: [Lookalike],
) -> Bool {
  @are_closest_items(query, limit, least, hits.map(hit => @item_named(hit.item)))
    and every hit in hits { @is_measured(query, hit) }
}

spec fn Taxonomy.item_named(self, name: Text) -> Int { @item_names.position(name) else -1 }

spec fn Taxonomy.is_measured(self, query: [Concept], hit: Lookalike) -> Bool {
  @item_tags.get(@item_named(hit.item)) is some(tags)
    and @is_resemblance(query, tags, hit.resemblance)
}

// The items are in order, and one that qualifies is only left out if `limit` others are closer.
spec fn Taxonomy.are_closest_items(
  self,
  query: [Concept],
  limit: Int,
  least: F64,
  items: [Int],
) -> Bool {
  items.size <= limit
    and (every item in items { @qualifies(query, least, item) })
    and (every j in 0..items.size {
      every i in 0..j { @is_closer(query, items[i], items[j]) }
    })
    and every other in 0..@item_tags.size {
      if @qualifies(query, least, other) and not items.has(other) {
        items.size == limit and every item in items { @is_closer(query, item, other) }
      }
    }
}

spec fn Taxonomy.qualifies(self, query: [Concept], least: F64, item: Int) -> Bool {
  @is_related(query, item) and @item_resemblance(query, item) >= least
}

spec fn Taxonomy.is_closer(self, query: [Concept], item: Int, other: Int) -> Bool {
  (score, other_score) = (@item_resemblance(query, item), @item_resemblance(query, other))
  score > other_score or (score == other_score and item < other)
}

spec fn Taxonomy.item_resemblance(self, query: [Concept], item: Int) -> F64 {
  if 0 <= item < @item_tags.size { @exact_resemblance(query, @item_tags[item]) } else { 0.0 }
}

// The ranking by resemblance, which is that of `rank_by_resemblance` and `items_like`. It takes the
// steps in ranking.stet, and the query's side costs what it does in `rank`. The items' sides all
// come from up to two more passes over the hierarchy, and one over the items' tags.

part of likeness

// What a ranking is asked for. An item that's `skipped` is never a hit.
data Search { query: List<Concept>, limit: Size, least: F64, skipped: Int? = none }

data Contender { item: Int, score: F64 }

fn check_least(least: F64) fails Problem {
  // A NaN fails both comparisons.
  if not (0.0 <= least <= 1.0) { fail :bad_least(least) }
}

fn Taxonomy.hits_by_resemblance(self, search: Search) -> List<Lookalike> {
  proved require is_tag_set(@hierarchy, search.query)
  claim @are_hits_by_resemblance(search, result)

  // Nothing shares an ancestor with no tags, so the passes below would find no hit.
  query = search.query
  if query.is_empty() { return [] }

  items = @best_items_by_resemblance(search)
  by_tag = query.map(tag => @pairings_with_items(tag, items))
  back = @pairings(@tags_of(items), query)
  var hits = List<Lookalike>()
  for done, item in items {
    invariant hits.size == done
    invariant every at in 0..done {
      @item_named(hits[at].item) == items[at] and @is_measured(query, hits[at])
    }

    tags = @item_tags[item]
    resemblance = both_ways(
      @side(query, tags, by_tag.map(by_item => by_item[done])),
      @side(tags, query, tags.map(tag => back[tag])),
    )

    hits.push(Lookalike { item: @item_names.key_at(item), resemblance })
  }

  hits
}

fn Taxonomy.best_items_by_resemblance(self, search: Search) -> List<Int> {
  proved require are_known(@hierarchy, search.query)
  claim @are_best_by_resemblance(search, result)

  var contenders = @candidates_by_resemblance(search)
  spec unsorted = contenders
  sort_closest_first(edit contenders)
  proof closest_are_enough(self, search, @item_tags.size, unsorted, contenders)
  contenders.first_items(search.limit).map(contender => contender.item)
}

// The sort is stable, so items that tie stay in the order in which they were added.
fn sort_closest_first(edit contenders: List<Contender>) {
  proved require ties_are_in_order(contenders)
  proved require every each in contenders { is_fraction(each.score) }
  claim is_permutation(contenders, old contenders) and are_closest_first(contenders)

  // Floats from 0 up are in the same order as their bits, which sort faster.
  contenders.sort_by_int(contender => -Int(contender.score.bits()))
}

// Returns the items that may be hits. Sorting every item would take longer than scoring it, so the
// list is cut back to the limit whenever it grows to more than twice that.
fn Taxonomy.candidates_by_resemblance(self, search: Search) -> List<Contender> {
  proved require are_known(@hierarchy, search.query)
  claim @are_contenders(search, @item_tags.size, result)

  (totals, scores) = @score_both_sides(search.query)
  worths = @worths()
  query_worth = total_of(worths, search.query)
  proof sums_are_the_totals(self, search.query, search.query, scores, worths)
  var contenders = List<Contender>(), best_dropped = -1.0
  for item, total in totals {
    invariant @are_contenders(search, item, contenders)
    invariant @is_cut_at(search, item, contenders, best_dropped)

    if total == unrelated or item == search.skipped { continue }
    tags = @item_tags[item]
    proof sums_are_the_totals(self, tags, search.query, scores, worths)

    // Neither side scores more than it's worth.
    proof total_is_within_worth(self, search.query, tags)
    proof total_is_within_worth(self, tags, search.query)
    score =
      midway(coverage(total, query_worth), coverage(total_of(scores, tags), total_of(worths, tags)))

    // An item that only ties with one that was dropped comes after it.
    if score >= search.least and score > best_dropped { contenders.push(Contender { item, score }) }
    if contenders.size > 2 * search.limit {
      spec full = contenders
      prove @are_contenders(search, item + 1, full)
      sort_closest_first(edit contenders)
      proof closest_are_enough(self, search, item + 1, full, contenders)
      best_dropped = contenders[search.limit].score
      contenders.truncate(search.limit)
    }
  }

  contenders
}

// Returns each item's total against the query, and each category's best score among its tags.
fn Taxonomy.score_both_sides(self, query: [Concept]) -> (List<Int>, List<Int>) {
  proved require are_known(@hierarchy, query)
  claim @are_totals(query, result.0) and @are_best_scores(query, result.1)

  // For one tag, `totals` would only repeat this pass.
  var scores = @scores_against(query)
  totals = if query.size == 1 { @totals_of_one(query, scores) } else { @totals(query) }
  for edit score in scores { score = max(score, 0) }

  (totals, scores)
}

fn Taxonomy.totals_of_one(self, query: [Concept], scores: [Int]) -> List<Int> {
  proved require query.size == 1 and scores.size == @counts.size
  proved require every concept, score in scores {
    score == @best_among(concept, query, @counts.size)
  }

  claim @are_totals(query, result)

  @item_tags.map(tags => {
    best = highest(scores, tags)
    proof best_of_tags(self, query[0], tags, scores, best)
    best
  })
}

fn total_of(scores: [Int], concepts: [Concept]) -> Int {
  proved require every concept in concepts { 0 <= concept < scores.size }
  claim result == sum_at(scores, concepts)

  var total = 0
  for concept in concepts { total = plus(total, scores[concept]) }

  total
}

// The rest of this file is for the claims above, and is never built.

spec fn blames_least(least: F64, refusal: Problem) -> Bool {
  refusal is :bad_least(culprit) and identical(culprit, least)
}

spec fn Taxonomy.are_hits_by_resemblance(self, search: Search, hits: [Lookalike]) -> Bool {
  @are_best_by_resemblance(search, hits.map(hit => @item_named(hit.item)))
    and every hit in hits { @is_measured(search.query, hit) }
}

spec fn Taxonomy.is_measured(self, query: [Concept], hit: Lookalike) -> Bool {
  @item_tags.get(@item_named(hit.item)) is some(tags)
    and @is_resemblance(query, tags, hit.resemblance)
}

// The items are in order, and one that qualifies is only left out if `limit` others are closer.
spec fn Taxonomy.are_best_by_resemblance(self, search: Search, items: [Int]) -> Bool {
  items.size <= search.limit
    and (every item in items { @qualifies(search, item) })
    and (every j in 0..items.size {
      every i in 0..j { @is_above_by_resemblance(search.query, items[i], items[j]) }
    })
    and every other in 0..@item_tags.size {
      if @qualifies(search, other) and not items.has(other) {
        items.size == search.limit
          and every item in items { @is_above_by_resemblance(search.query, item, other) }
      }
    }
}

spec fn Taxonomy.qualifies(self, search: Search, item: Int) -> Bool {
  item != search.skipped
    and @is_related(search.query, item)
    and @item_resemblance(search.query, item) >= search.least
}

spec fn Taxonomy.is_above_by_resemblance(self, query: [Concept], item: Int, other: Int) -> Bool {
  (score, other_score) = (@item_resemblance(query, item), @item_resemblance(query, other))
  score > other_score or (score == other_score and item < other)
}

spec fn Taxonomy.item_resemblance(self, query: [Concept], item: Int) -> F64 {
  if 0 <= item < @item_tags.size { @spec_resemblance(query, @item_tags[item]) } else { 0.0 }
}

// Of the first `size` items, one that qualifies is only dropped if the list is full of closer ones.
spec fn Taxonomy.are_contenders(self, search: Search, size: Int, contenders: [Contender]) -> Bool {
  (every each in contenders {
    each.item < size
      and @qualifies(search, each.item)
      and identical(each.score, @item_resemblance(search.query, each.item))
  })
    and ties_are_in_order(contenders)
    and every item in 0..size {
      if @is_dropped(search, contenders, item) {
        contenders.size >= search.limit
          and every each in contenders { @is_above_by_resemblance(search.query, each.item, item) }
      }
    }
}

// No contender is below the cut, and no dropped item is above it. The cut is negative unless the
// list is full.
spec fn Taxonomy.is_cut_at(
  self,
  search: Search,
  size: Int,
  contenders: [Contender],
  cut: F64,
) -> Bool {
  (cut < 0.0 or (cut >= 0.0 and contenders.size >= search.limit))
    and (every each in contenders { each.score >= cut })
    and every item in 0..size {
      if @is_dropped(search, contenders, item) { @item_resemblance(search.query, item) <= cut }
    }
}

spec fn Taxonomy.is_dropped(self, search: Search, contenders: [Contender], item: Int) -> Bool {
  @qualifies(search, item) and every each in contenders { each.item != item }
}

spec fn ties_are_in_order(contenders: [Contender]) -> Bool {
  every j in 0..contenders.size {
    every i in 0..j {
      contenders[i].score != contenders[j].score or contenders[i].item < contenders[j].item
    }
  }
}

spec fn are_closest_first(contenders: [Contender]) -> Bool {
  ties_are_in_order(contenders) and every j in 0..contenders.size {
    every i in 0..j { contenders[i].score >= contenders[j].score }
  }
}

spec fn Taxonomy.are_best_scores(self, query: [Concept], scores: [Int]) -> Bool {
  scores.size == @counts.size
    and every concept, score in scores { score == @best_score(concept, query) }
}

spec fn sum_at(scores: [Int], concepts: [Concept]) -> Int {
  concepts.sum(concept => score_at(scores, concept))
}

spec fn score_at(scores: [Int], concept: Int) -> Int { scores.get(concept) else 0 }

proof fn sums_are_the_totals(
  taxonomy: Taxonomy,
  tags: [Concept],
  query: [Concept],
  scores: [Int],
  worths: [Int],
) {
  require are_known(taxonomy.hierarchy, tags)
  require taxonomy.are_best_scores(query, scores) and taxonomy.are_worths(worths)
  claim sum_at(scores, tags) == taxonomy.total_score(tags, query)
  claim sum_at(worths, tags) == taxonomy.total_worth(tags)
}

// Once the contenders are sorted, all but the first `limit` of them can be dropped.
proof fn closest_are_enough(
  taxonomy: Taxonomy,
  search: Search,
  size: Int,
  unsorted: [Contender],
  sorted: [Contender],
) {
  require taxonomy.are_contenders(search, size, unsorted)
  require is_permutation(sorted, unsorted) and are_closest_first(sorted)

  spec kept = sorted[..min(search.limit, sorted.size)]

  claim taxonomy.are_contenders(search, size, kept)
  claim if search.limit < sorted.size {
    taxonomy.is_cut_at(search, size, kept, sorted[search.limit].score)
  }

  prove taxonomy.are_contenders(search, size, sorted)
}

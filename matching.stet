// Finds a tag's best partner in a set of tags, and the ancestor that makes it so.

part of likeness

data Pairing { partner: Concept, ancestor: Concept }

// Every category that some tags fall under, each with the first of those tags that's beneath it.
type Partners = Map<Concept, Concept>

// Some categories, each with its best pairing, or none if it has no partner.
type Pairings = Map<Concept, Pairing?>

// Scores and names each query tag's best pairing with the tags.
fn Taxonomy.explain(self, query: [Concept], tags: [Concept], pairings: [Pairing?]) -> Comparison {
  proved require are_known(@hierarchy, query) and pairings.size == query.size
  proved require every at, tag in query { @is_best_pairing(tag, tags, pairings[at]) }
  claim @explains(query, tags, result)

  (matches, total) = @matches_and_total(query, tags, pairings)
  Comparison { score: in_bits(mean(total, query.size)), matches }
}

fn Taxonomy.matches_and_total(
  self,
  query: [Concept],
  tags: [Concept],
  pairings: [Pairing?],
) -> (List<Match>, Int) {
  proved require are_known(@hierarchy, query) and pairings.size == query.size
  proved require every at, tag in query { @is_best_pairing(tag, tags, pairings[at]) }
  claim result.0.size == query.size
  claim every at, tag in query { @is_best_match(tag, tags, result.0[at]) }
  claim result.1 == @total_score(query, tags) and 0 <= result.1 <= query.size * max_score

  var matches = List<Match>(), total = 0
  for done, tag in query {
    invariant matches.size == done
    invariant every at in 0..done { @is_best_match(query[at], tags, matches[at]) }
    invariant 0 <= total <= done * max_score

    pairing = pairings[done]
    proof rarest_is_best(self, tag, tags, pairing)
    score = @score_of(pairing)
    total = plus(total, score)
    matches.push(@match_of(tag, pairing, score))
  }

  (matches, total)
}

fn plus(total: Int, score: Int) -> Int {
  total.checked_add(score) else panic("a set has fewer than 2^28 tags")
}

fn mean(total: Int, tag_count: Size) -> Score {
  proved require 0 <= total <= tag_count * max_score

  if tag_count == 0 { 0 } else { total / tag_count }
}

fn Taxonomy.match_of(self, tag: Concept, pairing: Pairing?, score: Score) -> Match {
  proved require 0 <= tag < @counts.size
  proved require if pairing is some(found) { 0 <= found.partner <= found.ancestor < @counts.size }

  via = pairing.map(found => Connection {
    partner: @name_of(found.partner),
    ancestor: @name_of(found.ancestor),
  })

  Match { tag: @name_of(tag), score: in_bits(score), via }
}

fn Taxonomy.name_of(self, concept: Concept) -> Text {
  proved require 0 <= concept < @counts.size

  @hierarchy.names.key_at(concept)
}

fn partners_among(hierarchy: Hierarchy, tags: [Concept]) -> Partners {
  proved require is_tag_set(hierarchy, tags)
  claim are_partners(hierarchy, tags, result)

  var found = Set<Concept>(), beneath = Map<Concept, Concept>()
  for at, tag in tags {
    invariant is_closed(hierarchy, found)
    invariant every concept: Concept {
      found.has(concept) == falls_under(hierarchy, tags[..at], concept)
    }

    invariant every concept: Concept { beneath.has(concept) == found.has(concept) }
    invariant every concept, partner in beneath {
      is_first_under(hierarchy, tags, partner, concept)
    }

    // No earlier tag is beneath a category that's new to the set, so this one is its first.
    spec earlier = found
    first_new = found.size
    add_ancestors(hierarchy, [tag], edit found)
    for position in first_new..found.size {
      invariant every concept: Concept {
        beneath.has(concept) == (found.position(concept) is some(other) and other < position)
      }

      invariant every concept, partner in beneath {
        is_first_under(hierarchy, tags, partner, concept)
      }

      prove not earlier.has(found.key_at(position))
      beneath[found.key_at(position)] = tag
    }
  }

  beneath
}

spec fn are_partners(hierarchy: Hierarchy, tags: [Concept], beneath: Partners) -> Bool {
  (every concept: Concept {
    beneath.has(concept) == falls_under(hierarchy, tags, concept)
  }) and every concept, partner in beneath { is_first_under(hierarchy, tags, partner, concept) }
}

// Of the tags that are beneath `ancestor`, `partner` has the lowest number.
spec fn is_first_under(
  hierarchy: Hierarchy,
  tags: [Concept],
  partner: Concept,
  ancestor: Concept,
) -> Bool {
  tags.has(partner) and is_under(hierarchy, partner, ancestor) and every other in tags {
    if is_under(hierarchy, other, ancestor) { partner <= other }
  }
}

// Finds the best pairing of each query tag, or none if it shares no ancestor with any of the tags.
// A category's best is its own or a parent's, so query tags share the work on their ancestors.
fn Taxonomy.pairings(self, query: [Concept], tags: [Concept]) -> Pairings {
  proved require are_known(@hierarchy, query) and is_tag_set(@hierarchy, tags)
  claim every tag in query { result.has(tag) and @is_best_pairing(tag, tags, result[tag]) }

  partners = partners_among(@hierarchy, tags)
  above = ancestors(@hierarchy, query)
  order = above.keys().sorted()
  prove every concept: Concept { order.has(concept) == above.has(concept) }
  var best = Map<Concept, Pairing?>()

  // Parents have higher numbers, so they're done before their children.
  for at, concept in reverse order {
    invariant every done in order[at..] { best.has(done) }
    invariant every done, pairing in best { @is_best_pairing(done, tags, pairing) }

    pairing = @pair(concept, tags, partners, best)
    best[concept] = pairing
  }

  best
}

fn Taxonomy.pair(
  self,
  concept: Concept,
  tags: [Concept],
  partners: Partners,
  best: Pairings,
) -> Pairing? {
  proved require 0 <= concept < @counts.size and are_partners(@hierarchy, tags, partners)
  proved require every parent in @hierarchy.parents[concept] {
    best.has(parent) and @is_best_pairing(parent, tags, best[parent])
  }

  claim @is_best_pairing(concept, tags, result)

  var choices = @hierarchy.parents[concept].filter_map(parent => best[parent])
  if partners.get(concept) is some(partner) { choices.push(Pairing { partner, ancestor: concept }) }

  @best_of(choices)
}

// The rarest ancestor wins. Ties go to the deeper ancestor and then the deeper partner, since those
// have the lower numbers.
fn Taxonomy.best_of(self, choices: [Pairing]) -> Pairing? {
  proved require every choice in choices { 0 <= choice.ancestor < @counts.size }

  choices.min_by(choice => (@counts[choice.ancestor], choice.ancestor, choice.partner))
}

fn Taxonomy.score_of(self, pairing: Pairing?) -> Score {
  proved require if pairing is some(found) { 0 <= found.ancestor < @counts.size }

  if pairing is some(found) { @worth(found.ancestor) } else { 0 }
}

// The rest of this file is for the claims above, and is never built.

spec fn Taxonomy.is_shared(self, tag: Concept, tags: [Concept], ancestor: Int) -> Bool {
  is_under(@hierarchy, tag, ancestor) and falls_under(@hierarchy, tags, ancestor)
}

// The ancestor is above both the tag and its partner, and the tag shares no rarer one with any of
// the tags. Ties go to the lowest number. There's no pairing only if nothing is shared.
spec fn Taxonomy.is_best_pairing(self, tag: Concept, tags: [Concept], pairing: Pairing?) -> Bool {
  found = pairing else return every other in 0..@counts.size { not @is_shared(tag, tags, other) }
  is_under(@hierarchy, tag, found.ancestor)
    and is_first_under(@hierarchy, tags, found.partner, found.ancestor)
    and every other, count in @counts {
      if @is_shared(tag, tags, other) {
        @counts[found.ancestor] < count
          or (@counts[found.ancestor] == count and found.ancestor <= other)
      }
    }
}

spec fn Taxonomy.explains(self, query: [Concept], tags: [Concept], comparison: Comparison) -> Bool {
  is_in_bits(comparison.score, @mean_score(query, tags))
    and comparison.matches.size == query.size
    and every at, tag in query { @is_best_match(tag, tags, comparison.matches[at]) }
}

// The names that a caller is shown are those of a best pairing, and the score is that pairing's.
spec fn Taxonomy.is_best_match(self, tag: Concept, tags: [Concept], shown: Match) -> Bool {
  names = @hierarchy.names
  names.position(shown.tag) == tag
    and is_in_bits(shown.score, @best_score(tag, tags))
    and if shown.via is some(via) {
      names.position(via.partner) is some(partner)
        and names.position(via.ancestor) is some(ancestor)
        and @is_best_pairing(tag, tags, Pairing { partner, ancestor })
    } else {
      @is_best_pairing(tag, tags, none)
    }
}

spec fn Taxonomy.mean_score(self, query: [Concept], tags: [Concept]) -> Int {
  if query.size == 0 { 0 } else { @total_score(query, tags) / query.size }
}

spec fn Taxonomy.total_score(self, query: [Concept], tags: [Concept]) -> Int {
  query.sum(tag => @best_score(tag, tags))
}

// The score of the most informative ancestor that the tag shares with any of the tags, or else 0.
spec fn Taxonomy.best_score(self, tag: Concept, tags: [Concept]) -> Int {
  max(@best_among(tag, tags, @counts.size), 0)
}

// The same among the first `size` categories, but -1 if none of them is shared.
spec fn Taxonomy.best_among(self, tag: Concept, tags: [Concept], size: Int) -> Int {
  require 0 <= size <= @counts.size
  claim result >= -1
  claim every ancestor in 0..size {
    if @is_shared(tag, tags, ancestor) { result >= @spec_worth(ancestor) }
  }

  claim result == -1 or any ancestor in 0..size {
    @is_shared(tag, tags, ancestor) and result == @spec_worth(ancestor)
  }

  if size == 0 { return -1 }
  rest = @best_among(tag, tags, size - 1)
  if @is_shared(tag, tags, size - 1) { max(rest, @spec_worth(size - 1)) } else { rest }
}

// The rarest shared ancestor is also the most informative.
proof fn rarest_is_best(taxonomy: Taxonomy, tag: Concept, tags: [Concept], pairing: Pairing?) {
  require taxonomy.is_best_pairing(tag, tags, pairing)
  claim taxonomy.best_score(tag, tags)
    == if pairing is some(found) { taxonomy.spec_worth(found.ancestor) } else { 0 }

  if pairing is some(found) {
    prove every other, count in taxonomy.counts {
      if taxonomy.is_shared(tag, tags, other) {
        taxonomy.spec_worth(found.ancestor) >= taxonomy.spec_worth(other) >= 0
      }
    } by {
      rarer_is_stronger(taxonomy.counts[found.ancestor], count, taxonomy.item_tags.size)
    }
  }
}

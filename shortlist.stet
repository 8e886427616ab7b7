// Chooses the best few of some candidates, in the same way for both rankings.

part of likeness

// A whole number that's in the same order as an item's score, whichever kind of score that is.
type Merit = Int where it >= 0

// An item that may be a hit.
data Candidate { item: Int, merit: Merit }

// Returns the first `limit` of the candidates, once they're sorted.
fn best_candidates(take candidates: List<Candidate>, limit: Size) -> List<Candidate> {
  proved require ties_are_in_order(candidates)
  claim are_best_of(old candidates, limit, result)

  sort_best_first(edit candidates)
  candidates.truncate(limit)
  candidates
}

// The sort is stable, so items that tie stay in the order in which they were added.
fn sort_best_first(edit candidates: List<Candidate>) {
  proved require ties_are_in_order(candidates)
  claim is_permutation(candidates, old candidates) and are_in_rank_order(candidates)

  candidates.sort_by_int(candidate => -candidate.merit)
}

// Finds the best of the candidates that it's offered, without sorting them all. Its list is cut
// back to the limit whenever it grows to more than twice that.
type Shortlist {
  limit: Size,
  kept: List<Candidate> = [],
  // The merit of the best candidate that has been cut, or none until there's been a cut.
  best_dropped: Merit? = none,
  offered: ProofOnly<List<Candidate>> = proof_only([]),
}
  claim include_best_of(@offered, @limit, @kept) and ties_are_in_order(@kept)
  claim is_cut_at(@offered, @limit, @kept, @best_dropped)

// Items have to be offered in the order in which they were added.
fn Shortlist.offer(edit self, candidate: Candidate) {
  proved require every earlier in @offered { earlier.item < candidate.item }
  claim @offered == old @offered + [candidate] and @limit == old @limit

  @offered = proof_only(@offered + [candidate])

  // A candidate that only ties with one that was dropped comes after it.
  if @best_dropped is some(merit) and candidate.merit <= merit { return }
  @kept.push(candidate)
  if @kept.size > 2 * @limit {
    sort_best_first(edit @kept)
    @best_dropped = @kept[@limit].merit
    @kept.truncate(@limit)
  }
}

fn Shortlist.best(take self) -> List<Candidate> {
  claim are_best_of(@offered, @limit, result)

  best_candidates(@kept, @limit)
}

// The rest of this file is for the claims above, and is never built.

spec fn are_best_of(all: [Candidate], limit: Int, best: [Candidate]) -> Bool {
  best.size <= limit and are_in_rank_order(best) and include_best_of(all, limit, best)
}

// A candidate is only left out if at least `limit` are kept, and they all rank above it.
spec fn include_best_of(all: [Candidate], limit: Int, kept: [Candidate]) -> Bool {
  (every each in kept { all.has(each) }) and every other in all {
    kept.has(other) or (kept.size >= limit and every each in kept { ranks_above(each, other) })
  }
}

// No candidate that's kept is below the cut, and none that was dropped is above it.
spec fn is_cut_at(all: [Candidate], limit: Int, kept: [Candidate], cut: Merit?) -> Bool {
  merit = cut else return every other in all { kept.has(other) }
  kept.size >= limit
    and (every each in kept { each.merit >= merit })
    and every other in all { kept.has(other) or other.merit <= merit }
}

spec fn ranks_above(candidate: Candidate, other: Candidate) -> Bool {
  candidate.merit > other.merit or (candidate.merit == other.merit and candidate.item < other.item)
}

spec fn are_in_rank_order(candidates: [Candidate]) -> Bool {
  every j in 0..candidates.size {
    every i in 0..j { ranks_above(candidates[i], candidates[j]) }
  }
}

spec fn ties_are_in_order(candidates: [Candidate]) -> Bool {
  every j in 0..candidates.size {
    every i in 0..j {
      candidates[i].merit != candidates[j].merit or candidates[i].item < candidates[j].item
    }
  }
}

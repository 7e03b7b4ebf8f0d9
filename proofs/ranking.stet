// Why the top of the heap has the highest score.

part of ranking

// Each score has just one entrant.
spec fn stand_for(entrants: [Entrant], scores: [Fraction]) -> Bool {
  entrants.size == scores.size
    and (every entrant in entrants {
      entrant.position < scores.size and entrant.score == scores[entrant.position]
    })
    and (every at in 0..scores.size {
      any entrant in entrants { entrant.position == at }
    })
    and every i in 0..entrants.size {
      every j in 0..entrants.size { i == j or entrants[i].position != entrants[j].position }
    }
}

proof fn reordering_keeps_scores(after: [Entrant], before: [Entrant], scores: [Fraction]) {
  require stand_for(before, scores), is_permutation(after, before)
  claim stand_for(after, scores)
}

proof fn is_an_order(entrants: [Entrant]) {
  claim is_strict_weak_order(entrants, is_ahead)

  prove every a in entrants {
    every b in entrants {
      every c in entrants { not is_ahead(a, c) or is_ahead(a, b) or is_ahead(b, c) }
    }
  } by {
    at_most_is_transitive(a.score, b.score, c.score)
    at_most_is_transitive(b.score, c.score, a.score)
    at_most_is_transitive(c.score, a.score, b.score)
  }
}

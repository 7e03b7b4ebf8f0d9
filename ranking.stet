// Keeps track of which of several scores is the highest, while the highest keeps changing.

part proofs/ranking

import ./fraction { Fraction, at_most, at_most_is_transitive }

// A score, and its position in the list that the ranking was made from.
internal data Entrant { position: Size, score: Fraction }

internal type Ranking { heap: Heap<Entrant>, internal readonly scores: ProofOnly<List<Fraction>> }
  claim is_heap(@heap.items(), is_ahead)
  claim stand_for(@heap.items(), @scores)

internal fn Ranking.new(scores: [Fraction]) -> Ranking {
  claim result.scores == scores

  entrants = List.filled_by(scores.size, position => Entrant { position, score: scores[position] })
  proof is_an_order(entrants)
  Ranking { heap: Heap.of(entrants, is_ahead), scores: proof_only(scores) }
}

// Returns the highest score, and of equal scores the earliest. It's none if there are no scores.
internal fn Ranking.leader(self) -> Entrant? {
  claim (result is none) == (@scores.size == 0)
  claim if result is some(leader) {
    leader.position < @scores.size
      and leader.score == @scores[leader.position]
      and (every score in @scores { at_most(score, leader.score) })
      and every earlier in 0..leader.position { not at_most(leader.score, @scores[earlier]) }
  }

  proof is_an_order(@heap.items())
  proof heap_root_is_minimum(@heap.items(), is_ahead)
  prove every entrant in @heap.items() { at_most(entrant.score, @heap.items()[0].score) } by {
    prove not is_ahead(entrant, @heap.items()[0])
  }

  prove every at in 0..@scores.size { at_most(@scores[at], @heap.items()[0].score) } by {
    prove any entrant in @heap.items() { entrant.position == at }
  }

  prove every at in 0..@scores.size {
    not is_ahead(Entrant { position: at, score: @scores[at] }, @heap.items()[0])
  } by {
    prove any entrant in @heap.items() { entrant.position == at }
  }

  try @heap.peek()
}

internal fn Ranking.rescore_leader(edit self, score: Fraction) {
  proved require @scores.size > 0
  claim (old self).leader() is some(leader)
    and @scores == (old @scores).with_item_at(leader.position, score)

  leader = @leader() else panic("an empty ranking has no leader")
  rescored = Entrant { position: leader.position, score }
  spec entrants = @heap.items().with_item_at(0, rescored)
  proof is_an_order(entrants)
  @heap.replace_first(rescored, is_ahead)
  @scores = proof_only(@scores.with_item_at(leader.position, score))
  proof reordering_keeps_scores(@heap.items(), entrants, @scores)
}

fn is_ahead(a: Entrant, b: Entrant) -> Bool {
  order = a.score.compare(b.score)
  order > 0 or (order == 0 and a.position < b.position)
}

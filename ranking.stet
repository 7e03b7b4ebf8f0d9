// Keeps track of which of several scores is the highest, while the highest keeps changing.

import ./fraction { Fraction }

// A score, and its position in the list that the ranking was made from.
internal data Entrant { position: Size, score: Fraction }

internal type Ranking { heap: Heap<Entrant> }

internal fn Ranking.new(scores: [Fraction]) -> Ranking {
  entrants = List.filled_by(scores.size, position => Entrant { position, score: scores[position] })
  Ranking { heap: Heap.of(entrants, is_ahead) }
}

// Returns the highest score, and of equal scores the earliest. It's none if there are no scores.
internal fn Ranking.leader(self) -> Entrant? { try @heap.peek() }

internal fn Ranking.rescore_leader(edit self, score: Fraction) {
  leader = @leader() else panic("an empty ranking has no leader")
  @heap.replace_first(Entrant { position: leader.position, score }, is_ahead)
}

fn is_ahead(a: Entrant, b: Entrant) -> Bool {
  order = a.score.compare(b.score)
  order > 0 or (order == 0 and a.position < b.position)
}

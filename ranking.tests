expect Ranking([]).leader() is none

// There are only a few scores, so that they often tie.
type Score = Int where 0 <= it <= 5

test "the leader is the first of the highest scores" (
  first: Score,
  rest: [Score],
  changes: [Score],
) {
  var scores = List<Int>()
  scores.push(first)
  for score in rest { scores.push(score) }
  var ranking = Ranking(scores.map(score => Fraction(score, 3)))
  for change in changes {
    position = scores.find_where(score => score == scores.max()) else panic("there's a score")
    expect ranking.leader() == Entrant { position, score: Fraction(scores[position], 3) }
    ranking.rescore_leader(Fraction(change, 3))
    scores[position] = change
  }
}

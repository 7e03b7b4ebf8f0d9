import ./tests/model { Ratio }
import ./tests/samples { Cap, Crowd, crowd_of, ratio_of }

// For each size up to the budget, the lowest worst overload of a cluster's groups. It tries every
// block within the cap for the whole cluster, and every way to divide the size between its halves.
fn lowest_by_size(clustering: Clustering, at: Size, budget: Int, cap: Int) -> List<Ratio?> {
  groups = clustering.groups_of(at).map(group => group.weights)
  var lowest = List<Ratio?>.filled(budget + 1, none)
  for size in 0..=min(budget, cap) {
    for small in model.fillings(groups[0], size) {
      if not groups.all(precise => model.keeps_members(precise, small)) { continue }
      lower(edit lowest[size], model.worst_overload(groups, small))
    }
  }

  (first, second) = clustering.clusters[at].halves else return lowest
  seconds = lowest_by_size(clustering, second, budget, cap)
  for size, found in lowest_by_size(clustering, first, budget, cap) {
    mine = found else continue
    for rest in 0..=budget - size {
      theirs = seconds[rest] else continue
      lower(edit lowest[size + rest], if mine.is_below(theirs) { theirs } else { mine })
    }
  }

  lowest
}

fn lower(edit lowest: Ratio?, ratio: Ratio) {
  if lowest is some(known) and not ratio.is_below(known) { return }
  lowest = ratio
}

test "the descent finds the best table that pools only clusters, at every size" (crowd: Crowd) {
  expect_best_tables(crowd, Int.max_value())
}

test "the descent finds the best pooled table within a cap, at every size" (
  crowd: Crowd,
  cap: Cap,
) {
  expect_best_tables(crowd, cap + 2)
}

fn expect_best_tables(crowd: Crowd, cap: Int) {
  clustering = Clustering.of(crowd_of(crowd) + [[3, 4, 5]])
  budget = 14
  var expected = List<(Int, Ratio)>()
  for size, lowest in lowest_by_size(clustering, 0, budget, cap) {
    ratio = lowest else continue
    if expected.all(((_, earlier)) => ratio.is_below(earlier)) { expected.push((size, ratio)) }
  }

  points = trade_off(clustering, best_point(clustering, budget, cap), cap)
  expect points.size == expected.size
  for at, (entries, overload) in expected {
    expect points[at].entries == entries and ratio_of(points[at].overload).equals(overload)
    for group, small in descend(clustering, entries, cap).weights {
      precise = clustering.sharing.distinct[group].weights
      expect model.keeps_members(precise, small) and small.sum() <= cap
      expect not overload.is_below(model.overload(precise, small))
    }
  }
}

expect best_point(Clustering.of([]), 0, 1) == Point { entries: 0, overload: one }
expect best_point(Clustering.of([[1, 2], [3, 1], [0, 4]]), 2, 2) fails :too_few_entries(3)

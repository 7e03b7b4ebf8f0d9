import smallweights { Fraction, Point, fit_budget, fit_tolerance }

test "sizes that don't help are left out" {
  points = fit_budget([[2, 2, 3, 5]], 100).trade_off()
  expect points.map(point => "{point.entries}: {point.overload}")
    == ["4: 3/2", "5: 6/5", "7: 8/7", "11: 12/11", "12: 1"]
}

expect fit_budget([], 9).trade_off() == [Point { entries: 0, overload: Fraction(1) }]

test "each point is what its budget gives, and what its tolerance gives" {
  groups: List<List<Int>> = [[3141, 5926, 5358], [27, 0, 182, 818], [1414, 2135], [2828, 4270]]
  plan = fit_tolerance(groups, Fraction(1001, 1000))
  points = plan.trade_off()
  expect points.last() == Point { entries: plan.entries, overload: plan.overload }
  for point in points {
    expect fit_budget(groups, point.entries).overload == point.overload
    expect fit_tolerance(groups, point.overload).entries == point.entries
  }
}

import ./forecast { forecast_of }

test "each grade gets its own verdict, and they add up separately" {
  school = forecast_of([(40, 50, 0, 1), (20, 36, 19, 0), (30, 36, 6, 0), (10, 36, 21, 0)])
  expect List.filled_by(4, group => verdict(school, group))
    == [Verdict.crowded(3), Verdict.too_many(3), Verdict.full, Verdict.could_add(5)]
  expect totals(school) == Totals { could_add: 5, too_many: 3, crowded_groups: 1 }
}

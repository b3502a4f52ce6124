import ./forecast { forecast_of }

test "each grade gets its own verdict, and they add up separately" {
  school = forecast_of([(40, 50, 0, 1), (20, 36, 19, 0), (30, 36, 6, 0), (10, 36, 21, 0)])
  expect List.filled_by(4, group => verdict(school, group))
    == [Verdict.crowded(3), Verdict.too_many(3), Verdict.full, Verdict.could_add(5)]
  expect totals(school) == Totals { could_add: 5, too_many: 3, crowded_groups: 1 }
}

test "public places are outdated grade by grade, and all of them if their grade has gone" {
  school = forecast_of([(20, 30, 0, 0), (20, 25, 0, 0)])
  published = [
    GradePlaces { grade: :pre_k, places: 1 },
    GradePlaces { grade: :kindergarten, places: 7 },
    GradePlaces { grade: :grade_1, places: 10 },
  ]

  expect outdated_places(school, published[..1]) == 0 and outdated_places(school, []) == 0
  expect outdated_places(school, published[..2]) == 2 and outdated_places(school, published) == 12
}

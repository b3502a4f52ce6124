import ./forecast { forecast_of }

test "each grade gets its own verdict, and they add up separately" {
  school = forecast_of([(40, 50, 0, 1), (20, 36, 19, 0), (30, 36, 6, 0), (10, 36, 21, 0)])
  expect List.filled_by(4, group => verdict(school, group))
    == [Verdict.crowded(3), Verdict.too_many(3), Verdict.full, Verdict.could_add(5)]
  expect totals(school) == Totals { could_add: 5, too_many: 3, crowded_groups: 1 }
}

test "a grade that has no room fills nothing, and counts toward no total" {
  school = forecast_of([(27, 40, 0, 1), (26, 26, 0, 0)])
  expect [verdict(school, 0), verdict(school, 1)]
    == [Verdict.nothing_to_offer, Verdict.nothing_to_offer]
  expect totals(school) == Totals {}
}

test "public places are outdated grade by grade, and all of them if their grade has gone" {
  school = forecast_of([(20, 30, 0, 0), (20, 25, 0, 0)])
  published = [
    GradePlaces { grade: :pre_k, places: 1 },
    GradePlaces { grade: :kindergarten, places: 7 },
    GradePlaces { grade: :grade_1, places: 10 },
  ]

  (accepted, latest) = each<(Forecast?, Forecast?)>(
    (some(school), none),
    (none, some(school)),
    (some(school), some(school)),
  )
  expect List.filled_by(4, size => outdated_places(published[..size], accepted, latest))
    == [0, 0, 2, 12]
}

test "each grade's public places go by the accepted or the latest figures, whichever are tighter" {
  published = [
    GradePlaces { grade: :pre_k, places: 9 },
    GradePlaces { grade: :kindergarten, places: 9 },
  ]
  accepted = forecast_of([(23, 30, 0, 0), (20, 40, 0, 0)])
  latest = forecast_of([(22, 30, 0, 0), (35, 40, 0, 0)])
  expect outdated_places(published, accepted, latest) == 2 + 4
}

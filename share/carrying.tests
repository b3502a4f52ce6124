import ./samples { alders_figures, at_every_step, at_two_steps, from_kindergarten, in_short }

test "each year group moves up with all its new pupils, and each grade keeps its rooms" {
  next = carried(alders_figures(), alders_figures().grades(), at_every_step(4))
  expect in_short(next) == "–/30/– 26/28/– 24/26/–" and next.note == ""
  expect in_short(carried(alders_figures(), alders_figures().grades(), at_every_step(1)))
    == "–/30/– 27/28/– 27/26/–"
}

test "a year group loses the departures of the step that it takes" {
  expected = at_two_steps(1, 5, elsewhere: 9)
  expect in_short(carried(alders_figures(), alders_figures().grades(), expected))
    == "–/30/– 27/28/– 23/26/–"
}

test "only a grade that was accepted and is still taught supplies figures" {
  expect in_short(carried(alders_figures(), grades.between(:grade_1, :grade_4), at_every_step(4)))
    == "–/28/– 24/26/– 20/–/– –/–/–"
  expect in_short(carried(alders_figures(), grades.between(:pre_k, :grade_1), at_every_step(4)))
    == "–/–/– –/30/– 26/28/–"
  expect in_short(carried(alders_figures(), [:grade_3], at_every_step(4))) == "–/–/–"
  expect in_short(carried(Figures {}, [:pre_k, :kindergarten], at_every_step(4))) == "–/–/– –/–/–"
}

test "the largest figures that can be accepted are carried whole" {
  full = from_kindergarten([(1, 9_999, 9_998), (9_999, 9_999, 0), (0, 9_999, 9_999)])
  expect full.fault(at_every_step(0)) is none
  expect in_short(carried(full, grades.between(:kindergarten, :grade_3), at_every_step(0)))
    == "–/9999/– 9999/9999/– 9999/9999/– 9999/–/–"
}

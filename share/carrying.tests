// Each row is a grade's enrollment, capacity and new places, from kindergarten up.
fn accepted(rows: [(Count, Count, Count)]) -> Figures {
  var written = Figures { note: "Last year's note" }
  for i, (enrolled, capacity, places) in rows {
    written.entries.push(Entry { grade: Grade.all[i + 1], enrolled, capacity, places })
  }

  written
}

fn alder() -> Figures { accepted([(2, 30, 26), (20, 28, 8), (21, 26, 3)]) }

fn leaving(pupils: Count) -> Departures {
  Departures { by_grade: List.filled(Grade.all.size, pupils) }
}

// Enrolled / capacity / new places for each grade, with a dash for a blank.
pub fn in_short(sheet: Figures) -> Text {
  sheet.entries
    .map(it => [it.enrolled, it.capacity, it.places].map(n => n.map(c => "{c}") else "–").join("/"))
    .join(" ")
}

test "each year group moves up with all its new pupils, and each grade keeps its rooms" {
  next = carried(alder(), alder().grades(), leaving(4))
  expect in_short(next) == "–/30/– 26/28/– 24/26/–" and next.note == ""
  expect in_short(carried(alder(), alder().grades(), leaving(1))) == "–/30/– 27/28/– 27/26/–"
}

test "a year group loses the departures of the step that it takes" {
  var expected = leaving(9)
  expected.by_grade[Int(Grade.kindergarten)] = 1
  expected.by_grade[Int(Grade.grade_1)] = 5
  expect in_short(carried(alder(), alder().grades(), expected)) == "–/30/– 27/28/– 23/26/–"
}

test "only a grade that was accepted and is still taught supplies figures" {
  expect in_short(carried(alder(), grades.between(:grade_1, :grade_4), leaving(4)))
    == "–/28/– 24/26/– 20/–/– –/–/–"
  expect in_short(carried(alder(), grades.between(:pre_k, :grade_1), leaving(4)))
    == "–/–/– –/30/– 26/28/–"
  expect in_short(carried(alder(), [:grade_3], leaving(4))) == "–/–/–"
  expect in_short(carried(Figures {}, [:pre_k, :kindergarten], leaving(4))) == "–/–/– –/–/–"
}

test "the largest figures that can be accepted are carried whole" {
  full = accepted([(1, 9_999, 9_998), (9_999, 9_999, 0), (0, 9_999, 9_999)])
  expect full.fault(leaving(0)) is none
  expect in_short(carried(full, grades.between(:kindergarten, :grade_3), leaving(0)))
    == "–/9999/– 9999/9999/– 9999/9999/– 9999/–/–"
}

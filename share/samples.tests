// Figures and departures for tests to use. A grade's figures are enrolled / capacity / new places.
import ./departures { Departures }
import ./figures { Entry, Figures }
import ./forecast { Count }
import ./grades { Grade }

// Each row is a grade, from kindergarten up.
pub fn from_kindergarten(rows: [(Count, Count, Count)]) -> Figures {
  var written = Figures {}
  for i, (enrolled, capacity, places) in rows {
    written.entries.push(Entry { grade: Grade.all[i + 1], enrolled, capacity, places })
  }

  written
}

// Oak's rooms and pupils. With Oak's departures, their limits are 15, 8 and 2.
pub fn proposing(first: Count, second: Count, third: Count) -> Figures {
  from_kindergarten([(20, 50, first), (25, 48, second), (28, 30, third)])
}

pub fn alders_figures() -> Figures {
  Figures {
    ..from_kindergarten([(2, 30, 26), (20, 28, 8), (21, 26, 3)]),
    note: "Annex opens in May",
  }
}

// A revision of those.
pub fn five_in_grade_2() -> Figures { from_kindergarten([(2, 30, 26), (20, 28, 8), (21, 26, 5)]) }

pub fn birchs_figures() -> Figures { from_kindergarten([(10, 20, 5), (10, 20, 5)]) }

// As in "2/30/26 20/28/–", with a dash for a blank.
pub fn in_short(sheet: Figures) -> Text {
  sheet.entries
    .map(it => [it.enrolled, it.capacity, it.places].map(n => n.map(c => "{c}") else "–").join("/"))
    .join(" ")
}

pub fn at_every_step(leaving: Count) -> Departures {
  Departures { by_grade: List.filled(Grade.all.size, leaving) }
}

// `first` leave after kindergarten, and `second` after grade 1.
pub fn at_two_steps(first: Count, second: Count, elsewhere: Count = 0) -> Departures {
  var expected = at_every_step(elsewhere)
  expected.by_grade[Int(Grade.kindergarten)] = first
  expected.by_grade[Int(Grade.grade_1)] = second
  expected
}

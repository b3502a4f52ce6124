// How many pupils are expected to leave a year group as it moves up from each grade.
import ./forecast { Count }
import ./grades { Grade }

// There's a number for every grade, in order. The last grade's is never used.
pub data Departures { by_grade: List<Count> }
  where by_grade.size == Grade.all.size, "Give a number for every grade."

pub fn Departures.zero() -> Departures {
  Departures { by_grade: List.filled(Grade.all.size, Count(0)) }
}

pub fn Departures.after(self, grade: Grade) -> Count { @by_grade[Int(grade)] }

// A form merges two people's edits row by row, but only if the rows have keys. So it edits these.
pub data DepartureRow { key grade: Grade, leaving: Count }

pub type DepartureRows = List<DepartureRow>
  where it.map(row => row.grade) == Grade.all, "Give a number for every grade."

pub fn Departures.rows(self) -> DepartureRows {
  Grade.all.map(grade => DepartureRow { grade, leaving: @after(grade) })
}

pub fn Departures.of_rows(rows: DepartureRows) -> Departures {
  Departures { by_grade: rows.map(row => row.leaving) }
}

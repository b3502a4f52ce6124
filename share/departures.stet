// How many pupils are expected to leave a year group as it moves up from each grade.
import ./forecast { Count }
import ./grades { Grade }

// There's a number for every grade, in order. The last grade's is never used.
pub data Departures { by_grade: List<Count> }
  where by_grade.size == Grade.all.size, "Give a number for every grade."

pub fn Departures.zero() -> Departures {
  Departures { by_grade: List.filled(Grade.all.size, Count(0)) }
}

pub fn Departures.after(self, grade: Grade) -> Count { @by_grade[Int(grade)] }

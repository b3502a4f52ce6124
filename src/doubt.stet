// How many of a school's public places no longer have a seat.
import ../share/departures { Departures }
import ../share/figures { Entry, GradePlaces }
import ../share/forecast { Count }
import ../share/grades { Grade }
import ./school { School }
import ./state { State }

// `places` is the accepted number, and includes those that are in doubt.
pub data PublicGrade { key grade: Grade, places: Count, in_doubt: Count }

pub fn public_grades(
  db: State,
  id: Str,
  school: School,
  published: [GradePlaces],
) -> List<PublicGrade> {
  claim without_doubt(result) == published
  claim every line in result { line.is_true_of(db, id, school) }

  published.map(offered => PublicGrade { grade: offered.grade, places: offered.places, in_doubt: 0 })
}

// ## What's claimed, and its proof

pub spec fn without_doubt(lines: [PublicGrade]) -> [GradePlaces] {
  lines.map(line => GradePlaces { grade: line.grade, places: line.places })
}

// Each place that isn't in doubt has a seat, and there's none for one more of them.
pub spec fn PublicGrade.is_true_of(self, db: State, id: Str, school: School) -> Bool {
  sure = @places - @in_doubt
  accepted = db.accepted_figures(id)
    else return sure == if school.has_grade(@grade) { @places } else { 0 }
  remaining = accepted.entries.filter(entry => school.has_grade(entry.grade))
  expected = db.departures_at(school)
  sure >= 0
    and (sure == 0 or has_seats(remaining, expected, @grade, sure))
    and (@in_doubt == 0 or not has_seats(remaining, expected, @grade, sure + 1))
}

// Whether that many new pupils in a grade would have seats up to the last one. This goes by pupils
// and seats, and not by the limit that the code uses.
spec fn has_seats(entries: [Entry], expected: Departures, grade: Grade, newcomers: Int) -> Bool {
  group = entries.find_where(entry => entry.grade == grade) else return false
  every room in group..entries.size {
    left = entries[group..room].sum(entry => expected.after(entry.grade))
    max(0, (entries[group].enrolled else 0) - left) + newcomers <= (entries[room].capacity else 0)
  }
}

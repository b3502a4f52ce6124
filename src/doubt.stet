// How many of a school's public places no longer have a seat. That number is all that visitors
// learn from a sheet, as privacy.stet proves.
import server/private_rows
import ../share/departures { Departures }
import ../share/figures { Entry, GradePlaces }
import ../share/forecast { Count, Forecast }
import ../share/grades { Grade }
import ../share/verdict
import ./school { School }
import ./sheets
import ./state { State }

// `places` is the accepted number, and includes those that are in doubt.
pub data PublicGrade { key grade: Grade, places: Count, in_doubt: Count }

pub fn public_grades(
  db: State,
  id: Str,
  school: School,
  published: [GradePlaces],
) -> List<PublicGrade> {
  claim without_doubt(result) == published
  claim every line in result { line.is_true_of(db, id, school) }

  accepted = sheets.accepted_forecast(db, school, db.sheet(private_rows.read_as(id)))
  prove every offered in published {
    public_grade(offered, school, accepted).is_true_of(db, id, school)
  } by {
    if accepted is some(known) and db.accepted_figures(id) is some(figures) {
      counts_just_the_seatless(
        figures.entries.filter(entry => school.has_grade(entry.grade)),
        db.departures_at(school),
        known,
        offered,
      )
    }
  }

  published.map(offered => public_grade(offered, school, accepted))
}

fn public_grade(offered: GradePlaces, school: School, accepted: Forecast?) -> PublicGrade {
  in_doubt = match accepted {
    some(known) => verdict.seatless_places(known, offered)

    // An earlier build didn't keep the accepted figures through a revision.
    none => if school.has_grade(offered.grade) { Count(0) } else { offered.places }
  }

  PublicGrade { grade: offered.grade, places: offered.places, in_doubt }
}

// ## What's claimed, and its proof

pub spec fn without_doubt(lines: [PublicGrade]) -> [GradePlaces] {
  lines.map(line => GradePlaces { grade: line.grade, places: line.places })
}

// Each place that isn't in doubt has a seat, and there's none for one more of them.
pub spec fn PublicGrade.is_true_of(self, db: State, id: Str, school: School) -> Bool {
  sure = @places - @in_doubt
  accepted = db.accepted_figures(id)
    else return sure == if school.has_grade(@grade) { @places } else { 0 }
  remaining = accepted.entries.filter(entry => school.has_grade(entry.grade))
  expected = db.departures_at(school)
  sure >= 0
    and (sure == 0 or has_seats(remaining, expected, @grade, sure))
    and (@in_doubt == 0 or not has_seats(remaining, expected, @grade, sure + 1))
}

// Whether that many new pupils in a grade would have seats up to the last one. This goes by pupils
// and seats, and not by the limit that the code uses.
spec fn has_seats(entries: [Entry], expected: Departures, grade: Grade, newcomers: Int) -> Bool {
  group = entries.find_where(entry => entry.grade == grade) else return false
  every room in group..entries.size {
    left = entries[group..room].sum(entry => expected.after(entry.grade))
    max(0, (entries[group].enrolled else 0) - left) + newcomers <= (entries[room].capacity else 0)
  }
}

// What `seatless_places` counts in a forecast of these entries is just the places with no seat.
proof fn counts_just_the_seatless(
  entries: [Entry],
  expected: Departures,
  forecast: Forecast,
  offered: GradePlaces,
) {
  require forecast.lines.size == entries.size
  require every i, line in forecast.lines {
    line.grade == entries[i].grade
      and some(line.enrolled) == entries[i].enrolled
      and some(line.capacity) == entries[i].capacity
      and line.departures == expected.after(line.grade)
  }

  spec sure = offered.places - verdict.seatless_places(forecast, offered)
  claim sure == 0 or has_seats(entries, expected, offered.grade, sure)
  claim sure == offered.places or not has_seats(entries, expected, offered.grade, sure + 1)

  prove entries.find_where(entry => entry.grade == offered.grade)
    == forecast.lines.find_where(line => line.grade == offered.grade)
  if forecast.lines.find_where(line => line.grade == offered.grade) is some(group) {
    prove every room in group..entries.size {
      entries[group..room].sum(entry => expected.after(entry.grade))
        == forecast.lines[group..room].sum(line => line.departures)
    } by {
      same_departures(entries, expected, forecast, group, room)
    }
  }
}

proof fn same_departures(
  entries: [Entry],
  expected: Departures,
  forecast: Forecast,
  group: Int,
  room: Int,
) {
  require 0 <= group <= room <= entries.size and forecast.lines.size == entries.size
  require every i, line in forecast.lines { line.departures == expected.after(entries[i].grade) }
  claim entries[group..room].sum(entry => expected.after(entry.grade))
    == forecast.lines[group..room].sum(line => line.departures)

  if room > group {
    same_departures(entries, expected, forecast, group, room - 1)
  }
}

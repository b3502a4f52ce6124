// What a principal writes on a sheet.
import ./departures { Departures }
import ./forecast { Count, Forecast, Line }
import ./grades { Grade }

pub type Note = Text where it.char_count() <= 1_000, "Keep the note to 1,000 characters."

// A blank isn't taken for zero, since a forgotten enrollment would look like empty seats.
pub data Entry {
  key grade: Grade,
  enrolled: Count? = none,
  capacity: Count? = none,
  places: Count? = none,
}

pub type Figure = enrolled | capacity | places

pub fn Entry.get(self, figure: Figure) -> Count? {
  match figure {
    :enrolled => @enrolled
    :capacity => @capacity
    :places => @places
  }
}

pub data Figures { entries: List<Entry> = [], note: Note = "" }

// The same figures with an entry for each of `grades`, and for no other.
pub fn Figures.for_grades(self, grades: [Grade]) -> Figures {
  claim result.grades() == grades and result.note == @note

  // No figure is made up or moved to another grade, and a grade that had an entry keeps one.
  claim every entry in result.entries {
    if @entries.any(it => it.grade == entry.grade) {
      @entries.has(entry)
    } else {
      entry.enrolled is none and entry.capacity is none and entry.places is none
    }
  }

  entries = grades.map(grade => @entries.first_where(it => it.grade == grade) else Entry { grade })
  Figures { entries, note: @note }
}

pub fn Figures.grades(self) -> List<Grade> {
  claim result.size == @entries.size and every i, entry in @entries { result[i] == entry.grade }

  @entries.map(entry => entry.grade)
}

pub data GradePlaces { key grade: Grade, places: Count }

pub fn Figures.places(self) -> List<GradePlaces> {
  claim result.size == @entries.size
  claim every i, entry in @entries {
    result[i].grade == entry.grade and result[i].places == (entry.places else 0)
  }

  @entries.map(entry => GradePlaces { grade: entry.grade, places: entry.places else 0 })
}

pub fn Figures.total_places(self) -> Int {
  claim result == @places().sum(line => Int(line.places))

  @entries.sum(entry => Int(entry.places else 0))
}

// This is none until every enrollment and capacity is there. Blank places count as none proposed.
pub fn Figures.forecast(self, expected: Departures) -> Forecast? {
  claim (result is none) == @entries.any(entry => entry.enrolled is none or entry.capacity is none)
  claim if result is some(forecast) {
    forecast.lines.size == @entries.size and every i, line in forecast.lines {
      line.grade == @entries[i].grade
        and some(line.enrolled) == @entries[i].enrolled
        and some(line.capacity) == @entries[i].capacity
        and line.places == (@entries[i].places else 0)
        and line.departures == expected.by_grade[Int(line.grade)]
    }
  }

  var lines = List<Line>()
  for entry in @entries {
    lines.push(Line {
      grade: entry.grade,
      enrolled: try entry.enrolled,
      capacity: try entry.capacity,
      places: entry.places else 0,
      departures: expected.after(entry.grade),
    })
  }

  Forecast { lines }
}

// Why figures can't be handed in or accepted.
pub data Fault { position: Size, grade: Grade, figure: Figure, problem: Problem }

pub type Problem = blank | over_limit(Count)

// The first fault, or none if the figures are complete and within their limits.
pub fn Figures.fault(self, expected: Departures) -> Fault? {
  claim (result is none)
    == (@entries.all(entry => entry.places is not none)
      and @forecast(expected) is some(full)
      and full.seats_every_new_pupil())

  for position, entry in @entries {
    if entry.first_blank() is some(figure) {
      return Fault { position, grade: entry.grade, figure, problem: :blank }
    }
  }

  forecast = @forecast(expected) else panic("no entry has a blank")
  position = try forecast.first_over_limit()
  problem = Problem.over_limit(forecast.limit(position))
  Fault { position, grade: forecast.lines[position].grade, figure: :places, problem }
}

fn Entry.first_blank(self) -> Figure? {
  if @enrolled is none { return :enrolled }
  if @capacity is none { return :capacity }
  if @places is none { :places } else { none }
}

pub fn Fault.text(self) -> Text {
  match @problem {
    :blank => "{@grade.label} has a blank. Enter 0 if there are none."
    :over_limit(limit) => "The most that {@grade.label} can offer is {limit}."
  }
}

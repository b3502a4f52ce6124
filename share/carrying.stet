// What a school's sheet starts from in a new year, when each year group has moved up a grade.
import ./departures { Departures }
import ./figures { Entry, Figures }
import ./forecast { Count }
import ./grades { Grade }

// `taught` is the grades that the school has now, which may not be those that were accepted.
pub fn carried(accepted: Figures, taught: [Grade], expected: Departures) -> Figures {
  claim result.grades() == taught and result.note.is_empty() and result.total_places() == 0
  claim every entry in result.entries { is_carried(entry, accepted, taught, expected) }

  Figures { entries: taught.map(grade => carried_entry(grade, accepted, taught, expected)) }
}

fn carried_entry(grade: Grade, accepted: Figures, taught: [Grade], expected: Departures) -> Entry {
  claim result.grade == grade and is_carried(result, accepted, taught, expected)

  below =
    accepted.entries.first_where(it => Int(it.grade) + 1 == Int(grade) and taught.has(it.grade))
  Entry {
    grade,
    enrolled: below.map(it => moved_up(it, expected.after(it.grade))),
    capacity: accepted.entries.first_where(it => it.grade == grade)?.capacity,
  }
}

// An accepted year group that takes new pupils fits its room, so the sum is a Count too.
fn moved_up(accepted: Entry, departures: Count) -> Count {
  (some(enrolled), some(places)) =
    (accepted.enrolled, accepted.places) else panic("accepted figures have no blank")
  Count(max(0, enrolled - departures) + places)
}

// Each figure comes from an accepted grade that's still taught, and is blank only if there's none.
spec fn is_carried(entry: Entry, accepted: Figures, taught: [Grade], expected: Departures) -> Bool {
  has_capacity = if accepted.entries.any(it => it.grade == entry.grade) {
    any same in accepted.entries {
      same.grade == entry.grade and entry.capacity == same.capacity
    }
  } else {
    entry.capacity is none
  }

  has_enrollment = match entry.enrolled {
    some(pupils) => any below in accepted.entries {
      moves_into(below, entry, taught) and is_year_group(pupils, below, expected.after(below.grade))
    }
    none => every other in accepted.entries { not moves_into(other, entry, taught) }
  }

  has_capacity and has_enrollment and entry.places is none
}

spec fn moves_into(below: Entry, above: Entry, taught: [Grade]) -> Bool {
  taught.has(below.grade) and Int(above.grade) - Int(below.grade) == 1
}

// Whatever the departures, no child who was given a place is left out, and no pupil is made up.
spec fn is_year_group(pupils: Int, below: Entry, departures: Int) -> Bool {
  (some(enrolled), some(places)) = (below.enrolled, below.places) else return false
  places <= pupils <= enrolled + places and pupils == enrolled + places - min(enrolled, departures)
}

// So no figures that could be accepted are too large to carry, and hold up a close.
pub proof fn accepted_groups_fit_a_count(accepted: Figures, expected: Departures) {
  claim if accepted.fault(expected) is none {
    every entry in accepted.entries {
      entry.enrolled is some(enrolled)
        and entry.places is some(places)
        and enrolled + places <= 9_999
    }
  }

  if accepted.fault(expected) is none and accepted.forecast(expected) is some(forecast) {
    prove every i, line in forecast.lines { forecast.pupils(i, i) == line.enrolled + line.places }
  }
}

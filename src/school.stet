// What's saved about a school. Planners keep all of it.
import ../share/departures { Departures }
import ../share/grades { Grade }

pub type SchoolName = Text
  where not it.is_blank() and it.char_count() <= 80, "Enter a name of up to 80 characters."

pub type Neighborhood = Text where it.char_count() <= 60, "Keep it to 60 characters."

pub data Profile {
  name: SchoolName,
  neighborhood: Neighborhood,
  lowest: Grade = :kindergarten,
  highest: Grade = :grade_5,
} where Int(lowest) <= Int(highest), "The first grade can't come after the last."

pub data School {
  profile: Profile,
  principal_ids: List<Text> = [],
  own_departures: Departures? = none,  // These take the place of the district's.
  is_in_lottery: Bool = true,  // A school is never deleted, so that a mistake can be undone.
}

pub fn School.grades(self) -> List<Grade> {
  // They run from its first grade to its last, and skip none.
  claim result.size == Int(@profile.highest) - Int(@profile.lowest) + 1
  claim every i, grade in result { Int(grade) == Int(@profile.lowest) + i }

  grades.between(@profile.lowest, @profile.highest)
}

pub fn School.has_grade(self, grade: Grade) -> Bool {
  claim result == @grades().has(grade)

  Int(@profile.lowest) <= Int(grade) <= Int(@profile.highest)
}

// Whether a year group moves up from `grade` within the school.
pub fn School.has_step_after(self, grade: Grade) -> Bool {
  claim result == (@has_grade(grade) and grade != @profile.highest)

  Int(@profile.lowest) <= Int(grade) < Int(@profile.highest)
}

// If the school has its own departures, each step that it gains starts at the district's number.
pub fn School.with_profile(self, profile: Profile, district: Departures) -> School {
  changed = School { ..self, profile }
  own = @own_departures else return changed
  by_grade = Grade.all.map(grade => {
    is_gained = changed.has_step_after(grade) and not @has_step_after(grade)
    if is_gained { district.after(grade) } else { own.after(grade) }
  })

  School { ..changed, own_departures: Departures { by_grade } }
}

// A school's own departures have a number for every step, but planners only see those of its own
// grades. So when those change, each step has to have the number that it had, or the district's.
pub fn regrades_with_chosen_departures(was: School, now: School, district: Departures) -> Bool {
  if was.profile.lowest == now.profile.lowest and was.profile.highest == now.profile.highest {
    return true
  }

  (some(old_own), some(own)) =
    (was.own_departures, now.own_departures) else return was.own_departures == now.own_departures
  Grade.all.all(grade => {
    not now.has_step_after(grade)
      or own.after(grade)
        == if was.has_step_after(grade) { old_own.after(grade) } else { district.after(grade) }
  })
}

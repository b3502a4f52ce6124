// The schools that scenes start from. The admin is their planner, and Ann is their principal.
import time
import ../../share/figures { Entry, Figures }
import ../../share/samples { alders_figures, at_every_step, at_two_steps }
import ../school { Profile }
import ./cast { Cast }
import ./clients { invited, signed_in }
import ./planning { name_year, set_district_departures, set_due, usual_profile }

// Oak's sheet isn't started. Two pupils are expected to leave after kindergarten, and three after
// grade 1.
pub fn blank_oak() -> Cast {
  oak = Cast(signed_in("admin"), invited("ann"), usual_profile("Oak"))
  set_district_departures(oak.planner, at_two_steps(2, 3))
  oak
}

// Alder is accepted with `alders_figures`, and 4 leave at every step. There's a due date, and the
// year is 2027–28.
pub fn accepted_alder(is_year_named: Bool = true) -> Cast {
  alder = Cast(signed_in("admin"), invited("ann"), usual_profile("Alder"))
  set_district_departures(alder.planner, at_every_step(4))
  set_due(alder.planner, time.Date.of(2027, 3, 19))
  if is_year_named { name_year(alder.planner, 2027) }
  alder.publish(alders_figures())
  alder
}

// Birch is a small school, and hasn't started.
pub fn alder_and_birch() -> (Cast, Cast) {
  alder = accepted_alder()
  (copy alder, alder.with_small_school("Birch"))
}

// Adds Elm, which has only grades 2 and 3, and accepts 7 and 0 places there.
pub fn accept_elm(cast: Cast) {
  profile = Profile { name: "Elm", neighborhood: "Harbor", lowest: :grade_2, highest: :grade_3 }
  cast.with_school(profile).publish(Figures {
    entries: [
      Entry { grade: :grade_2, enrolled: 10, capacity: 20, places: 7 },
      Entry { grade: :grade_3, enrolled: 23, capacity: 20, places: 0 },
    ],
  })
}

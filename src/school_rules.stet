// How a school may change.
import server/saved_state { Tx }
import ./roles
import ./school { regrades_with_chosen_departures }
import ./sheet_rules
import ./state { State }

pub fn enforce(before: State, after: State, edit tx: Tx) {
  State { schools, district, .. } = after

  has_same_schools = schools.all_changes(before.schools, (_, _, _) => false)
  kept_planner_only =
    tx.keeps_rule("only a planner changes a school", roles.is_planner(tx.role) or has_same_schools)
  proved require kept_planner_only

  has_every_school = schools.all_changes(before.schools, (_, _, school) => school is not none)
  kept_never_deleted = tx.keeps_rule("a school is never deleted", has_every_school)
  proved require kept_never_deleted

  has_own_names = schools.all_changes(before.schools, (id, was, school) => {
    name = school?.profile.name else return true
    was?.profile.name == name or not after.has_namesake(id, name)
  })

  kept_unique_names = tx.keeps_rule("no two schools have the same name", has_own_names)
  proved require kept_unique_names

  kept_checked_grades = tx.keeps_rule(
    "grades don't change under a sheet that's handed in or accepted",
    sheet_rules.keeps_checked_grades(before, after, tx),
  )
  proved require kept_checked_grades

  has_chosen_departures = schools.all_changes(before.schools, (_, old_school, new_school) => {
    (some(was), some(now)) = (old_school, new_school) else return true
    regrades_with_chosen_departures(was, now, district.departures)
  })

  kept_chosen_departures = tx.keeps_rule(
    "a gained step starts at the district's number, and the others keep theirs",
    has_chosen_departures,
  )
  proved require kept_chosen_departures
}

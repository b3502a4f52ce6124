// The planners' list of schools.
import calls { Edit }
import fields
import server/backend { Staff, Tx, User }
import ../share/departures { DepartureRows, Departures }
import ../share/grades
import ./access
import ./account
import ./roles
import ./school { Profile, School }
import ./state { State }

pub data ListedSchool {
  key id: Text,
  name: Text,
  neighborhood: Text,
  grades: Text,
  principals: Text,
  is_in_lottery: Bool,
}

pub ListedSchool is fields.Fields

export query list(_: Staff, db: State) -> List<ListedSchool> {
  db.schools.all().map(row => listed(db, row.key(), row.value()))
}

fn listed(db: State, id: Str, school: School) -> ListedSchool {
  Profile { name, neighborhood, lowest, highest } = school.profile
  principals = school.principal_ids.map(it => account.name_of(db, it)).join(", ")
  ListedSchool {
    id,
    name,
    neighborhood,
    grades: grades.range_text(lowest, highest),
    principals,
    is_in_lottery: school.is_in_lottery,
  }
}

// A school with no numbers of its own has the district's here. So two planners who both give it
// some start from the same rows, and their edits are merged like any others.
pub data SchoolDepartures { are_own: Bool, rows: DepartureRows }

fn SchoolDepartures.new(db: State, school: School) -> SchoolDepartures {
  SchoolDepartures {
    are_own: school.own_departures is not none,
    rows: db.departures_at(school).rows(),
  }
}

pub data SchoolSettings {
  id: Text,
  profile: Profile,
  principal_ids: List<Text>,
  departures: SchoolDepartures,
  is_in_lottery: Bool,
}

export query settings(staff: Staff, db: State, id: Text) -> SchoolSettings {
  school = access.school_to_manage(db, staff, id)
  School { profile, principal_ids, is_in_lottery, .. } = school
  departures = SchoolDepartures(db, school)
  SchoolSettings { id, profile, principal_ids, departures, is_in_lottery }
}

// Returns the new school's id.
export mutation add(_: Staff, edit db: State, edit tx: Tx, profile: Profile) -> Text {
  id = tx.new_id()
  check_name_is_free(db, id, profile.name)
  db.schools.insert(id, School { profile })
  id
}

export mutation set_profile(
  staff: Staff,
  edit db: State,
  id: Text,
  change: Edit<Profile>,
) -> Profile {
  school = access.school_to_manage(db, staff, id)
  profile = change.over(school.profile)
  check_name_is_free(db, id, profile.name)
  changed = school.with_profile(profile, db.district.departures)
  stage = access.folder(db, User.of_staff(staff), id).sheet(db).stage
  if changed.grades() != school.grades() and stage is :handed_in | :accepted {
    fail calls.invalid("Its sheet was checked for the grades it has now. Return the sheet first.")
  }

  db.schools.put(id, changed)
  profile
}

// Families tell schools apart by their names.
fn check_name_is_free(db: State, id: Str, name: Str) {
  // Whatever the other schools are called, one that keeps its name can have its details changed.
  claim if db.schools.row(id) is some(school) and school.profile.name == name { succeeds }

  if db.schools.get(id)?.profile.name != name and db.has_namesake(id, name) {
    fail calls.invalid("Another school already has that name.", field: "name")
  }
}

export mutation set_departures(
  staff: Staff,
  edit db: State,
  id: Text,
  change: Edit<SchoolDepartures>,
) -> SchoolDepartures {
  var school = access.school_to_manage(db, staff, id)
  SchoolDepartures { are_own, rows } = change.over(SchoolDepartures(db, school))
  school.own_departures = if are_own { Departures.of_rows(rows) } else { none }
  db.schools.put(id, school)
  SchoolDepartures(db, school)
}

export mutation set_in_lottery(staff: Staff, edit db: State, id: Text, is_in_lottery: Bool) {
  school = access.school_to_manage(db, staff, id)
  db.schools.put(id, School { ..school, is_in_lottery })
}

export mutation add_principal(
  staff: Staff,
  edit db: State,
  edit tx: Tx,
  id: Text,
  person_id: Text,
) {
  var school = access.school_to_manage(db, staff, id)
  member =
    tx.members.get(person_id) else fail calls.invalid("That person no longer has an account.")
  if roles.is_planner(member.role) {
    fail calls.invalid("A planner reviews sheets, so they can't be a school's principal too.")
  }

  if member.disabled { fail calls.invalid("That account is disabled.") }
  if not school.principal_ids.has(person_id) { school.principal_ids.push(person_id) }
  db.schools.put(id, school)
}

export mutation remove_principal(staff: Staff, edit db: State, id: Text, person_id: Text) {
  claim if succeeds {
    db.schools.row(id) is some(saved) and not saved.principal_ids.has(person_id)
  }

  var school = access.school_to_manage(db, staff, id)
  school.principal_ids.retain(it => it != person_id)
  db.schools.put(id, school)
}

pub spec fn has_no_school(db: State, person_id: Str) -> Bool {
  every id: Text {
    if db.schools.row(id) is some(school) { not school.principal_ids.has(person_id) }
  }
}

// For someone who has left, or is no longer a principal.
pub fn remove_from_all(edit db: State, person_id: Str) {
  claim has_no_school(db, person_id)
  claim every id: Text {
    db.schools.row(id)?.profile == (old db).schools.row(id)?.profile
  }

  // Their schools keep their other principals and their settings.
  claim every id: Text {
    if (old db).schools.row(id) is some(was) {
      db.schools.row(id) is some(school)
        and school.own_departures == was.own_departures
        and school.is_in_lottery == was.is_in_lottery
        and every other in was.principal_ids {
          other == person_id or school.principal_ids.has(other)
        }
    }
  }

  for id in db.schools.all().keys() {
    var school = db.schools.get(id) else panic("a school is never deleted")
    if not school.principal_ids.has(person_id) { continue }
    school.principal_ids.retain(it => it != person_id)
    db.schools.put(id, school)
  }
}

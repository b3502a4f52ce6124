// The planners' list of schools.
import calls
import fields
import server/backend { Staff, Tx }
import ../share/grades
import ./school { Profile, School }
import ./state { State }

pub data ListedSchool { key id: Text, name: Text, neighborhood: Text, grades: Text }

pub ListedSchool is fields.Fields

export query list(_: Staff, db: State) -> List<ListedSchool> {
  db.schools.all().map(row => listed(row.key(), row.value()))
}

fn listed(id: Str, school: School) -> ListedSchool {
  Profile { name, neighborhood, lowest, highest } = school.profile
  ListedSchool { id, name, neighborhood, grades: grades.range_text(lowest, highest) }
}

// Returns the new school's id.
export mutation add(_: Staff, edit db: State, edit tx: Tx, profile: Profile) -> Text {
  id = tx.new_id()
  check_name_is_free(db, id, profile.name)
  db.schools.insert(id, School { profile })
  id
}

// Families tell schools apart by their names.
fn check_name_is_free(db: State, id: Str, name: Str) {
  for row in db.schools.all() {
    if row.key() != id and row.value().is_called(name) {
      fail calls.invalid("Another school already has that name.", field: "name")
    }
  }
}

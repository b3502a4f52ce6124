// The accepted places, which anyone may see. Nothing here opens a sheet.
import ../share/figures { GradePlaces }
import ./state { State }

pub data PublicSchool {
  key id: Text,
  name: Text,
  neighborhood: Text,
  places: List<GradePlaces>,
  accepted_at: Moment,
}

// `awaited` counts the schools that have had no places accepted yet.
pub data Directory { schools: List<PublicSchool> = [], awaited: Int = 0 }

export query directory(db: State) -> Directory by anyone { directory_of(db) }

pub fn directory_of(db: State) -> Directory {
  var found = Directory {}
  for row in db.schools.all() {
    (id, school) = (row.key(), row.value())
    if not school.is_in_lottery { continue }
    offer = db.offers.get(id) else {
      found.awaited += 1
      continue
    }

    found.schools.push(PublicSchool {
      id,
      name: school.profile.name,
      neighborhood: school.profile.neighborhood,
      places: offer.places,
      accepted_at: offer.accepted_at,
    })
  }

  found
}

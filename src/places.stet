// The accepted places, which anyone may see.
import calls
import ../share/years { Years }
import ./doubt { PublicGrade }
import ./school { School }
import ./state { State }

pub data PublicSchool {
  key id: Text,
  name: Text,
  neighborhood: Text,
  places: List<PublicGrade>,
  accepted_at: Moment,
}

// `awaited` counts the schools that have had no places accepted yet.
pub data Directory { schools: List<PublicSchool> = [], awaited: Int = 0, years: Years = Years {} }

export query directory(db: State) -> Directory by anyone {
  claim succeeds and is_last_accepted(db, result)

  directory_of(db)
}

export query closed(db: State, year: Int) -> Directory by anyone {
  claim succeeds == (db.closed_years.row(year) is not none)
  claim if succeeds {
    db.closed_years.row(year)?.schools == result.schools and result.awaited == 0
  }

  record = db.closed_years.get(year) else fail calls.not_found("There's no list for that year.")
  Directory { schools: record.schools, years: db.years }
}

// Each school in the lottery is listed once, with the places that were last accepted for it, or is
// counted as awaited if none have been. `State.rules` sees to it that `offers` holds just those.
// The places that are in doubt are exactly those that have no seat.
spec fn is_last_accepted(db: State, shown: Directory) -> Bool {
  shown.schools.map(it => it.id) == published_ids(db, db.schools.entries())
    and shown.awaited == awaited_count(db, db.schools.entries())
    and shown.years == db.years
    and every listed in shown.schools { listed.is_true_of(db) }
}

pub spec fn PublicSchool.is_true_of(self, db: State) -> Bool {
  opaque

  db.schools.row(@id) is some(school)
    and (@name, @neighborhood) == (school.profile.name, school.profile.neighborhood)
    and db.offers.row(@id) is some(offer)
    and doubt.without_doubt(@places) == offer.places
    and @accepted_at == offer.accepted_at
    and every line in @places { line.is_true_of(db, @id, school) }
}

spec fn published_ids(db: State, schools: [(Text, School)]) -> [Text] {
  schools.filter(it => it.1.is_in_lottery and db.offers.row(it.0) is not none).map(it => it.0)
}

spec fn awaited_count(db: State, schools: [(Text, School)]) -> Int {
  schools.count(it => it.1.is_in_lottery and db.offers.row(it.0) is none)
}

pub fn directory_of(db: State) -> Directory {
  claim is_last_accepted(db, result)

  var found = Directory { years: db.years }
  schools = db.schools.all().to_list()
  for done, (id, school) in schools {
    invariant found.schools.map(it => it.id) == published_ids(db, schools[..done])
    invariant found.awaited == awaited_count(db, schools[..done])
    invariant found.years == db.years
    invariant every listed in found.schools { listed.is_true_of(db) }

    if not school.is_in_lottery { continue }
    offer = db.offers.get(id) else {
      found.awaited += 1
      continue
    }

    found.schools.push(PublicSchool {
      id,
      name: school.profile.name,
      neighborhood: school.profile.neighborhood,
      places: doubt.public_grades(db, id, school, offer.places),
      accepted_at: offer.accepted_at,
    })
  }

  found
}

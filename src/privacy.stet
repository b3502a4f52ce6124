// Proves that what a school writes on its sheet makes no difference to what visitors and other
// schools are sent, not even to a count or a refusal, apart from the places in doubt once it's
// accepted. Nothing calls this code. A new query that they may call needs a function here. The
// history, and the replies to their mutations, are left to `two_worlds` in places.tests.
import calls { Seen }
import server/backend { Tx, User }
import ./access
import ./doubt { PublicGrade }
import ./overview
import ./places { Directory, PublicSchool }
import ./revisions
import ./sheet { Sheet }
import ./sheets { Review }
import ./state { State }

type Outcome<T, E> = replied(T) | refused(E)

fn outcome<T, E>(call: fn() -> T fails E) -> Outcome<T, E> {
  :replied(call() catch refusal { return :refused(refusal) })
}

// This doesn't call access.stet, or a slip there would change the rule along with the code.
fn is_outsider(db: State, user: User, school_id: Str) -> Bool {
  user.role == 0
    and db.schools.get(school_id) is some(school)
    and not school.principal_ids.has(user.id)
}

// A sheet changes nothing but the number of places that are in doubt, and only its last accepted
// figures change that.
pub fn directory_hides_sheets(edit db: State, school_id: Str, other: Sheet) -> ProofOnly<Bool>
    fails nothing {
  claim result

  spec keeps_accepted = identical(other.last_accepted(), db.accepted_figures(school_id))
  before = places.directory(db) catch _ { return proof_only(false) }
  db.put_sheet(school_id, other)
  after = places.directory(db) catch _ { return proof_only(false) }

  prove before.schools.map(it => it.id) == after.schools.map(it => it.id)
  prove every i, school in before.schools {
    differs_only_in_doubt(school, after.schools[i])
      and if keeps_accepted { identical(school, after.schools[i]) }
  } by {
    same_listing(old db, db, school, after.schools[i])
  }

  proof_only(
    identical(before, Directory { ..after, schools: before.schools })
      and before.schools.size == after.schools.size
      and (every i, school in before.schools { differs_only_in_doubt(school, after.schools[i]) })
      and if keeps_accepted { identical(before, after) }
  )
}

pub fn visitors_see_no_discard(
  user: User,
  edit db: State,
  edit tx: Tx,
  seen: Seen<Review>,
  closes_shown: Int,
) -> ProofOnly<Bool> {
  claim if succeeds { result }

  before = places.directory(db)
  revisions.discard(user, edit db, edit tx, seen, closes_shown)
  after = places.directory(db)

  // A listing depends on a sheet only through its last accepted figures.
  prove every id: Text {
    identical(db.accepted_figures(id), (old db).accepted_figures(id))
  }

  prove before.schools.map(it => it.id) == after.schools.map(it => it.id)
  prove every i, school in before.schools { identical(school, after.schools[i]) } by {
    same_listing(old db, db, school, after.schools[i])
  }

  proof_only(identical(before, after) and identical(db.closed_years, (old db).closed_years))
}

pub fn closed_year_hides_sheets(
  edit db: State,
  year: Int,
  school_id: Str,
  other: Sheet,
) -> ProofOnly<Bool> fails nothing {
  claim result

  before = outcome(() => places.closed(db, year))
  db.put_sheet(school_id, other)
  after = outcome(() => places.closed(db, year))
  proof_only(identical(before, after))
}

// This names only what may differ, so it covers any field that's added later.
spec fn differs_only_in_doubt(one: PublicSchool, other: PublicSchool) -> Bool {
  identical(one, PublicSchool { ..other, places: one.places })
    and one.places.size == other.places.size
    and every i, line in one.places {
      identical(line, PublicGrade { ..other.places[i], in_doubt: line.in_doubt })
    }
}

// What places.stet claims of a school's listing leaves it no other way to depend on a sheet.
proof fn same_listing(first: State, second: State, one: PublicSchool, other: PublicSchool) {
  require one.id == other.id and one.is_true_of(first) and other.is_true_of(second)
  require identical(first.schools, second.schools)
    and identical(first.offers, second.offers)
    and identical(first.district, second.district)
  claim differs_only_in_doubt(one, other)
  claim if identical(first.accepted_figures(one.id), second.accepted_figures(one.id)) {
    identical(one, other)
  }

  prove every i in 0..one.places.size {
    doubt.without_doubt(one.places)[i] == doubt.without_doubt(other.places)[i]
  }

  if identical(first.accepted_figures(one.id), second.accepted_figures(one.id)) {
    prove every i, line in one.places { line.in_doubt == other.places[i].in_doubt }
  }
}

pub fn opening_hides_others(
  edit db: State,
  user: User,
  asked_id: Text,
  school_id: Str,
  other: Sheet,
) -> ProofOnly<Bool> fails nothing {
  claim result

  if not is_outsider(db, user, school_id) { return proof_only(true) }
  before = outcome(() => sheets.open(user, db, asked_id))
  db.put_sheet(school_id, other)
  after = outcome(() => sheets.open(user, db, asked_id))
  proof_only(identical(before, after))
}

pub fn overview_hides_others(
  edit db: State,
  user: User,
  school_id: Str,
  other: Sheet,
) -> ProofOnly<Bool> fails nothing {
  claim result

  if not is_outsider(db, user, school_id) { return proof_only(true) }
  before = outcome(() => overview.all(user, db))
  db.put_sheet(school_id, other)

  // The user has the same folders as before, and each still holds the same sheet.
  prove identical(access.folders(db, user), access.folders(old db, user))
  prove every folder in access.folders(db, user) { folder.id != school_id }
  prove every folder in access.folders(db, user) {
    identical(folder.sheet(db), folder.sheet(old db))
  }

  prove every folder in access.folders(db, user) {
    identical(sheets.Review(db, folder), sheets.Review(old db, folder))
  }

  after = outcome(() => overview.all(user, db))
  proof_only(identical(before, after))
}

// Proves that what a school writes on its sheet makes no difference to what visitors and other
// schools are sent, not even to a count or a refusal. Nothing calls this code. A new query that
// they may call needs a function here. The history, and the replies to their mutations, are left to
// `two_worlds` in places.tests.
import server/backend { User }
import ./access
import ./overview
import ./places
import ./sheet { Sheet }
import ./sheets
import ./state { State }

type Outcome<T, E> = replied(T) | refused(E)

fn outcome<T, E>(call: fn() -> T fails E) -> Outcome<T, E> {
  :replied(call() catch refusal { return :refused(refusal) })
}

// This doesn't call access.stet, or a slip there would change the rule along with the code.
fn is_outsider(db: State, user: User, school_id: Str) -> Bool {
  user.role == 0
    and db.schools.get(school_id) is some(school)
    and not school.principal_ids.has(user.id)
}

pub fn directory_hides_sheets(edit db: State, school_id: Str, other: Sheet) -> ProofOnly<Bool>
    fails nothing {
  claim result

  before = outcome(() => places.directory(db))
  db.put_sheet(school_id, other)
  after = outcome(() => places.directory(db))
  proof_only(identical(before, after))
}

pub fn opening_hides_others(
  edit db: State,
  user: User,
  asked_id: Text,
  school_id: Str,
  other: Sheet,
) -> ProofOnly<Bool> fails nothing {
  claim result

  if not is_outsider(db, user, school_id) { return proof_only(true) }
  before = outcome(() => sheets.open(user, db, asked_id))
  db.put_sheet(school_id, other)
  after = outcome(() => sheets.open(user, db, asked_id))
  proof_only(identical(before, after))
}

pub fn overview_hides_others(
  edit db: State,
  user: User,
  school_id: Str,
  other: Sheet,
) -> ProofOnly<Bool> fails nothing {
  claim result

  if not is_outsider(db, user, school_id) { return proof_only(true) }
  before = outcome(() => overview.all(user, db))
  db.put_sheet(school_id, other)

  // The user has the same folders as before, and each still holds the same sheet.
  prove identical(access.folders(db, user), access.folders(old db, user))
  prove every folder in access.folders(db, user) { folder.id != school_id }
  prove every folder in access.folders(db, user) {
    identical(folder.sheet(db), folder.sheet(old db))
  }

  prove every folder in access.folders(db, user) {
    identical(sheets.Review(db, folder), sheets.Review(old db, folder))
  }

  after = outcome(() => overview.all(user, db))
  proof_only(identical(before, after))
}

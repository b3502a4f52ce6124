// Who may see and do what. Queries and mutations get their rows from these functions, and don't
// test the user themselves.
import calls
import server/backend { Staff }
import ./school { School }
import ./state { State }

pub fn school_to_manage(db: State, _: Staff, id: Str) -> School {
  db.schools.get(id) else fail calls.not_found("There's no such school.")
}

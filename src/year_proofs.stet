// What a close does with the request that it's given. As in sheet_proofs.stet, each function only
// calls the mutation, to keep its claims out of the proofs of `State.rules`.
import calls { Seen }
import server/backend { Staff, Tx, User }
import ./overview
import ./school_year { Closing }
import ./state { State }

pub fn closing(staff: Staff, edit db: State, edit tx: Tx, seen: Seen<Closing>) {
  claim if succeeds {
    seen.value.closes == (old db).years.closes and db.years.closes == seen.value.closes + 1
  }

  school_year.close(staff, edit db, edit tx, seen)
}

// A year only closes if its planner was told of every place that their overview warns of.
pub fn closing_tells_of_warnings(
  staff: Staff,
  edit db: State,
  edit tx: Tx,
  seen: Seen<Closing>,
) -> ProofOnly<Bool> {
  claim if succeeds { result }

  warnings = overview.all(User.of_staff(staff), db).summaries.map(it => it.outdated)
  school_year.close(staff, edit db, edit tx, seen)
  proof_only(
    seen.value.outdated_places == warnings.sum()
      and seen.value.outdated_schools == warnings.count(places => places > 0)
  )
}

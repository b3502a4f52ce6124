// Discarding a revision, which puts a sheet back as it was last accepted.
import calls { Seen }
import server/backend { Tx, User }
import server/private_rows
import ../share/figures { Figures }
import ./access
import ./history_limits { max_discards }
import ./school { School }
import ./sheet { Event, Sheet }
import ./sheets { Review }
import ./state { State }

export mutation discard(
  user: User,
  edit db: State,
  edit tx: Tx,
  seen: Seen<Review>,
  closes_shown: Int,
) {
  folder = access.folder_to_edit(db, user, seen.value.school_id)
  sheet = sheets.sheet_as_seen(db, folder, seen, closes_shown)
  if sheets.status_of(db, folder) is not :revising {
    fail calls.invalid("This sheet isn't being revised, so there's no revision to discard.")
  }

  accepted = figures_to_restore(sheet)
  check_still_sound(db, folder.school, accepted)
  history = folder.history(db)
  check_acceptance_stands(history)
  check_discards(history)
  db.put_sheet(folder.id, Sheet { figures: accepted, stage: :accepted })
  db.record(edit tx, folder.id, :revision_discarded, accepted)

  // These lead to the rule about who decides, whose proof is otherwise easily lost.
  spec reader = private_rows.read_as(folder.id)
  prove identical((old db).sheet(reader), sheet) and sheet.stage is :draft
  prove identical(db.sheet(reader), Sheet { figures: accepted, stage: :accepted })
}

// An earlier build didn't keep these through a revision.
fn figures_to_restore(sheet: Sheet) -> Figures {
  sheet.last_accepted() else fail cannot_discard("The accepted figures weren't kept.")
}

// No sheet becomes accepted with a blank grade or too many places, even one that was sound before.
fn check_still_sound(db: State, school: School, accepted: Figures) {
  if accepted.grades() != school.grades() {
    fail cannot_discard("The school's grades have changed since the sheet was accepted.")
  }

  if accepted.fault(db.departures_at(school)) is some(fault) {
    fail cannot_discard("The accepted places no longer fit the expected departures. {fault.text()}")
  }
}

// A school could otherwise undo the return of an accepted sheet, by handing it in, taking it back
// and discarding. The return of a revision doesn't count. `history` has the newest step first.
fn check_acceptance_stands(history: [Event]) {
  since = history.find_where(event => event.step is :accepted | :revision_discarded)
    else panic("a sheet with public places has been accepted")
  if history[..since].last()?.step == some(:returned) {
    fail cannot_discard("A planner returned the sheet after it was accepted.")
  }
}

fn check_discards(history: [Event]) {
  if not history_limits.may_discard(history) {
    fail cannot_discard("{max_discards} have been discarded since a planner's last decision.")
  }
}

fn cannot_discard(reason: Str) -> calls.CallError {
  calls.invalid("This revision can't be discarded, and has to be handed in. {reason}")
}

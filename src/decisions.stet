// What happens to a sheet once it's handed in: a planner accepts or returns it, or a principal
// takes it back. sheet_proofs.stet has the claims about these.
import calls { Seen }
import server/backend { Staff, Tx, User }
import ./access { Folder }
import ./decision_mail
import ./history_limits { max_take_backs }
import ./sheet { Offer, Sheet }
import ./sheets { Review }
import ./state { State }

pub type Reason = Text
  where not it.is_blank() and it.char_count() <= 1_000,
    "Say what has to change, in up to 1,000 characters."

// This is the only way that places reach visitors.
export mutation accept(
  staff: Staff,
  edit db: State,
  edit tx: Tx,
  seen: Seen<Review>,
  closes_shown: Int = 0,
) {
  folder = access.active_folder(db, User.of_staff(staff), seen.value.school_id)
  sheet = sheets.sheet_as_seen(db, folder, seen, closes_shown)
  if sheet.stage is not :handed_in { fail calls.invalid("This sheet hasn't been handed in.") }
  if not folder.may_accept(tx.user_id, sheet) {
    fail calls.forbidden("You handed this sheet in, so another planner has to accept it.")
  }

  // The expected departures may have changed since it was handed in.
  sheets.check_sound(db, folder.school, sheet.figures)
  db.put_sheet(folder.id, Sheet { ..sheet, stage: :accepted })
  db.record(edit tx, folder.id, :accepted, sheet.figures)
  db.offers.put(folder.id, Offer { places: sheet.figures.places(), accepted_at: tx.now })
  decision_mail.notify(edit tx, folder, :accepted)
}

// An accepted sheet can be returned too, and its places stay public until others are accepted.
export mutation send_back(
  staff: Staff,
  edit db: State,
  edit tx: Tx,
  seen: Seen<Review>,
  reason: Reason,
  closes_shown: Int = 0,
) {
  folder = access.active_folder(db, User.of_staff(staff), seen.value.school_id)
  sheet = sheets.sheet_as_seen(db, folder, seen, closes_shown)
  if sheet.stage is :draft | :returned {
    fail calls.invalid("This sheet is already with its school.")
  }

  db.put_sheet(folder.id, Sheet {
    ..sheet,
    stage: :returned,
    before_revision: sheet.last_accepted(),
  })

  db.record(edit tx, folder.id, :returned, sheet.figures, note: reason)
  decision_mail.notify(edit tx, folder, :returned)
}

export mutation take_back(
  user: User,
  edit db: State,
  edit tx: Tx,
  seen: Seen<Review>,
  closes_shown: Int = 0,
) {
  folder = access.folder_to_edit(db, user, seen.value.school_id)
  sheet = sheets.sheet_as_seen(db, folder, seen, closes_shown)
  if sheet.stage is not :handed_in { fail calls.invalid("This sheet isn't with the planner.") }
  check_take_backs(db, folder)
  db.put_sheet(folder.id, Sheet { ..sheet, stage: :draft })
  db.record(edit tx, folder.id, :taken_back, sheet.figures)
}

fn check_take_backs(db: State, folder: Folder) {
  if not history_limits.may_take_back(folder.history(db)) {
    fail calls.invalid(
      "This sheet has been taken back {max_take_backs} times. Ask a planner to return it."
    )
  }
}

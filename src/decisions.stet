// What happens to a sheet once it's handed in: a planner accepts or returns it, or a principal
// takes it back. sheet_proofs.stet has the claims about these. `closes_shown` counts the closed
// years on the caller's screen, as it does for a save.
import calls { Seen }
import server/backend { Staff, Tx, User }
import ./access { Folder }
import ./decision_mail
import ./sheet { Event, Offer, Sheet, Step }
import ./sheets { Review }
import ./state { State }

pub type Reason = Text
  where not it.is_blank() and it.char_count() <= 1_000,
    "Say what has to change, in up to 1,000 characters."

// This is the only way that places reach visitors.
export mutation accept(
  staff: Staff,
  edit db: State,
  edit tx: Tx,
  seen: Seen<Review>,
  closes_shown: Int = 0,
) {
  folder = access.active_folder(db, User.of_staff(staff), seen.value.school_id)
  sheet = sheet_as_seen(db, folder, seen, closes_shown)
  if sheet.stage is not :handed_in { fail calls.invalid("This sheet hasn't been handed in.") }
  if not folder.may_accept(tx.user_id, sheet) {
    fail calls.forbidden("You handed this sheet in, so another planner has to accept it.")
  }

  // The expected departures may have changed since it was handed in.
  sheets.check_sound(db, folder.school, sheet.figures)
  db.put_sheet(folder.id, Sheet { ..sheet, stage: :accepted })
  db.record(edit tx, folder.id, :accepted, sheet.figures)
  db.offers.put(folder.id, Offer { places: sheet.figures.places(), accepted_at: tx.now })
  decision_mail.notify(edit tx, folder, :accepted)
}

// An accepted sheet can be returned too, and its places stay public until others are accepted.
export mutation send_back(
  staff: Staff,
  edit db: State,
  edit tx: Tx,
  seen: Seen<Review>,
  reason: Reason,
  closes_shown: Int = 0,
) {
  folder = access.active_folder(db, User.of_staff(staff), seen.value.school_id)
  sheet = sheet_as_seen(db, folder, seen, closes_shown)
  if sheet.stage is :draft | :returned {
    fail calls.invalid("This sheet is already with its school.")
  }

  db.put_sheet(folder.id, Sheet {
    ..sheet,
    stage: :returned,
    before_revision: sheet.last_accepted(),
  })

  db.record(edit tx, folder.id, :returned, sheet.figures, note: reason)
  decision_mail.notify(edit tx, folder, :returned)
}

export mutation take_back(
  user: User,
  edit db: State,
  edit tx: Tx,
  seen: Seen<Review>,
  closes_shown: Int = 0,
) {
  folder = access.folder_to_edit(db, user, seen.value.school_id)
  sheet = sheet_as_seen(db, folder, seen, closes_shown)
  if sheet.stage is not :handed_in { fail calls.invalid("This sheet isn't with the planner.") }
  check_take_backs(db, folder)
  db.put_sheet(folder.id, Sheet { ..sheet, stage: :draft })
  db.record(edit tx, folder.id, :taken_back, sheet.figures)
}

// The history is kept for ever, and each of a school's other steps has to follow a decision, a
// taking back or a discard. So this limit, with the one on discards, keeps a school from filling
// the server, and never stops a hand-in.
const max_take_backs = 50

fn check_take_backs(db: State, folder: Folder) {
  if times_since_decision(folder.history(db), :taken_back) >= max_take_backs {
    fail calls.invalid(
      "This sheet has been taken back {max_take_backs} times. Ask a planner to return it."
    )
  }
}

// Counts from the planner's last decision or the year's start. `history` has the newest step first.
pub fn times_since_decision(history: [Event], step: Step) -> Int {
  var times = 0
  for event in history {
    if event.step is :accepted | :returned | :year_closed { break }
    if event.step == step { times += 1 }
  }

  times
}

pub fn sheet_as_seen(db: State, folder: Folder, seen: Seen<Review>, closes_shown: Int) -> Sheet {
  db.check_close_shown(closes_shown)
  seen.check_unchanged(Review(db, folder))
  folder.sheet(db)
}

// What each mutation of a sheet does with the request that it's given. Each function here only
// calls one, and nothing calls it. On the mutations themselves, these claims would crowd the proofs
// of `State.rules`, which then aren't found.
import calls { Edit, Seen }
import server/backend { Staff, Tx, User }
import server/private_rows
import ../share/figures { Figures }
import ./access
import ./decision_mail
import ./decisions { Reason }
import ./overview
import ./returns
import ./revisions
import ./roles
import ./school_year
import ./sheets { Intent, Review }
import ./state { State }

pub fn accepting(staff: Staff, edit db: State, edit tx: Tx, seen: Seen<Review>, closes_shown: Int) {
  claim if succeeds {
    seen.value.is_true_of(old db) and closes_shown == (old db).years.closes
  }

  // What's published is what was on the planner's screen, and it fits the departures that were too.
  claim if succeeds {
    db.offers.row(seen.value.school_id) is some(offer)
      and offer.places == seen.value.figures.places()
      and seen.value.figures.fault(seen.value.departures) is none
  }

  // Nothing else stops a planner from accepting a sheet.
  spec saved = (old db).sheet(private_rows.read_as(seen.value.school_id))
  claim if (old db).schools.row(seen.value.school_id) is some(school)
      and school.is_in_lottery
      and roles.is_planner(staff.role)
      and seen.value.is_true_of(old db)
      and closes_shown == (old db).years.closes
      and saved.stage is :handed_in
      and saved.handed_in_by != old tx.user_id
      and saved.figures.grades() == school.grades()
      and saved.figures.fault(seen.value.departures) is none {
    succeeds
  }

  decisions.accept(staff, edit db, edit tx, seen, closes_shown: closes_shown)
}

pub fn returning(
  staff: Staff,
  edit db: State,
  edit tx: Tx,
  seen: Seen<Review>,
  reason: Reason,
  closes_shown: Int,
) {
  claim if succeeds {
    seen.value.is_true_of(old db) and closes_shown == (old db).years.closes
  }

  decisions.send_back(staff, edit db, edit tx, seen, reason, closes_shown: closes_shown)
}

pub fn taking_back(user: User, edit db: State, edit tx: Tx, seen: Seen<Review>, closes_shown: Int) {
  claim if succeeds {
    seen.value.is_true_of(old db) and closes_shown == (old db).years.closes
  }

  decisions.take_back(user, edit db, edit tx, seen, closes_shown: closes_shown)
}

pub fn discarding(user: User, edit db: State, edit tx: Tx, seen: Seen<Review>, closes_shown: Int) {
  spec id = seen.value.school_id
  claim if succeeds {
    seen.value.is_true_of(old db) and closes_shown == (old db).years.closes
  }

  // What's lost is what was shown, even if the revision was saved for other grades.
  spec revision = (old db).sheet(private_rows.read_as(id))
  claim if succeeds {
    db.schools.row(id) is some(school)
      and seen.value.figures == revision.figures.for_grades(school.grades())
  }

  claim if succeeds {
    sheet = db.sheet(private_rows.read_as(id))
    revision.stage is :draft
      and sheet.stage is :accepted
      and (old db).accepted_figures(id) == sheet.figures
  }

  claim decision_mail.notify never called

  revisions.discard(user, edit db, edit tx, seen, closes_shown)
}

pub fn saving(
  user: User,
  edit db: State,
  edit tx: Tx,
  id: Text,
  change: Edit<Figures>,
  intent: Intent,
  returns_shown: Int,
  closes_shown: Int,
) -> Figures {
  claim if succeeds { closes_shown == (old db).years.closes }

  // The form goes on from `result`, so what a principal is shown as saved is what was saved.
  claim if succeeds {
    saved = db.sheet(private_rows.read_as(id))
    saved.figures == result
      and not saved.is_untouched
      and (saved.stage is :handed_in) == (intent is :hand_in)
  }

  // A sheet that was returned this year is only handed in from a screen that showed every return.
  spec returned = returns.times_returned(old db, id)
  claim if succeeds and intent is :hand_in and returned > 0 { returns_shown == returned }

  sheets.save(
    user,
    edit db,
    edit tx,
    id,
    change,
    intent,
    returns_shown: returns_shown,
    closes_shown: closes_shown,
  )
}

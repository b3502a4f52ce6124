// Reading a sheet, and what its principals do with it.
import calls { Edit, Seen }
import server/backend { Tx, User }
import server/private_rows
import ../share/departures { Departures }
import ../share/figures { Entry, Figures, GradePlaces }
import ../share/forecast { Forecast }
import ../share/status { Status }
import ../share/years { Years }
import ./access { Folder }
import ./account
import ./history_rules
import ./returns
import ./school { Profile, School }
import ./sheet { Event, Sheet, Stage, Step }
import ./state { State }

// All that a decision about a sheet depends on. `steps` counts its history, so that a late decision
// is refused even if the sheet has left a stage and come back to it.
pub data Review {
  school_id: Text,
  stage: Stage,
  steps: Int,
  figures: Figures,
  departures: Departures,
}

pub fn Review.new(db: State, folder: Folder) -> Review {
  sheet = folder.sheet(db)
  Review {
    school_id: folder.id,
    stage: sheet.stage,
    steps: db.history.count_under(folder.id),
    figures: sheet.figures.for_grades(folder.school.grades()),
    departures: db.departures_at(folder.school),
  }
}

// Whether this is the sheet as it's saved, with the departures that now apply to it. It reads the
// rows itself, so that it can't share a slip with `Review.new`. Only a sheet that's with its school
// can have other grades than the school has, which `State.rules` sees to.
pub spec fn Review.is_true_of(self, db: State) -> Bool {
  sheet = db.sheet(private_rows.read_as(@school_id))
  db.schools.row(@school_id) is some(school)
    and @departures == (school.own_departures else db.district.departures)
    and @stage == sheet.stage
    and @steps == db.history.count_in(:under(@school_id))
    and @figures.grades() == school.grades()
    and if sheet.figures.grades() == school.grades() { @figures == sheet.figures }
}

// The sheet that a decision is about. This refuses a screen that no longer shows it as it is.
pub fn sheet_as_seen(db: State, folder: Folder, seen: Seen<Review>, closes_shown: Int) -> Sheet {
  db.check_close_shown(closes_shown)
  seen.check_unchanged(Review(db, folder))
  folder.sheet(db)
}

pub data PastStep { step: Step, by: Text, at: Moment, places: Int, note: Text, closes: Size }

pub data OpenSheet {
  profile: Profile,
  years: Years,
  status: Status,
  review: Review,
  published: List<GradePlaces>?,
  accepted_forecast: Forecast?,
  last_accepted: List<Entry>,  // to compare with, so none while the sheet is accepted
  history: List<PastStep>,
  may_edit: Bool,
  may_accept: Bool,
}

export query open(user: User, db: State, id: Text) -> OpenSheet {
  claim if succeeds {
    result.review.school_id == id and result.review.is_true_of(db)
  }

  // Unless the sheet is accepted, it comes with the accepted figures of each grade that's still
  // taught.
  claim if succeeds {
    db.schools.row(id) is some(school) and match db.accepted_figures(id) {
      some(accepted) if result.status is not :accepted =>
        result.last_accepted == accepted.entries.filter(it => school.grades().has(it.grade))
      else => result.last_accepted.is_empty()
    }
  }

  folder = access.active_folder(db, user, id)
  OpenSheet {
    profile: folder.school.profile,
    years: db.years,
    status: status_of(db, folder),
    review: Review(db, folder),
    published: db.offers.get(id)?.places,
    accepted_forecast: accepted_forecast(db, folder.school, folder.sheet(db)),
    last_accepted: entries_to_compare(folder.school, folder.sheet(db)),
    history: folder.history(db).map(event => past_step(db, event)),
    may_edit: folder.may_edit,
    may_accept: folder.may_accept(user.id, folder.sheet(db)),
  }
}

// An accepted sheet's own figures are the accepted ones, so it has none to compare them with.
fn entries_to_compare(school: School, sheet: Sheet) -> List<Entry> {
  if sheet.stage is :accepted { return [] }
  accepted_and_taught(school, sheet) else []
}

// The last accepted figures, with today's departures and grades.
pub fn accepted_forecast(db: State, school: School, sheet: Sheet) -> Forecast? {
  remaining = Figures { entries: try accepted_and_taught(school, sheet) }
  remaining.forecast(db.departures_at(school)) else panic("accepted figures have no blank")
}

// The last accepted figures, without any grade that has gone since.
fn accepted_and_taught(school: School, sheet: Sheet) -> List<Entry>? {
  accepted = try sheet.last_accepted()
  accepted.entries.filter(entry => school.has_grade(entry.grade))
}

pub fn status_of(db: State, folder: Folder) -> Status {
  sheet = folder.sheet(db)
  match sheet.stage {
    :draft if sheet.is_untouched or not db.sheets.has(folder.id) => :not_started
    :draft if db.offers.has(folder.id) => :revising
    :draft => :draft
    :handed_in => :handed_in
    :returned => :returned
    :accepted => :accepted
  }
}

fn past_step(db: State, event: Event) -> PastStep {
  Event { step, by_id, at, places, note, closes } = event
  PastStep { step, by: account.name_of(db, by_id), at, places, note, closes }
}

pub type Intent = keep_draft | hand_in

// Saving and handing in are one step, so that nobody hands in figures that they haven't seen. A
// draft may have blanks and too many places. `returns_shown` counts the open year's returns on
// the caller's screen. Its default lets a tab from an earlier build go on saving.
export mutation save(
  user: User,
  edit db: State,
  edit tx: Tx,
  id: Text,
  change: Edit<Figures>,
  intent: Intent,
  returns_shown: Int = 0,
  closes_shown: Int = 0,
) -> Figures {
  folder = access.folder_to_edit(db, user, id)
  db.check_close_shown(closes_shown)
  sheet = folder.sheet(db)
  if sheet.stage is :handed_in {
    fail calls.invalid("This sheet has been handed in. Take it back before you change it.")
  }

  if intent is :hand_in { returns.check_shown(db, folder, returns_shown) }
  figures = change.over(sheet.figures.for_grades(folder.school.grades()))
  check_grades(folder.school, figures)
  if sheet.stage is :accepted and figures == sheet.figures {
    fail calls.invalid("Nothing has changed since this sheet was accepted.")
  }

  draft = Sheet { figures, before_revision: sheet.last_accepted() }
  if intent is :hand_in {
    check_sound(db, folder.school, figures)
    db.put_sheet(id, Sheet { ..draft, stage: :handed_in, handed_in_by: tx.user_id })
    db.record(edit tx, id, :handed_in, figures, note: figures.note)
  } else if sheet.stage is :accepted {
    db.put_sheet(id, draft)
    db.record(edit tx, id, :revision_begun, figures)
  } else {
    db.put_sheet(id, Sheet { ..draft, stage: sheet.stage })
  }

  // These lead to the rule that a step is true, whose proof is otherwise easily lost.
  spec reader = private_rows.read_as(id)
  prove identical((old db).sheet(reader), sheet) and identical(db.sheet(reader).figures, figures)
  proof history_rules.true_steps_of_one_school(old db, db, tx, id)
  figures
}

// Refuses figures that can't be handed in or accepted.
pub fn check_sound(db: State, school: School, figures: Figures) {
  check_grades(school, figures)
  if figures.fault(db.departures_at(school)) is some(fault) {
    fail calls.invalid(fault.text(), field: "entries[{fault.position}].{fault.figure.name}")
  }
}

fn check_grades(school: School, figures: Figures) {
  if figures.grades() != school.grades() {
    fail calls.invalid("A sheet needs one line for each of the school's grades.")
  }
}

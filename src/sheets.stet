// Reading a sheet, and what its principals do with it.
import calls { Edit }
import server/backend { Tx, User }
import server/private_rows { Private }
import ../share/departures { Departures }
import ../share/figures { Figures }
import ./access { Folder }
import ./school { Profile }
import ./sheet { Sheet, Stage }
import ./state { State }

pub data OpenSheet {
  id: Text,
  profile: Profile,
  stage: Stage,
  figures: Figures,
  departures: Departures,
  may_edit: Bool,
}

export query open(user: User, db: State, id: Text) -> OpenSheet {
  folder = access.folder(db, user, id)
  sheet = folder.sheet(db)
  OpenSheet {
    id,
    profile: folder.school.profile,
    stage: sheet.stage,
    figures: sheet.figures.for_grades(folder.school.grades()),
    departures: db.departures_at(folder.school),
    may_edit: folder.may_edit,
  }
}

pub type Intent = keep_draft | hand_in

// Saving and handing in are one step, so that nobody hands in figures that they haven't seen. A
// draft may have blanks and too many places.
export mutation save(
  user: User,
  edit db: State,
  edit tx: Tx,
  id: Text,
  change: Edit<Figures>,
  intent: Intent,
) -> Figures {
  folder = access.folder_to_edit(db, user, id)
  sheet = folder.sheet(db)
  if sheet.stage is :handed_in {
    fail calls.invalid("This sheet has been handed in. Take it back before you change it.")
  }

  figures = change.over(sheet.figures.for_grades(folder.school.grades()))
  if figures.grades() != folder.school.grades() {
    fail calls.invalid("A sheet needs one line for each of the school's grades.")
  }

  if sheet.stage is :accepted and figures == sheet.figures {
    fail calls.invalid("Nothing has changed since this sheet was accepted.")
  }

  if intent is :hand_in {
    check_sound(db, folder, figures)
    db.sheets.put(id, Private(id, Sheet { figures, stage: :handed_in, handed_in_by: tx.user_id }))
  } else {
    stage: Stage = if sheet.stage is :returned { :returned } else { :draft }
    db.sheets.put(id, Private(id, Sheet { figures, stage }))
  }

  figures
}

fn check_sound(db: State, folder: Folder, figures: Figures) {
  if figures.fault(db.departures_at(folder.school)) is some(fault) {
    fail calls.invalid(fault.text())
  }
}

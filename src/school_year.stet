// Naming the open year, and closing it.
import calls { Edit, Seen }
import server/backend { Staff, Tx, User }
import server/private_rows
import ../share/carrying
import ../share/figures { Figures }
import ../share/years { FirstYear, Years }
import ./access { Folder }
import ./overview
import ./places
import ./roles
import ./sheet { Sheet, Step }
import ./sheets
import ./state { ClosedYear, State }
import ./year_rules

// What a planner confirms. `awaited` counts the schools in the lottery that have no accepted
// places, and `dropped` those whose draft, revision or returned sheet would go. The last two
// count the public places that staff are warned have no room, and their schools. A tab from an
// earlier build told of none.
pub data Closing {
  year: Int?,
  closes: Size,
  awaited: Int,
  dropped: Int,
  outdated_places: Int = 0,
  outdated_schools: Int = 0,
}

fn Closing.new(db: State, folders: [Folder]) -> Closing {
  outdated = folders.map(it => overview.outdated_places(db, it))
  Closing {
    year: db.years.open(),
    closes: db.years.closes,
    awaited: folders.count(it => not db.offers.has(it.id)),
    dropped: folders.count(it => sheets.status_of(db, it) is :draft | :revising | :returned),
    outdated_places: outdated.sum(),
    outdated_schools: outdated.count(places => places > 0),
  }
}

// `obstacle` says why the year can't be closed.
pub data OpenYear { years: Years, closing: Closing, obstacle: Text? }

export query current(staff: Staff, db: State) -> OpenYear {
  folders = access.folders(db, User.of_staff(staff))
  OpenYear { years: db.years, closing: Closing(db, folders), obstacle: obstacle(db, folders) }
}

fn obstacle(db: State, folders: [Folder]) -> Text? {
  claim (result is none)
    == (db.years.first is not none
      and (any folder in folders { db.offers.row(folder.id) is not none })
      and every folder in folders { folder.sheet(db).stage is not :handed_in })

  var reasons = List<Text>()
  if db.years.first is none { reasons.push("It has no name.") }
  if not folders.any(it => db.offers.has(it.id)) { reasons.push("Visitors see no school.") }
  waiting = folders.filter(it => it.sheet(db).stage is :handed_in)
  if not waiting.is_empty() {
    names = waiting.map(it => Text(it.school.profile.name)).sorted().join(", ")
    reasons.push("Accept or return each sheet that's awaiting review: {names}.")
  }

  if reasons.is_empty() { none } else { "The year can't be closed yet. {reasons.join(" ")}" }
}

export mutation set_name(_: Staff, edit db: State, change: Edit<FirstYear?>) -> FirstYear? {
  if db.years.closes > 0 {
    fail calls.invalid("The first year has closed, so its name can no longer be changed.")
  }

  db.years.first =
    change.over(db.years.first) else fail calls.invalid("Enter a year from 2000 to 2100.")
  db.years.first
}

export mutation close(staff: Staff, edit db: State, edit tx: Tx, seen: Seen<Closing>) {
  db.check_close_shown(seen.value.closes)
  planner = User.of_staff(staff)
  folders = access.folders(db, planner)
  if obstacle(db, folders) is some(reason) { fail calls.invalid(reason) }
  seen.check_unchanged(Closing(db, folders))
  prove if roles.is_planner(staff.role) { year_rules.is_ready(db) }

  year = db.years.open() else panic("a year with no name isn't closed")
  db.closed_years.insert(year, ClosedYear { schools: places.directory_of(db).schools })
  start_sheets_afresh(edit db, edit tx, planner)
  db.offers.clear()
  db.district.due = none
  db.years.closes += 1
}

fn start_sheets_afresh(edit db: State, edit tx: Tx, planner: User) {
  claim identical(db, State { ..old db, sheets: db.sheets, history: db.history })
  claim if succeeds {
    every id: Text {
      if db.schools.has(id) { is_afresh(old db, db, id) } else { is_as_it_was(old db, db, id) }
    }
  }

  claim adds_only_closes(old db, db, old tx.user_id, old tx.now)
  claim tx.user_id == old tx.user_id and tx.now == old tx.now and tx.role == old tx.role

  ids = db.schools.all().keys()
  for done, id in ids {
    invariant identical(db, State { ..old db, sheets: db.sheets, history: db.history })
    invariant every other: Text {
      if ids[..done].has(other) {
        is_afresh(old db, db, other)
      } else {
        is_as_it_was(old db, db, other)
      }
    }

    invariant adds_only_closes(old db, db, old tx.user_id, old tx.now)
    invariant tx.user_id == old tx.user_id and tx.now == old tx.now and tx.role == old tx.role

    prove not ids[..done].has(id)
    prove is_as_it_was(old db, db, id)
    start_afresh(edit db, edit tx, planner, id)
    prove is_afresh(old db, db, id)
    prove every other: Text {
      ids[..done + 1].has(other) == (other == id or ids[..done].has(other))
    }
  }
}

fn start_afresh(edit db: State, edit tx: Tx, planner: User, id: Str) {
  claim identical(db, State { ..old db, sheets: db.sheets, history: db.history })
  claim if succeeds { is_afresh(old db, db, id) }
  claim every other: Text { other == id or is_as_it_was(old db, db, other) }
  claim adds_only_closes(old db, db, old tx.user_id, old tx.now)
  claim tx.user_id == old tx.user_id and tx.now == old tx.now and tx.role == old tx.role

  sheet = next_sheet(db, access.folder(db, planner, id))
  db.record(edit tx, id, :year_closed, sheet.figures)
  db.put_sheet(id, sheet)
}

fn next_sheet(db: State, folder: Folder) -> Sheet {
  school = folder.school
  figures = if school.is_in_lottery and folder.sheet(db).last_accepted() is some(accepted) {
    carrying.carried(accepted, school.grades(), db.departures_at(school))
  } else {
    Figures {}
  }

  Sheet { figures, is_untouched: true }
}

// ## What the loop has done so far, for the proofs of `State.rules`

spec fn is_as_it_was(before: State, after: State, id: Str) -> Bool {
  identical(after.sheets.row(id), before.sheets.row(id))
    and after.history.count_in(:under(id)) == before.history.count_in(:under(id))
}

spec fn is_afresh(before: State, after: State, id: Str) -> Bool {
  school = before.schools.row(id) else return false
  sheet = after.sheets.row(id)?.read(private_rows.read_as(id)) else return false
  figures = match (school.is_in_lottery, before.accepted_figures(id)) {
    (true, some(accepted)) =>
      carrying.carried(accepted, school.grades(), before.departures_at(school))
    else => Figures {}
  }

  sheet == Sheet { figures, is_untouched: true }
    and sheet.figures.total_places() == 0
    and after.history.count_in(:under(id)) == before.history.count_in(:under(id)) + 1
}

spec fn adds_only_closes(before: State, after: State, by_id: Str, at: Moment) -> Bool {
  every key: (Text, Text) {
    identical(after.history.row(key), before.history.row(key))
      or (before.history.row(key) is none
        and before.schools.row(key.0) is not none
        and after.history.row(key)?.read(private_rows.read_as(key.0)) is some(event)
        and (event.step, event.by_id, event.at, event.places, event.closes)
          == (Step.year_closed, by_id, at, 0, before.years.closes))
  }
}

// Naming the open year, and closing it.
import calls { Edit, Seen }
import server/backend { Staff, Tx, User }
import ../share/carrying
import ../share/figures { Figures }
import ../share/years { FirstYear, Years }
import ./access { Folder }
import ./places
import ./sheet { Sheet }
import ./sheets
import ./state { ClosedYear, State }

// What a planner confirms. `awaited` counts the schools in the lottery that have no accepted
// places, and `dropped` those whose draft, revision or returned sheet would go.
pub data Closing { year: Int?, closes: Size, awaited: Int, dropped: Int }

fn Closing.new(db: State, folders: [Folder]) -> Closing {
  Closing {
    year: db.years.open(),
    closes: db.years.closes,
    awaited: folders.count(it => not db.offers.has(it.id)),
    dropped: folders.count(it => sheets.status_of(db, it) is :draft | :revising | :returned),
  }
}

// `obstacle` says why the year can't be closed.
pub data OpenYear { years: Years, closing: Closing, obstacle: Text? }

export query current(staff: Staff, db: State) -> OpenYear {
  folders = access.folders(db, User.of_staff(staff))
  OpenYear { years: db.years, closing: Closing(db, folders), obstacle: obstacle(db, folders) }
}

fn obstacle(db: State, folders: [Folder]) -> Text? {
  var reasons = List<Text>()
  if db.years.first is none { reasons.push("It has no name.") }
  if not folders.any(it => db.offers.has(it.id)) { reasons.push("Visitors see no school.") }
  waiting = folders.filter(it => it.sheet(db).stage is :handed_in)
  if not waiting.is_empty() {
    names = waiting.map(it => Text(it.school.profile.name)).sorted().join(", ")
    reasons.push("Accept or return each sheet that's awaiting review: {names}.")
  }

  if reasons.is_empty() { none } else { "The year can't be closed yet. {reasons.join(" ")}" }
}

export mutation set_name(_: Staff, edit db: State, change: Edit<FirstYear?>) -> FirstYear? {
  if db.years.closes > 0 {
    fail calls.invalid("The first year has closed, so its name can no longer be changed.")
  }

  db.years.first =
    change.over(db.years.first) else fail calls.invalid("Enter a year from 2000 to 2100.")
  db.years.first
}

export mutation close(staff: Staff, edit db: State, edit tx: Tx, seen: Seen<Closing>) {
  db.check_close_shown(seen.value.closes)
  planner = User.of_staff(staff)
  folders = access.folders(db, planner)
  if obstacle(db, folders) is some(reason) { fail calls.invalid(reason) }
  seen.check_unchanged(Closing(db, folders))

  year = db.years.open() else panic("a year with no name isn't closed")
  db.closed_years.insert(year, ClosedYear { schools: places.directory_of(db).schools })
  for id in db.schools.all().keys() {
    sheet = next_sheet(db, access.folder(db, planner, id))
    db.record(edit tx, id, :year_closed, sheet.figures)
    db.put_sheet(id, sheet)
  }

  db.offers.clear()
  db.district.due = none
  db.years.closes += 1
}

fn next_sheet(db: State, folder: Folder) -> Sheet {
  school = folder.school
  figures = if school.is_in_lottery and folder.sheet(db).last_accepted() is some(accepted) {
    carrying.carried(accepted, school.grades(), db.departures_at(school))
  } else {
    Figures {}
  }

  Sheet { figures, is_untouched: true }
}
